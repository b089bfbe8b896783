package main

import (
	"encoding/hex"
	"errors"
	"fmt"
	"os"
	"os/exec"
	"strconv"
	"strings"
	"testing"
	"time"

	"stet/broker"
)

// The proofs and the model are about the Stet source, so this holds the generated Go to the answers
// of a native build. tests/transcript.stet draws the calls, and prints each with its answer. Each
// event and notice on the way also has to read back as it was written.
func TestALongDrawnRunGivesTheNativeAnswers(t *testing.T) {
	native := exec.Command("stet", "run", "tests/transcript.stet")
	native.Dir, native.Stderr = "../..", os.Stderr
	transcript, err := native.Output()
	if err != nil {
		t.Fatal(err)
	}

	p := player{t: t, met: map[any]bool{}}
	for i, line := range strings.Split(strings.TrimSpace(string(transcript)), "\n") {
		call, want, _ := strings.Cut(line, " => ")
		if got := p.answer(strings.Fields(call)); got != want {
			t.Fatalf("line %d: %s\n got: %s\nwant: %s", i+1, call, got, want)
		}
	}

	// A run that was cut short, or that stopped reaching something, would agree too.
	var cases []any
	for _, event := range broker.EventCases() {
		cases = append(cases, fmt.Sprintf("%T", event))
	}
	for _, kind := range broker.NewsCases() {
		cases = append(cases, kind)
	}
	for _, refusal := range broker.RefusalCases() {
		cases = append(cases, refusal)
	}
	for _, each := range cases {
		if !p.met[each] {
			t.Errorf("the run never met %v", each)
		}
	}
}

// player makes a transcript's calls, and writes the answers as the transcript does.
type player struct {
	t      *testing.T
	broker *broker.Broker
	// The news and refusals that have come up, and the types of the events that have succeeded.
	met map[any]bool
}

func (p *player) answer(call words) string {
	switch name := call.text(); name {
	case "new":
		p.broker = sure(broker.NewBroker(*call.window()))
		return "ok"
	case "report":
		return p.report(call.time(), call.event())
	case "shopping_list":
		return listText(sure(p.broker.ShoppingList(call.text())), offerText)
	case "offers_for":
		return listText(sure(p.broker.OffersFor(call.text(), call.text())), offerText)
	case "next_deadline":
		return timeText(sure(p.broker.NextDeadline()))
	case "restart":
		saved := sure(p.broker.Save())
		p.broker = sure(broker.BrokerRestore(saved))
		return hex.EncodeToString(saved)
	default:
		panic("unknown call " + name)
	}
}

func (p *player) report(now time.Time, event broker.Event) string {
	checkRecord(p.t, now, event)
	outcome, err := p.broker.Report(now, event)
	var refusal broker.Refusal
	if errors.As(err, &refusal) {
		p.met[refusal] = true
		return fmt.Sprintf("refused %s: %v", string(refusal), err)
	} else if err != nil {
		return err.Error()
	}

	p.met[fmt.Sprintf("%T", event)] = true
	newOffer := "-"
	if outcome.NewOffer != nil {
		newOffer = fmt.Sprint(*outcome.NewOffer)
	}
	notices := listText(outcome.Notices, func(n broker.Notice) string {
		checkNotice(p.t, n)
		p.met[n.News] = true
		return fmt.Sprintf("(%s %s %s %s)", n.To, n.News, offerText(n.Offer), timeText(n.Deadline))
	})
	return fmt.Sprintf("%s %s %s", newOffer, timeText(outcome.NextDeadline), notices)
}

// words is the rest of a call. Each method takes one value from the front.
type words []string

func (w *words) text() string {
	first := (*w)[0]
	*w = (*w)[1:]
	return first
}

func (w *words) number() broker.Int { return broker.Int(sure(strconv.ParseInt(w.text(), 10, 64))) }

func (w *words) time() time.Time { return time.UnixMicro(int64(w.number())).In(dubai) }

func (w *words) window() *time.Duration {
	micros := w.text()
	if micros == "-" {
		return nil
	}
	window := sure(time.ParseDuration(micros + "us"))
	return &window
}

func (w *words) terms() broker.Terms {
	return broker.Terms{Price: sure(broker.ParseAed(w.text())), Inspection: w.window(), Expires: w.time()}
}

func (w *words) reply() broker.Reply {
	return broker.Reply{Offer: w.number(), By: w.text(), Revision: w.number(), Terms: w.terms()}
}

func (w *words) optionalTime() *time.Time {
	micros := w.text()
	if micros == "-" {
		return nil
	}
	at := (&words{micros}).time()
	return &at
}

func (w *words) optionalPrice() *broker.Aed {
	text := w.text()
	if text == "-" {
		return nil
	}
	price := sure(broker.ParseAed(text))
	return &price
}

func (w *words) amendmentReply() broker.AmendmentReply {
	return broker.AmendmentReply{Offer: w.number(), By: w.text(), Revision: w.number(), Amendment: broker.Amendment{
		Price: sure(broker.ParseAed(w.text())), InspectionUntil: w.optionalTime(), Expires: w.time(),
	}}
}

func (w *words) event() broker.Event {
	switch name := w.text(); name {
	case "list_car":
		return broker.EventListCar{Car: w.text(), Seller: w.text()}
	case "delist_car":
		return broker.EventDelistCar{Car: w.text(), Seller: w.text()}
	case "set_instant_price":
		return broker.EventSetInstantPrice{Car: w.text(), Seller: w.text(), InstantPrice: broker.InstantPrice{
			Price: sure(broker.ParseAed(w.text())), LongestInspection: w.window(),
		}}
	case "clear_instant_price":
		return broker.EventClearInstantPrice{Car: w.text(), Seller: w.text()}
	case "make_offer":
		return broker.EventMakeOffer{Car: w.text(), Buyer: w.text(), Terms: w.terms()}
	case "counter":
		return broker.EventCounter{Reply: w.reply()}
	case "accept":
		return broker.EventAccept{Reply: w.reply()}
	case "renew":
		return broker.EventRenew{Reply: w.reply()}
	case "withdraw":
		return broker.EventWithdraw{Offer: w.number(), By: w.text()}
	case "back_out":
		return broker.EventBackOut{Offer: w.number(), By: w.text()}
	case "propose_amendment":
		return broker.EventProposeAmendment{Reply: w.amendmentReply()}
	case "accept_amendment":
		return broker.EventAcceptAmendment{Reply: w.amendmentReply()}
	case "drop_amendment":
		return broker.EventDropAmendment{Offer: w.number(), By: w.text(), Revision: w.number()}
	case "pass_inspection":
		return broker.EventPassInspection{Offer: w.number()}
	case "fail_inspection":
		return broker.EventFailInspection{Offer: w.number()}
	case "complete_sale":
		return broker.EventCompleteSale{Offer: w.number(), Paid: w.optionalPrice()}
	case "tick":
		return broker.EventTick{}
	default:
		panic("unknown event " + name)
	}
}

func listText[T any](items []T, text func(T) string) string {
	var texts []string
	for _, item := range items {
		texts = append(texts, text(item))
	}
	return "[" + strings.Join(texts, " ") + "]"
}

func offerText(o broker.Offer) string {
	inspection := "-"
	if o.Terms.Inspection != nil {
		inspection = fmt.Sprint(o.Terms.Inspection.Microseconds())
	}
	return fmt.Sprintf("(%d %s %s %s %d %s %s %s %s %s %s %t)", o.ID, o.Car, o.Buyer, o.Seller, o.Revision,
		o.Terms.Price, inspection, timeText(&o.Terms.Expires), stageText(o.Stage), timeText(sure(o.Deadline())),
		pendingText(o.Pending), o.IsAmended)
}

func pendingText(pending *broker.PendingAmendment) string {
	if pending == nil {
		return "-"
	}
	a := pending.Amendment
	return fmt.Sprintf("%s %s %s %s", pending.By, a.Price, timeText(a.InspectionUntil), timeText(&a.Expires))
}

func stageText(stage broker.Stage) string {
	switch stage := stage.(type) {
	case broker.StageRevived:
		return "revived " + timeText(&stage.Until)
	case broker.StageInspecting:
		return "inspecting " + timeText(&stage.Until)
	}
	return map[broker.Stage]string{
		broker.StageAwaitingSeller{}: "awaiting_seller",
		broker.StageAwaitingBuyer{}:  "awaiting_buyer",
		broker.StageBackup{}:         "backup",
		broker.StageSuspended{}:      "suspended",
		broker.StageFirm{}:           "firm",
		broker.StageClosed{}:         "closed",
	}[stage]
}

func timeText(at *time.Time) string {
	if at == nil {
		return "-"
	}
	return fmt.Sprint(at.UnixMicro())
}
