package main

import (
	"math/rand/v2"
	"strings"
	"testing"
	"time"

	"stet/broker"
)

func TestTheWordingOfAnAmendmentSaysWhatBecomesOfTheInspection(t *testing.T) {
	b := newBackend(t)
	b.mustOpen(listing("Patrol"), failedDeal[1].event, failedDeal[3].event)
	propose := func(until *time.Time) string {
		deal := sure(b.site.broker.ShoppingList("Ali"))[0]
		cut := broker.Amendment{Price: dirhams(89_000), InspectionUntil: until, Expires: january(7, 15)}
		b.must(broker.EventProposeAmendment{Reply: amendmentReply("Sam", deal, cut)})
		return describe(lastTo("Ali", b.heard))
	}

	const start = "to Ali: Patrol at AED 90000.00: amendment_proposed"
	sooner := january(8, 9)
	mustEqual(t, propose(nil), start+", until 10 Jan 13:00 (Sam proposes AED 89000.00, with the inspection waived)")
	mustEqual(t, propose(&sooner), start+", until 10 Jan 13:00 (Sam proposes AED 89000.00, with the inspection ending 8 Jan 13:00)")
	b.must(broker.EventPassInspection{Offer: 1})
	mustEqual(t, propose(nil), start+" (Sam proposes AED 89000.00)")
}

func TestTheWordingOfACounterofferSaysIfItHasNoInspection(t *testing.T) {
	b := newBackend(t)
	terms := broker.Terms{Price: dirhams(91_000), Expires: january(8, 9)}
	b.mustOpen(listing("Patrol"), failedDeal[1].event,
		broker.EventCounter{Reply: broker.Reply{Offer: 1, By: "Sam", Revision: 1, Terms: terms}})
	mustEqual(t, describe(lastTo("Ali", b.heard)), "to Ali: Patrol at AED 91000.00: countered, until 8 Jan 13:00 (with the inspection waived)")
}

// README.md tells a site to give all of the terms, since the demo doesn't.
func TestTheWordingOfACounterofferLeavesOutAShorterInspection(t *testing.T) {
	b := startBackend(t, "Patrol", "Camry")
	offer := b.bid("Ali", "Patrol", alisTerms)
	terms, oneHour := asIs(91_000), time.Hour
	terms.Inspection = &oneHour
	b.must(broker.EventCounter{Reply: reply("Sam", offer, terms)})
	mustEqual(t, describe(lastTo("Ali", b.heard)), "to Ali: Patrol at AED 91000.00: countered, until 8 Jan 13:00")

	b.must(broker.EventAccept{Reply: reply("Ali", b.latest("Ali"), terms)})
	b.mustStand("Patrol", standing{1, "Ali", 91_000, broker.StageInspecting{Until: january(7, 10)}})
}

// Whatever was offered and whoever proposes what, this accepts it and sees what the broker does to the
// inspection. The wording that was answered has to have said so.
func TestNobodyLosesAnInspectionUnawares(t *testing.T) {
	mustHaveWarned := func(b *backend, answer broker.Event, by string, wasFirm bool) {
		t.Helper()
		wording := describe(lastTo(by, b.heard))
		b.must(answer)
		deal := sure(b.site.broker.ShoppingList("Ali"))[0]
		inspecting, isInspecting := deal.Stage.(broker.StageInspecting)
		_, proposal, _ := strings.Cut(wording, " proposes ")
		end := inspecting.Until.Add(4 * time.Hour).Format(" 2 Jan 15:04")
		if strings.Contains(wording, "waived") != (!wasFirm && !isInspecting) ||
			strings.Contains(proposal, end) != (deal.IsAmended && isInspecting) {
			t.Fatalf("%q led to %s", wording, offerText(deal))
		}
	}

	random := rand.New(rand.NewPCG(1, 0))
	drawWindow := func() *time.Duration {
		window := time.Hour + time.Duration(random.IntN(10_000))*time.Minute
		return []*time.Duration{&window, &window, &window, nil}[random.IntN(4)]
	}
	for range 500 {
		b := newBackend(t)
		bid := bidding("Ali", "Patrol", 90_000)
		bid.Terms.Inspection = drawWindow()
		b.mustOpen(listing("Patrol"), bid)
		shown := func() broker.Offer { return b.heard[len(b.heard)-1].Offer }

		terms := broker.Terms{Price: dirhams(91_000), Inspection: drawWindow(), Expires: january(8, 9)}
		b.must(broker.EventCounter{Reply: reply("Sam", shown(), terms)})
		mustHaveWarned(b, broker.EventAccept{Reply: reply("Ali", shown(), terms)}, "Ali", false)

		for range 3 {
			sides := []string{"Ali", "Sam"}
			by := random.IntN(2)
			cut := broker.Amendment{Price: dirhams(89_000), Expires: january(7, 10)}
			wasFirm := shown().Stage == broker.StageFirm{}
			if window := drawWindow(); window != nil && !wasFirm {
				until := b.clock.Add(*window)
				cut.InspectionUntil = &until
			}
			b.must(broker.EventProposeAmendment{Reply: amendmentReply(sides[by], shown(), cut)})
			answer := broker.EventAcceptAmendment{Reply: amendmentReply(sides[1-by], shown(), cut)}
			mustHaveWarned(b, answer, sides[1-by], wasFirm)
		}
	}
}
