package main

import (
	"encoding/json"
	"errors"
	"math"
	"reflect"
	"strings"
	"testing"
	"time"

	"stet/broker"
)

const lineBreaks = "\n\r\v\f\u0085\u2028\u2029"

// january returns a whole hour in January 2027, in UTC as the library gives its times.
func january(day, hour int) time.Time { return time.Date(2027, 1, day, hour, 0, 0, 0, time.UTC) }

// checkRecord stores an event as a backend would, and checks that it reads back.
func checkRecord(t *testing.T, at time.Time, event broker.Event) string {
	t.Helper()
	line := sure(broker.WriteRecord(at, event))
	backAt, back, err := broker.ReadRecord([]byte(line))
	if err != nil || !backAt.Equal(at) || !isSameEvent(back, event) || strings.ContainsAny(line, lineBreaks) {
		t.Fatalf("%#v is written as %q, and read as %#v at %v: %v", event, line, back, backAt, err)
	}
	return line
}

// isSameEvent compares two events, whatever zones their times are in.
func isSameEvent(a, b broker.Event) bool { return reflect.DeepEqual(inUTC(a), inUTC(b)) }

func inUTC(event broker.Event) broker.Event {
	switch e := event.(type) {
	case broker.EventMakeOffer:
		e.Terms.Expires = e.Terms.Expires.UTC()
		return e
	case broker.EventCounter:
		e.Reply.Terms.Expires = e.Reply.Terms.Expires.UTC()
		return e
	case broker.EventAccept:
		e.Reply.Terms.Expires = e.Reply.Terms.Expires.UTC()
		return e
	case broker.EventRenew:
		e.Reply.Terms.Expires = e.Reply.Terms.Expires.UTC()
		return e
	case broker.EventProposeAmendment:
		e.Reply.Amendment = amendmentInUTC(e.Reply.Amendment)
		return e
	case broker.EventAcceptAmendment:
		e.Reply.Amendment = amendmentInUTC(e.Reply.Amendment)
		return e
	}
	return event
}

func amendmentInUTC(a broker.Amendment) broker.Amendment {
	a.Expires = a.Expires.UTC()
	if a.InspectionUntil != nil {
		until := a.InspectionUntil.UTC()
		a.InspectionUntil = &until
	}
	return a
}

// checkNotice queues a notice as a backend would, and checks that it reads back.
func checkNotice(t *testing.T, notice broker.Notice) string {
	t.Helper()
	line := sure(broker.WriteNotice(notice))
	back, err := broker.ReadNotice([]byte(line))
	if err != nil || !reflect.DeepEqual(back, notice) || strings.ContainsAny(line, lineBreaks) {
		t.Fatalf("%#v is written as %q, and read as %#v: %v", notice, line, back, err)
	}

	// A messaging service has only its own reader.
	var plain struct {
		To, News string
		Offer    struct{ Price string }
	}
	err = json.Unmarshal([]byte(line), &plain)
	if err != nil || plain.To != notice.To || plain.News != string(notice.News) ||
		plain.Offer.Price != notice.Offer.Terms.Price.String() {
		t.Fatalf("Go reads %s as %+v: %v", line, plain, err)
	}
	return line
}

func TestEventsWithTheSameFieldsHaveDifferentRecords(t *testing.T) {
	same := broker.Reply{Offer: 1, By: "ali", Revision: 2, Terms: broker.Terms{
		Price: dirhams(90_000), Expires: january(8, 9),
	}}
	written := map[string]bool{}
	for _, event := range []broker.Event{
		broker.EventPassInspection{Offer: 1},
		broker.EventFailInspection{Offer: 1},
		broker.EventCompleteSale{Offer: 1},
		broker.EventWithdraw{Offer: 1, By: "ali"},
		broker.EventBackOut{Offer: 1, By: "ali"},
		broker.EventCounter{Reply: same},
		broker.EventAccept{Reply: same},
		broker.EventRenew{Reply: same},
	} {
		line := checkRecord(t, january(7, 15), event)
		if written[line] {
			t.Errorf("%T has another event's record, %s", event, line)
		}
		written[line] = true
	}
}

func TestANoticeOfAFirmDealCanWaitInAQueue(t *testing.T) {
	s := newTestSite(t, "patrol")
	offer := s.bid("ali", "patrol", asIs(90_000))
	checkNotice(t, s.must(broker.EventAccept{Reply: reply("sam", offer, offer.Terms)}).Notices[0])
}

// timed is an event and the time at which it's reported.
type timed struct {
	at    time.Time
	event broker.Event
}

// In this story Ali's deal for the Patrol fails its inspection, and Bea is the backup.
var (
	threeDays = 72 * time.Hour
	alisTerms = broker.Terms{Price: dirhams(90_000), Inspection: &threeDays, Expires: january(8, 9)}
	beasTerms = broker.Terms{Price: dirhams(88_000), Expires: january(8, 9)}

	failedDeal = []timed{
		{january(7, 9), broker.EventListCar{Car: "Patrol", Seller: "Sam"}},
		{january(7, 9), broker.EventMakeOffer{Car: "Patrol", Buyer: "Ali", Terms: alisTerms}},
		{january(7, 9), broker.EventMakeOffer{Car: "Patrol", Buyer: "Bea", Terms: beasTerms}},
		{january(7, 10), broker.EventAccept{Reply: broker.Reply{Offer: 1, By: "Sam", Revision: 1, Terms: alisTerms}}},
		{january(7, 15), broker.EventFailInspection{Offer: 1}},
	}
	beasRevived = broker.Offer{
		ID: 2, Car: "Patrol", Buyer: "Bea", Seller: "Sam", Revision: 3, Terms: beasTerms,
		Stage: broker.StageRevived{Until: january(8, 3)},
	}
)

// play reports the events to a new broker, and returns it and all of their notices.
func play(story []timed) (*broker.Broker, []broker.Notice) {
	b := sure(broker.NewBroker(12 * time.Hour))
	var notices []broker.Notice
	for _, step := range story {
		notices = append(notices, sure(b.Report(step.at, step.event)).Notices...)
	}
	return b, notices
}

// readAll reads the records back.
func readAll(t *testing.T, records []string) []timed {
	t.Helper()
	var story []timed
	for _, record := range records {
		at, event, err := broker.ReadRecord([]byte(record))
		if err != nil {
			t.Fatalf("%s: %v", record, err)
		}
		story = append(story, timed{at, event})
	}
	return story
}

func mustEqual[T any](t *testing.T, got, want T) {
	t.Helper()
	if !reflect.DeepEqual(got, want) {
		t.Fatalf("\n got: %+v\nwant: %+v", got, want)
	}
}

func TestRecordsGiveANewBrokerTheSameNotices(t *testing.T) {
	var records []string
	for _, step := range failedDeal {
		records = append(records, checkRecord(t, step.at, step.event))
	}

	_, want := play(failedDeal)
	b, got := play(readAll(t, records))
	mustEqual(t, got, want)
	mustEqual(t, sure(b.ShoppingList("Bea")), []broker.Offer{beasRevived})
}

func TestADamagedRecordIsRefused(t *testing.T) {
	record := []byte(checkRecord(t, failedDeal[1].at, failedDeal[1].event))
	mustRefuse := func(line []byte) {
		if _, event, err := broker.ReadRecord(line); !errors.Is(err, broker.BadRecordDamaged) {
			t.Fatalf("%q is read as %+v: %v", line, event, err)
		}
	}

	mustRefuse(nil)
	for at := range record {
		mustRefuse(record[:at])
		for bit := range 8 {
			record[at] ^= 1 << bit
			mustRefuse(record)
			record[at] ^= 1 << bit
		}
	}
}

func TestExtremeOffersReadBackExactly(t *testing.T) {
	shortest, longest := time.Microsecond, time.Duration(math.MaxInt64).Truncate(time.Microsecond)
	for _, each := range []struct {
		buyer       string
		at, expires time.Time
		inspection  *time.Duration
	}{
		{"علي \"Al\"\n", january(7, 9).Add(time.Microsecond), january(7, 10), &shortest},
		{lineBreaks + "\x00\\u2028🚗", time.UnixMicro(-1 << 59), time.UnixMicro(1 << 59), &longest},
	} {
		offer := broker.EventMakeOffer{Car: "Patrol", Buyer: each.buyer, Terms: broker.Terms{
			Price: sure(broker.ParseAed("92233720368547758.07")), Inspection: each.inspection, Expires: each.expires,
		}}
		checkRecord(t, each.at, offer)
		_, notices := play([]timed{failedDeal[0], {each.at, offer}})
		mustEqual(t, len(notices), 2)
		for _, notice := range notices {
			checkNotice(t, notice)
		}
	}
}

func TestABackupsNoticesAreWrittenWithOnlyHerOwnPrice(t *testing.T) {
	_, notices := play(failedDeal)
	var lines []string
	for _, notice := range notices {
		if notice.To == "Bea" {
			lines = append(lines, checkNotice(t, notice))
		}
	}

	const offer = `"offer":{"id":2,"car":"Patrol","buyer":"Bea","seller":"Sam",`
	const terms = `"price":"88000.00","inspection_seconds":null,"expires":"2027-01-08T09:00:00.000Z",` +
		`"pending":null,"is_amended":false}}`
	mustEqual(t, lines[1:], []string{
		`{"to":"Bea","news":"lined_up","deadline":null,` + offer +
			`"revision":2,"stage":"backup","stage_until":null,` + terms,
		`{"to":"Bea","news":"revived","deadline":"2027-01-08T03:00:00.000Z",` + offer +
			`"revision":3,"stage":"revived","stage_until":"2027-01-08T03:00:00.000Z",` + terms,
	})
	if _, err := broker.ReadNotice([]byte("{}")); !errors.Is(err, broker.BadNoticeUnreadable) {
		t.Fatalf("{} gave %v", err)
	}
}
