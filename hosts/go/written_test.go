package main

import (
	"encoding/json"
	"reflect"
	"testing"
	"time"

	"stet/broker"
)

// january returns a whole hour in January 2027, in UTC as the library gives its times.
func january(day, hour int) time.Time { return time.Date(2027, 1, day, hour, 0, 0, 0, time.UTC) }

// checkRecord stores an event as a backend would, and checks that it reads back.
func checkRecord(t *testing.T, at time.Time, event broker.Event) string {
	t.Helper()
	type record struct {
		At    time.Time
		Event broker.Event
	}
	line := string(sure(json.Marshal(record{at, event})))
	var back record
	if err := json.Unmarshal([]byte(line), &back); err != nil || !back.At.Equal(at) || !isSameEvent(back.Event, event) {
		t.Fatalf("%#v is written as %s, and read as %#v: %v", event, line, back, err)
	}
	return line
}

// isSameEvent compares two events, whatever zones their times are in.
func isSameEvent(a, b broker.Event) bool { return reflect.DeepEqual(inUTC(a), inUTC(b)) }

func inUTC(event broker.Event) broker.Event {
	switch e := event.(type) {
	case broker.EventMakeOffer:
		e.Terms.Expires = e.Terms.Expires.UTC()
		return e
	case broker.EventCounter:
		e.Reply.Terms.Expires = e.Reply.Terms.Expires.UTC()
		return e
	case broker.EventAccept:
		e.Reply.Terms.Expires = e.Reply.Terms.Expires.UTC()
		return e
	case broker.EventRenew:
		e.Reply.Terms.Expires = e.Reply.Terms.Expires.UTC()
		return e
	}
	return event
}

// checkNotice queues a notice as a backend would, and checks that it reads back.
func checkNotice(t *testing.T, notice broker.Notice) string {
	t.Helper()
	line := string(sure(json.Marshal(notice)))
	var back broker.Notice
	if err := json.Unmarshal([]byte(line), &back); err != nil || !reflect.DeepEqual(back, notice) {
		t.Fatalf("%#v is written as %s, and read as %#v: %v", notice, line, back, err)
	}
	return line
}

func TestEventsWithTheSameFieldsHaveDifferentRecords(t *testing.T) {
	same := broker.Reply{Offer: 1, By: "ali", Revision: 2, Terms: broker.Terms{
		Price: dirhams(90_000), Expires: january(8, 9),
	}}
	written := map[string]bool{}
	for _, event := range []broker.Event{
		broker.EventPassInspection{Offer: 1},
		broker.EventFailInspection{Offer: 1},
		broker.EventCompleteSale{Offer: 1},
		broker.EventWithdraw{Offer: 1, By: "ali"},
		broker.EventBackOut{Offer: 1, By: "ali"},
		broker.EventCounter{Reply: same},
		broker.EventAccept{Reply: same},
		broker.EventRenew{Reply: same},
	} {
		line := checkRecord(t, january(7, 15), event)
		if written[line] {
			t.Errorf("%T has another event's record, %s", event, line)
		}
		written[line] = true
	}
}

func TestANoticeOfAFirmDealCanWaitInAQueue(t *testing.T) {
	s := newTestSite(t, "patrol")
	offer := s.bid("ali", "patrol", asIs(90_000))
	checkNotice(t, s.must(broker.EventAccept{Reply: reply("sam", offer, offer.Terms)}).Notices[0])
}
