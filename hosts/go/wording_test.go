package main

import (
	"testing"
	"time"

	"stet/broker"
)

// lastWording returns what a person reads in their last notice.
func (b *backend) lastWording(user string) (wording string) {
	for _, notice := range b.heard {
		if notice.To == user {
			wording = describe(notice)
		}
	}
	return wording
}

func TestTheWordingOfAnAmendmentSaysWhatBecomesOfTheInspection(t *testing.T) {
	b := newBackend(t)
	site := b.mustOpen(listing("Patrol"), failedDeal[1].event, failedDeal[3].event)
	propose := func(until *time.Time) string {
		deal := sure(site.broker.ShoppingList("Ali"))[0]
		cut := broker.Amendment{Price: dirhams(89_000), InspectionUntil: until, Expires: january(7, 15)}
		sure(site.Report(broker.EventProposeAmendment{Reply: amendmentReply("Sam", deal, cut)}))
		return b.lastWording("Ali")
	}

	const start = "to Ali: Patrol at AED 90000.00: amendment_proposed"
	sooner := january(8, 9)
	mustEqual(t, propose(nil), start+", until 10 Jan 13:00 (Sam proposes AED 89000.00, with the inspection waived)")
	mustEqual(t, propose(&sooner), start+", until 10 Jan 13:00 (Sam proposes AED 89000.00, with the inspection ending 8 Jan 13:00)")
	sure(site.Report(broker.EventPassInspection{Offer: 1}))
	mustEqual(t, propose(nil), start+" (Sam proposes AED 89000.00)")
}

func TestTheWordingOfACounterofferSaysIfItHasNoInspection(t *testing.T) {
	b := newBackend(t)
	terms := broker.Terms{Price: dirhams(91_000), Expires: january(8, 9)}
	b.mustOpen(listing("Patrol"), failedDeal[1].event,
		broker.EventCounter{Reply: broker.Reply{Offer: 1, By: "Sam", Revision: 1, Terms: terms}})
	mustEqual(t, b.lastWording("Ali"), "to Ali: Patrol at AED 91000.00: countered, until 8 Jan 13:00 (with the inspection waived)")
}
