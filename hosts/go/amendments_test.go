package main

import (
	"errors"
	"testing"
	"time"

	"stet/broker"
)

var (
	alisCut = broker.Amendment{Price: dirhams(86_000), Expires: january(7, 18)}
	samsCut = broker.Amendment{Price: dirhams(87_500), Expires: january(7, 20)}
)

// withProposal has Ali's deal for the Patrol, in which he asked at 12:00 for a lower price.
func withProposal(t *testing.T) *backend {
	b := startBackend(t)
	b.mustPlay(failedDeal[:4])
	b.clock = january(7, 12)
	b.must(broker.EventProposeAmendment{Reply: amendmentReply("Ali", b.latest("Ali"), alisCut)})
	return b
}

func TestASiteRestartsInTheMiddleOfAnAmendment(t *testing.T) {
	bargain := func(restarts bool) (*backend, broker.Outcome) {
		b := withProposal(t)
		mustEqual(t, b.site.Save(), nil)
		b.clock = january(7, 13)
		b.must(broker.EventProposeAmendment{Reply: amendmentReply("Sam", b.latest("Sam"), samsCut)})
		if restarts {
			mustEqual(t, len(b.records), 1)
			b.mustOpen()
		}
		b.clock = january(7, 14)
		return b, b.must(broker.EventAcceptAmendment{Reply: amendmentReply("Ali", b.latest("Ali"), samsCut)})
	}

	_, want := bargain(false)
	b, got := bargain(true)
	mustEqual(t, got, want)
	for _, notice := range allTo("Ali", b.sent) {
		checkNotice(t, notice)
	}

	mustEqual(t, b.site.Save(), nil)
	b.mustOpen()
	b.mustFail(broker.EventCompleteSale{Offer: 1}, broker.RefusalPriceNeeded)
	b.must(broker.EventCompleteSale{Offer: 1, Paid: &samsCut.Price})
}

func TestTheSitesTimerEndsAnAmendment(t *testing.T) {
	b := withProposal(t)
	b.clock = alisCut.Expires
	mustEqual(t, b.site.CloseOverdue(), nil)
	b.mustHaveHeard("Ali", news{1: {
		broker.NewsOffered, broker.NewsAccepted, broker.NewsAmendmentProposed, broker.NewsAmendmentExpired,
	}})
	b.mustHaveHeard("Bea", news{2: {broker.NewsOffered, broker.NewsLinedUp}})
}

func TestAnAmendmentOrAPaymentNeedsAPositivePrice(t *testing.T) {
	b := withProposal(t)
	free := broker.Amendment{Expires: january(7, 18)}
	b.mustFail(broker.EventProposeAmendment{Reply: amendmentReply("Ali", b.latest("Ali"), free)}, broker.ErrInvalidArgument)
	b.mustFail(broker.EventCompleteSale{Offer: 1, Paid: &free.Price}, broker.ErrInvalidArgument)
}

// This calls the broker directly, so that it doesn't rely on the site's lock.
func TestOfAnswersAndPaymentsThatCrossOnlyOneCounts(t *testing.T) {
	for range 200 {
		b := startBackend(t, "Patrol")
		agreed := asIs(90_000)
		b.must(broker.EventAccept{Reply: reply("Sam", b.bid("Ali", "Patrol", agreed), agreed)})
		cut := broker.Amendment{Price: dirhams(86_000), Expires: opening.Add(time.Hour)}
		b.must(broker.EventProposeAmendment{Reply: amendmentReply("Ali", b.latest("Ali"), cut)})
		deal := b.latest("Ali")

		// Whichever comes first rules the others out, except that the old price can be paid after a drop.
		events := []broker.Event{
			broker.EventAcceptAmendment{Reply: amendmentReply("Sam", deal, cut)},
			broker.EventDropAmendment{Offer: deal.ID, By: "Ali", Revision: deal.Revision},
			broker.EventCompleteSale{Offer: deal.ID, Paid: &agreed.Price},
			broker.EventCompleteSale{Offer: deal.ID},
		}
		succeeded := make([]bool, len(events))
		race(events, func(i int, event broker.Event) {
			_, err := b.site.broker.Report(opening, event)
			succeeded[i] = err == nil
			if err != nil && !errors.As(err, new(broker.Refusal)) {
				t.Error(err)
			}
		})

		amended, dropped, paid, paidUnpriced := succeeded[0], succeeded[1], succeeded[2], succeeded[3]
		if amended && dropped || paid && paidUnpriced || amended == (paid || paidUnpriced) {
			t.Fatalf("these succeeded: %v", succeeded)
		}
	}
}
