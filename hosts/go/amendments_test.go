package main

import (
	"errors"
	"testing"
	"time"

	"stet/broker"
)

var (
	alisCut = broker.Amendment{Price: dirhams(86_000), Expires: january(7, 18)}
	samsCut = broker.Amendment{Price: dirhams(87_500), Expires: january(7, 20)}
)

// proposedSite has Ali's deal for the Patrol, in which he asked at 12:00 for a lower price.
func proposedSite(t *testing.T) *testSite {
	s := newTestSite(t)
	s.play(failedDeal[:4])
	s.clock = january(7, 12)
	s.must(broker.EventProposeAmendment{Reply: amendmentReply("Ali", s.latest("Ali"), alisCut)})
	return s
}

func TestASiteRestartsInTheMiddleOfAnAmendment(t *testing.T) {
	bargain := func(restarts bool) (*testSite, broker.Outcome) {
		s := proposedSite(t)
		mustEqual(t, s.Save(), nil)
		s.clock = january(7, 13)
		s.must(broker.EventProposeAmendment{Reply: amendmentReply("Sam", s.latest("Sam"), samsCut)})
		if restarts {
			mustEqual(t, len(recordsIn(s.store)), 1)
			s.reopen()
		}
		s.clock = january(7, 14)
		return s, s.must(broker.EventAcceptAmendment{Reply: amendmentReply("Ali", s.latest("Ali"), samsCut)})
	}

	_, want := bargain(false)
	s, got := bargain(true)
	mustEqual(t, got, want)
	for _, notice := range s.inbox["Ali"] {
		checkNotice(t, notice)
	}

	mustEqual(t, s.Save(), nil)
	s.reopen()
	s.mustFail(broker.EventCompleteSale{Offer: 1}, broker.RefusalPriceNeeded)
	s.must(broker.EventCompleteSale{Offer: 1, Paid: &samsCut.Price})
}

func TestTheSitesTimerEndsAnAmendment(t *testing.T) {
	s := proposedSite(t)
	s.clock = alisCut.Expires
	mustEqual(t, s.CloseOverdue(), nil)
	s.mustHaveHeard("Ali", broker.NewsOffered, broker.NewsAccepted, broker.NewsAmendmentProposed, broker.NewsAmendmentExpired)
	s.mustHaveHeard("Bea", broker.NewsOffered, broker.NewsLinedUp)
}

func TestAnAmendmentOrAPaymentNeedsAPositivePrice(t *testing.T) {
	s := proposedSite(t)
	free := broker.Amendment{Expires: january(7, 18)}
	s.mustFail(broker.EventProposeAmendment{Reply: amendmentReply("Ali", s.latest("Ali"), free)}, broker.ErrInvalidArgument)
	s.mustFail(broker.EventCompleteSale{Offer: 1, Paid: &free.Price}, broker.ErrInvalidArgument)
}

// This calls the broker directly, so that it doesn't rely on the site's lock.
func TestOfAnswersAndPaymentsThatCrossOnlyOneCounts(t *testing.T) {
	for range 200 {
		s := newTestSite(t, "Patrol")
		agreed := asIs(90_000)
		s.must(broker.EventAccept{Reply: reply("Sam", s.bid("Ali", "Patrol", agreed), agreed)})
		cut := broker.Amendment{Price: dirhams(86_000), Expires: opening.Add(time.Hour)}
		s.must(broker.EventProposeAmendment{Reply: amendmentReply("Ali", s.latest("Ali"), cut)})
		deal := s.latest("Ali")

		// Whichever comes first rules the others out, except that the old price can be paid after a drop.
		events := []broker.Event{
			broker.EventAcceptAmendment{Reply: amendmentReply("Sam", deal, cut)},
			broker.EventDropAmendment{Offer: deal.ID, By: "Ali", Revision: deal.Revision},
			broker.EventCompleteSale{Offer: deal.ID, Paid: &agreed.Price},
			broker.EventCompleteSale{Offer: deal.ID},
		}
		succeeded := make([]bool, len(events))
		race(events, func(i int, event broker.Event) {
			_, err := s.broker.Report(opening, event)
			succeeded[i] = err == nil
			if err != nil && !errors.As(err, new(broker.Refusal)) {
				t.Error(err)
			}
		})

		amended, dropped, paid, paidUnpriced := succeeded[0], succeeded[1], succeeded[2], succeeded[3]
		if amended && dropped || paid && paidUnpriced || amended == (paid || paidUnpriced) {
			t.Fatalf("these succeeded: %v", succeeded)
		}
	}
}
