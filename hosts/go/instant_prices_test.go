package main

import (
	"sync"
	"testing"
	"time"

	"stet/broker"
)

// pricing has Sam set an instant price that allows three days for an inspection.
func pricing(car string, price int64) broker.Event {
	instant := broker.InstantPrice{Price: dirhams(price), LongestInspection: &threeDays}
	return broker.EventSetInstantPrice{Car: car, Seller: "sam", InstantPrice: instant}
}

func TestASiteKeepsAnInstantPriceOverARestart(t *testing.T) {
	for _, saves := range []bool{false, true} {
		s := newTestSite(t, "patrol")
		s.must(pricing("patrol", 90_000))
		s.bid("bea", "patrol", asIs(88_000))
		if saves {
			mustEqual(t, s.Save(), nil)
		}
		s.reopen()
		clear(s.inbox)

		s.bid("ali", "patrol", asIs(92_000))
		s.mustHaveHeard("ali", broker.NewsOffered, broker.NewsAccepted)
		s.mustHaveHeard("bea", broker.NewsLinedUp)
	}
}

func TestAnInstantPriceAndItsWindowHaveToBePositive(t *testing.T) {
	s := newTestSite(t, "patrol")
	s.mustFail(pricing("patrol", 0), broker.ErrInvalidArgument)
	hasty := broker.InstantPrice{Price: dirhams(90_000), LongestInspection: new(time.Duration)}
	s.mustFail(broker.EventSetInstantPrice{Car: "patrol", Seller: "sam", InstantPrice: hasty}, broker.ErrInvalidArgument)
}

// This calls the broker directly, so that it doesn't rely on the site's lock.
func TestOffersThatRaceWithInstantPricesNeverShareACarOrABuyer(t *testing.T) {
	const size = 12
	cars, buyers := names("car", size), names("buyer", size)
	s := newTestSite(t, cars...)
	var events []broker.Event
	for _, car := range cars {
		events = append(events, pricing(car, 50_000), broker.EventMakeOffer{Car: car, Buyer: "cy", Terms: asIs(49_999)})
		for _, buyer := range buyers {
			events = append(events, broker.EventMakeOffer{Car: car, Buyer: buyer, Terms: asIs(50_000)})
		}
	}

	start := make(chan struct{})
	var group sync.WaitGroup
	for _, event := range events {
		group.Add(1)
		go func() {
			defer group.Done()
			<-start
			if _, err := s.broker.Report(opening, event); err != nil {
				t.Error(err)
			}
		}()
	}
	close(start)
	group.Wait()

	// Everybody but Cy bid enough for everything, so each car ends up with its own buyer.
	served := map[string]bool{}
	for _, car := range cars {
		deals := 0
		for _, offer := range sure(s.broker.OffersFor(car, "sam")) {
			if offer.Stage == (broker.StageFirm{}) {
				deals++
				served[offer.Buyer] = true
			}
		}
		mustEqual(t, deals, 1)
	}
	if len(served) != size || served["cy"] {
		t.Fatalf("these have deals: %v", served)
	}
}
