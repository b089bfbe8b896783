package main

import (
	"testing"
	"time"

	"stet/broker"
)

func TestASiteKeepsAnInstantPriceOverARestart(t *testing.T) {
	for _, saves := range []bool{false, true} {
		s := newTestSite(t, "Patrol")
		s.must(asking("Patrol", 90_000))
		s.bid("Bea", "Patrol", asIs(88_000))
		if saves {
			mustEqual(t, s.Save(), nil)
		}
		s.reopen()
		clear(s.inbox)

		s.bid("Ali", "Patrol", asIs(92_000))
		s.mustHaveHeard("Ali", broker.NewsOffered, broker.NewsAccepted)
		s.mustHaveHeard("Bea", broker.NewsLinedUp)
	}
}

func TestAnInstantPriceAndItsWindowHaveToBePositive(t *testing.T) {
	s := newTestSite(t, "Patrol")
	s.mustFail(asking("Patrol", 0), broker.ErrInvalidArgument)
	hasty := broker.InstantPrice{Price: dirhams(90_000), LongestInspection: new(time.Duration)}
	s.mustFail(broker.EventSetInstantPrice{Car: "Patrol", Seller: "Sam", InstantPrice: hasty}, broker.ErrInvalidArgument)
}

// This calls the broker directly, so that it doesn't rely on the site's lock.
func TestOffersThatRaceWithInstantPricesNeverShareACarOrABuyer(t *testing.T) {
	const size = 12
	cars, buyers := names("car", size), names("buyer", size)
	s := newTestSite(t, cars...)
	var events []broker.Event
	for _, car := range cars {
		events = append(events, asking(car, 50_000), broker.EventMakeOffer{Car: car, Buyer: "Cy", Terms: asIs(49_999)})
		for _, buyer := range buyers {
			events = append(events, broker.EventMakeOffer{Car: car, Buyer: buyer, Terms: asIs(50_000)})
		}
	}

	race(events, func(_ int, event broker.Event) {
		if _, err := s.broker.Report(opening, event); err != nil {
			t.Error(err)
		}
	})

	// Everybody but Cy bid enough for everything, so each car ends up with its own buyer.
	served := map[string]bool{}
	for _, car := range cars {
		deals := 0
		for _, offer := range sure(s.broker.OffersFor(car, "Sam")) {
			if offer.Stage == (broker.StageFirm{}) {
				deals++
				served[offer.Buyer] = true
			}
		}
		mustEqual(t, deals, 1)
	}
	if len(served) != size || served["Cy"] {
		t.Fatalf("these have deals: %v", served)
	}
}
