package main

import (
	"testing"
	"time"

	"stet/broker"
)

func TestASiteKeepsAnInstantPriceOverARestart(t *testing.T) {
	for _, saves := range []bool{false, true} {
		b := startBackend(t, "Patrol")
		b.must(asking("Patrol", 90_000))
		b.bid("Bea", "Patrol", asIs(88_000))
		if saves {
			mustEqual(t, b.site.Save(), nil)
		}
		b.mustOpen()

		b.bid("Ali", "Patrol", asIs(92_000))
		b.mustHaveHeard("Ali", news{2: {broker.NewsOffered, broker.NewsAccepted}})
		b.mustHaveHeard("Bea", news{1: {broker.NewsOffered, broker.NewsLinedUp}})
	}
}

func TestAnInstantPriceAndItsWindowHaveToBePositive(t *testing.T) {
	b := startBackend(t, "Patrol")
	b.mustFail(asking("Patrol", 0), broker.ErrInvalidArgument)
	hasty := broker.InstantPrice{Price: dirhams(90_000), LongestInspection: new(time.Duration)}
	b.mustFail(broker.EventSetInstantPrice{Car: "Patrol", Seller: "Sam", InstantPrice: hasty}, broker.ErrInvalidArgument)
}

// This calls the broker directly, so that it doesn't rely on the site's lock.
func TestOffersThatRaceWithInstantPricesNeverShareACarOrABuyer(t *testing.T) {
	const size = 12
	cars, buyers := names("car", size), names("buyer", size)
	b := startBackend(t, cars...)
	var events []broker.Event
	for _, car := range cars {
		events = append(events, asking(car, 50_000), broker.EventMakeOffer{Car: car, Buyer: "Cy", Terms: asIs(49_999)})
		for _, buyer := range buyers {
			events = append(events, broker.EventMakeOffer{Car: car, Buyer: buyer, Terms: asIs(50_000)})
		}
	}

	race(events, func(_ int, event broker.Event) {
		if _, err := b.site.broker.Report(opening, event); err != nil {
			t.Error(err)
		}
	})

	// Everybody but Cy bid enough for everything, so each car ends up with its own buyer.
	served := map[string]bool{}
	for _, car := range cars {
		deals := 0
		for _, offer := range sure(b.site.broker.OffersFor(car, "Sam")) {
			if offer.Stage == (broker.StageFirm{}) {
				deals++
				served[offer.Buyer] = true
			}
		}
		mustEqual(t, deals, 1)
	}
	if len(served) != size || served["Cy"] {
		t.Fatalf("these have deals: %v", served)
	}
}
