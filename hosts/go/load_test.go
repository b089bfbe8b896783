package main

import (
	"errors"
	"runtime"
	"testing"
	"time"

	"stet/broker"
)

// This calls the broker directly, so that it doesn't rely on the site's lock.
func TestAcceptancesThatRaceNeverShareACarOrABuyer(t *testing.T) {
	const size = 12
	b := startBackend(t, names("car", size)...)
	var offers []broker.Offer
	for _, buyer := range names("buyer", size) {
		for _, car := range names("car", size) {
			offers = append(offers, b.bid(buyer, car, asIs(50_000)))
		}
	}

	deals := make(chan broker.Offer, len(offers))
	race(offers, func(_ int, offer broker.Offer) {
		_, err := b.site.broker.Report(opening, broker.EventAccept{Reply: reply("Sam", offer, offer.Terms)})
		if err == nil {
			deals <- offer
		} else if !errors.Is(err, broker.RefusalOutOfDate) {
			t.Error(err)
		}
		if list, err := b.site.broker.ShoppingList(offer.Buyer); err != nil || len(list) != size {
			t.Errorf("%s has %d offers: %v", offer.Buyer, len(list), err)
		}
	})
	close(deals)

	// Everybody bid for everything, so each car ends up with its own buyer.
	count, cars, buyers := 0, map[string]bool{}, map[string]bool{}
	for deal := range deals {
		count++
		cars[deal.Car], buyers[deal.Buyer] = true, true
	}
	if count != size || len(cars) != size || len(buyers) != size {
		t.Fatalf("%d deals, for %d cars and %d buyers", count, len(cars), len(buyers))
	}
}

// withCrowd has Ali's offer for the Patrol, among as many others for it as there are rivals.
func withCrowd(t *testing.T, rivals int) *backend {
	b := startBackend(t, "Patrol")
	b.stopWatching()
	for _, buyer := range append(names("buyer", rivals), "Ali") {
		b.bid(buyer, "Patrol", asIs(50_000))
	}
	return b
}

// bytesPerRun measures work by the memory that it allocates, which is steadier than a clock.
func bytesPerRun(work func()) uint64 {
	const runs = 50
	var before, after runtime.MemStats
	work()
	runtime.ReadMemStats(&before)
	for range runs {
		work()
	}
	runtime.ReadMemStats(&after)
	return (after.TotalAlloc - before.TotalAlloc) / runs
}

// Only a call that shows or changes a crowd's offers may cost more for the crowd.
func TestACallAboutOneOfferCostsNoMoreForAPopularCar(t *testing.T) {
	quiet, crowded := withCrowd(t, 2), withCrowd(t, 5_000)
	for name, work := range map[string]func(*backend){
		"a buyer's page":     func(b *backend) { sure(b.site.broker.OffersFor("Patrol", "Ali")) },
		"a passer-by's page": func(b *backend) { sure(b.site.broker.OffersFor("Patrol", "Cy")) },
		"a shopping list":    func(b *backend) { sure(b.site.broker.ShoppingList("Ali")) },
		"the next deadline":  func(b *backend) { sure(b.site.broker.NextDeadline()) },
		"an idle tick":       func(b *backend) { b.must(broker.EventTick{}) },
		"a refusal": func(b *backend) {
			b.mustFail(broker.EventMakeOffer{Car: "Patrol", Buyer: "Ali", Terms: asIs(1)}, broker.RefusalAlreadyBidding)
		},
		"an offer, a counteroffer and a withdrawal": func(b *backend) {
			offer := b.bid("Bea", "Patrol", asIs(40_000))
			b.must(broker.EventCounter{Reply: reply("Sam", offer, asIs(60_000))})
			b.must(broker.EventWithdraw{Offer: offer.ID, By: "Bea"})
		},
	} {
		few, many := bytesPerRun(func() { work(quiet) }), bytesPerRun(func() { work(crowded) })
		if many > 2*few+1024 {
			t.Errorf("%s takes %d bytes among 2 rivals, and %d among 5,000", name, few, many)
		}
	}
}

func TestAnAmendmentCostsNoMoreForADealThatHoldsACrowd(t *testing.T) {
	cost := func(b *backend) uint64 {
		shown := sure(b.site.broker.ShoppingList("Ali"))[0]
		step := func(event broker.Event) { shown = lastTo("Ali", b.must(event).Notices).Offer }
		step(broker.EventAccept{Reply: reply("Sam", shown, asIs(50_000))})
		return bytesPerRun(func() {
			cut := broker.Amendment{Price: dirhams(49_000), Expires: b.clock.Add(time.Minute)}
			propose := func() { step(broker.EventProposeAmendment{Reply: amendmentReply("Ali", shown, cut)}) }
			propose()
			step(broker.EventAcceptAmendment{Reply: amendmentReply("Sam", shown, cut)})
			propose()
			step(broker.EventDropAmendment{Offer: shown.ID, By: "Sam", Revision: shown.Revision})
			propose()
			b.clock = cut.Expires
			step(broker.EventTick{})
		})
	}
	if few, many := cost(withCrowd(t, 2)), cost(withCrowd(t, 5_000)); many > 2*few+1024 {
		t.Errorf("it takes %d bytes among 2 rivals, and %d among 5,000", few, many)
	}
}

func TestAnOfferBelowTheInstantPriceCostsNoMoreForAPopularCar(t *testing.T) {
	cost := func(b *backend) uint64 {
		b.must(asking("Patrol", 60_000))
		return bytesPerRun(func() {
			offer := b.bid("Bea", "Patrol", asIs(40_000))
			b.must(broker.EventCounter{Reply: reply("Bea", offer, asIs(59_000))})
			b.must(broker.EventWithdraw{Offer: offer.ID, By: "Bea"})
		})
	}
	if few, many := cost(withCrowd(t, 2)), cost(withCrowd(t, 5_000)); many > 2*few+1024 {
		t.Errorf("it takes %d bytes among 2 rivals, and %d among 5,000", few, many)
	}
}

func TestAnInstantPriceChoosesAmongACrowd(t *testing.T) {
	const size = 100_000
	b := startBackend(t, "Patrol")
	b.stopWatching()
	b.must(asking("Patrol", 60_000))
	for i, buyer := range names("buyer", size) {
		b.must(broker.EventMakeOffer{Car: "Patrol", Buyer: buyer, Terms: asIs(50_000 + int64(i%1_000))})
	}

	began := time.Now()
	mustEqual(t, len(b.must(asking("Patrol", 55_000)).Notices), 0)
	t.Log("a price that none of 100,000 offers meets", time.Since(began))

	began = time.Now()
	notices := b.must(asking("Patrol", 50_000)).Notices
	t.Log("a price that they all meet", time.Since(began))
	mustEqual(t, len(notices), 2*size)
	mustEqual(t, notices[0].News, broker.NewsAccepted)
	mustEqual(t, notices[0].To, "buyer999")
}

func TestALateTickOnASiteFullOfAmendments(t *testing.T) {
	const size = 50_000
	cars := names("car", size)
	b := startBackend(t, cars...)
	b.stopWatching()
	terms := asIs(50_000)
	terms.Inspection = &threeDays
	cut := broker.Amendment{Price: dirhams(49_000), Expires: opening.Add(time.Hour)}
	for i, buyer := range names("buyer", size) {
		offer := b.must(broker.EventMakeOffer{Car: cars[i], Buyer: buyer, Terms: terms}).Notices[0].Offer
		deal := b.must(broker.EventAccept{Reply: reply("Sam", offer, terms)}).Notices[0].Offer
		b.must(broker.EventProposeAmendment{Reply: amendmentReply(buyer, deal, cut)})
	}
	mustEqual(t, b.site.Save(), nil)
	b.mustOpen()
	b.stopWatching()

	b.clock = opening.Add(threeDays)
	began := time.Now()
	notices := b.must(broker.EventTick{}).Notices
	t.Log("50,000 expiries and 50,000 overdue inspections", time.Since(began))
	mustEqual(t, len(notices), 4*size)
	for i, notice := range notices {
		mustEqual(t, notice.News == broker.NewsAmendmentExpired, i < 2*size)
	}
}

func TestALargeSite(t *testing.T) {
	const size = 50_000
	cars, buyers := names("car", size), names("buyer", size)
	b := startBackend(t, cars...)
	b.stopWatching()
	timed := func(what string, work func()) {
		began := time.Now()
		work()
		t.Log(what, time.Since(began))
	}
	mustChange := func(event broker.Event, offers int) {
		if got := len(b.must(event).Notices); got != 2*offers {
			t.Fatalf("%+v gave %d notices, want %d", event, got, 2*offers)
		}
	}

	// Every buyer wants the first car and two others, and a dealer bids for them all.
	timed("200,000 offers", func() {
		for i, buyer := range buyers {
			for _, car := range []string{cars[0], cars[1+i%(size-1)], cars[1+(i+1)%(size-1)]} {
				mustChange(broker.EventMakeOffer{Car: car, Buyer: buyer, Terms: asIs(50_000)}, 1)
			}
			mustChange(broker.EventMakeOffer{Car: cars[i], Buyer: "dealer", Terms: asIs(40_000)}, 1)
		}
	})
	first := sure(b.site.broker.OffersFor(cars[0], "dealer"))[0]
	timed("a deal that holds 100,000", func() {
		mustChange(broker.EventAccept{Reply: reply("Sam", first, first.Terms)}, 2*size)
	})
	timed("amending it 1,000 times", func() {
		deal := sure(b.site.broker.OffersFor(cars[0], "dealer"))[0]
		for cut := range int64(1_000) {
			amendment := broker.Amendment{Price: dirhams(39_999 - cut), Expires: opening.Add(time.Hour)}
			mustChange(broker.EventProposeAmendment{Reply: amendmentReply("dealer", deal, amendment)}, 1)
			deal.Revision++
			mustChange(broker.EventAcceptAmendment{Reply: amendmentReply("Sam", deal, amendment)}, 1)
			deal.Revision++
		}
	})
	timed("saving and restoring", func() {
		saved, err := b.site.broker.Save()
		if err != nil {
			t.Fatal(err)
		}
		if b.site.broker, err = broker.BrokerRestore(saved); err != nil {
			t.Fatal(err)
		}
	})
	timed("reviving 100,000", func() {
		mustChange(broker.EventBackOut{Offer: first.ID, By: "dealer"}, 2*size)
	})
	timed("closing them all", func() {
		b.clock = opening.Add(48 * time.Hour)
		mustChange(broker.EventTick{}, 4*size-1)
	})
}
