package main

import (
	"errors"
	"runtime"
	"testing"
	"time"

	"stet/broker"
)

// This calls the broker directly, so that it doesn't rely on the site's lock.
func TestAcceptancesThatRaceNeverShareACarOrABuyer(t *testing.T) {
	const size = 12
	s := newTestSite(t, names("car", size)...)
	var offers []broker.Offer
	for _, buyer := range names("buyer", size) {
		for _, car := range names("car", size) {
			offers = append(offers, s.bid(buyer, car, asIs(50_000)))
		}
	}

	deals := make(chan broker.Offer, len(offers))
	race(offers, func(_ int, offer broker.Offer) {
		_, err := s.broker.Report(opening, broker.EventAccept{Reply: reply("Sam", offer, offer.Terms)})
		if err == nil {
			deals <- offer
		} else if !errors.Is(err, broker.RefusalOutOfDate) {
			t.Error(err)
		}
		if list, err := s.broker.ShoppingList(offer.Buyer); err != nil || len(list) != size {
			t.Errorf("%s has %d offers: %v", offer.Buyer, len(list), err)
		}
	})
	close(deals)

	// Everybody bid for everything, so each car ends up with its own buyer.
	count, cars, buyers := 0, map[string]bool{}, map[string]bool{}
	for deal := range deals {
		count++
		cars[deal.Car], buyers[deal.Buyer] = true, true
	}
	if count != size || len(cars) != size || len(buyers) != size {
		t.Fatalf("%d deals, for %d cars and %d buyers", count, len(cars), len(buyers))
	}
}

// crowdedSite has Ali's offer for the Patrol, among as many others for it as there are rivals.
func crowdedSite(t *testing.T, rivals int) *testSite {
	s := newTestSite(t, "Patrol")
	for _, buyer := range append(names("buyer", rivals), "Ali") {
		s.bid(buyer, "Patrol", asIs(50_000))
	}
	return s
}

// bytesPerRun measures work by the memory that it allocates, which is steadier than a clock.
func bytesPerRun(work func()) uint64 {
	const runs = 50
	var before, after runtime.MemStats
	work()
	runtime.ReadMemStats(&before)
	for range runs {
		work()
	}
	runtime.ReadMemStats(&after)
	return (after.TotalAlloc - before.TotalAlloc) / runs
}

// Only a call that shows or changes a crowd's offers may cost more for the crowd.
func TestACallAboutOneOfferCostsNoMoreForAPopularCar(t *testing.T) {
	quiet, crowded := crowdedSite(t, 2), crowdedSite(t, 5_000)
	for name, work := range map[string]func(*testSite){
		"a buyer's page":     func(s *testSite) { sure(s.broker.OffersFor("Patrol", "Ali")) },
		"a passer-by's page": func(s *testSite) { sure(s.broker.OffersFor("Patrol", "Cy")) },
		"a shopping list":    func(s *testSite) { sure(s.broker.ShoppingList("Ali")) },
		"the next deadline":  func(s *testSite) { sure(s.broker.NextDeadline()) },
		"an idle tick":       func(s *testSite) { s.must(broker.EventTick{}) },
		"a refusal": func(s *testSite) {
			s.mustFail(broker.EventMakeOffer{Car: "Patrol", Buyer: "Ali", Terms: asIs(1)}, broker.RefusalAlreadyBidding)
		},
		"an offer, a counteroffer and a withdrawal": func(s *testSite) {
			offer := s.bid("Bea", "Patrol", asIs(40_000))
			s.must(broker.EventCounter{Reply: reply("Sam", offer, asIs(60_000))})
			s.must(broker.EventWithdraw{Offer: offer.ID, By: "Bea"})
			clear(s.inbox)
		},
	} {
		few, many := bytesPerRun(func() { work(quiet) }), bytesPerRun(func() { work(crowded) })
		if many > 2*few+1024 {
			t.Errorf("%s takes %d bytes among 2 rivals, and %d among 5,000", name, few, many)
		}
	}
}

func TestAnAmendmentCostsNoMoreForADealThatHoldsACrowd(t *testing.T) {
	cost := func(s *testSite) uint64 {
		s.must(broker.EventAccept{Reply: reply("Sam", s.latest("Ali"), asIs(50_000))})
		return bytesPerRun(func() {
			cut := broker.Amendment{Price: dirhams(49_000), Expires: s.clock.Add(time.Minute)}
			propose := func() { s.must(broker.EventProposeAmendment{Reply: amendmentReply("Ali", s.latest("Ali"), cut)}) }
			propose()
			s.must(broker.EventAcceptAmendment{Reply: amendmentReply("Sam", s.latest("Ali"), cut)})
			propose()
			s.must(broker.EventDropAmendment{Offer: s.latest("Ali").ID, By: "Sam", Revision: s.latest("Ali").Revision})
			propose()
			s.clock = cut.Expires
			s.must(broker.EventTick{})
			s.inbox["Sam"] = nil
		})
	}
	if few, many := cost(crowdedSite(t, 2)), cost(crowdedSite(t, 5_000)); many > 2*few+1024 {
		t.Errorf("it takes %d bytes among 2 rivals, and %d among 5,000", few, many)
	}
}

func TestAnOfferBelowTheInstantPriceCostsNoMoreForAPopularCar(t *testing.T) {
	cost := func(s *testSite) uint64 {
		s.must(asking("Patrol", 60_000))
		return bytesPerRun(func() {
			offer := s.bid("Bea", "Patrol", asIs(40_000))
			s.must(broker.EventCounter{Reply: reply("Bea", offer, asIs(59_000))})
			s.must(broker.EventWithdraw{Offer: offer.ID, By: "Bea"})
			clear(s.inbox)
		})
	}
	if few, many := cost(crowdedSite(t, 2)), cost(crowdedSite(t, 5_000)); many > 2*few+1024 {
		t.Errorf("it takes %d bytes among 2 rivals, and %d among 5,000", few, many)
	}
}

func TestAnInstantPriceChoosesAmongACrowd(t *testing.T) {
	const size = 100_000
	s := newTestSite(t, "Patrol")
	s.send = func(broker.Notice) {}
	s.must(asking("Patrol", 60_000))
	for i, buyer := range names("buyer", size) {
		s.must(broker.EventMakeOffer{Car: "Patrol", Buyer: buyer, Terms: asIs(50_000 + int64(i%1_000))})
	}

	began := time.Now()
	mustEqual(t, len(s.must(asking("Patrol", 55_000)).Notices), 0)
	t.Log("a price that none of 100,000 offers meets", time.Since(began))

	began = time.Now()
	notices := s.must(asking("Patrol", 50_000)).Notices
	t.Log("a price that they all meet", time.Since(began))
	mustEqual(t, len(notices), 2*size)
	mustEqual(t, notices[0].News, broker.NewsAccepted)
	mustEqual(t, notices[0].To, "buyer999")
}

func TestALateTickOnASiteFullOfAmendments(t *testing.T) {
	const size = 50_000
	cars := names("car", size)
	s := newTestSite(t, cars...)
	s.send = func(broker.Notice) {}
	terms := asIs(50_000)
	terms.Inspection = &threeDays
	cut := broker.Amendment{Price: dirhams(49_000), Expires: opening.Add(time.Hour)}
	for i, buyer := range names("buyer", size) {
		offer := s.must(broker.EventMakeOffer{Car: cars[i], Buyer: buyer, Terms: terms}).Notices[0].Offer
		deal := s.must(broker.EventAccept{Reply: reply("Sam", offer, terms)}).Notices[0].Offer
		s.must(broker.EventProposeAmendment{Reply: amendmentReply(buyer, deal, cut)})
	}
	mustEqual(t, s.Save(), nil)
	s.reopen()

	s.clock = opening.Add(threeDays)
	began := time.Now()
	notices := s.must(broker.EventTick{}).Notices
	t.Log("50,000 expiries and 50,000 overdue inspections", time.Since(began))
	mustEqual(t, len(notices), 4*size)
	for i, notice := range notices {
		mustEqual(t, notice.News == broker.NewsAmendmentExpired, i < 2*size)
	}
}

func TestALargeSite(t *testing.T) {
	const size = 50_000
	cars, buyers := names("car", size), names("buyer", size)
	s := newTestSite(t, cars...)
	s.send = func(broker.Notice) {}
	timed := func(what string, work func()) {
		began := time.Now()
		work()
		t.Log(what, time.Since(began))
	}
	mustChange := func(event broker.Event, offers int) {
		if got := len(s.must(event).Notices); got != 2*offers {
			t.Fatalf("%+v gave %d notices, want %d", event, got, 2*offers)
		}
	}

	// Every buyer wants the first car and two others, and a dealer bids for them all.
	timed("200,000 offers", func() {
		for i, buyer := range buyers {
			for _, car := range []string{cars[0], cars[1+i%(size-1)], cars[1+(i+1)%(size-1)]} {
				mustChange(broker.EventMakeOffer{Car: car, Buyer: buyer, Terms: asIs(50_000)}, 1)
			}
			mustChange(broker.EventMakeOffer{Car: cars[i], Buyer: "dealer", Terms: asIs(40_000)}, 1)
		}
	})
	first := sure(s.broker.OffersFor(cars[0], "dealer"))[0]
	timed("a deal that holds 100,000", func() {
		mustChange(broker.EventAccept{Reply: reply("Sam", first, first.Terms)}, 2*size)
	})
	timed("amending it 1,000 times", func() {
		deal := sure(s.broker.OffersFor(cars[0], "dealer"))[0]
		for cut := range int64(1_000) {
			amendment := broker.Amendment{Price: dirhams(39_999 - cut), Expires: opening.Add(time.Hour)}
			mustChange(broker.EventProposeAmendment{Reply: amendmentReply("dealer", deal, amendment)}, 1)
			deal.Revision++
			mustChange(broker.EventAcceptAmendment{Reply: amendmentReply("Sam", deal, amendment)}, 1)
			deal.Revision++
		}
	})
	timed("saving and restoring", func() {
		saved, err := s.broker.Save()
		if err != nil {
			t.Fatal(err)
		}
		if s.broker, err = broker.BrokerRestore(saved); err != nil {
			t.Fatal(err)
		}
	})
	timed("reviving 100,000", func() {
		mustChange(broker.EventBackOut{Offer: first.ID, By: "dealer"}, 2*size)
	})
	timed("closing them all", func() {
		s.clock = opening.Add(48 * time.Hour)
		mustChange(broker.EventTick{}, 4*size-1)
	})
}
