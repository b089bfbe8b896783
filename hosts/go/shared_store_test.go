package main

import (
	"errors"
	"fmt"
	"testing"

	"stet/broker"
)

var alisFirmDeal = standing{1, "Ali", 92_000, broker.StageFirm{}}

// twoSites opens two sites on one store, where Sam's Patrol has an instant price.
func twoSites(t *testing.T) (b *backend, first, second *Site) {
	b = newBackend(t)
	return b, b.mustOpen(listing("Patrol"), asking("Patrol", 90_000)), b.mustOpen()
}

func TestASiteThatHasMissedAnEventStoresNoOther(t *testing.T) {
	b, first, second := twoSites(t)
	sure(first.Report(bidding("Ali", "Patrol", 92_000)))
	b.mustHaveHeard("Ali", news{1: {broker.NewsOffered, broker.NewsAccepted}})
	beas := bidding("Bea", "Patrol", 91_000)
	b.mustBeClosed(reporting(second, beas), second.CloseOverdue)

	b.mustOpen(beas)
	b.mustStand("Patrol", alisFirmDeal, standing{2, "Bea", 91_000, broker.StageBackup{}})
	b.mustBeClosed(reporting(first, broker.EventBackOut{Offer: 1, By: "Ali"}))
}

func TestOfTwoSitesOffersAtTheSameMomentOneSucceeds(t *testing.T) {
	for range 200 {
		b, first, second := twoSites(t)
		calls := []func() error{
			reporting(first, bidding("Ali", "Patrol", 92_000)),
			reporting(second, bidding("Bea", "Patrol", 91_000)),
		}
		errs := make([]error, len(calls))
		race(calls, func(i int, call func() error) { errs[i] = call() })

		won, lost, deal := errs[0], errs[1], alisFirmDeal
		if errors.Is(won, broker.ErrClosed) {
			won, lost, deal = lost, won, standing{1, "Bea", 91_000, broker.StageFirm{}}
		}
		mustBe(t, won, nil)
		mustBe(t, lost, broker.ErrClosed)
		b.mustHaveHeard(deal.buyer, news{1: {broker.NewsOffered, broker.NewsAccepted}})
		mustEqual(t, len(b.heard), 4)
		b.mustOpen()
		b.mustStand("Patrol", deal)
	}
}

func TestASiteThatHasMissedAnEventCannotSaveOverIt(t *testing.T) {
	for _, firstSaves := range []bool{false, true} {
		b, first, second := twoSites(t)
		sure(first.Report(bidding("Ali", "Patrol", 92_000)))
		if firstSaves {
			mustBe(t, first.Save(), nil)
			mustEqual(t, len(b.records), 0)
		}
		b.mustBeClosed(second.Save, second.CloseOverdue)
		b.mustOpen()
		b.mustStand("Patrol", alisFirmDeal)
	}
}

// A refusal would have the backend take Ali's payment for one that came too late.
func TestASiteThatHasMissedADealDoesNotDenyIt(t *testing.T) {
	b, first, second := twoSites(t)
	sure(first.Report(bidding("Ali", "Patrol", 92_000)))
	b.mustBeClosed(reporting(second, broker.EventCompleteSale{Offer: 1}), second.CloseOverdue)
}

func TestASitesTimerKnowsOfAnothersDeadlinesOnlyOnceItIsOpenedAgain(t *testing.T) {
	b := startBackend(t, "Patrol", "Camry")
	second := sure(b.open())
	b.must(bidding("Ali", "Patrol", 90_000))
	b.clock, b.sent = january(8, 9), nil
	mustBe(t, second.CloseOverdue(), nil)
	mustEqual(t, len(b.sent), 0)

	mustBe(t, b.mustOpen().CloseOverdue(), nil)
	for _, user := range []string{"Ali", "Sam"} {
		b.mustHaveHeard(user, news{1: {broker.NewsOffered, broker.NewsExpired}})
		mustEqual(t, b.latest(user).Revision, 2)
	}
}

func TestTwoSitesCanShareWhatAnEarlierReleaseStored(t *testing.T) {
	b := backendFromBeforeMarks(t)
	first, second := b.mustOpen(), b.mustOpen()
	mustBe(t, first.Save(), nil)
	sure(second.Report(bidding("Ali", "Patrol", 92_000)))
	b.mustBeClosed(reporting(first, bidding("Cy", "Patrol", 91_000)))
}

func TestASiteNoticesARecordThatAnEarlierReleaseStoresAfterItOpens(t *testing.T) {
	b := backendFromBeforeMarks(t)
	site := b.mustOpen()
	b.records = append(b.records, sure(broker.WriteRecord(b.clock, bidding("Ali", "Patrol", 92_000))))
	b.mustBeClosed(reporting(site, bidding("Cy", "Patrol", 91_000)))
}

func TestASiteStopsIfItCannotTellWhetherARefusalIsRight(t *testing.T) {
	for _, fault := range storeFaults {
		b, site, _ := twoSites(t)
		b.everyCheck = fault
		err := survive(reporting(site, listing("Patrol")))
		mustEqual(t, err == errCutShort || errors.Is(err, broker.ErrClosed), true)
		b.mustBeClosed(reporting(site, listing("Camry")), site.Save)
	}
}

// The first site starts, and strikes a deal, after the second has found the store empty.
func TestTwoSitesCanStartOnAnEmptyStore(t *testing.T) {
	b := newBackend(t)
	b.nextWrite = func(write func() error) error {
		b.mustOpen(listing("Patrol"), asking("Patrol", 90_000), bidding("Ali", "Patrol", 92_000))
		return write()
	}
	b.mustOpen()
	b.mustStand("Patrol", alisFirmDeal)
	b.mustOpen()
	b.mustStand("Patrol", alisFirmDeal)
}

// Each buyer has a site of their own, which saves now and then, and is opened again whenever it stops.
func TestManySitesAtOnceLoseNothingAndPromiseEachCarOnce(t *testing.T) {
	b := newBackend(t)
	cars, buyers := names("car", 30), names("buyer", 8)
	for _, car := range cars {
		b.mustOpen(listing(car), asking(car, 90_000))
	}

	race(buyers, func(_ int, buyer string) {
		site := sure(b.open())
		for i, car := range cars {
			bid := bidding(fmt.Sprint(buyer, " of ", car), car, 92_000)
			for errors.Is(reporting(site, bid)(), broker.ErrClosed) {
				site = sure(b.open())
			}
			if i%4 == 0 {
				site.Save()
			}
		}
	})

	mustPromiseEachCarOnce(t, b.heard)
	site := b.mustOpen()
	for _, car := range cars {
		mustEqual(t, len(sure(site.broker.OffersFor(car, "Sam"))), len(buyers))
	}
	_, due := play(readAll(t, b.history))
	mustEqual(t, b.heard, due)
}
