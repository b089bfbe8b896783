package main

import (
	"testing"

	"stet/broker"
)

// afterAPanic has the store panic on Ali's instant deal, and then opens the site again.
func afterAPanic(t *testing.T, panics fault) (*backend, *Site) {
	b := newBackend(t)
	site := b.mustOpen(listing("Patrol"), asking("Patrol", 90_000))
	alis := bidding("Ali", "Patrol", 92_000)
	alis.Terms.Inspection = &threeDays
	b.fault = panics
	mustBe(t, survive(reporting(site, alis)), errCutShort)

	b.mustBeClosed(
		reporting(site, bidding("Bea", "Patrol", 91_000)),
		reporting(site, broker.EventPassInspection{Offer: 1}),
		site.Save,
	)
	mustEqual(t, len(b.heard), 0)
	return b, b.mustOpen()
}

func TestASiteStopsIfItsStorePanicsBeforeKeepingARecord(t *testing.T) {
	b, site := afterAPanic(t, panicsBefore)
	mustStand(t, site, "Patrol")
	sure(site.Report(bidding("Bea", "Patrol", 91_000)))
	b.mustHaveHeard("Bea", 1, broker.NewsOffered, broker.NewsAccepted)
}

func TestASiteStopsIfItsStorePanicsAfterKeepingARecord(t *testing.T) {
	b, site := afterAPanic(t, panicsAfter)
	b.mustHaveHeard("Ali", 1, broker.NewsOffered, broker.NewsAccepted)
	sure(site.Report(bidding("Bea", "Patrol", 91_000)))
	mustStand(t, site, "Patrol",
		standing{1, "Ali", 92_000, broker.StageInspecting{Until: january(10, 9)}},
		standing{2, "Bea", 91_000, broker.StageBackup{}})
}
