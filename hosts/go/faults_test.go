package main

import (
	"testing"

	"stet/broker"
)

// afterAPanic has the store panic on Ali's instant deal, and then opens the site again.
func afterAPanic(t *testing.T, panics fault) *backend {
	b := newBackend(t)
	site := b.mustOpen(listing("Patrol"), asking("Patrol", 90_000))
	alis := bidding("Ali", "Patrol", 92_000)
	alis.Terms.Inspection = &threeDays
	b.nextWrite = panics
	mustBe(t, survive(reporting(site, alis)), errCutShort)

	b.mustBeClosed(
		reporting(site, bidding("Bea", "Patrol", 91_000)),
		reporting(site, broker.EventPassInspection{Offer: 1}),
		site.Save,
	)
	mustEqual(t, len(b.heard), 0)
	b.mustOpen()
	return b
}

func TestASiteStopsIfItsStorePanicsBeforeKeepingARecord(t *testing.T) {
	b := afterAPanic(t, panicsBefore)
	b.mustStand("Patrol")
	b.must(bidding("Bea", "Patrol", 91_000))
	b.mustHaveHeard("Bea", news{1: {broker.NewsOffered, broker.NewsAccepted}})
}

func TestASiteStopsIfItsStorePanicsAfterKeepingARecord(t *testing.T) {
	b := afterAPanic(t, panicsAfter)
	b.mustHaveHeard("Ali", news{1: {broker.NewsOffered, broker.NewsAccepted}})
	b.must(bidding("Bea", "Patrol", 91_000))
	b.mustStand("Patrol",
		standing{1, "Ali", 92_000, broker.StageInspecting{Until: january(10, 9)}},
		standing{2, "Bea", 91_000, broker.StageBackup{}})
}

func TestASiteCarriesOnIfItsStoreReturnsAnErrorForASave(t *testing.T) {
	for _, fails := range []fault{failsBefore, failsAfter} {
		b := startBackend(t, "Patrol", "Camry")
		offer := b.bid("Ali", "Patrol", asIs(90_000))
		b.nextWrite = fails
		mustEqual(t, b.site.Save(), errStore)

		b.must(broker.EventAccept{Reply: reply("Sam", offer, offer.Terms)})
		b.mustOpen()
		deal := offer
		deal.Revision, deal.Stage = 2, broker.StageFirm{}
		b.mustSee("Patrol", "Ali", deal)
	}
}

func TestANoticeThatCouldNotBeQueuedIsSentWhenTheSiteIsOpenedAgain(t *testing.T) {
	b := newBackend(t)
	alis := bidding("Ali", "Patrol", 92_000)
	alis.Terms.Inspection = &threeDays
	site := b.mustOpen(listing("Patrol"), alis, bidding("Bea", "Patrol", 91_000),
		broker.EventAccept{Reply: broker.Reply{Offer: 1, By: "Sam", Revision: 1, Terms: alis.Terms}})

	b.clock = january(7, 15)
	b.beforeDelivery = func(notice broker.Notice) {
		if notice.To == "Bea" {
			b.beforeDelivery = nil
			panic("the queue is down")
		}
	}
	mustBe(t, survive(reporting(site, broker.EventFailInspection{Offer: 1})), errCutShort)
	b.mustBeClosed(site.Save, reporting(site, broker.EventTick{}), site.CloseOverdue)

	b.mustOpen()
	ofAlis := []broker.News{broker.NewsOffered, broker.NewsAccepted, broker.NewsInspectionFailed}
	ofBeas := []broker.News{broker.NewsOffered, broker.NewsLinedUp, broker.NewsRevived}
	b.mustHaveHeard("Ali", news{1: ofAlis})
	b.mustHaveHeard("Bea", news{2: ofBeas})
	b.mustHaveHeard("Sam", news{1: ofAlis, 2: ofBeas})
	for _, revived := range b.heard[len(b.heard)-2:] {
		mustEqual(t, revived.Offer.Revision, 3)
		mustEqual(t, *revived.Deadline, january(8, 3))
	}
}
