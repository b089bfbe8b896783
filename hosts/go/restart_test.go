package main

import (
	"encoding/hex"
	"errors"
	"testing"
	"time"

	"stet/broker"
)

func TestASiteRestartsFromItsSnapshotAndTheLaterRecords(t *testing.T) {
	b := startBackend(t)
	b.mustPlay(failedDeal[:4])
	mustEqual(t, b.site.Save(), nil)
	b.mustPlay(failedDeal[4:])
	b.clock = january(7, 15).Add(30 * time.Minute)
	b.mustFail(broker.EventAccept{Reply: reply("Sam", beasRevived, beasTerms)}, broker.RefusalNeedsRenewal)
	mustEqual(t, readAll(t, b.records), failedDeal[4:])

	lastNotice := allTo("Bea", b.sent)[2]
	b.mustOpen()
	b.mustSee("Patrol", "Sam", beasRevived)
	mustEqual(t, allTo("Bea", b.sent), []broker.Notice{lastNotice})
	mustEqual(t, *sure(b.site.broker.NextDeadline()), january(8, 3))
	mustEqual(t, len(b.records), 1)

	b.clock = january(7, 16)
	b.must(broker.EventRenew{Reply: reply("Bea", beasRevived, beasTerms)})
	renewed := beasRevived
	renewed.Revision, renewed.Stage = 4, broker.StageAwaitingSeller{}
	b.mustSee("Patrol", "Sam", renewed)

	b.mustOpen()
	b.mustSee("Patrol", "Sam", renewed)
}

func TestARestartKeepsTheWindowThatItsRecordsHad(t *testing.T) {
	b := startBackend(t)
	b.mustPlay(failedDeal)
	b.renewalWindow = time.Hour
	b.mustOpen()
	b.mustSee("Patrol", "Sam", beasRevived)
}

func TestARecordHasTheTimeThatTheBrokerWasGiven(t *testing.T) {
	b := startBackend(t)
	b.mustPlay(failedDeal[:4])
	b.site.now = func() time.Time {
		b.clock = b.clock.Add(time.Second + time.Nanosecond)
		return b.clock
	}
	b.must(broker.EventFailInspection{Offer: 1})
	revived := b.latest("Bea")
	b.mustOpen()
	b.mustSee("Patrol", "Sam", revived)
}

func TestASiteDoesNotRestartFromWhatItCannotReplay(t *testing.T) {
	b := startBackend(t)
	b.mustPlay(failedDeal)
	mustBe(t, b.mustNotOpen(func() { b.records[4] = b.records[4][:40] }), broker.BadRecordDamaged)
	mustBe(t, b.mustNotOpen(func() { b.records = append(b.records, b.records[4]) }), broker.RefusalNoSuchOffer)
	mustBe(t, b.mustNotOpen(func() { b.snapshot = nil }), broker.BadSnapshotUnreadable)
}

func TestNobodyHearsOfAnEventUnlessItWasStored(t *testing.T) {
	for _, keeps := range []bool{false, true} {
		b := startBackend(t)
		b.mustPlay(failedDeal[:3])
		b.nextWrite = failsBefore
		if keeps {
			b.nextWrite = failsAfter
		}
		b.mustFail(failedDeal[3].event, errStore)
		b.mustHaveHeard("Ali", news{1: {broker.NewsOffered}})

		// Nothing may be built on that deal, though the store works again.
		b.mustFail(failedDeal[4].event, broker.ErrClosed)
		if err := b.site.Save(); !errors.Is(err, broker.ErrClosed) {
			t.Fatalf("saving gave %v", err)
		}

		b.mustOpen()
		mustEqual(t, b.sent, b.heard)
		if keeps {
			b.mustHaveHeard("Ali", news{1: {broker.NewsOffered, broker.NewsAccepted}})
		} else {
			b.mustHaveHeard("Ali", news{1: {broker.NewsOffered}})
		}
		b.mustSee("Patrol", "Ali", b.latest("Ali"))
	}
}

// A native build saved this. Its one offer has an inspection of 1,000 years, which Go can't hold.
const overlongInspection = "b8feee45842f0b3e3a32ab94d06246706174726f6c4373616d01a1077f087712955cd85d8eb98fc256d2437361" +
	"6dc0362a46706174726f6c010143616c69836e4eebe40df918641e0000a32dd309701c00c0ae3b281c00b0eb0e0a"

func TestASiteStopsIfAnEventsOutcomeIsLost(t *testing.T) {
	b := newBackend(t)
	b.snapshot = sure(hex.DecodeString(overlongInspection))
	b.mustOpen()
	b.mustFail(broker.EventTick{}, broker.ErrAnswerLost)
	b.mustFail(broker.EventTick{}, broker.ErrClosed)
}
