package main

import (
	"slices"
	"testing"

	"stet/broker"
)

func (b *backend) dropRecord(i int) { b.records = slices.Delete(b.records, i, i+1) }

func (b *backend) swapRecords(i, j int) { b.records[i], b.records[j] = b.records[j], b.records[i] }

func TestARestartDoesNotBringBackAnInstantPriceThatWasCorrected(t *testing.T) {
	for _, saves := range []bool{false, true} {
		b := newBackend(t)
		site := b.mustOpen(listing("Patrol"), asking("Patrol", 9_000))
		mistake := b.records[1]
		if saves {
			mustBe(t, site.Save(), nil)
		}
		correction := len(b.records)
		b.must(asking("Patrol", 90_000))
		b.must(bidding("Ali", "Patrol", 50_000))

		b.mustNotOpen(func() { b.dropRecord(correction) })
		b.mustNotOpen(func() { b.records = append(b.records, mistake) })
		b.mustOpen()
		b.mustStand("Patrol", standing{1, "Ali", 50_000, broker.StageAwaitingSeller{}})
	}
}

func TestARestartDoesNotSwapTwoOffersNumbers(t *testing.T) {
	b := newBackend(t)
	b.mustOpen(
		listing("Patrol"), listing("Camry"), asking("Patrol", 90_000), asking("Camry", 40_000),
		bidding("Ali", "Patrol", 92_000), bidding("Bea", "Camry", 41_000),
	)
	b.mustNotOpen(func() { b.swapRecords(4, 5) })

	b.mustOpen(broker.EventCompleteSale{Offer: 1})
	sold := []broker.News{broker.NewsOffered, broker.NewsAccepted, broker.NewsSold}
	b.mustHaveHeard("Ali", news{1: sold})
	b.mustHaveHeard("Sam", news{1: sold, 2: {broker.NewsOffered, broker.NewsAccepted}})
}

// mustOpenOnlyAsStored tries every record missing, at every other place, and swapped with every other.
func (b *backend) mustOpenOnlyAsStored() {
	b.t.Helper()
	for i, record := range b.records {
		b.mustNotOpen(func() { b.dropRecord(i) })
		b.mustNotOpen(func() { b.records = b.records[:i] })
		for j := range len(b.records) + 1 {
			b.mustNotOpen(func() { b.records = slices.Insert(b.records, j, record) })
			if j < i && b.records[j] != record {
				b.mustNotOpen(func() { b.swapRecords(i, j) })
			}
		}
	}
	b.mustNotOpen(func() { b.snapshot, b.records = nil, nil })
	b.mustOpen()
}

func TestASiteOpensOnlyFromJustWhatWasStored(t *testing.T) {
	eachRun(t, trouble{otherSites: 1, storeFaults: storeFaults}, func(r *run) {
		r.mustOpenOnlyAsStored()

		saved := len(r.history) - len(r.records)
		for events, older := range r.snapshots {
			if events != saved {
				r.mustNotOpen(func() { r.snapshot = older })
				r.mustNotOpen(func() { r.records = r.history[events:] })
			}
		}
		for at := range r.snapshot {
			r.mustNotOpen(func() { r.snapshot[at] ^= 1 << r.random.IntN(8) })
			r.mustNotOpen(func() { r.snapshot = r.snapshot[:at] })
		}
		r.mustNotOpen(func() { r.mark = Mark{} })
	})
}

func TestAnEarlierReleasesRecordsAreCheckedOnceAnotherFollows(t *testing.T) {
	b := backendFromBeforeMarks(t)
	b.mustOpen(bidding("Ali", "Patrol", 92_000))
	b.mustOpenOnlyAsStored()
}
