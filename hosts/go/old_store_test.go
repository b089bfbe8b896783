package main

import (
	"encoding/hex"
	"slices"
	"testing"

	"stet/broker"
)

// backendFromBeforeMarks has what the instant prices release stored: a snapshot with Sam's Patrol, and the
// records of an instant price and of Bea's offer. Sites have data like this, so it must never be edited to
// suit a change.
func backendFromBeforeMarks(t *testing.T) *backend {
	b := newBackend(t)
	b.snapshot = sure(hex.DecodeString("75ef8e70852f0b3e3ad49c32ab94d06246506174726f6c4353616d0060601c00b0eb0e0a"))
	b.records = []string{
		`d042547a {"at":"2027-01-07T09:00:00.000Z","event":{"set_instant_price":["Patrol","Sam",{"price":90000.00,"longest_inspection":259200}]}}`,
		`173ff649 {"at":"2027-01-07T09:00:00.000Z","event":{"make_offer":["Patrol","Bea",{"price":88000.00,"expires":"2027-01-08T09:00:00.000Z"}]}}`,
	}
	return b
}

func TestASiteCarriesOnFromWhatAnEarlierReleaseStored(t *testing.T) {
	b := backendFromBeforeMarks(t)
	b.mustOpen()
	b.mustStand("Patrol", standing{1, "Bea", 88_000, broker.StageAwaitingSeller{}})

	b.must(bidding("Ali", "Patrol", 92_000))
	b.mustHaveHeard("Ali", news{2: {broker.NewsOffered, broker.NewsAccepted}})
	b.mustHaveHeard("Bea", news{1: {broker.NewsOffered, broker.NewsLinedUp}})

	both := []standing{{1, "Bea", 88_000, broker.StageBackup{}}, {2, "Ali", 92_000, broker.StageFirm{}}}
	b.mustOpen()
	b.mustStand("Patrol", both...)
	mustBe(t, b.site.Save(), nil)
	b.mustOpen()
	b.mustStand("Patrol", both...)
}

// This is how the same events are stored with marks, which later releases have to go on reading.
func TestASiteOpensFromAStoredMark(t *testing.T) {
	b := backendFromBeforeMarks(t)
	before := sure(hex.DecodeString("490eed80a2439e4d33e274caedec1cdfdeb630db14f71ee14422a46d5592f4cd"))
	b.snapshot = slices.Concat([]byte("mark:"), before, b.snapshot)
	b.mark = Mark(sure(hex.DecodeString("34ff8ac6a2002fabecc10d17876085cdd02925f0d21248d08e47b9835445e2af")))
	b.mustOpen()
	b.mustStand("Patrol", standing{1, "Bea", 88_000, broker.StageAwaitingSeller{}})
}
