package main

import (
	"os"
	"os/exec"
	"reflect"
	"strings"
	"sync/atomic"
	"testing"
	"time"

	"stet/broker"
)

// slowBackend has a store and a queue that are slow now and then, so that unless the site holds its lock,
// other calls overtake. Each has a lock of its own, so the tests fail on order and not on a data race.
func slowBackend(t *testing.T) *backend {
	b := startBackend(t, "Patrol")
	var adds, sends atomic.Int64
	b.beforeSending = func(broker.Notice) { lag(&sends) }
	b.everyAdd = func(add func() error) error {
		lag(&adds)
		return add()
	}
	// A save waits a while for more records, which can come only if the site isn't locked.
	b.everyReplace = func(replace func() error) error {
		before := adds.Load()
		for waits := 0; waits < 100 && adds.Load() < before+10; waits++ {
			time.Sleep(time.Millisecond)
		}
		return replace()
	}
	return b
}

func lag(calls *atomic.Int64) {
	if calls.Add(1)%50 == 0 {
		time.Sleep(time.Millisecond)
	}
}

// rush has 2,000 buyers make an offer for one car at once, and returns each one's offer number. The
// goroutine that gets a number then calls after.
func rush(t *testing.T, site *Site, after func(offer broker.Int)) map[string]broker.Int {
	buyers := names("buyer", 2_000)
	offers := make([]broker.Int, len(buyers))
	race(buyers, func(i int, buyer string) {
		outcome, err := site.Report(bidding(buyer, "Patrol", 50_000))
		if err != nil {
			t.Error(err)
			return
		}
		offers[i] = *outcome.NewOffer
		after(offers[i])
	})

	numbers := map[string]broker.Int{}
	for i, buyer := range buyers {
		numbers[buyer] = offers[i]
	}
	return numbers
}

func mustHaveNumbers(t *testing.T, b *broker.Broker, want map[string]broker.Int) {
	t.Helper()
	got := map[string]broker.Int{}
	for _, offer := range sure(b.OffersFor("Patrol", "Sam")) {
		got[offer.Buyer] = offer.ID
	}
	if !reflect.DeepEqual(got, want) {
		t.Fatal("after a replay, buyers have lost their offers or their numbers")
	}
}

func TestARushOfOffersIsStoredAndSentInOrder(t *testing.T) {
	b := slowBackend(t)
	numbers := rush(t, b.site, func(broker.Int) {})

	replayed, notices := play(readAll(t, b.records))
	mustHaveNumbers(t, replayed, numbers)
	if !reflect.DeepEqual(notices, b.sent) {
		t.Fatal("a replay gives the notices in another order than they were sent")
	}
}

func TestASnapshotDuringARushLosesNoOffer(t *testing.T) {
	b := slowBackend(t)
	numbers := rush(t, b.site, func(offer broker.Int) {
		if offer == 100 {
			if err := b.site.Save(); err != nil {
				t.Error(err)
			}
		}
	})
	mustHaveNumbers(t, b.mustOpen().broker, numbers)
}

// Whether those two notice a missing lock depends on how goroutines are run, so this tries them on
// site.go without one. The store then finds that a call has been overtaken, and the site stops.
func TestTakingALockOutFailsATest(t *testing.T) {
	const lock = "\ts.mutex.Lock()\n\tdefer s.mutex.Unlock()\n"
	for method, test := range map[string]string{
		"Report": "TestARushOfOffersIsStoredAndSentInOrder",
		"Save":   "TestASnapshotDuringARushLosesNoOffer",
	} {
		source := string(sure(os.ReadFile("site.go")))
		at := strings.Index(source, "func (s *Site) "+method+"(")
		overlay := overlayWith(t, "site.go", source[:at]+strings.Replace(source[at:], lock, "", 1))

		printed, _ := exec.Command("go", "test", "-count=1", "-overlay", overlay, "-run", test, ".").CombinedOutput()
		if !strings.Contains(string(printed), ErrBehind.Error()) {
			t.Errorf("without the lock in %s, %s printed:\n%s", method, test, printed)
		}
	}
}
