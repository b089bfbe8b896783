package main

import (
	"runtime"
	"sync"
	"testing"
	"time"

	"stet/broker"
)

// backend is what outlasts a site, and what several may share: the store, the clock and the messaging.
// It skips repeated notices, as the demo does.
type backend struct {
	MemoryStore
	t     *testing.T
	clock time.Time
	send  func(broker.Notice)
	heard []broker.Notice
	// This has every record that the store has ever kept, even those that a snapshot has replaced.
	history []string
	adding  sync.Mutex
	// If this is set, the next write to the store goes through it.
	fault fault
	// If this is set, it's called before each delivery, and may panic.
	beforeDelivery func(broker.Notice)
}

// A fault stands in for one write, which it may or may not carry out.
type fault func(write func() error) error

func panicsBefore(func() error) error { panic(errStore) }

func panicsAfter(write func() error) error {
	write()
	panic(errStore)
}

func failsBefore(func() error) error { return errStore }

func failsAfter(write func() error) error {
	write()
	return errStore
}

// exits ends the goroutine, which runs deferred calls but leaves them nothing to recover.
func exits(func() error) error {
	runtime.Goexit()
	return nil
}

func (b *backend) write(write func() error) error {
	if fault := b.fault; fault != nil {
		b.fault = nil
		return fault(write)
	}
	return write()
}

func (b *backend) Add(seen, next Mark, record string) error {
	return b.write(func() error {
		b.adding.Lock()
		defer b.adding.Unlock()

		err := b.MemoryStore.Add(seen, next, record)
		if err == nil {
			b.history = append(b.history, record)
		}
		return err
	})
}

func (b *backend) Replace(seen, next Mark, snapshot []byte) error {
	return b.write(func() error { return b.MemoryStore.Replace(seen, next, snapshot) })
}

func newBackend(t *testing.T) *backend {
	b := &backend{t: t, clock: january(7, 9)}
	b.send = once(b.deliver)
	return b
}

func (b *backend) deliver(notice broker.Notice) {
	if b.beforeDelivery != nil {
		b.beforeDelivery(notice)
	}
	b.heard = append(b.heard, notice)
}

func (b *backend) open() (*Site, error) {
	return OpenSite(b, 12*time.Hour, func() time.Time { return b.clock }, b.send)
}

// mustOpen opens a site, and reports the events through it.
func (b *backend) mustOpen(events ...broker.Event) *Site {
	b.t.Helper()
	site, err := b.open()
	if err != nil {
		b.t.Fatal(err)
	}
	for _, event := range events {
		mustBe(b.t, reporting(site, event)(), nil)
	}
	return site
}

// mustHaveHeard checks all that a person has been told of an offer.
func (b *backend) mustHaveHeard(user string, offer broker.Int, want ...broker.News) {
	b.t.Helper()
	var got []broker.News
	for _, notice := range b.heard {
		if notice.To == user && notice.Offer.ID == offer {
			got = append(got, notice.News)
		}
	}
	mustEqual(b.t, got, want)
}

// mustBeClosed checks that each call fails as closed, tells nobody anything and stores nothing.
func (b *backend) mustBeClosed(calls ...func() error) {
	b.t.Helper()
	state := func() []any { return []any{len(b.heard), b.snapshot, b.records, b.mark} }
	before := state()
	for _, call := range calls {
		mustBe(b.t, call(), broker.ErrClosed)
		mustEqual(b.t, state(), before)
	}
}

func reporting(site *Site, event broker.Event) func() error {
	return func() error {
		_, err := site.Report(event)
		return err
	}
}

// standing is the gist of an offer.
type standing struct {
	id    broker.Int
	buyer string
	price int64
	stage broker.Stage
}

func mustStand(t *testing.T, site *Site, car string, want ...standing) {
	t.Helper()
	offers := sure(site.broker.OffersFor(car, "Sam"))
	mustEqual(t, len(offers), len(want))
	for i, offer := range offers {
		mustEqual(t, offer.Terms.Price, dirhams(want[i].price))
		mustEqual(t, standing{offer.ID, offer.Buyer, want[i].price, offer.Stage}, want[i])
	}
}
