// This is the harness for every test that needs a site. Most begin with startBackend, report events
// with must and mustFail, and check what people were told with mustHaveHeard.

package main

import (
	"errors"
	"fmt"
	"reflect"
	"slices"
	"sync"
	"testing"
	"time"

	"stet/broker"
)

// backend is what outlasts a site, and what several may share: the store, the clock and the messaging.
type backend struct {
	MemoryStore
	t             *testing.T
	clock         time.Time
	renewalWindow time.Duration
	// This is the site that mustOpen opened last, and that must and the like go through.
	site *Site

	// This has every record that the store has ever kept, even those that a snapshot has replaced.
	history []string
	adding  sync.Mutex
	faults

	// These are the notices that have been sent since the last mustOpen, counting a restart's repeats.
	sent    []broker.Notice
	sending sync.Mutex
	// These are all that have ever been delivered, which deliverOnce does for each notice that's new.
	heard       []broker.Notice
	deliverOnce func(broker.Notice)
	// If they're set, these are called before each notice is sent and delivered. They may wait or panic.
	beforeSending, beforeDelivery func(broker.Notice)
}

// newBackend returns a backend with an empty store, and no site yet.
func newBackend(t *testing.T) *backend {
	b := &backend{t: t, clock: opening, renewalWindow: 12 * time.Hour}
	b.deliverOnce = once(func(notice broker.Notice) {
		if b.beforeDelivery != nil {
			b.beforeDelivery(notice)
		}
		b.heard = append(b.heard, notice)
	})
	return b
}

// startBackend returns a backend with a site, on which Sam has listed the cars.
func startBackend(t *testing.T, cars ...string) *backend {
	b := newBackend(t)
	b.mustOpen()
	for _, car := range cars {
		b.must(listing(car))
	}
	return b
}

// open opens one more site on the store. Only a restart may repeat a notice, so the test fails if this
// site sends one twice, which once would otherwise hide.
func (b *backend) open() (*Site, error) {
	hasSent := map[string]bool{}
	return OpenSite(b, b.renewalWindow, func() time.Time { return b.clock }, func(notice broker.Notice) {
		if b.beforeSending != nil {
			b.beforeSending(notice)
		}

		b.sending.Lock()
		key := fmt.Sprint(notice.To, " ", notice.Offer.ID, " ", notice.Offer.Revision)
		if hasSent[key] {
			b.t.Errorf("one site sent this twice: %s", describe(notice))
		}
		hasSent[key] = true
		b.sent = append(b.sent, notice)
		b.sending.Unlock()

		b.deliverOnce(notice)
	})
}

// mustOpen opens a site, as a restart would, and reports the events through it.
func (b *backend) mustOpen(events ...broker.Event) *Site {
	b.t.Helper()
	b.sent = nil
	site, err := b.open()
	mustBe(b.t, err, nil)
	b.site = site
	for _, event := range events {
		b.must(event)
	}
	return site
}

// mustNotOpen spoils the store, checks that opening fails and sends nothing, even a repeat, and then puts
// the store back as it was. It returns the error.
func (b *backend) mustNotOpen(spoil func()) error {
	b.t.Helper()
	snapshot, records, mark, sent := b.snapshot, b.records, b.mark, len(b.sent)
	b.snapshot, b.records = slices.Clone(snapshot), slices.Clone(records)
	spoil()
	_, err := b.open()
	if err == nil || len(b.sent) > sent {
		b.t.Fatalf("a spoiled store gave %v, and sent %+v", err, b.sent[sent:])
	}
	b.snapshot, b.records, b.mark = snapshot, records, mark
	return err
}

// stopWatching has the site send nothing and go straight to its store, so that a test of what a call
// costs doesn't measure the harness.
func (b *backend) stopWatching() {
	b.site.send, b.site.store = func(broker.Notice) {}, &b.MemoryStore
}

func (b *backend) must(event broker.Event) broker.Outcome {
	b.t.Helper()
	outcome, err := b.site.Report(event)
	if err != nil {
		b.t.Fatalf("%+v: %v", event, err)
	}
	return outcome
}

func (b *backend) mustFail(event broker.Event, want error) {
	b.t.Helper()
	outcome, err := b.site.Report(event)
	if !errors.Is(err, want) {
		b.t.Fatalf("%+v: got %v, want %v", event, err, want)
	}
	mustEqual(b.t, outcome, broker.Outcome{})
}

// mustPlay reports each event at its time.
func (b *backend) mustPlay(story []timed) {
	b.t.Helper()
	for _, step := range story {
		b.clock = step.at
		b.must(step.event)
	}
}

// bid makes an offer, and returns it as its buyer is shown it.
func (b *backend) bid(buyer, car string, terms broker.Terms) broker.Offer {
	b.t.Helper()
	return lastTo(buyer, b.must(broker.EventMakeOffer{Car: car, Buyer: buyer, Terms: terms}).Notices).Offer
}

// latest returns the offer in the last notice that a person was sent.
func (b *backend) latest(user string) broker.Offer { return lastTo(user, b.sent).Offer }

// news is what a person has been told of each offer, by its number.
type news map[broker.Int][]broker.News

// mustHaveHeard checks all that a person has ever been told.
func (b *backend) mustHaveHeard(user string, want news) {
	b.t.Helper()
	got := news{}
	for _, notice := range allTo(user, b.heard) {
		got[notice.Offer.ID] = append(got[notice.Offer.ID], notice.News)
	}
	mustEqual(b.t, got, want)
}

// mustBeClosed checks that each call fails as closed, tells nobody anything and stores nothing.
func (b *backend) mustBeClosed(calls ...func() error) {
	b.t.Helper()
	state := func() []any { return []any{len(b.sent), b.snapshot, b.records, b.mark} }
	before := state()
	for _, call := range calls {
		mustBe(b.t, call(), broker.ErrClosed)
		mustEqual(b.t, state(), before)
	}
}

// mustSee checks the offers for a car that a person's page shows.
func (b *backend) mustSee(car, viewer string, want ...broker.Offer) {
	b.t.Helper()
	got, err := b.site.broker.OffersFor(car, viewer)
	same := func(a, b broker.Offer) bool { return reflect.DeepEqual(a, b) }
	if err != nil || !slices.EqualFunc(got, want, same) {
		b.t.Fatalf("%s sees %+v, want %+v: %v", viewer, got, want, err)
	}
}

// standing is the gist of an offer.
type standing struct {
	id    broker.Int
	buyer string
	price int64
	stage broker.Stage
}

// mustStand checks the gist of all of a car's offers.
func (b *backend) mustStand(car string, want ...standing) {
	b.t.Helper()
	offers := sure(b.site.broker.OffersFor(car, "Sam"))
	mustEqual(b.t, len(offers), len(want))
	for i, offer := range offers {
		mustEqual(b.t, offer.Terms.Price, dirhams(want[i].price))
		mustEqual(b.t, standing{offer.ID, offer.Buyer, want[i].price, offer.Stage}, want[i])
	}
}

// reporting returns a call that reports an event to any site, for survive, race or mustBeClosed.
func reporting(site *Site, event broker.Event) func() error {
	return func() error {
		_, err := site.Report(event)
		return err
	}
}
