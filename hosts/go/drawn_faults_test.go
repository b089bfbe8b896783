package main

import (
	"errors"
	"fmt"
	"math/rand/v2"
	"testing"
	"time"

	"stet/broker"
)

var (
	drawnCars   = []string{"Patrol", "Camry"}
	drawnBuyers = []string{"Ali", "Bea", "Cy"}
)

// trouble is what may go wrong in a run.
type trouble struct {
	otherSites  int
	storeFaults []fault
	sendFaults  []fault
}

// run makes drawn calls to the sites on one store. It compares them with a model, which is one
// broker that gets just the events that were stored, and never fails or restarts.
type run struct {
	*backend
	trouble
	random *rand.Rand
	model  *broker.Broker
	// These are how many records the model has had, and the notices that it gave.
	modelled int
	due      []broker.Notice
	// These are the snapshots that the store has had, by how many events each stands for.
	snapshots map[int][]byte
}

// watchedSite is a site, and what the run expects of it.
type watchedSite struct {
	*Site
	eventsSeen int
	isStopped  bool
}

// eachRun plays many runs, and gives each to finish once all of its notices have been delivered.
func eachRun(t *testing.T, trouble trouble, finish func(*run)) {
	for seed := range uint64(200) {
		passed := t.Run(fmt.Sprint("seed ", seed), func(t *testing.T) {
			r := &run{backend: newBackend(t), trouble: trouble, random: rand.New(rand.NewPCG(seed, 0))}
			r.snapshots = map[int][]byte{}
			r.model = sure(broker.NewBroker(12 * time.Hour))
			sites, turn := make([]*watchedSite, 1+r.otherSites), 0
			for range 150 {
				if r.oneIn(4) {
					turn = r.random.IntN(len(sites))
				}
				if site := sites[turn]; site == nil || r.oneIn(15) || site.isStopped && r.oneIn(2) {
					sites[turn] = r.reopen()
				} else {
					r.call(site)
				}
			}
			r.reopen()
			mustPromiseEachCarOnce(t, r.heard)
			finish(r)
		})
		if !passed {
			return
		}
	}
}

func (r *run) oneIn(n int) bool { return r.random.IntN(n) == 0 }

func pick[T any](r *run, choices []T) T { return choices[r.random.IntN(len(choices))] }

// reopen checks that a restart gives the model's offers, and sends whatever hadn't been delivered.
func (r *run) reopen() *watchedSite {
	if len(r.sendFaults) > 0 && r.oneIn(3) {
		r.breakADelivery(func() {})
		survive(func() error {
			_, err := r.open()
			return err
		})
		r.beforeDelivery = nil
	}

	site := r.mustOpen()
	mustEqual(r.t, r.heard, r.due)
	for _, car := range drawnCars {
		mustEqual(r.t, sure(site.broker.OffersFor(car, "Sam")), sure(r.model.OffersFor(car, "Sam")))
	}
	return &watchedSite{Site: site, eventsSeen: len(r.history)}
}

// breakADelivery may have one of the next deliveries fail, and calls onFailure if it comes to that.
func (r *run) breakADelivery(onFailure func()) {
	r.beforeDelivery = func(broker.Notice) {
		if r.oneIn(3) {
			onFailure()
			pick(r, r.sendFaults)(nil)
		}
	}
}

// call saves or reports an event, perhaps with a fault.
func (r *run) call(site *watchedSite) {
	call, isSave := site.Save, r.oneIn(10)
	if !isSave {
		call = reporting(site.Site, r.drawEvent())
	}
	if site.isStopped || site.eventsSeen < len(r.history) {
		r.mustBeClosed(call, site.CloseOverdue)
		site.isStopped = true
		return
	}

	hasFailed := false
	if len(r.storeFaults) > 0 && r.oneIn(8) {
		r.nextWrite = func(write func() error) error {
			hasFailed = true
			return pick(r, r.storeFaults)(write)
		}
	}
	if len(r.sendFaults) > 0 && r.oneIn(3) {
		r.breakADelivery(func() { hasFailed = true })
	}
	err := survive(call)
	r.nextWrite, r.beforeDelivery = nil, nil
	r.updateModel()
	site.eventsSeen = len(r.history)

	if hasFailed {
		// People may have heard too little for now, but nothing that wasn't stored.
		mustEqual(r.t, err != nil, true)
		mustEqual(r.t, len(r.heard) <= len(r.due), true)
		site.isStopped = !(isSave && errors.Is(err, errStore))
	} else {
		mustEqual(r.t, err == nil || errors.As(err, new(broker.Refusal)), true)
		mustEqual(r.t, len(r.heard), len(r.due))
	}
}

func (r *run) updateModel() {
	for _, step := range readAll(r.t, r.history[r.modelled:]) {
		outcome, err := r.model.Report(step.at, step.event)
		mustBe(r.t, err, nil)
		r.due = append(r.due, outcome.Notices...)
	}
	r.modelled = len(r.history)
	r.snapshots[len(r.history)-len(r.records)] = r.snapshot
}

// drawEvent mostly bids, or answers a recent notice. The clock often stands still, so records can be alike.
func (r *run) drawEvent() broker.Event {
	if r.oneIn(5) {
		r.clock = r.clock.Add(5 * time.Hour)
	}
	car, price := pick(r, drawnCars), pick(r, []int64{88_000, 90_000, 92_000})
	terms := broker.Terms{
		Price: dirhams(price), Inspection: pick(r, []*time.Duration{nil, &threeDays}), Expires: r.clock.Add(24 * time.Hour),
	}
	bid := broker.EventMakeOffer{Car: car, Buyer: pick(r, drawnBuyers), Terms: terms}
	events := []broker.Event{listing(car), asking(car, price), bid, bid, bid, broker.EventTick{}}
	if len(r.heard) > 0 {
		shown := pick(r, r.heard[max(0, len(r.heard)-6):]).Offer
		events = append(events,
			broker.EventAccept{Reply: reply("Sam", shown, shown.Terms)},
			broker.EventRenew{Reply: reply(shown.Buyer, shown, terms)},
			broker.EventBackOut{Offer: shown.ID, By: shown.Buyer},
			broker.EventPassInspection{Offer: shown.ID},
			broker.EventFailInspection{Offer: shown.ID},
			broker.EventCompleteSale{Offer: shown.ID},
		)
	}
	return pick(r, events)
}

// mustPromiseEachCarOnce goes only by what the buyers were told, and not by the model or the store.
func mustPromiseEachCarOnce(t *testing.T, heard []broker.Notice) {
	t.Helper()
	promised := map[string]string{}
	for _, notice := range heard {
		offer := notice.Offer
		if notice.To != offer.Buyer {
			continue
		}
		_, isInspecting := offer.Stage.(broker.StageInspecting)
		holder := promised[offer.Car]
		if isInspecting || offer.Stage == (broker.StageFirm{}) {
			if holder != "" && holder != offer.Buyer {
				t.Fatalf("the %s is promised to both %s and %s", offer.Car, holder, offer.Buyer)
			}
			promised[offer.Car] = offer.Buyer
		} else if holder == offer.Buyer {
			delete(promised, offer.Car)
		}
	}
}

func TestWhateverFailsInTheStorePeopleHearJustWhatWasStored(t *testing.T) {
	met := map[broker.News]bool{}
	eachRun(t, trouble{storeFaults: storeFaults}, func(r *run) {
		for _, notice := range r.heard {
			met[notice.News] = true
		}
	})
	if !t.Failed() && !(met[broker.NewsRenewed] && met[broker.NewsInspectionFailed] && met[broker.NewsSold]) {
		t.Fatalf("the runs only got as far as %v", met)
	}
}

func TestOnlyASiteThatHasSeenEveryEventCarriesOn(t *testing.T) {
	eachRun(t, trouble{otherSites: 2, storeFaults: storeFaults}, func(*run) {})
}

func TestWhateverFailsInSendingEachStoredEventsNoticesArriveOnceAndInOrder(t *testing.T) {
	sendFaults := []fault{panicsBefore, exits}
	eachRun(t, trouble{sendFaults: sendFaults}, func(*run) {})
	eachRun(t, trouble{otherSites: 2, storeFaults: storeFaults, sendFaults: sendFaults}, func(*run) {})
}
