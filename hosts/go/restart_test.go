package main

import (
	"encoding/hex"
	"errors"
	"testing"
	"time"

	"stet/broker"
)

func (s *testSite) play(story []timed) {
	s.t.Helper()
	for _, step := range story {
		s.clock = step.at
		s.must(step.event)
	}
}

func (s *testSite) reopen() {
	s.t.Helper()
	if err := s.open(s.store, 12*time.Hour); err != nil {
		s.t.Fatal(err)
	}
}

func recordsIn(store Store) []string {
	_, records, _, err := store.Load()
	return sure(records, err)
}

func TestASiteRestartsFromItsSnapshotAndTheLaterRecords(t *testing.T) {
	s := newTestSite(t)
	s.play(failedDeal[:4])
	mustEqual(t, s.Save(), nil)
	s.play(failedDeal[4:])
	s.clock = january(7, 15).Add(30 * time.Minute)
	s.mustFail(broker.EventAccept{Reply: reply("Sam", beasRevived, beasTerms)}, broker.RefusalNeedsRenewal)
	mustEqual(t, readAll(t, recordsIn(s.store)), failedDeal[4:])

	lastNotice := s.inbox["Bea"][2]
	s.reopen()
	s.mustSee("Patrol", "Sam", beasRevived)
	mustEqual(t, s.inbox["Bea"], []broker.Notice{lastNotice})
	mustEqual(t, *sure(s.broker.NextDeadline()), january(8, 3))
	mustEqual(t, len(recordsIn(s.store)), 1)

	s.clock = january(7, 16)
	s.must(broker.EventRenew{Reply: reply("Bea", beasRevived, beasTerms)})
	renewed := beasRevived
	renewed.Revision, renewed.Stage = 4, broker.StageAwaitingSeller{}
	s.mustSee("Patrol", "Sam", renewed)

	s.reopen()
	s.mustSee("Patrol", "Sam", renewed)
}

func TestARestartKeepsTheWindowThatItsRecordsHad(t *testing.T) {
	s := newTestSite(t)
	s.play(failedDeal)
	mustEqual(t, s.open(s.store, time.Hour), nil)
	s.mustSee("Patrol", "Sam", beasRevived)
}

func TestARecordHasTheTimeThatTheBrokerWasGiven(t *testing.T) {
	s := newTestSite(t)
	s.play(failedDeal[:4])
	s.now = func() time.Time {
		s.clock = s.clock.Add(time.Second + time.Nanosecond)
		return s.clock
	}
	s.must(broker.EventFailInspection{Offer: 1})
	revived := s.latest("Bea")
	s.reopen()
	s.mustSee("Patrol", "Sam", revived)
}

func TestASiteDoesNotRestartFromWhatItCannotReplay(t *testing.T) {
	for want, spoil := range map[error]func(*MemoryStore){
		broker.BadRecordDamaged:      func(m *MemoryStore) { m.records[4] = m.records[4][:40] },
		broker.RefusalNoSuchOffer:    func(m *MemoryStore) { m.records = append(m.records, m.records[4]) },
		broker.BadSnapshotUnreadable: func(m *MemoryStore) { m.snapshot = nil },
	} {
		s := newTestSite(t)
		s.play(failedDeal)
		store := s.store.(*MemoryStore)
		spoil(store)
		if err := s.open(store, 12*time.Hour); !errors.Is(err, want) || len(s.inbox) > 0 {
			t.Errorf("got %v, want %v, and sent %+v", err, want, s.inbox)
		}
	}
}

var errStore = errors.New("the database didn't answer")

// failingStore reports an error for each record, whether or not it has kept it.
type failingStore struct {
	Store
	keeps bool
}

func (f failingStore) Add(seen, next Mark, record string) error {
	if f.keeps {
		f.Store.Add(seen, next, record)
	}
	return errStore
}

func TestNobodyHearsOfAnEventUnlessItWasStored(t *testing.T) {
	for _, keeps := range []bool{false, true} {
		s := newTestSite(t)
		s.play(failedDeal[:3])
		store := s.store
		s.store = failingStore{store, keeps}
		s.mustFail(failedDeal[3].event, errStore)
		s.mustHaveHeard("Ali", broker.NewsOffered)

		// Nothing may be built on that deal, even once the store works again.
		s.store = store
		s.mustFail(failedDeal[4].event, broker.ErrClosed)
		if err := s.Save(); !errors.Is(err, broker.ErrClosed) {
			t.Fatalf("saving gave %v", err)
		}

		s.reopen()
		if keeps {
			s.mustHaveHeard("Ali", broker.NewsOffered, broker.NewsAccepted)
		} else {
			s.mustHaveHeard("Ali", broker.NewsOffered)
		}
		s.mustSee("Patrol", "Ali", s.latest("Ali"))
	}
}

// A native build saved this. Its one offer has an inspection of 1,000 years, which Go can't hold.
const overlongInspection = "b8feee45842f0b3e3a32ab94d06246706174726f6c4373616d01a1077f087712955cd85d8eb98fc256d2437361" +
	"6dc0362a46706174726f6c010143616c69836e4eebe40df918641e0000a32dd309701c00c0ae3b281c00b0eb0e0a"

func TestASiteStopsIfAnEventsOutcomeIsLost(t *testing.T) {
	s := newTestSite(t)
	s.store = &MemoryStore{snapshot: sure(hex.DecodeString(overlongInspection))}
	s.reopen()
	s.mustFail(broker.EventTick{}, broker.ErrAnswerLost)
	s.mustFail(broker.EventTick{}, broker.ErrClosed)
}
