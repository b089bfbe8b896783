package main

import (
	"errors"
	"fmt"
	"sync"
	"time"

	"stet/broker"
)

// Site is the part of a backend that surrounds the broker. It keeps the clock, the storage and the
// messaging.
type Site struct {
	// The broker has its own lock. This one makes events get stored, and notices go out, in the order
	// in which the broker took the events, and keeps a snapshot from coming between those steps.
	mutex  sync.Mutex
	broker *broker.Broker
	store  Store
	now    func() time.Time
	send   func(broker.Notice)
}

// OpenSite returns a site that carries on from the store's last snapshot and the later records. If
// the store is empty, it starts a new one, and only then is renewalWindow used.
//
// The site reads the time from now, and gives each notice to send. That runs under the site's lock,
// so it should queue what broker.WriteNotice returns, and not report events itself. A crash may have
// come before the later records' notices were sent, so they're sent again, and whoever delivers them
// has to skip one whose recipient, offer and revision it has seen.
func OpenSite(store Store, renewalWindow time.Duration, now func() time.Time, send func(broker.Notice)) (*Site, error) {
	snapshot, records, err := store.Load()
	if err != nil {
		return nil, err
	}

	s := &Site{store: store, now: now, send: send}
	if snapshot == nil && len(records) == 0 {
		err = s.start(renewalWindow)
	} else {
		err = s.restart(snapshot, records)
	}
	if err != nil {
		return nil, err
	}
	return s, nil
}

// start saves at once, so that records are always replayed with the window that they first had.
func (s *Site) start(renewalWindow time.Duration) (err error) {
	if s.broker, err = broker.NewBroker(renewalWindow); err != nil {
		return err
	}
	return s.Save()
}

// restart fails at a record that can't be replayed, since skipping it could undo a deal or give later
// offers other numbers. It then sends nothing.
func (s *Site) restart(snapshot []byte, records []string) (err error) {
	if s.broker, err = broker.BrokerRestore(snapshot); err != nil {
		return err
	}

	var notices []broker.Notice
	for i, record := range records {
		now, event, err := broker.ReadRecord([]byte(record))
		if err != nil {
			return fmt.Errorf("reading record %d: %w", i+1, err)
		}
		outcome, err := s.broker.Report(now, event)
		if err != nil {
			return fmt.Errorf("replaying record %d: %w", i+1, err)
		}
		notices = append(notices, outcome.Notices...)
	}
	for _, notice := range notices {
		s.send(notice)
	}
	return nil
}

// Report tells the broker of an event, stores it, and sends the notices that follow from it. If the
// event is refused, the error is a broker.Refusal, and nothing is stored. If it can't be stored, this
// call and every later one fail with broker.ErrClosed, and the backend has to open the site again.
// A panic in the store reaches the caller, and stops the site too.
func (s *Site) Report(event broker.Event) (broker.Outcome, error) {
	s.mutex.Lock()
	defer s.mutex.Unlock()

	now := s.now()
	outcome, err := s.broker.Report(now, event)
	if errors.Is(err, broker.ErrAborted) {
		return broker.Outcome{}, s.abandon(err) // It may have applied the event.
	} else if err != nil {
		return broker.Outcome{}, err
	}

	record, err := broker.WriteRecord(now, event)
	if err != nil {
		return broker.Outcome{}, s.abandon(err)
	}
	if err := s.stopOnPanic(func() error { return s.store.Add(record) }); err != nil {
		return broker.Outcome{}, s.abandon(err)
	}
	for _, notice := range outcome.Notices {
		s.send(notice)
	}
	return outcome, nil
}

// abandon closes a broker that may know more than the store does, so that nothing is built on it.
func (s *Site) abandon(cause error) error {
	s.broker.Close()
	return fmt.Errorf("an event may not have been stored (%w), so %w", cause, broker.ErrClosed)
}

// stopOnPanic runs the backend's code, and closes the broker if that never returns. A web server
// survives a panic, and nobody can then say how far the step got.
func (s *Site) stopOnPanic(step func() error) error {
	hasReturned := false
	defer func() {
		if !hasReturned {
			s.broker.Close()
		}
	}()
	err := step()
	hasReturned = true
	return err
}

// Save stores a snapshot, so that a restart needs only the records after it. If the store returns an
// error the site carries on, since it can restart from either snapshot.
func (s *Site) Save() error {
	s.mutex.Lock()
	defer s.mutex.Unlock()

	snapshot, err := s.broker.Save()
	if err != nil {
		return err
	}
	return s.stopOnPanic(func() error { return s.store.Replace(snapshot) })
}

// CloseOverdue reports a tick if a deadline has come. A backend calls it from a timer.
func (s *Site) CloseOverdue() error {
	deadline, err := s.broker.NextDeadline()
	if err != nil || deadline == nil || deadline.After(s.now()) {
		return err
	}
	_, err = s.Report(broker.EventTick{})
	return err
}

// reply answers an offer as somebody was shown it. To accept or renew, pass the offer's own terms.
func reply(by string, shown broker.Offer, terms broker.Terms) broker.Reply {
	return broker.Reply{Offer: shown.ID, By: by, Revision: shown.Revision, Terms: terms}
}

// amendmentReply does the same for a deal's amendment. To accept one, pass the one that's pending.
func amendmentReply(by string, shown broker.Offer, amendment broker.Amendment) broker.AmendmentReply {
	return broker.AmendmentReply{Offer: shown.ID, By: by, Revision: shown.Revision, Amendment: amendment}
}

func dirhams(count int64) broker.Aed { return broker.AedFromUnits(count * 100) }
