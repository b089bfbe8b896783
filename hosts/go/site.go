package main

import (
	"errors"
	"fmt"
	"sync"
	"time"

	"stet/broker"
)

// ErrDisorder means that a store doesn't hold just what it was given, so a site can't be opened on it.
var ErrDisorder = errors.New("a record is missing, repeated or out of order, or the snapshot isn't theirs")

// Site is the part of a backend that surrounds the broker. It keeps the clock, the storage and the
// messaging.
type Site struct {
	// The broker has its own lock. This one makes events get stored, and notices go out, in the order
	// in which the broker took the events, and keeps a snapshot from coming between those steps.
	mutex  sync.Mutex
	broker *broker.Broker
	store  Store
	now    func() time.Time
	send   func(broker.Notice)
	// This stands for the events that the broker has had. The store takes nothing from a site whose mark
	// isn't its own, so several may share it.
	mark Mark
}

// OpenSite returns a site that carries on from the store's last snapshot and the later records. If
// the store is empty, it starts a new one, and only then is renewalWindow used.
//
// The site reads the time from now, and gives each notice to send. That runs under the site's lock,
// so it should queue what broker.WriteNotice returns, and not report events itself. It has to panic if
// it can't. A crash may have come before the later records' notices were sent, so they're sent again, and
// whoever delivers them has to skip one whose recipient, offer and revision it has already delivered.
func OpenSite(store Store, renewalWindow time.Duration, now func() time.Time, send func(broker.Notice)) (*Site, error) {
	s := &Site{store: store, now: now, send: send}
	err := s.load(renewalWindow)
	if errors.Is(err, ErrBehind) {
		err = s.load(renewalWindow) // The store was empty, but another site started first.
	}
	if err != nil {
		return nil, err
	}
	return s, nil
}

func (s *Site) load(renewalWindow time.Duration) error {
	snapshot, records, mark, err := s.store.Load()
	if err != nil {
		return err
	}
	stored := contents{snapshot, records, mark}
	if stored.isEmpty() {
		return s.start(renewalWindow)
	}
	return s.restart(stored)
}

// start saves at once, so that records are always replayed with the window that they first had.
func (s *Site) start(renewalWindow time.Duration) (err error) {
	if s.broker, err = broker.NewBroker(renewalWindow); err != nil {
		return err
	}
	saved, err := s.broker.Save()
	if err != nil {
		return err
	}
	s.mark = MarkOf(saved, nil)
	return s.store.Replace(MarkOf(nil, nil), s.mark, withMark(s.mark, saved))
}

// restart fails unless it can replay just the records that were stored, in their order, since any others
// could undo a deal or give later offers other numbers. It then sends nothing.
func (s *Site) restart(stored contents) (err error) {
	_, saved, _ := cutMark(stored.snapshot)
	if s.broker, err = broker.BrokerRestore(saved); err != nil {
		return err
	}

	var notices []broker.Notice
	for i, record := range stored.records {
		now, event, err := broker.ReadRecord([]byte(record))
		if err != nil {
			return fmt.Errorf("reading record %d: %w", i+1, err)
		}
		outcome, err := s.broker.Report(now, event)
		if err != nil {
			return fmt.Errorf("replaying record %d: %w", i+1, err)
		}
		notices = append(notices, outcome.Notices...)
	}

	// An earlier release left no mark to check its records against.
	s.mark = MarkOf(stored.snapshot, stored.records)
	if s.mark != stored.mark && !stored.isFromBeforeMarks() {
		return ErrDisorder
	}
	s.sendAll(notices)
	return nil
}

// Report tells the broker of an event, stores it, and sends the notices that follow from it. If the
// event is refused, the error is a broker.Refusal, and nothing is stored. If the store fails, or has an
// event that this site hasn't seen, the site stops: this call and every later one fail with
// broker.ErrClosed, and the backend has to open it again. A panic in the store or in sending reaches the
// caller, and stops the site too.
func (s *Site) Report(event broker.Event) (broker.Outcome, error) {
	s.mutex.Lock()
	defer s.mutex.Unlock()

	now := s.now()
	outcome, err := s.broker.Report(now, event)
	var failure error
	switch {
	case err == nil:
		failure = s.stopOnPanic(func() error { return s.storeAndSend(now, event, outcome.Notices) })
	case errors.Is(err, broker.ErrAborted):
		failure = err // The broker may have applied the event.
	case errors.As(err, new(broker.Refusal)):
		// A site that's behind would deny that another site's deal exists.
		failure = s.stopOnPanic(func() error { return s.store.Check(s.mark) })
	}
	if failure != nil {
		return broker.Outcome{}, s.stop(failure)
	}
	return outcome, err
}

// storeAndSend tells nobody of an event until it's stored. If the sending is cut short the site has to stop
// too, since a later save would drop the record, from which a restart sends the rest.
func (s *Site) storeAndSend(now time.Time, event broker.Event, notices []broker.Notice) error {
	record, err := broker.WriteRecord(now, event)
	if err != nil {
		return err
	}
	next := s.mark.after(record)
	if err := s.store.Add(s.mark, next, record); err != nil {
		return err
	}
	s.mark = next
	s.sendAll(notices)
	return nil
}

func (s *Site) sendAll(notices []broker.Notice) {
	for _, notice := range notices {
		s.send(notice)
	}
}

// Save stores a snapshot, so that a restart needs only the records after it. It stops a site that hasn't
// seen every stored event. After any other error the site carries on, since either snapshot will do.
func (s *Site) Save() error {
	s.mutex.Lock()
	defer s.mutex.Unlock()

	saved, err := s.broker.Save()
	if err != nil {
		return err
	}
	err = s.stopOnPanic(func() error { return s.store.Replace(s.mark, s.mark, withMark(s.mark, saved)) })
	if errors.Is(err, ErrBehind) {
		return s.stop(err)
	}
	return err
}

// CloseOverdue reports a tick if a deadline has come. A backend calls it from a timer.
func (s *Site) CloseOverdue() error {
	deadline, err := s.broker.NextDeadline()
	if err != nil || deadline == nil || deadline.After(s.now()) {
		return err
	}
	_, err = s.Report(broker.EventTick{})
	return err
}

// stop is the one way in which a site stops. It's for a broker that may know more or less than the store
// does, or than people have been told. Closing it makes every later call fail, so nothing is built on it.
func (s *Site) stop(cause error) error {
	s.broker.Close()
	return fmt.Errorf("the site may not match its store (%w), so %w", cause, broker.ErrClosed)
}

// stopOnPanic runs a step that calls the backend's code, and stops the site if that never returns. A web
// server survives a panic, and nobody can then say how far the step got.
func (s *Site) stopOnPanic(step func() error) error {
	hasReturned := false
	defer func() {
		if !hasReturned {
			s.stop(nil) // The caller gets the panic, and no error.
		}
	}()
	err := step()
	hasReturned = true
	return err
}
