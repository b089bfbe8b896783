package main

import (
	"sync"
	"time"

	"stet/broker"
)

// Site is the part of a backend that surrounds the broker. It keeps the clock and the messaging.
type Site struct {
	// The broker has its own lock. This one makes notices go out in the order they were made.
	mutex  sync.Mutex
	broker *broker.Broker
	now    func() time.Time
	send   func(broker.Notice)
}

// NewSite returns a site that reads the time from now, and gives each notice to send. That runs
// under the site's lock, so it should queue the notice and not report events itself.
func NewSite(b *broker.Broker, now func() time.Time, send func(broker.Notice)) *Site {
	return &Site{broker: b, now: now, send: send}
}

// Report tells the broker of an event, and sends the notices that follow from it. If the event is
// refused, the error is a broker.Refusal.
func (s *Site) Report(event broker.Event) (broker.Outcome, error) {
	s.mutex.Lock()
	defer s.mutex.Unlock()

	outcome, err := s.broker.Report(s.now(), event)
	if err != nil {
		return broker.Outcome{}, err
	}
	for _, notice := range outcome.Notices {
		s.send(notice)
	}
	return outcome, nil
}

// CloseOverdue reports a tick if a deadline has come. A backend calls it from a timer.
func (s *Site) CloseOverdue() error {
	deadline, err := s.broker.NextDeadline()
	if err != nil || deadline == nil || deadline.After(s.now()) {
		return err
	}
	_, err = s.Report(broker.EventTick{})
	return err
}

// reply answers an offer as somebody was shown it. To accept or renew, pass the offer's own terms.
func reply(by string, shown broker.Offer, terms broker.Terms) broker.Reply {
	return broker.Reply{Offer: shown.ID, By: by, Revision: shown.Revision, Terms: terms}
}

func dirhams(count int64) broker.Aed { return broker.AedFromUnits(count * 100) }
