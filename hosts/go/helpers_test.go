// These checks and tools suit any test, with a site or without.

package main

import (
	"encoding/json"
	"errors"
	"os"
	"path/filepath"
	"reflect"
	"slices"
	"strings"
	"sync"
	"testing"
	"time"

	"stet/broker"
)

func sure[T any](value T, err error) T {
	if err != nil {
		panic(err)
	}
	return value
}

func mustEqual[T any](t *testing.T, got, want T) {
	t.Helper()
	if !reflect.DeepEqual(got, want) {
		t.Fatalf("\n got: %+v\nwant: %+v", got, want)
	}
}

func mustBe(t *testing.T, got, want error) {
	t.Helper()
	if !errors.Is(got, want) {
		t.Fatalf("got %v, want %v", got, want)
	}
}

var errCutShort = errors.New("the call never returned")

// survive makes a call as a web server would, in a goroutine whose panic ends only that call.
func survive(call func() error) error {
	err, done := errCutShort, make(chan struct{})
	go func() {
		defer close(done)
		defer func() { recover() }()
		err = call()
	}()
	<-done
	return err
}

// race starts a goroutine for each item, lets them all go at the same moment, and waits for them.
func race[T any](items []T, run func(i int, item T)) {
	start := make(chan struct{})
	var group sync.WaitGroup
	for i, item := range items {
		group.Add(1)
		go func() {
			defer group.Done()
			<-start
			run(i, item)
		}()
	}
	close(start)
	group.Wait()
}

func tempFile(t *testing.T, name, text string) string {
	file := filepath.Join(t.TempDir(), name)
	if err := os.WriteFile(file, []byte(text), 0o600); err != nil {
		t.Fatal(err)
	}
	return file
}

// overlayWith returns a file for go's -overlay flag, which builds with this text in place of a source file.
func overlayWith(t *testing.T, name, text string) string {
	overlay := map[string]any{"Replace": map[string]string{name: tempFile(t, name, text)}}
	return tempFile(t, "overlay.json", string(sure(json.Marshal(overlay))))
}

func allTo(user string, notices []broker.Notice) []broker.Notice {
	return slices.DeleteFunc(slices.Clone(notices), func(notice broker.Notice) bool { return notice.To != user })
}

func lastTo(user string, notices []broker.Notice) broker.Notice {
	for _, notice := range slices.Backward(notices) {
		if notice.To == user {
			return notice
		}
	}
	panic(user + " has had no notice")
}

// play reports the events to a new broker, and returns it and all of their notices.
func play(story []timed) (*broker.Broker, []broker.Notice) {
	b := sure(broker.NewBroker(12 * time.Hour))
	var notices []broker.Notice
	for _, step := range story {
		notices = append(notices, sure(b.Report(step.at, step.event)).Notices...)
	}
	return b, notices
}

// readAll reads the records back.
func readAll(t *testing.T, records []string) []timed {
	t.Helper()
	var story []timed
	for _, record := range records {
		at, event, err := broker.ReadRecord([]byte(record))
		if err != nil {
			t.Fatalf("%s: %v", record, err)
		}
		story = append(story, timed{at, event})
	}
	return story
}

const lineBreaks = "\n\r\v\f\u0085\u2028\u2029"

// checkRecord stores an event as a backend would, and checks that it reads back.
func checkRecord(t *testing.T, at time.Time, event broker.Event) string {
	t.Helper()
	line := sure(broker.WriteRecord(at, event))
	backAt, back, err := broker.ReadRecord([]byte(line))
	if err != nil || !backAt.Equal(at) || !isSameEvent(back, event) || strings.ContainsAny(line, lineBreaks) {
		t.Fatalf("%#v is written as %q, and read as %#v at %v: %v", event, line, back, backAt, err)
	}
	return line
}

// isSameEvent compares two events, whatever zones their times are in.
func isSameEvent(a, b broker.Event) bool { return reflect.DeepEqual(inUTC(a), inUTC(b)) }

func inUTC(event broker.Event) broker.Event {
	switch e := event.(type) {
	case broker.EventMakeOffer:
		e.Terms.Expires = e.Terms.Expires.UTC()
		return e
	case broker.EventCounter:
		e.Reply.Terms.Expires = e.Reply.Terms.Expires.UTC()
		return e
	case broker.EventAccept:
		e.Reply.Terms.Expires = e.Reply.Terms.Expires.UTC()
		return e
	case broker.EventRenew:
		e.Reply.Terms.Expires = e.Reply.Terms.Expires.UTC()
		return e
	case broker.EventProposeAmendment:
		e.Reply.Amendment = amendmentInUTC(e.Reply.Amendment)
		return e
	case broker.EventAcceptAmendment:
		e.Reply.Amendment = amendmentInUTC(e.Reply.Amendment)
		return e
	}
	return event
}

func amendmentInUTC(a broker.Amendment) broker.Amendment {
	a.Expires = a.Expires.UTC()
	if a.InspectionUntil != nil {
		until := a.InspectionUntil.UTC()
		a.InspectionUntil = &until
	}
	return a
}

// checkNotice queues a notice as a backend would, and checks that it reads back.
func checkNotice(t *testing.T, notice broker.Notice) string {
	t.Helper()
	line := sure(broker.WriteNotice(notice))
	back, err := broker.ReadNotice([]byte(line))
	if err != nil || !reflect.DeepEqual(back, notice) || strings.ContainsAny(line, lineBreaks) {
		t.Fatalf("%#v is written as %q, and read as %#v: %v", notice, line, back, err)
	}

	// A messaging service has only its own reader.
	var plain struct {
		To, News string
		Offer    struct{ Price string }
	}
	err = json.Unmarshal([]byte(line), &plain)
	if err != nil || plain.To != notice.To || plain.News != string(notice.News) ||
		plain.Offer.Price != notice.Offer.Terms.Price.String() {
		t.Fatalf("Go reads %s as %+v: %v", line, plain, err)
	}
	return line
}
