package main

import (
	"fmt"
	"sync"
	"time"

	"stet/broker"
)

// once skips the notices that a restart sends again. Several sites may share it.
func once(deliver func(broker.Notice)) func(broker.Notice) {
	type key struct {
		to              string
		offer, revision broker.Int
	}
	var mutex sync.Mutex
	delivered := map[key]bool{}
	return func(notice broker.Notice) {
		mutex.Lock()
		defer mutex.Unlock()

		if k := (key{notice.To, notice.Offer.ID, notice.Offer.Revision}); !delivered[k] {
			deliver(notice)
			delivered[k] = true // Only now, so that one whose delivery panicked isn't skipped next time.
		}
	}
}

// describe words a notice in one line. It leaves out the length of an inspection window, which a site's own
// messages should give, with the rest of the offer's terms.
func describe(notice broker.Notice) string {
	offer := notice.Offer
	line := fmt.Sprintf("to %s: %s at AED %s: %s", notice.To, offer.Car, offer.Terms.Price, notice.News)
	if notice.Deadline != nil {
		line += ", until " + inDubai(*notice.Deadline)
	}

	// Whoever accepts a proposal that leaves the inspection out gives it up, so they have to be told.
	if pending := offer.Pending; pending != nil {
		inspection := ""
		if until := pending.Amendment.InspectionUntil; until != nil {
			inspection = ", with the inspection ending " + inDubai(*until)
		} else if offer.Stage != (broker.StageFirm{}) {
			inspection = ", with the inspection waived"
		}
		line += fmt.Sprintf(" (%s proposes AED %s%s)", pending.By, pending.Amendment.Price, inspection)
	} else if offer.Stage == (broker.StageAwaitingBuyer{}) && offer.Terms.Inspection == nil {
		line += " (with the inspection waived)"
	}
	return line
}

var dubai = time.FixedZone("Dubai", 4*60*60)

func inDubai(at time.Time) string { return at.In(dubai).Format("2 Jan 15:04") }
