// This is a demo of the broker. It plays out one sale and the start of another on a made-up clock, and
// prints what the buyers are told.
//
// The other files are the small caller that it runs on: site.go, store.go, mark.go and messages.go. A
// backend copies those, and needs nothing from this one.
package main

import (
	"fmt"
	"log"
	"time"

	"stet/broker"
)

func main() {
	// Each person answers the last notice that they got about an offer.
	now := time.Date(2027, 1, 7, 9, 0, 0, 0, dubai)
	shown := map[broker.Int]broker.Offer{}
	deliver := func(notice broker.Notice) {
		shown[notice.Offer.ID] = notice.Offer
		if notice.To == notice.Offer.Buyer {
			fmt.Println("  " + describe(notice))
		}
	}
	store, send := &MemoryStore{}, once(deliver)
	open := func() *Site {
		site, err := OpenSite(store, 12*time.Hour, func() time.Time { return now }, send)
		if err != nil {
			log.Fatal(err)
		}
		return site
	}
	site := open()
	report := func(event broker.Event) broker.Outcome {
		outcome, err := site.Report(event)
		if err != nil {
			fmt.Println("  refused:", err)
		}
		return outcome
	}
	threeDays := 72 * time.Hour
	terms := func(price int64) broker.Terms {
		return broker.Terms{Price: dirhams(price), Inspection: &threeDays, Expires: now.Add(24 * time.Hour)}
	}

	fmt.Println("Ali bids for two of Sam's cars, and Bea for one of them.")
	report(broker.EventListCar{Car: "Patrol", Seller: "Sam"})
	report(broker.EventListCar{Car: "Camry", Seller: "Sam"})
	alis := *report(broker.EventMakeOffer{Car: "Patrol", Buyer: "Ali", Terms: terms(90_000)}).NewOffer
	report(broker.EventMakeOffer{Car: "Camry", Buyer: "Ali", Terms: terms(40_000)})
	beas := *report(broker.EventMakeOffer{Car: "Patrol", Buyer: "Bea", Terms: terms(88_000)}).NewOffer

	fmt.Println("Sam counters Ali's offer for the Patrol, and Ali accepts.")
	report(broker.EventCounter{Reply: reply("Sam", shown[alis], terms(95_000))})
	report(broker.EventAccept{Reply: reply("Ali", shown[alis], shown[alis].Terms)})
	if err := site.Save(); err != nil {
		log.Fatal(err)
	}

	fmt.Println("Two days later, the Patrol fails its inspection.")
	now = now.Add(48 * time.Hour)
	report(broker.EventFailInspection{Offer: alis})

	fmt.Println("The site restarts, from a snapshot and the record of that inspection.")
	site = open()

	fmt.Println("Sam tries to hold Bea to her old offer.")
	report(broker.EventAccept{Reply: reply("Sam", shown[beas], shown[beas].Terms)})

	fmt.Println("Bea renews it at a lower price, and Sam accepts.")
	report(broker.EventRenew{Reply: reply("Bea", shown[beas], terms(82_000))})
	outcome := report(broker.EventAccept{Reply: reply("Sam", shown[beas], shown[beas].Terms)})

	fmt.Println("The next deadline comes.")
	now = *outcome.NextDeadline
	if err := site.CloseOverdue(); err != nil {
		log.Fatal(err)
	}

	fmt.Println("The repaired Patrol passes, but its tyres are worn, so they bargain the price down.")
	report(broker.EventPassInspection{Offer: beas})
	cut := func(price int64) broker.Amendment {
		return broker.Amendment{Price: dirhams(price), Expires: now.Add(6 * time.Hour)}
	}
	report(broker.EventProposeAmendment{Reply: amendmentReply("Bea", shown[beas], cut(79_000))})
	report(broker.EventProposeAmendment{Reply: amendmentReply("Sam", shown[beas], cut(80_500))})
	report(broker.EventAcceptAmendment{Reply: amendmentReply("Bea", shown[beas], shown[beas].Pending.Amendment)})

	fmt.Println("A payment comes at the old price, and then one at the new.")
	for _, paid := range []broker.Aed{dirhams(82_000), dirhams(80_500)} {
		report(broker.EventCompleteSale{Offer: beas, Paid: &paid})
	}

	fmt.Println("Sam says what he'd take for the Camry. Ali offers less, and Cy more.")
	instant := broker.InstantPrice{Price: dirhams(42_000), LongestInspection: &threeDays}
	report(broker.EventSetInstantPrice{Car: "Camry", Seller: "Sam", InstantPrice: instant})
	report(broker.EventMakeOffer{Car: "Camry", Buyer: "Ali", Terms: terms(41_000)})
	report(broker.EventMakeOffer{Car: "Camry", Buyer: "Cy", Terms: terms(43_000)})
}

// reply answers an offer as somebody was shown it. To accept or renew, pass the offer's own terms.
func reply(by string, shown broker.Offer, terms broker.Terms) broker.Reply {
	return broker.Reply{Offer: shown.ID, By: by, Revision: shown.Revision, Terms: terms}
}

// amendmentReply does the same for a deal's amendment. To accept one, pass the one that's pending.
func amendmentReply(by string, shown broker.Offer, amendment broker.Amendment) broker.AmendmentReply {
	return broker.AmendmentReply{Offer: shown.ID, By: by, Revision: shown.Revision, Amendment: amendment}
}

func dirhams(count int64) broker.Aed { return broker.AedFromUnits(count * 100) }
