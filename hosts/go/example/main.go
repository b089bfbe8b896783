// This is the example in README.md.
package main

import (
	"fmt"
	"log"
	"time"

	"stet/broker"
)

func main() {
	b, err := broker.NewBroker(12 * time.Hour) // A buyer gets this long to renew a revived offer.
	if err != nil {
		log.Fatal(err)
	}
	defer b.Close()

	report := func(story string, event broker.Event) {
		fmt.Println(story)
		outcome, err := b.Report(time.Now(), event)
		if err != nil {
			log.Fatal(err) // A backend shows a broker.Refusal to whoever acted.
		}
		// A backend sends each notice only to notice.To, and sets a timer for outcome.NextDeadline.
		for _, notice := range outcome.Notices {
			fmt.Printf("  to %s: %s at AED %s\n", notice.To, notice.News, notice.Offer.Terms.Price)
		}
	}

	// A reply quotes the revision and the terms of an offer, as that person's own page showed it.
	reply := func(by string) broker.Reply {
		shown, err := b.OffersFor("Patrol", by)
		if err != nil {
			log.Fatal(err)
		}
		oldest := shown[0]
		return broker.Reply{Offer: oldest.ID, By: by, Revision: oldest.Revision, Terms: oldest.Terms}
	}

	threeDays, tomorrow := 72*time.Hour, time.Now().Add(24*time.Hour)
	offer := func(buyer string, dirhams int64) broker.Event {
		price := broker.AedFromUnits(dirhams * 100) // The units are fils.
		terms := broker.Terms{Price: price, Inspection: &threeDays, Expires: tomorrow}
		return broker.EventMakeOffer{Car: "Patrol", Buyer: buyer, Terms: terms}
	}

	report("Sam lists his Patrol.", broker.EventListCar{Car: "Patrol", Seller: "Sam"})
	report("Ali makes an offer.", offer("Ali", 90_000))
	report("So does Bea.", offer("Bea", 88_000))
	deal := reply("Sam")
	report("Sam accepts Ali's.", broker.EventAccept{Reply: deal})
	report("The car fails its inspection.", broker.EventFailInspection{Offer: deal.Offer})
	report("Bea still wants it.", broker.EventRenew{Reply: reply("Bea")})
	report("Sam accepts hers.", broker.EventAccept{Reply: reply("Sam")})
}
