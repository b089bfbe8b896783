# Used Car Offer Broker

A library for a Go backend that runs private offers and counteroffers between the buyers and sellers of used cars. When a deal is struck, it suspends that buyer's other offers and lines up the car's other bidders as backups. If the deal fails, it revives them and asks each buyer for fresh consent.

The backend reports each event with its time, and gets back notices and the next deadline. It keeps the messaging, the payments and the clock. NOTES.md has the open questions and the finer rules.

## Build it and run the demo

    stet release broker.stet --lib go -o dist/go
    cd hosts/go
    go run .     # plays out one sale
    go test .

dist/go is a plain Go module that needs no cgo. To use it, copy the `require` and `replace` lines from hosts/go/go.mod. hosts/go/site.go is a small backend to start from.

## Use it

```go
package main

import (
	"fmt"
	"log"
	"time"

	"stet/broker"
)

func main() {
	b, err := broker.NewBroker(12 * time.Hour) // The time a buyer gets to renew a revived offer.
	if err != nil {
		log.Fatal(err)
	}
	defer b.Close()

	report := func(event broker.Event) broker.Outcome {
		outcome, err := b.Report(time.Now(), event)
		if err != nil {
			log.Fatal(err) // A backend shows a broker.Refusal to whoever acted.
		}
		for _, notice := range outcome.Notices {
			fmt.Println(notice.To, notice.News, notice.Offer.Terms.Price) // Send it only to notice.To.
		}
		return outcome // At outcome.NextDeadline, report a broker.EventTick{}.
	}

	threeDays := 72 * time.Hour
	report(broker.EventListCar{Car: "patrol", Seller: "sam"})
	offer := report(broker.EventMakeOffer{Car: "patrol", Buyer: "ali", Terms: broker.Terms{
		Price:      broker.AedFromUnits(90_000_00), // In fils.
		Inspection: &threeDays,
		Expires:    time.Now().Add(24 * time.Hour),
	}}).Notices[0].Offer

	// A reply quotes the revision and the terms that the person was shown.
	report(broker.EventAccept{Reply: broker.Reply{
		Offer: offer.ID, By: "sam", Revision: offer.Revision, Terms: offer.Terms,
	}})
}
```

| Event | Whose it is | What it does |
|-|-|-|
| `ListCar`, `DelistCar` | the seller's | Opens a car to offers, or closes them all |
| `MakeOffer` | a buyer's | Proposes a price, an expiry and perhaps an inspection |
| `Counter` | either side's | Proposes new terms |
| `Accept` | the side that's awaited | Strikes a deal, and puts the offers around it on hold |
| `Withdraw` | either side's | Closes an offer that isn't a deal |
| `PassInspection` | the backend's | Makes a deal firm |
| `FailInspection` | the backend's | Ends a deal, and revives the offers that it held |
| `BackOut` | either side's | Ends a deal, and revives the offers that it held |
| `Renew` | the buyer's | Gives fresh consent to a revived offer |
| `CompleteSale` | the backend's | Ends a firm deal, and closes the car's and the buyer's other offers |
| `Tick` | the backend's | Closes whatever is overdue, as any event that isn't refused does |

- **Errors.** A refused event returns a `broker.Refusal`, such as `RefusalOutOfDate`, and changes nothing. An empty name, or a price or a window that isn't positive, returns `ErrInvalidArgument`.
- **Privacy.** An outcome has notices for several people, so never show it whole to the one who acted. The backend has to vouch for who each person is.
- **Pages.** `ShoppingList(buyer)` and `OffersFor(car, viewer)` return offers as of the last event that wasn't refused.
- **Restarts.** The broker is in memory. Store each event that succeeds, with its time, before you send its notices, and now and then store `Save()`. To restart, call `BrokerRestore` and report the later events again. They give the same notices, and a notice's `To`, offer and revision identify it.
- **Goroutines** may share a broker. To send notices in order, hold a lock of your own as site.go does.
- **Speed.** On a site with 50,000 cars and 200,000 live offers, an offer takes about 7 µs, and a deal about 5 µs more for each offer that it holds.

## What's proved
These hold for any events at any times, and for a restored broker. core/rules.stet states them.

- A car has at most one live deal, and so does a buyer.
- A deal comes only from the awaited side accepting the current revision and its exact terms before they expire, and such an acceptance always succeeds. A deal's terms never change, and one with an inspection condition only becomes firm by passing it.
- An offer only gets new terms when its own buyer or seller proposes them. After a hold, it can't be accepted until its buyer renews its current revision. Every change raises the revision.
- Each notice goes to the buyer or the seller of one offer, and carries that offer's own terms. The two lists of offers show a person all of the ones asked for that they're a side of, and no others.
- An offer that isn't a deal is on hold exactly while its car or its buyer is in one.
- After an event that succeeds, an offer is gone exactly if its deadline had come or the event ended it. Both sides of each offer that changed have a notice of how it now stands, and the next deadline is the earliest one.
- A refused event changes nothing, and a tick is never refused.
- No arithmetic overflows, and no lookup misses, short of 2^56 offers or changes to one.

## What's only tested
- Long random runs are compared with a plain model, for the rest of the rules: which other events are refused and why, each notice's news and deadline, the length of the inspection and renewal windows, the order of the lists, and that saving and restoring loses nothing.
- The same run with one buyer's prices changed tells another buyer exactly the same things.
- Examples check the order of the notices, and that a snapshot which is cut short is refused. A snapshot has no checksum, so keep it in storage that has its own.
- The proofs are about the Stet source. The Go module is generated from it by a part of the toolchain that's still experimental, and only the tests in hosts/go cover it. They include racing acceptances and the large site above.
