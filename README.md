# Used Car Offer Broker

This is a library for the Go backend of a used car site. It runs the private bargaining between buyers and sellers, and makes sure that no car is promised to two buyers and no buyer is bound to two cars. If a deal falls through, it asks the other bidders whether they still want the car.

The backend tells the broker of each *event*, such as an offer or an inspection result, and of the time. The broker either refuses the event, or answers with *notices* to send to people and the next deadline. The backend keeps the messaging, the payments and the clock. The library is written in Stet, whose compiler proves its main rules, and is built into a plain Go module.

## How a car is sold
1. A seller lists a car, and buyers make *offers*. An offer's *terms* are a price, an expiry and perhaps a window of time in which the car has to pass an inspection. Either side can counter with other terms.
2. Each change gives an offer a higher *revision* number. A reply quotes the revision that the person saw, so nobody accepts terms that have changed meanwhile.
3. When one side accepts the other's terms, the offer becomes a *deal*. The offers that compete with it are put *on hold*, where nobody can accept them. Other buyers' offers for the car become *backups*, and the buyer's offers for other cars are *suspended*.
4. A deal is *firm* once the car has passed its inspection, or at once if there's none. The backend then reports the completed sale, which closes the offers on hold.
5. A deal fails if the car fails its inspection, if no result comes in time, or if a side backs out. The offers that it held are then *revived*. A revived offer binds nobody until its buyer *renews* it, and it closes if they don't do so in time.

The two sides of a deal can also agree on an *amendment*, which changes its price or its inspection without breaking it. And a seller can set an *instant price*, so that a good enough offer is accepted for them at once. An offer or a deal is *live* until it closes.

## Run the example
You need `stet`, and Go 1.24 or later. From the top of this project, run these commands. The first proves and tests the library as it builds it, so it takes a few minutes.

```sh
stet release broker.stet --lib go -o dist/go
cd hosts/go
go run ./example
```

The last one prints this, where `lined_up` means that an offer has become a backup:

```text
Sam lists his Patrol.
Ali makes an offer.
  to Ali: offered at AED 90000.00
  to Sam: offered at AED 90000.00
So does Bea.
  to Bea: offered at AED 88000.00
  to Sam: offered at AED 88000.00
Sam accepts Ali's.
  to Ali: accepted at AED 90000.00
  to Sam: accepted at AED 90000.00
  to Bea: lined_up at AED 88000.00
  to Sam: lined_up at AED 88000.00
The car fails its inspection.
  to Ali: inspection_failed at AED 90000.00
  to Sam: inspection_failed at AED 90000.00
  to Bea: revived at AED 88000.00
  to Sam: revived at AED 88000.00
Bea still wants it.
  to Bea: renewed at AED 88000.00
  to Sam: renewed at AED 88000.00
Sam accepts hers.
  to Bea: accepted at AED 88000.00
  to Sam: accepted at AED 88000.00
```

Here is the whole program, which is hosts/go/example/main.go.

```go
package main

import (
	"fmt"
	"log"
	"time"

	"stet/broker"
)

func main() {
	b, err := broker.NewBroker(12 * time.Hour) // A buyer gets this long to renew a revived offer.
	if err != nil {
		log.Fatal(err)
	}
	defer b.Close()

	report := func(story string, event broker.Event) {
		fmt.Println(story)
		outcome, err := b.Report(time.Now(), event)
		if err != nil {
			log.Fatal(err) // A backend shows a broker.Refusal to whoever acted.
		}
		// A backend sends each notice only to notice.To, and sets a timer for outcome.NextDeadline.
		for _, notice := range outcome.Notices {
			fmt.Printf("  to %s: %s at AED %s\n", notice.To, notice.News, notice.Offer.Terms.Price)
		}
	}

	// A reply quotes the revision and the terms of an offer, as that person's own page showed it.
	reply := func(by string) broker.Reply {
		shown, err := b.OffersFor("Patrol", by)
		if err != nil {
			log.Fatal(err)
		}
		oldest := shown[0]
		return broker.Reply{Offer: oldest.ID, By: by, Revision: oldest.Revision, Terms: oldest.Terms}
	}

	threeDays, tomorrow := 72*time.Hour, time.Now().Add(24*time.Hour)
	offer := func(buyer string, dirhams int64) broker.Event {
		price := broker.AedFromUnits(dirhams * 100) // The units are fils.
		terms := broker.Terms{Price: price, Inspection: &threeDays, Expires: tomorrow}
		return broker.EventMakeOffer{Car: "Patrol", Buyer: buyer, Terms: terms}
	}

	report("Sam lists his Patrol.", broker.EventListCar{Car: "Patrol", Seller: "Sam"})
	report("Ali makes an offer.", offer("Ali", 90_000))
	report("So does Bea.", offer("Bea", 88_000))
	deal := reply("Sam")
	report("Sam accepts Ali's.", broker.EventAccept{Reply: deal})
	report("The car fails its inspection.", broker.EventFailInspection{Offer: deal.Offer})
	report("Bea still wants it.", broker.EventRenew{Reply: reply("Bea")})
	report("Sam accepts hers.", broker.EventAccept{Reply: reply("Sam")})
}
```

In the same folder, `go run .` plays a longer demo, and `go test .` runs the Go tests.

## Use it in your backend
The module in dist/go needs no cgo. To use it, copy the `require` and `replace` lines from hosts/go/go.mod.

The broker keeps everything in memory, so a real backend has to store its events. Start from the *small caller* in hosts/go, which stores them, restarts and can share its store with other sites. [STORAGE.md](STORAGE.md) says which files to copy, and covers stores, stored forms and upgrades. [NOTES.md](NOTES.md) has the finer rules of bargaining.

| Event | Whose it is | What it does |
|-|-|-|
| `ListCar`, `DelistCar` | the seller's | Opens a car to offers, or closes them all |
| `SetInstantPrice` | the seller's | Has offers accepted for them from that `Price` up, with an inspection of at most `LongestInspection`, or with none if that isn't given |
| `ClearInstantPrice` | the seller's | Takes that back |
| `MakeOffer` | a buyer's | Proposes a price, an expiry and perhaps an inspection |
| `Counter` | either side's | Proposes new terms |
| `Accept` | the side that's awaited | Strikes a deal, and puts the offers around it on hold |
| `Withdraw` | either side's | Closes an offer that isn't a deal |
| `ProposeAmendment` | either side's | Proposes a deal's price, and the end of its inspection or none, until an expiry |
| `AcceptAmendment` | the other side's | Gives the deal that price and inspection, and makes it firm if there's none |
| `DropAmendment` | either side's | Drops the pending amendment, and leaves the deal as it was |
| `PassInspection` | the backend's | Makes a deal firm |
| `FailInspection` | the backend's | Ends a deal, and revives the offers that it held |
| `BackOut` | either side's | Ends a deal, and revives the offers that it held |
| `Renew` | the buyer's | Gives fresh consent to a revived offer |
| `CompleteSale` | the backend's | Ends a firm deal, and closes the car's and the buyer's other offers. It may give the price that was `Paid`, and has to if the deal `IsAmended` |
| `Tick` | the backend's | Closes whatever is overdue and ends the amendments that have expired, as any event that isn't refused does |

**Errors.** A refused event returns a `broker.Refusal`, such as `RefusalOutOfDate`, and changes nothing. An empty name, or a price or a window that isn't positive, returns `ErrInvalidArgument`.

**Notices and pages.** An outcome has notices for several people, and may tell of a stranger's overdue offer, so never show it to the one who acted. Its `NewOffer` has the number of the offer that they made. For a person's page, call `ShoppingList(buyer)`, which has all of a buyer's live offers, or `OffersFor(car, viewer)`. Both show things as of the last event that succeeded.

**Amendments.** A deal stands as agreed while an amendment waits in its `Pending` field. To accept it, quote the deal's revision and repeat `Pending.Amendment`. An amendment with no `InspectionUntil` waives the inspection, so to change only the price, copy the deal's deadline into it. A payment can cross an amendment, so give `CompleteSale` the price that was really paid. `NextDeadline` counts an amendment's expiry, but a notice's `Deadline` is always when the offer closes.

**Instant prices.** Once a car has one, a new offer, a buyer's counteroffer or renewal, or `SetInstantPrice` itself may strike a deal. The outcome then has the usual `accepted` notices, and there's no `Accept` to report. No call but `Save` returns an instant price, so keep your own copy for the seller's page.

**Speed.** On a site with 50,000 cars and 200,000 live offers, an offer takes about 7 µs, and a deal about 5 µs more for each offer that it holds.

## Limits that a site has to know
**What the backend has to do**
- The broker believes who each person is, and that whoever lists a car first owns it. Inspection results and completed sales name no person, so check who's behind them. A sale's refusal depends on the deal's price, so don't pass it on to a stranger.
- The broker believes the time, too. Pass the time of the call, even for yesterday's inspection. An earlier time leaves the backups less time to renew, and a clock that runs ahead closes offers for good.
- A site's own messages should give all of an offer's terms, and say when an amendment waives or moves the inspection. The demo's wording doesn't say how long a counteroffer allows for the inspection.
- A firm deal has no deadline. If the buyer never pays, it holds the car until a side backs out.
- The broker forgets an offer once it has closed. So a repeated payment and one that comes after a back-out are refused alike, as `no_such_offer`, though only the second needs a refund. Keep your own record of completed sales.

**What buyers and sellers can do**
- The broker doesn't limit offers, counteroffers or back-outs, so a site that minds any of the next three has to.
- A buyer can find an instant price exactly, by offering and backing out. A backup can tell that a rival's offer met it.
- By meeting an instant price and backing out, a buyer can make every rival renew.
- A buyer whose deal failed can take the car again at its instant price, ahead of a higher backup who hasn't renewed yet.
- An instant price outlasts a failed deal, so a seller who no longer wants to sell at it has to clear it before they back out.
- Both sides get every notice. So a seller learns that a bidder has a deal elsewhere, though not for which car or at what price.

**Restarts and deployments**
- Two brokers that run at once can each promise the same car. A restart that misses an event can use an offer's number again, or an instant price that the seller had replaced. The small caller guards against both.
- The small caller can't notice the loss of the very last records if the whole store goes back with them, as when a database is restored from a backup. A car that they promised can then be promised again.
- It takes the records that earlier releases stored as it finds them, even if some are missing, repeated or out of order. It checks them from when it first writes to that store, but only against how they then stood.
- A site's timer knows only that site's deadlines. So when you shut one of two sites down, open the remaining one again.
- A page can show an event that's still being stored, and that a restart undoes if storing fails. Only notices wait for the store.
- Checksums catch damage and not forgery, so keep snapshots and records where only the backend can reach them. Written notices have no checksum, and nor do the first release's snapshots.

## What's proved
These hold for one broker, whatever events and times it's given, and for a restored one. broker.stet and proved.stet make the claims, in the terms of core/rules.stet and core/rules/.

**Deals.** A car has at most one live deal, and so does a buyer. A deal comes only from one side accepting the other's exact, current and unexpired terms, or from an instant price. It's never put on hold, and only an accepted amendment changes its terms or its inspection's deadline. A deal with an inspection gets the agreed time for it, and becomes firm only by passing or by an amendment that waives it. A firm deal stays firm.

**Holds.** Any other offer is on hold exactly while its car or its buyer is in a deal. It's suspended if its buyer is, and otherwise a backup. When a side backs out, an inspection fails or a tick finds it overdue, each offer that the deal held is revived, unless another deal still holds it. A revived offer gets the full time to renew, and can't be accepted until its buyer has done so.

**Instant prices.** An offer is accepted for a seller only if it meets the instant price that they last set, on the buyer's own current and unexpired terms. That price lasts until they clear it, or the car is delisted or sold. No offer that meets it is left awaiting the seller. If several meet a new one, the highest wins, and in a tie the oldest. An offer that's on hold, revived or overdue doesn't count.

**Amendments.** A deal is amended only to exactly what one side proposed and the other accepted before it expired. The sale is then completed only at the price that was last agreed. Proposing, accepting or dropping an amendment, or letting it expire, never ends a deal or releases an offer that it holds. If an amendment's own event or a tick comes while no offer on the site is overdue, only the amended deals' sides hear anything.

**Events and notices.** An event succeeds exactly if it's valid, as `is_valid` in core/rules/requests.stet spells out, and it then takes effect. A refused event changes nothing. After one that succeeds, an offer is gone exactly if its deadline had come or the event ended it, and the next deadline is the earliest one. An offer gets new terms only when one of its own sides proposes them. Both sides of each offer that changed are told how it now stands, and nobody is told of a deal that wasn't struck. A car takes offers only while it's listed, and keeps its seller meanwhile. An offer's number is never used again.

**Privacy.** Each notice goes to an offer's own buyer or seller, and carries only that offer's terms. A page's list has just the offers asked for that the person is a side of. Whoever names somebody else's offer is refused as if it didn't exist. No refusal of a person's event depends on the price of an offer that isn't theirs, or on an instant price, except through a deal that it has already struck. Notices and lists have no field for an instant price.

**Storage.** Any record or notice reads back exactly as it was written, and has no CR or LF in it. A broker's own snapshot is always restored, with all that the broker knew. No arithmetic overflows and no lookup misses, short of 2^56 offers or changes to one.

The proofs are about the Stet source, and the tool that generates the Go from it is still experimental. They say nothing of how long a call takes. A deadline that would fall after April of the year 20237 is moved back to then, in the claims as in the code.

## What's checked on every call
Arguments from Go are checked as "Errors" says above. A snapshot or a record is refused if it doesn't match its checksum, and a snapshot also if its offers break the broker's rules. A written notice is refused if a field is missing, unknown or senseless. If a name has one of Unicode's rarer line breaks (U+0085, U+2028 or U+2029), that its line reads back is checked instead of proved.

## What's only tested
- Long random runs are compared with a plain model. That checks which reason a refusal gives, which news a notice has, that there are no extra notices, and that lists are in order. It also covers who hears of an amendment at other times. Examples check the order of the notices.
- Runs are repeated with other prices, to check that a buyer learns nothing of a rival's price or an instant price, beyond who met it or bid higher.
- Runs are restarted at every event, from a snapshot and the later records, and have to give the same notices and deadlines. Damaged snapshots and records have to be refused, and what earlier releases wrote has to be read.
- The generated Go repeats 20,000 random events, and has to give the same answers as a native build. Other Go tests race goroutines, load a large site, and run the example above.
- All of the small caller is only tested, and only on its `MemoryStore`, so test your own store. In random runs, several sites share a store while writes and deliveries fail. People have to hear of just the stored events, once each and in order, and no car may be promised twice. A store with a record missing, repeated or out of order must not open.
- The demo's wording of random proposals is compared with what accepting them does to the inspection.
