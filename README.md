# Used Car Offer Broker

A library for a Go backend that runs private offers and counteroffers between the buyers and sellers of used cars. When a deal is struck, it suspends that buyer's other offers and lines up the car's other bidders as backups. If the deal fails, it revives them and asks each buyer for fresh consent. The two sides of a deal can also agree on another price or inspection deadline, without breaking it. A seller can set an instant price, so that a good enough offer is accepted for them at once.

The backend reports each event with its time, and gets back notices and the next deadline. It keeps the messaging, the payments and the clock. NOTES.md has the finer rules.

## Build it and run the demo

    stet release broker.stet --lib go -o dist/go
    cd hosts/go
    go run .     # plays out a sale, and an instant deal
    go test .    # one test runs stet, for a native build to compare with

dist/go is a plain Go module that needs no cgo. To use it, copy the `require` and `replace` lines from hosts/go/go.mod. hosts/go/site.go is a small backend to start from, which stores its events and can restart. Give it a `Store` on your database, since the one in store.go is only in memory. [The small caller's store](#the-small-callers-store) says what it has to do.

## Use it

```go
package main

import (
	"fmt"
	"log"
	"time"

	"stet/broker"
)

func main() {
	b, err := broker.NewBroker(12 * time.Hour) // The time a buyer gets to renew a revived offer.
	if err != nil {
		log.Fatal(err)
	}
	defer b.Close()

	report := func(event broker.Event) broker.Outcome {
		outcome, err := b.Report(time.Now(), event)
		if err != nil {
			log.Fatal(err) // A backend shows a broker.Refusal to whoever acted.
		}
		for _, notice := range outcome.Notices {
			fmt.Println(notice.To, notice.News, notice.Offer.Terms.Price) // Send it only to notice.To.
		}
		return outcome // At outcome.NextDeadline, report a broker.EventTick{}.
	}

	threeDays := 72 * time.Hour
	report(broker.EventListCar{Car: "patrol", Seller: "sam"})
	report(broker.EventMakeOffer{Car: "patrol", Buyer: "ali", Terms: broker.Terms{
		Price:      broker.AedFromUnits(90_000_00), // In fils.
		Inspection: &threeDays,
		Expires:    time.Now().Add(24 * time.Hour),
	}})

	// An outcome may tell of anybody's offers, so a person's page asks for their own.
	shown, err := b.OffersFor("patrol", "sam")
	if err != nil {
		log.Fatal(err)
	}
	offer := shown[0]

	// A reply quotes the revision and the terms that the person was shown.
	report(broker.EventAccept{Reply: broker.Reply{
		Offer: offer.ID, By: "sam", Revision: offer.Revision, Terms: offer.Terms,
	}})
}
```

| Event | Whose it is | What it does |
|-|-|-|
| `ListCar`, `DelistCar` | the seller's | Opens a car to offers, or closes them all |
| `SetInstantPrice` | the seller's | Has offers accepted for them from that `Price` up, with an inspection of at most `LongestInspection`, or with none if that isn't given |
| `ClearInstantPrice` | the seller's | Takes that back |
| `MakeOffer` | a buyer's | Proposes a price, an expiry and perhaps an inspection |
| `Counter` | either side's | Proposes new terms |
| `Accept` | the side that's awaited | Strikes a deal, and puts the offers around it on hold |
| `Withdraw` | either side's | Closes an offer that isn't a deal |
| `ProposeAmendment` | either side's | Proposes a deal's price, and the end of its inspection or none, until an expiry |
| `AcceptAmendment` | the other side's | Gives the deal that price and inspection, and makes it firm if there's none |
| `DropAmendment` | either side's | Drops the pending amendment, and leaves the deal as it was |
| `PassInspection` | the backend's | Makes a deal firm |
| `FailInspection` | the backend's | Ends a deal, and revives the offers that it held |
| `BackOut` | either side's | Ends a deal, and revives the offers that it held |
| `Renew` | the buyer's | Gives fresh consent to a revived offer |
| `CompleteSale` | the backend's | Ends a firm deal, and closes the car's and the buyer's other offers. It may give the price that was `Paid`, and has to if the deal `IsAmended` |
| `Tick` | the backend's | Closes whatever is overdue and ends the amendments that have expired, as any event that isn't refused does |

- **Errors.** A refused event returns a `broker.Refusal`, such as `RefusalOutOfDate`, and changes nothing. An empty name, or a price or a window that isn't positive, returns `ErrInvalidArgument`.
- **Time.** Pass the time of the call, even for an inspection that failed yesterday or a tick that's late. New deadlines run from it, so an earlier time leaves the backups less time to renew, or none.
- **Amendments.** A deal stands as agreed while one is pending, and notices and both lists show it as `Offer.Pending`. To accept it, quote the deal's revision and repeat `Pending.Amendment`. One with no `InspectionUntil` waives the inspection, so to change only the price, copy the deal's deadline into it. Tell the other side of a waiver or a new end, as `describe` in messages.go does. A notice's `Deadline` is still when the offer closes, while `NextDeadline` counts the amendment's expiry too. A payment can cross an amendment, so give `CompleteSale` the price that was really paid.
- **Instant prices.** Once a car has one, a `MakeOffer`, a buyer's `Counter` or `Renew`, or `SetInstantPrice` itself may strike a deal. The outcome then has the usual `accepted` notices after the event's own, and there's no `Accept` to report or store. An offer that's on hold or revived isn't accepted until its buyer renews it. The instant price outlasts a failed deal, so a seller who no longer wants to sell at it has to clear it before they back out. No call but `Save` returns it, so keep your own copy for the seller's page. A buyer can still find it by trying different prices, unless you limit their offers, counteroffers and back-outs.
- **Privacy.** An outcome has notices for several people, and even its first may be about a stranger's overdue offer, so never show it to the one who acted. `NewOffer` has the number of the offer that they made. The backend has to vouch for who each person is, and that a seller owns the car, since whoever lists it first sees its offers.
- **Wording.** A site's own messages should give all of an offer's terms. The demo's don't say how long a counteroffer allows for the inspection.
- **Pages.** `ShoppingList(buyer)` and `OffersFor(car, viewer)` return offers as of the last event that wasn't refused.
- **Restarts.** The broker is in memory. Store the record of each event that succeeds before you send its notices, and store `Save()` at the start and now and then. To restart, call `BrokerRestore`, read the later records and report them again, in order and with their own times. Never skip one. They give the same notices, so send any that hadn't gone out. A notice's `To`, offer and revision identify it. If an event can't be stored, restart in the same way, since the broker has already applied it. If a notice can't be queued, don't store a snapshot until it has been, since a restart finds it only in the records.
- **Rolling back.** A release from before amendments can't read today's snapshots or written notices, or the new kinds of record. One from before instant prices can't read today's snapshots, even if they have none, or the records that set and clear them. A small caller from before marks can't read the snapshots that today's stores, which begin with `mark:` and the mark's 32 bytes. If it writes to a store that has a mark, today's then refuses to open that store.
- **Goroutines** may share a broker. Hold a lock of your own, as site.go does, from each `Report` until its event is stored and its notices are queued, and around `Save`. Otherwise notices can overtake each other, and a replay can give offers each other's numbers.
- **Speed.** On a site with 50,000 cars and 200,000 live offers, an offer takes about 7 µs, and a deal about 5 µs more for each offer that it holds. An amendment costs the same however many that is. Setting an instant price looks at each of the car's offers, for about 0.1 µs, but a later offer is checked by itself. Writing or reading a record or a notice takes about 3 µs.

## The small caller's store
Several sites may share a store, as during a deployment. Beside the snapshot and the records, the store keeps a `Mark`, which is a 32-byte hash of the events so far, and it takes a write only from a site that has the same one. A site that has missed an event *stops* at its next event or save: that call and every later one fail with `ErrClosed`, and nobody is told anything. So does one that can't store an event, or whose store or `send` panics. The panic still reaches you. Open the site again, and repeat the call if it hasn't taken effect. `CloseOverdue` knows only its own site's deadlines, so when you shut one site down, open the remaining one again.

`send` has to panic if it can't queue a notice. Opening sends the notices of every record since the snapshot, so skip the repeats as `once` in messages.go does, and count a notice as delivered only after it has been.

A restart works the mark out again from the snapshot and the records. If a record is missing, repeated or out of order, or they follow another snapshot, `OpenSite` fails and sends nothing. The error is `ErrDisorder`, unless something couldn't be read or replayed first. That has limits:
- The loss of the very last records goes unnoticed if the mark goes back with them, as when a database is restored from a backup. A car that they promised can then be promised again.
- Records that a release from before marks stored are believed as they're found, even if some are missing, repeated or out of order. They're checked from when this release first writes to that store, but only against how they then stood.
- It catches damage and not forgery.

Your own `Store` has to:
- **Check and write in one step.** `Add` and `Replace` return `ErrBehind` and change nothing unless the stored mark is `seen`. Otherwise they store `next` along with the record or the snapshot, all or nothing. In SQL, begin the transaction with `UPDATE site SET mark = :next WHERE mark = :seen`, and go on only if that matched a row. `Check` only compares, and is called for each refusal, since a site that's behind could refuse a valid payment.
- **Return only once a write would survive a crash,** and have `Load` and `Check` see every such write. `Load` reads the snapshot, the records and the mark at one moment, with the records byte for byte and in the order they were added. Their times may tie or go back, so don't sort by those.
- **Compare with `MarkOf(snapshot, records)` while it has no mark,** under the same lock. That's when it's empty, or was filled by a release from before marks. `Load` gives a zero mark until one is stored.
- **Shut out sites from before marks,** which neither check the mark nor move it. Stop them before a newer one takes events, or have the database refuse their writes.

## Records and written notices
Don't give an event or a notice to Go's `json.Marshal` or `gob`, which lose what kind it is or refuse it. These four functions need no broker.

| To | Call | It refuses with |
|-|-|-|
| Store an event | `line, err := broker.WriteRecord(now, event)` | |
| Read it back | `now, event, err := broker.ReadRecord([]byte(line))` | `BadRecordDamaged`, or `BadRecordUnknown` for a whole record that it doesn't understand, such as a later release's |
| Queue a notice | `line, err := broker.WriteNotice(notice)` | |
| Read it back | `notice, err := broker.ReadNotice([]byte(line))` | `BadNoticeUnreadable` |

Each is one line of UTF-8, with no line break at its end. Times are in UTC and to the microsecond, as the broker counts them. They're RFC 3339, except that a year outside 0 to 9999 has a sign and six digits.

### A record
```text
69d7e69f {"at":"2027-01-07T09:00:00.000Z","event":{"make_offer":["Patrol","Ali",{"price":90000.00,"inspection":259200,"expires":"2027-01-08T09:00:00.000Z"}]}}
```
It begins with the CRC-32 of all that follows the space, in hex, so store it byte for byte. `at` is the time that was reported, and `event` has the event's kind and its values. Later releases will read it. It has names and prices, so keep it as private as a snapshot.

| Kind | Values |
|-|-|
| `list_car`, `delist_car` | `[car, seller]` |
| `set_instant_price` | `[car, seller, instant price]` |
| `clear_instant_price` | `[car, seller]` |
| `make_offer` | `[car, buyer, terms]` |
| `counter`, `accept`, `renew` | An object with the `offer`'s number, who it's `by`, the `revision` and the `terms` |
| `withdraw`, `back_out` | `[offer, by]` |
| `propose_amendment`, `accept_amendment` | An object with the `offer`'s number, who it's `by`, the `revision` and the `amendment` |
| `drop_amendment` | `[offer, by, revision]` |
| `pass_inspection`, `fail_inspection`, `complete_sale` | The offer's number |
| `complete_sale_at` | `[offer, price]`, for a `CompleteSale` that gives its price |
| `tick` | None, so it's just `"event":"tick"` |

Terms have the `price` in dirhams, the `inspection` window in seconds if there is one, and the time when the offer `expires`. An amendment has its `price`, `inspection_until` if there's an inspection, and the time when it `expires`. An instant price has its `price`, and `longest_inspection` in seconds if it allows an inspection.

### A notice
```json
{"to":"Bea","news":"revived","deadline":"2027-01-08T03:00:00.000Z","offer":{"id":2,"car":"Patrol","buyer":"Bea","seller":"Sam","revision":3,"stage":"revived","stage_until":"2027-01-08T03:00:00.000Z","price":"88000.00","inspection_seconds":null,"expires":"2027-01-08T09:00:00.000Z","pending":null,"is_amended":false}}
```
Every field is always there. A notice from a release before amendments lacks the last two, and is read as one with nothing pending or amended. Those releases can't read today's notices, so upgrade whatever calls `ReadNotice` first.

| Field | What it is |
|-|-|
| `to` | The only person to send it to |
| `news` | What happened, as the value of one of the `broker.News` constants, such as `lined_up` or `revived` |
| `deadline` | When the offer closes unless something happens first, or null |
| `offer.id`, `car`, `buyer`, `seller` | Which offer it's about |
| `offer.revision` | The revision that a reply has to quote |
| `offer.stage` | `awaiting_seller`, `awaiting_buyer`, `backup`, `suspended`, `revived`, `inspecting`, `firm` or `closed` |
| `offer.stage_until` | When the time to renew or to inspect ends, for `revived` and `inspecting`, and otherwise null |
| `offer.price` | Dirhams with two places, in quotes so that no reader rounds them |
| `offer.inspection_seconds` | The inspection window, which may have a fraction, or null if there's no inspection. An amendment that moves the inspection's end changes only `stage_until` |
| `offer.expires` | The expiry in its terms. Tell people the `deadline`, since this doesn't apply during a hold or a deal |
| `offer.pending` | The pending amendment, or null. It has who it's `by`, its `price` in quotes, `inspection_until` or null for no inspection, and when it `expires` |
| `offer.is_amended` | Whether the deal has had an amendment accepted |

## What's proved
These hold for any events at any times, and for a restored broker. core/rules.stet and its parts in core/rules/ state them, and proved.stet has those that take several calls.

**Deals**
- A car has at most one live deal, and so does a buyer.
- A deal comes only from the awaited side accepting the current revision and its exact terms before they expire, or from an instant price.
- A live deal is never put on hold, and a firm one stays firm. Only an accepted amendment changes its terms or moves its inspection's deadline.
- A deal with an inspection condition gets that long from the acceptance, and only becomes firm by passing, or by an amendment that has no inspection.

**Instant prices**
- An offer is accepted for a seller only if it meets the instant price that the car has at that moment, and only on the buyer's own current, unexpired terms.
- A car has the instant price that its seller last set, until they clear it or the car is delisted or sold. Nobody else can set or clear it, and a new listing has none.
- No offer that meets its car's instant price is left awaiting the seller. If several meet a new one, the highest becomes the deal, and in a tie the oldest. An offer that's on hold, revived or overdue doesn't count, however high it is.

**Amendments**
- A deal is amended only when the other side accepts the pending amendment, exactly, at the current revision and before it expires. It then has that price and that inspection deadline, or is firm with no window, and the rest of its terms stay.
- A pending amendment was proposed by the side that it names. It stays until it's replaced, accepted or dropped, or the deal passes its inspection or closes. Once it has expired, the next event that succeeds ends it.
- Proposing, accepting or dropping an amendment, or letting it expire, never ends a deal, makes its inspection overdue, or releases an offer that it holds.
- Only a deal's two sides hear of its amendments, and the offers that it holds don't change. That's proved for an amendment's own event, or a tick, when no offer on the site is overdue. Otherwise it's only tested.
- Once an amendment has been accepted, the sale is completed only by giving the price of the last one that was, whatever else is reported meanwhile.

**Holds and backups**
- An offer that isn't a deal is on hold exactly while its car or its buyer is in one. It's suspended if its buyer is, and otherwise a backup.
- When an inspection fails, a side backs out, or a tick finds an inspection overdue, the deal closes and each offer that it held is revived, unless another deal still holds it.
- An offer is revived only from a hold, and gets the full renewal window from the time that was reported. It can't be accepted until its buyer renews its current revision.
- An offer only gets new terms when its own buyer or seller proposes them. Every change that leaves it live raises the revision.

**Events**
- An event succeeds exactly if it's valid, as `is_valid` in core/rules/requests.stet spells out for each kind, and then it takes effect. So a side can always back out of a live deal or withdraw any other live offer, and a buyer can always renew a revived offer before its deadline. A refused event changes nothing.
- After an event that succeeds, an offer is gone exactly if its deadline had come or the event ended it. Both sides of each offer that changed have a notice of how it now stands, and the next deadline is the earliest one, counting amendments' expiries.
- A notice's deadline and news fit the offer that it shows. Nobody is told of a deal that wasn't struck, and only a firm deal's sides are told `sold`. It's only tested that the notices come in the right order, and that none is extra, such as one that calls a live offer closed.
- A car takes offers only from its listing until it's delisted or sold, and keeps its seller for all that time.
- Each new offer gets the next number, and once it has closed, that number never finds an offer again.

**Privacy**
- Each notice goes to the buyer or the seller of one offer, and carries that offer's own terms and no other offer's amendment. The two lists show a person all of the offers asked for that they're a side of, as they stand, and nothing else.
- Whoever names an offer that isn't theirs is refused as `no_such_offer`, just as if it didn't exist, whatever price they guess. `PassInspection`, `FailInspection` and `CompleteSale` name no person, so the backend has to check who's behind them.
- When the broker decides whether to refuse someone's event, and why, it ignores every instant price, and the prices and pending amendments of offers that aren't theirs. But `CompleteSale` is checked against the deal's price, so don't pass its refusal on to a stranger.
- Notices and lists have no field for an instant price, and show only prices that an offer's own sides proposed.
- That doesn't keep an instant price secret. An instant deal shows in notices, lists and later refusals. So a buyer learns whether their own offer met the price, and can find it exactly by offering and backing out. A backup can tell that a rival's offer met it. That nothing more is given away is only tested.

**Records and written notices**
- Any event with its time, and any notice, reads back exactly as it was written, to the microsecond, and neither line has a CR or an LF in it. If a name has one of Unicode's other line breaks (U+0085, U+2028 or U+2029), reading back is checked on every call instead.

**Restarts and faults**
- A broker's own snapshot is always restored, with the same cars, instant prices, offers, count of offers and renewal window.
- No arithmetic overflows, and no lookup misses, short of 2^56 offers or changes to one.

**Where the proofs stop**
- They take each event's person and time on trust, and say nothing of how long a call takes.
- A deadline that would fall after April of the year 20237 is moved back to then, in the claims as in the code.
- They're about one broker. Two that run at once, as during a deployment, can each promise the same car. The small caller prevents that, which is only tested.
- They take it that a restart replays every later record. If one is missing, the broker may accept an offer at an instant price that the seller had replaced. It may also use an offer's number again, so that a late result or payment reaches another buyer's deal. The small caller checks for that at each restart.
- They're about the Stet source. The Go module is generated from it by a part of the toolchain that's still experimental.

## What's checked at run time
- Arguments from Go are checked on every call, for empty names and for prices and windows that aren't positive.
- `BrokerRestore` refuses a snapshot that doesn't match its CRC-32, or whose cars, instant prices, deals, holds and amendments don't fit together. That catches damage and not forgery, so keep snapshots where only the backend can write. One from a release that wrote no checksum is still restored, with only the second check.
- `ReadRecord` refuses a line that doesn't match its CRC-32. That too catches damage and not forgery, and it can't tell that a whole record is missing, repeated or out of order. The small caller can, within [its limits](#the-small-callers-store).
- `ReadNotice` refuses text that lacks a field, has an unknown one, or has a value that doesn't fit. Text that lacks both `pending` and `is_amended` is taken for an earlier release's. A notice has no checksum.

## What's only tested
- Long random runs are compared with a plain model, for the rest of the rules: which reason a refusal gives, exactly which news a notice has (such as why its offer closed), that there are no other notices, and that the lists are in order and have no repeats.
- The same run with one buyer's prices changed tells another buyer exactly the same things, down to the text of their written notices. With instant prices, that's for changes that leave each price above and below the same others, since a deal that follows at once shows who met the price or bid higher.
- The same run with other instant prices, which the same offers meet, gives the same outcomes, refusals and lists.
- Random runs are restarted at every event, from a snapshot and the later records, which give the same notices in the same order and the same deadlines. No two notices in a run share a recipient, an offer and a revision, so a backend that skips those it has sent delivers each once.
- Snapshots and records are damaged in drawn ways, such as a flipped bit or a torn write, and have to be refused.
- Examples check the order of the notices, the fields of a written notice, and that earlier releases' records, snapshots and written notices are still read.
- The small caller restarts, stops when it can't store an event, and stores and sends 2,000 simultaneous offers in order. A test fails if the lock is taken out of its `Report` or its `Save`.
- In drawn runs of up to three sites on one store, any write may fail or panic, kept or not, and any delivery may panic. People have to hear just the stored events' notices, once each and in order, no car may be promised twice, and a restart has to give the same offers. Eight sites also race for the same cars. All of that is on `MemoryStore`, so test your own store.
- Such runs' stores must not open with any record missing, repeated or swapped, or with an older or damaged snapshot. What an earlier release stored still opens.
- The demo's wording of drawn counteroffers and amendments is compared with what accepting them does to the inspection.
- The generated Go repeats a run of 20,000 drawn events, and has to give the same outcomes, lists and snapshots as a native build. That run meets every kind of event, news and refusal, and writes and reads back each event and notice. The other tests in hosts/go include racing acceptances, offers that race to meet instant prices, payments that cross an amendment, the example and the large site above, and that a call about one offer or its amendment allocates no more for a popular car.
