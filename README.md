# Used Car Offer Broker

A library for a Go backend that runs private offers and counteroffers between the buyers and sellers of used cars. When a deal is struck, it suspends that buyer's other offers and lines up the car's other bidders as backups. If the deal fails, it revives them and asks each buyer for fresh consent. The two sides of a deal can also agree on another price or inspection deadline, without breaking it. A seller can set an instant price, so that a good enough offer is accepted for them at once.

The backend reports each event with its time, and gets back notices and the next deadline. It keeps the messaging, the payments and the clock. NOTES.md has the finer rules.

## Build it and run the demo

    stet release broker.stet --lib go -o dist/go
    cd hosts/go
    go run .     # plays out a sale, and an instant deal
    go test .    # one test runs stet, for a native build to compare with

dist/go is a plain Go module that needs no cgo. To use it, copy the `require` and `replace` lines from hosts/go/go.mod. hosts/go/site.go is a small backend to start from, which stores its events and can restart. Give it a `Store` on your database, since the one in store.go is only in memory.

## Use it

```go
package main

import (
	"fmt"
	"log"
	"time"

	"stet/broker"
)

func main() {
	b, err := broker.NewBroker(12 * time.Hour) // The time a buyer gets to renew a revived offer.
	if err != nil {
		log.Fatal(err)
	}
	defer b.Close()

	report := func(event broker.Event) broker.Outcome {
		outcome, err := b.Report(time.Now(), event)
		if err != nil {
			log.Fatal(err) // A backend shows a broker.Refusal to whoever acted.
		}
		for _, notice := range outcome.Notices {
			fmt.Println(notice.To, notice.News, notice.Offer.Terms.Price) // Send it only to notice.To.
		}
		return outcome // At outcome.NextDeadline, report a broker.EventTick{}.
	}

	threeDays := 72 * time.Hour
	report(broker.EventListCar{Car: "patrol", Seller: "sam"})
	report(broker.EventMakeOffer{Car: "patrol", Buyer: "ali", Terms: broker.Terms{
		Price:      broker.AedFromUnits(90_000_00), // In fils.
		Inspection: &threeDays,
		Expires:    time.Now().Add(24 * time.Hour),
	}})

	// An outcome may tell of anybody's offers, so a person's page asks for their own.
	shown, err := b.OffersFor("patrol", "sam")
	if err != nil {
		log.Fatal(err)
	}
	offer := shown[0]

	// A reply quotes the revision and the terms that the person was shown.
	report(broker.EventAccept{Reply: broker.Reply{
		Offer: offer.ID, By: "sam", Revision: offer.Revision, Terms: offer.Terms,
	}})
}
```

| Event | Whose it is | What it does |
|-|-|-|
| `ListCar`, `DelistCar` | the seller's | Opens a car to offers, or closes them all |
| `SetInstantPrice` | the seller's | Has offers accepted for them from that `Price` up, with an inspection of at most `LongestInspection`, or with none if that isn't given |
| `ClearInstantPrice` | the seller's | Takes that back |
| `MakeOffer` | a buyer's | Proposes a price, an expiry and perhaps an inspection |
| `Counter` | either side's | Proposes new terms |
| `Accept` | the side that's awaited | Strikes a deal, and puts the offers around it on hold |
| `Withdraw` | either side's | Closes an offer that isn't a deal |
| `ProposeAmendment` | either side's | Proposes a deal's price, and the end of its inspection or none, until an expiry |
| `AcceptAmendment` | the other side's | Gives the deal that price and inspection, and makes it firm if there's none |
| `DropAmendment` | either side's | Drops the pending amendment, and leaves the deal as it was |
| `PassInspection` | the backend's | Makes a deal firm |
| `FailInspection` | the backend's | Ends a deal, and revives the offers that it held |
| `BackOut` | either side's | Ends a deal, and revives the offers that it held |
| `Renew` | the buyer's | Gives fresh consent to a revived offer |
| `CompleteSale` | the backend's | Ends a firm deal, and closes the car's and the buyer's other offers. It may give the price that was `Paid`, and has to if the deal `IsAmended` |
| `Tick` | the backend's | Closes whatever is overdue and ends the amendments that have expired, as any event that isn't refused does |

- **Errors.** A refused event returns a `broker.Refusal`, such as `RefusalOutOfDate`, and changes nothing. An empty name, or a price or a window that isn't positive, returns `ErrInvalidArgument`.
- **Time.** Pass the time of the call, even for an inspection that failed yesterday or a tick that's late. New deadlines run from it, so an earlier time leaves the backups less time to renew, or none.
- **Amendments.** A deal stands as agreed while one is pending, and notices and both lists show it as `Offer.Pending`. To accept it, quote the deal's revision and repeat `Pending.Amendment`. One with no `InspectionUntil` waives the inspection, so to change only the price, copy the deal's deadline into it. A notice's `Deadline` is still when the offer closes, while `NextDeadline` counts the amendment's expiry too. A payment can cross an amendment, so give `CompleteSale` the price that was really paid.
- **Instant prices.** Once a car has one, a `MakeOffer`, a buyer's `Counter` or `Renew`, or `SetInstantPrice` itself may strike a deal. The outcome then has the usual `accepted` notices after the event's own, and there's no `Accept` to report or store. An offer that's on hold or revived isn't accepted until its buyer renews it. The instant price outlasts a failed deal, so a seller who no longer wants to sell at it has to clear it before they back out. No call but `Save` returns it, so keep your own copy for the seller's page. A buyer can still find it by raising their offer in small steps, unless you limit how often they counter.
- **Privacy.** An outcome has notices for several people, and even its first may be about a stranger's overdue offer, so never show it to the one who acted. `NewOffer` has the number of the offer that they made. The backend has to vouch for who each person is, and that a seller owns the car, since whoever lists it first sees its offers.
- **Pages.** `ShoppingList(buyer)` and `OffersFor(car, viewer)` return offers as of the last event that wasn't refused.
- **Restarts.** The broker is in memory. Store the record of each event that succeeds before you send its notices, and store `Save()` at the start and now and then. To restart, call `BrokerRestore`, read the later records and report them again, in order and with their own times. Never skip one. They give the same notices, so send any that hadn't gone out. A notice's `To`, offer and revision identify it. If an event can't be stored, restart in the same way, since the broker has already applied it.
- **Rolling back.** A release from before amendments can't read today's snapshots or written notices, or the new kinds of record. One from before instant prices can't read today's snapshots, even if they have none, or the records that set and clear them.
- **Goroutines** may share a broker. Hold a lock of your own, as site.go does, from each `Report` until its event is stored and its notices are queued, and around `Save`. Otherwise notices can overtake each other, and a replay can give offers each other's numbers.
- **Speed.** On a site with 50,000 cars and 200,000 live offers, an offer takes about 7 µs, and a deal about 5 µs more for each offer that it holds. An amendment costs the same however many that is. Setting an instant price looks at each of the car's offers, for about 0.1 µs, but a later offer is checked by itself. Writing or reading a record or a notice takes about 3 µs.

## Records and written notices
Don't give an event or a notice to Go's `json.Marshal` or `gob`, which lose what kind it is or refuse it. These four functions need no broker.

| To | Call | It refuses with |
|-|-|-|
| Store an event | `line, err := broker.WriteRecord(now, event)` | |
| Read it back | `now, event, err := broker.ReadRecord([]byte(line))` | `BadRecordDamaged`, or `BadRecordUnknown` for a whole record that it doesn't understand, such as a later release's |
| Queue a notice | `line, err := broker.WriteNotice(notice)` | |
| Read it back | `notice, err := broker.ReadNotice([]byte(line))` | `BadNoticeUnreadable` |

Each is one line of UTF-8, with no line break at its end. Times are in UTC and to the microsecond, as the broker counts them. They're RFC 3339, except that a year outside 0 to 9999 has a sign and six digits.

### A record
```text
69d7e69f {"at":"2027-01-07T09:00:00.000Z","event":{"make_offer":["Patrol","Ali",{"price":90000.00,"inspection":259200,"expires":"2027-01-08T09:00:00.000Z"}]}}
```
It begins with the CRC-32 of all that follows the space, in hex, so store it byte for byte. `at` is the time that was reported, and `event` has the event's kind and its values. Later releases will read it. It has names and prices, so keep it as private as a snapshot.

| Kind | Values |
|-|-|
| `list_car`, `delist_car` | `[car, seller]` |
| `set_instant_price` | `[car, seller, instant price]` |
| `clear_instant_price` | `[car, seller]` |
| `make_offer` | `[car, buyer, terms]` |
| `counter`, `accept`, `renew` | An object with the `offer`'s number, who it's `by`, the `revision` and the `terms` |
| `withdraw`, `back_out` | `[offer, by]` |
| `propose_amendment`, `accept_amendment` | An object with the `offer`'s number, who it's `by`, the `revision` and the `amendment` |
| `drop_amendment` | `[offer, by, revision]` |
| `pass_inspection`, `fail_inspection`, `complete_sale` | The offer's number |
| `complete_sale_at` | `[offer, price]`, for a `CompleteSale` that gives its price |
| `tick` | None, so it's just `"event":"tick"` |

Terms have the `price` in dirhams, the `inspection` window in seconds if there is one, and the time when the offer `expires`. An amendment has its `price`, `inspection_until` if there's an inspection, and the time when it `expires`. An instant price has its `price`, and `longest_inspection` in seconds if it allows an inspection.

### A notice
```json
{"to":"Bea","news":"revived","deadline":"2027-01-08T03:00:00.000Z","offer":{"id":2,"car":"Patrol","buyer":"Bea","seller":"Sam","revision":3,"stage":"revived","stage_until":"2027-01-08T03:00:00.000Z","price":"88000.00","inspection_seconds":null,"expires":"2027-01-08T09:00:00.000Z","pending":null,"is_amended":false}}
```
Every field is always there. A notice from a release before amendments lacks the last two, and is read as one with nothing pending or amended. Those releases can't read today's notices, so upgrade whatever calls `ReadNotice` first.

| Field | What it is |
|-|-|
| `to` | The only person to send it to |
| `news` | What happened, as the value of one of the `broker.News` constants, such as `lined_up` or `revived` |
| `deadline` | When the offer closes unless something happens first, or null |
| `offer.id`, `car`, `buyer`, `seller` | Which offer it's about |
| `offer.revision` | The revision that a reply has to quote |
| `offer.stage` | `awaiting_seller`, `awaiting_buyer`, `backup`, `suspended`, `revived`, `inspecting`, `firm` or `closed` |
| `offer.stage_until` | When the time to renew or to inspect ends, for `revived` and `inspecting`, and otherwise null |
| `offer.price` | Dirhams with two places, in quotes so that no reader rounds them |
| `offer.inspection_seconds` | The inspection window, which may have a fraction, or null if there's no inspection. An amendment that moves the inspection's end changes only `stage_until` |
| `offer.expires` | The expiry in its terms. Tell people the `deadline`, since this doesn't apply during a hold or a deal |
| `offer.pending` | The pending amendment, or null. It has who it's `by`, its `price` in quotes, `inspection_until` or null for no inspection, and when it `expires` |
| `offer.is_amended` | Whether the deal has had an amendment accepted |

## What's proved
These hold for any events at any times, and for a restored broker. core/rules.stet, core/requests.stet, core/amendments.stet and core/instant_prices.stet state them, and proved.stet has those that take several calls.

**Deals**
- A car has at most one live deal, and so does a buyer.
- A deal comes only from the awaited side accepting the current revision and its exact terms before they expire, or from an instant price.
- Until a deal closes, it can only pass its inspection, be amended, or gain or lose a pending amendment. Its terms and its deadline change only by an amendment, except that a pass ends the deadline. A firm deal stays firm.
- A deal with an inspection condition gets that long from the acceptance, and only becomes firm by passing, or by an amendment that has no inspection.

**Instant prices**
- An offer is accepted for a seller only if it meets the instant price that the car has at that moment. The deal has the buyer's own terms, which haven't expired, and which the buyer either proposed in that event or had left awaiting the seller.
- A car has the instant price that its seller last set, until they clear it or the car is delisted or sold. Nobody else can set or clear it, and a new listing has none.
- No offer that meets its car's instant price is left awaiting the seller. If a new instant price is met by offers that aren't overdue, the highest of them becomes the deal, and in a tie the oldest.

**Amendments**
- A deal is amended only when the other side accepts the pending amendment, exactly, at the current revision and before it expires. It then has that price and that inspection deadline, or is firm with no window, and the rest of its terms stay.
- What's pending was proposed by the side that it names. It stays until it expires, is replaced, accepted or dropped, or the deal passes or closes, and no event that succeeds leaves an expired one.
- Proposing, accepting, dropping or a tick never ends a deal whose inspection wasn't already overdue, leaves it overdue, or releases an offer that it holds.
- If no offer is overdue, such an event changes no offer but a deal, and each of its notices tells a deal's own side about an amendment. That it adds nothing for anybody else when some offer is overdue is only tested.
- Once an amendment has been accepted, the sale is completed only by giving the price of the last one that was, whatever else is reported meanwhile.

**Holds and backups**
- An offer that isn't a deal is on hold exactly while its car or its buyer is in one. It's suspended if its buyer is, and otherwise a backup.
- When an inspection fails, a side backs out, or a tick finds an inspection overdue, the deal closes and each offer that it held is revived, unless another deal still holds it.
- An offer is revived only from a hold, and gets the full renewal window from the time that was reported. It can't be accepted until its buyer renews its current revision.
- An offer only gets new terms when its own buyer or seller proposes them. Every change that leaves it live raises the revision.

**Events**
- An event succeeds exactly if it's valid, as `is_valid` in core/requests.stet spells out for each kind, and then it takes effect. So a side can always back out of a live deal or withdraw any other live offer, and a buyer can always renew in time. A refused event changes nothing.
- After an event that succeeds, an offer is gone exactly if its deadline had come or the event ended it. Both sides of each offer that changed have a notice of how it now stands, and the next deadline is the earliest one, counting amendments' expiries.
- Each notice has the deadline of the offer that it shows, and news that fits that offer's stage. A deal that it shows is a real one, as it stood before the event, after it, or with just its pending amendment gone, and only a firm deal's sides are told `sold`.
- A car takes offers only from its listing until it's delisted or sold, and keeps its seller for all that time.
- Each new offer gets the next number, and once it has closed, that number never finds an offer again.

**Privacy**
- Each notice goes to the buyer or the seller of one offer, and carries that offer's own terms and no other offer's amendment. The two lists show a person all of the offers asked for that they're a side of, as they stand, and nothing else.
- Whoever names an offer that isn't theirs is refused as `no_such_offer`, just as if it didn't exist, whatever price they guess.
- Whether anyone's event is refused, and why, doesn't depend on the price or the pending amendment of an offer that they aren't a side of. The backend's own `CompleteSale` is checked against that deal's price if it gives one, so don't pass its refusal on to a stranger.
- Nor does any refusal depend on an instant price. Notices and lists have no field for one, and their prices are only those that an offer's own sides proposed. That they give nothing else away about it, beyond which offers met it, is only tested.

**Records and written notices**
- Any event with its time, and any notice, reads back exactly as it was written, and neither line has a CR or an LF in it. For a name that has U+0085, U+2028 or U+2029, which are escaped too, reading back is checked on every call instead.

**Restarts and faults**
- A broker's own snapshot is always restored, with the same cars, instant prices, offers, count of offers and renewal window.
- No arithmetic overflows, and no lookup misses, short of 2^56 offers or changes to one.

**Where the proofs stop**
- They take each event's person and time on trust, and say nothing of how long a call takes.
- A deadline that would fall after April of the year 20237 is moved back to then, in the claims as in the code.
- They're about one broker's history. One that's restored from an old snapshot, and isn't given the later events, hands out those numbers and revisions again, so a late result or payment can reach another buyer's deal.
- They're about the Stet source. The Go module is generated from it by a part of the toolchain that's still experimental.

## What's checked at run time
- Arguments from Go are checked on every call, for empty names and for prices and windows that aren't positive.
- `BrokerRestore` refuses a snapshot that doesn't match its CRC-32, or whose cars, instant prices, deals, holds and amendments don't fit together. That catches damage and not forgery, so keep snapshots where only the backend can write. One from a release that wrote no checksum is still restored, with only the second check.
- `ReadRecord` refuses a line that doesn't match its CRC-32. That too catches damage and not forgery, and it can't tell that a whole record is missing, repeated or out of order.
- `ReadNotice` refuses text that lacks a field, has an unknown one, or has a value that doesn't fit. Text that lacks both `pending` and `is_amended` is taken for an earlier release's. A notice has no checksum.

## What's only tested
- Long random runs are compared with a plain model, for the rest of the rules: which reason a refusal gives, exactly which news a notice has (such as why its offer closed), that there are no other notices, and that the lists are in order and have no repeats.
- The same run with one buyer's prices changed tells another buyer exactly the same things, down to the text of their written notices. With instant prices, that's for changes that leave each price above and below the same others, since a deal that follows at once shows who met the price or bid higher.
- The same run with other instant prices, which the same offers meet, gives the same outcomes, refusals and lists.
- Random runs are restarted at every event, from a snapshot and the later records, which give the same notices in the same order and the same deadlines. No two notices in a run share a recipient, an offer and a revision, so a backend that skips those it has sent delivers each once.
- Snapshots and records are damaged in drawn ways, such as a flipped bit or a torn write, and have to be refused.
- Examples check the order of the notices, the fields of a written notice, and that earlier releases' records, snapshots and written notices are still read.
- The small caller restarts, stops when it can't store an event, and stores and sends 2,000 simultaneous offers in order. A test fails if the lock is taken out of its `Report` or its `Save`.
- The generated Go repeats a run of 20,000 drawn events, and has to give the same outcomes, lists and snapshots as a native build. That run meets every kind of event, news and refusal, and writes and reads back each event and notice. The other tests in hosts/go include racing acceptances, offers that race to meet instant prices, payments that cross an amendment, the example and the large site above, and that a call about one offer or its amendment allocates no more for a popular car.
