# Storing events, restarting and upgrading
This page is for whoever connects the broker to a database and a message queue. Read [README.md](README.md) first. Its list of [limits](README.md#limits-that-a-site-has-to-know) includes those of a restart.

## How a restart works
The broker keeps everything in memory, so the backend stores two things for it. A *snapshot* is what `Save()` returns, and has all that the broker knows. A *record* is one line of text that has an event and its time.

1. Store a snapshot at the start, and then now and again.
2. Store the record of each event that succeeds, before you send its notices.
3. To restart, give the last snapshot to `BrokerRestore`. Then report the later records' events again, in order and with their own times. Never skip one.
4. They give the same notices as before, so send any that hadn't gone out. A notice's `To`, offer number and revision identify it.

If an event can't be stored, restart in the same way, since the broker has already applied it. If a notice can't be queued, don't store a snapshot until it has been, since a restart finds it only in the records.

Goroutines may share a broker, but hold a lock of your own from each `Report` until its event is stored and its notices are queued, and around `Save`. Otherwise notices can overtake each other, and a replay can give offers each other's numbers.

## The small caller
The small caller does all of that for you. Copy these four files from hosts/go, and give `OpenSite` a `Store` on your database, a clock and a function that sends a notice.

| File | What it has |
|-|-|
| site.go | `OpenSite`, and a `Site` with `Report`, `Save` and `CloseOverdue`, which your timer calls |
| store.go | The `Store` interface, and a `MemoryStore` for trying things out |
| mark.go | The `Mark`, by which a site knows that it has seen just what's stored |
| messages.go | `once`, which skips repeated notices, and `describe`, which words one |

**Sharing a store.** Several sites may share a store, as during a deployment. Beside the snapshot and the records, the store keeps a *mark*, which is a 32-byte hash of the events so far. It takes a write only from a site that has the same mark.

**Stopping.** A site stops when it can't store an event, when its store or `send` panics, and when it finds that it has missed another site's event. It finds that out at its next event or save, even if it would have refused the event, and it then stores nothing and tells nobody anything. Once a site has stopped, every call fails with `ErrClosed`. So does the call that stopped it, unless that panicked, in which case the panic reaches you. Open the site again, and repeat the call if it hasn't taken effect.

A save for which the store returns an ordinary error doesn't stop the site, and nor does another site's save.

**Sending.** `send` has to panic if it can't queue a notice. The event then stands, and its notices are sent when the site is opened again. Opening sends the notices of every record since the snapshot, so skip the repeats as `once` does, and count a notice as delivered only after it has been.

**Opening.** `OpenSite` works the mark out again from the snapshot and the records. It fails and sends nothing if a record is damaged, refused, missing, repeated or out of order, or if the records follow another snapshot. The error is `ErrDisorder`, unless something couldn't be read or replayed first. A restart keeps the renewal window that the site began with.

### Your own store
A `Store` has to do four things.
- **Check and write in one step.** `Add` and `Replace` return `ErrBehind` and change nothing unless the stored mark is `seen`. Otherwise they store `next` along with the record or the snapshot, all or nothing. In SQL, begin the transaction with `UPDATE site SET mark = :next WHERE mark = :seen`, and go on only if that matched a row. `Check` only compares, and is called for each refusal, since a site that's behind could refuse a valid payment.
- **Return only once a write would survive a crash,** and have `Load` and `Check` see every such write. `Load` reads the snapshot, the records and the mark at one moment, with the records byte for byte and in the order they were added. Their times may tie or go back, so don't sort by those.
- **Compare with `MarkOf(snapshot, records)` while it has no mark,** under the same lock. That's when it's empty, or was filled by a release from before marks. `Load` gives a zero mark until one is stored.
- **Shut out sites from before marks,** which neither check the mark nor move it. Stop them before a newer one takes events, or have the database refuse their writes.

## Records and written notices
Don't give an event or a notice to Go's `json.Marshal` or `gob`, which lose what kind it is or refuse it. These four functions need no broker.

| To | Call | It refuses with |
|-|-|-|
| Store an event | `line, err := broker.WriteRecord(now, event)` | |
| Read it back | `now, event, err := broker.ReadRecord([]byte(line))` | `BadRecordDamaged`, or `BadRecordUnknown` for a whole record that it doesn't understand, such as a later release's |
| Queue a notice | `line, err := broker.WriteNotice(notice)` | |
| Read it back | `notice, err := broker.ReadNotice([]byte(line))` | `BadNoticeUnreadable` |

Each is one line of UTF-8, with no line break at its end. Times are in UTC and to the microsecond, as the broker counts them. They're RFC 3339, except that a year outside 0 to 9999 has a sign and six digits.

### A record
```text
69d7e69f {"at":"2027-01-07T09:00:00.000Z","event":{"make_offer":["Patrol","Ali",{"price":90000.00,"inspection":259200,"expires":"2027-01-08T09:00:00.000Z"}]}}
```
It begins with the CRC-32 of all that follows the space, in hex, so store it byte for byte. `at` is the time that was reported, and `event` has the event's kind and its values. Later releases will read it. It has names and prices, so keep it as private as a snapshot.

| Kind | Values |
|-|-|
| `list_car`, `delist_car` | `[car, seller]` |
| `set_instant_price` | `[car, seller, instant price]` |
| `clear_instant_price` | `[car, seller]` |
| `make_offer` | `[car, buyer, terms]` |
| `counter`, `accept`, `renew` | An object with the `offer`'s number, who it's `by`, the `revision` and the `terms` |
| `withdraw`, `back_out` | `[offer, by]` |
| `propose_amendment`, `accept_amendment` | An object with the `offer`'s number, who it's `by`, the `revision` and the `amendment` |
| `drop_amendment` | `[offer, by, revision]` |
| `pass_inspection`, `fail_inspection`, `complete_sale` | The offer's number |
| `complete_sale_at` | `[offer, price]`, for a `CompleteSale` that gives its price |
| `tick` | None, so it's just `"event":"tick"` |

Terms have the `price` in dirhams, the `inspection` window in seconds if there is one, and the time when the offer `expires`. An amendment has its `price`, `inspection_until` if there's an inspection, and the time when it `expires`. An instant price has its `price`, and `longest_inspection` in seconds if it allows an inspection.

### A notice
```json
{"to":"Bea","news":"revived","deadline":"2027-01-08T03:00:00.000Z","offer":{"id":2,"car":"Patrol","buyer":"Bea","seller":"Sam","revision":3,"stage":"revived","stage_until":"2027-01-08T03:00:00.000Z","price":"88000.00","inspection_seconds":null,"expires":"2027-01-08T09:00:00.000Z","pending":null,"is_amended":false}}
```
Every field is always there. A notice from a release before amendments lacks the last two, and is read as one with nothing pending or amended.

| Field | What it is |
|-|-|
| `to` | The only person to send it to |
| `news` | What happened, as the value of one of the `broker.News` constants, such as `lined_up` or `revived` |
| `deadline` | When the offer closes unless something happens first, or null |
| `offer.id`, `car`, `buyer`, `seller` | Which offer it's about |
| `offer.revision` | The revision that a reply has to quote |
| `offer.stage` | `awaiting_seller`, `awaiting_buyer`, `backup`, `suspended`, `revived`, `inspecting`, `firm` or `closed` |
| `offer.stage_until` | When the time to renew or to inspect ends, for `revived` and `inspecting`, and otherwise null |
| `offer.price` | Dirhams with two places, in quotes so that no reader rounds them |
| `offer.inspection_seconds` | The inspection window, which may have a fraction, or null if there's no inspection. An amendment that moves the inspection's end changes only `stage_until` |
| `offer.expires` | The expiry in its terms. Tell people the `deadline`, since this doesn't apply during a hold or a deal |
| `offer.pending` | The pending amendment, or null. It has who it's `by`, its `price` in quotes, `inspection_until` or null for no inspection, and when it `expires` |
| `offer.is_amended` | Whether the deal has had an amendment accepted |

## Upgrading and rolling back
Today's release reads all that earlier ones stored. They can't all read what it writes, so upgrade whatever calls `ReadNotice` first.

| A release from before | Can't read |
|-|-|
| Amendments | Today's snapshots and written notices, or the newer kinds of record |
| Instant prices | Today's snapshots, even if they have no instant price, or the records that set and clear one |
| Marks, in the small caller | The snapshots that today's small caller stores, which begin with `mark:` and the mark's 32 bytes |

If a small caller from before marks writes to a store that has a mark, today's refuses to open that store.
