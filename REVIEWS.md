# Reviews
The bug below has been fixed, and so have 4, 5, 8, 10 and 13. The owner settled the other questions as the program behaves.

## 7 January 2027, at 218381c
**No bug found.** The library was built as README.md says, and called from Go.

### What was tried
- **Odd values,** each through a record, a snapshot, a restart and a written notice: names with NULs, line breaks, escapes, Arabic or megabytes of text, prices up to the largest, windows from 1 ns to 292 years, and years from -16000 to 30000. Each came back the same, to the microsecond, or was refused at the start.
- **Rules that meet:** an instant price with held, revived and overdue offers, with a seller's counteroffer and with a back-out, and a payment that crosses an amendment.
- **Four earlier releases** (3cad06f, 80c1ab8, d9a8889 and 3e0cccc). Today's restored 200 snapshots from each, and gave the same answers to the next 400 drawn events. It read the last two's records and written notices as the same values.
- **Damage and reuse:** a snapshot cut at every byte or with bytes added, notices with repeated or odd fields, and changing a buffer or a pointer after a call.
- **Eight goroutines** with 40,000 drawn events, under the race detector. No notice promised a car or a buyer twice, or skipped a revision, and a restart gave the same notices.
- **400,000 offers** for one car, from one buyer, in pairs and in a grid, with deals, a restart and late ticks. No step took much over 5 s, and the time grows about in step with the size.

### For the owner to decide
The spec allows each of these, or README.md or NOTES.md names the gap, but each could hurt a user. All were seen. Sam sells a Patrol, and the renewal window is 12 hours.

1. **Should one buyer be able to knock out the others, with no act of the seller's?** Sam's instant price is 90,000, and Bea offers 88,000. Eve offers 90,000 and backs out at once. Bea's offer is now revived, so Sam can't accept it, and it closes in 12 hours unless she renews. It costs Eve nothing, and she can do it again.
2. **Should a buyer whose deal just failed get the instant price again?** Sam backs out of Eve's instant deal. She offers again and has a new firm deal, so his delisting is refused until he backs out once more. Likewise Ali lets his inspection run out, and offers 90,000 again before the tick. Bea's backup of 99,000 is revived and lined up again in that one call, so she never gets to renew.
3. **Should a buyer be able to find the instant price?** This is NOTES.md's open question, but it needs no counteroffers, so a limit on those wouldn't stop it. By offering, and then withdrawing or backing out, Eve found 91,234.56 to the fils in 27 offers. Sam was told of 14 deals, and Eve was left bound to none.
4. **Should a restart notice a missing record?** Sam sets 9,000 by mistake and corrects it to 90,000, and Ali's offer of 50,000 then waits. With the correction's record missing, the small caller restarts with no error, and tells Ali that 50,000 is accepted.
5. **Should the small caller refuse a store that another site has open,** as it may be during a deployment? With two sites on one store, Ali and Bea were each told that offer 1, for the same car, was accepted. A restart gave no error, and made Bea's deal a backup, as offer 2.
6. **Should snapshots with no checksum still be restored?** In one such snapshot, 358 of the 1,112 single flipped bits were restored with other contents and no error. A site that has saved since the checksum came no longer needs them.
7. **Should a time that's far from the last one be refused?** One tick with a clock that's a year ahead closes an open offer for good. With a clock that goes back, an acceptance that was refused as too late then succeeds.

## 7 January 2027, second review, at 713ed7d
**One bug found, in the small caller, and none in the library.** This review looked where the first didn't, again from Go.

### Bug: the small caller carries on after its store panics, and a restart gives the car to another buyer
It takes a `Store` whose `Add` panics, in a backend that survives a panic, as any `net/http` handler does. `MemoryStore` never panics, but README.md has each backend bring its own. An `Add` that returns an error is handled correctly.

**Input.** Open a site with a 12-hour window, and send through `once`. It's 09:00 throughout, and both offers have a 72-hour inspection and expire the next day.
1. Sam lists a Patrol, and sets an instant price of 90,000 that allows 72 hours.
2. Ali offers 92,000, from an HTTP handler. This once, `Add` panics before it stores anything.
3. Bea offers 91,000.
4. Offer 1 passes its inspection.
5. The site is opened again on the same store, with no `Save` in between.

**Right answer.** Steps 3 and 4 fail with `ErrClosed`, and nobody is told anything. README.md says that the small caller "stops when it can't store an event", and the comment on `Site.Report` says that every later call then fails. Rules 1, 9 and 11 in NOTES.md depend on it.

**What it did.** Steps 3 and 4 succeeded. Bea's offer was number 2 and a backup, and Ali was told `inspection_passed` for his firm deal at 92,000. The restart gave no error, and told Bea that offer 1 was hers, accepted and passed, at 91,000. Ali's deal was gone, with no notice, so both had been promised the car.

With no instant price, and Sam accepting Bea's offer by hand as step 4, the site can't be opened again at all: `replaying record 3: there's no such live offer`.

### What else was tried
- **A second model,** in Go, on 430,000 drawn events with many tied prices and deadlines. The sites had 2 to 900 cars and up to 4,100 live offers, and were restarted now and then. Every outcome and refusal matched, and so did the lists, which were compared at every fifth event.
- **A store that returns errors,** before or after it has written a record or a snapshot. Nothing was lost or done twice.
- **A long life:** a million cars listed and sold, in six million events. The heap stayed at 12 MB, and the snapshot's size and the speed stayed level.
- **Fuzzing,** with three million snapshots, notices and records, the records with good checksums, and JSON that's nested millions deep. Nothing crashed or hung.
- **Another reader.** Go's own JSON got the same values from written lines, for every Unicode character and for dates throughout the years 1 to 9999.
- **Odd Go values:** nil, empty and pointer events, names that aren't UTF-8, a nil broker, and odd text for `ParseAed`.
- **Rolling back** to 3e0cccc and d9a8889. Each refuses what README.md says it can't read.

### For the owner to decide
All were seen, and the numbers go on from the first review's.

8. **Should the small caller keep a notice that it couldn't queue?** `send` can't return an error. When it panicked on a failed inspection, the site carried on, and after the next `Save` a restart no longer sent those notices. Bea was never asked to renew, and the next that she heard was `not_renewed`.
9. **Should a page be able to show a deal that isn't stored yet?** README.md's lock doesn't cover the two lists, and the small caller has no call for them. While the store was slow with Sam's acceptance, Ali's `ShoppingList` showed a firm deal. The store then failed, and after the restart Sam accepted Bea's offer.
10. **Should a restart notice records that are out of order or repeated?** Ali and Bea got instant deals for two cars at the same moment, so a table that's sorted by time could swap their records. Swapped, they restarted with no error, and the completed sale of Ali's offer 1 sold Bea her Camry. An offer's record that was stored twice, as by a retry, kept the site from starting.
11. **Should the backend be able to tell a repeated payment from one that came too late?** A second `CompleteSale` is `no_such_offer`, and so is one that comes just after the seller backed out. Only the latter needs a refund.
12. **Should a firm instant deal have a deadline?** Eve met the instant price with no inspection, and never paid. A year later she still held the car, with no next deadline, and a new offer of 99,000 was a backup. Sam or the backend has to notice, and back out.
13. **Should waiving an inspection have to be said outright?** Sam proposed 1,000 off and left `InspectionUntil` out. The demo's wording told Ali only "Sam proposes AED 89000.00", beside the old inspection deadline. He accepted, and the failed inspection was then refused.
14. **Should a written notice have a checksum?** Of one notice's 2,160 single flipped bits, 200 were read as another notice with no error: 26 with another price, and 20 with a recipient who's neither its buyer nor its seller.
