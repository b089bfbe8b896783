# Reviews

## 7 January 2027, at 218381c
**No bug found.** The library was built as README.md says, and called from Go.

### What was tried
- **Odd values,** each through a record, a snapshot, a restart and a written notice: names with NULs, line breaks, escapes, Arabic or megabytes of text, prices up to the largest, windows from 1 ns to 292 years, and years from -16000 to 30000. Each came back the same, to the microsecond, or was refused at the start.
- **Rules that meet:** an instant price with held, revived and overdue offers, with a seller's counteroffer and with a back-out, and a payment that crosses an amendment.
- **Four earlier releases** (3cad06f, 80c1ab8, d9a8889 and 3e0cccc). Today's restored 200 snapshots from each, and gave the same answers to the next 400 drawn events. It read the last two's records and written notices as the same values.
- **Damage and reuse:** a snapshot cut at every byte or with bytes added, notices with repeated or odd fields, and changing a buffer or a pointer after a call.
- **Eight goroutines** with 40,000 drawn events, under the race detector. No notice promised a car or a buyer twice, or skipped a revision, and a restart gave the same notices.
- **400,000 offers** for one car, from one buyer, in pairs and in a grid, with deals, a restart and late ticks. No step took much over 5 s, and the time grows about in step with the size.

### For the owner to decide
The spec allows each of these, or README.md or NOTES.md names the gap, but each could hurt a user. All were seen. Sam sells a Patrol, and the renewal window is 12 hours.

1. **Should one buyer be able to knock out the others, with no act of the seller's?** Sam's instant price is 90,000, and Bea offers 88,000. Eve offers 90,000 and backs out at once. Bea's offer is now revived, so Sam can't accept it, and it closes in 12 hours unless she renews. It costs Eve nothing, and she can do it again.
2. **Should a buyer whose deal just failed get the instant price again?** Sam backs out of Eve's instant deal. She offers again and has a new firm deal, so his delisting is refused until he backs out once more. Likewise Ali lets his inspection run out, and offers 90,000 again before the tick. Bea's backup of 99,000 is revived and lined up again in that one call, so she never gets to renew.
3. **Should a buyer be able to find the instant price?** This is NOTES.md's open question, but it needs no counteroffers, so a limit on those wouldn't stop it. By offering, and then withdrawing or backing out, Eve found 91,234.56 to the fils in 27 offers. Sam was told of 14 deals, and Eve was left bound to none.
4. **Should a restart notice a missing record?** Sam sets 9,000 by mistake and corrects it to 90,000, and Ali's offer of 50,000 then waits. With the correction's record missing, the small caller restarts with no error, and tells Ali that 50,000 is accepted.
5. **Should the small caller refuse a store that another site has open,** as it may be during a deployment? With two sites on one store, Ali and Bea were each told that offer 1, for the same car, was accepted. A restart gave no error, and made Bea's deal a backup, as offer 2.
6. **Should snapshots with no checksum still be restored?** In one such snapshot, 358 of the 1,112 single flipped bits were restored with other contents and no error. A site that has saved since the checksum came no longer needs them.
7. **Should a time that's far from the last one be refused?** One tick with a clock that's a year ahead closes an open offer for good. With a clock that goes back, an acceptance that was refused as too late then succeeds.
