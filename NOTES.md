# Notes

## Rules that must always hold
1. My car is never promised to two buyers at once, whatever fails in the small caller's store, and however many sites share it.
2. I'm never in deals for two cars at once.
3. I'm only bound to the exact terms that one side proposed and the other accepted, while they were current and before they expired. An offer is accepted on my behalf only if it meets the instant price that I have set for that car at that moment.
4. Once my offer has been put on hold, nobody can hold me to it until I agree again.
5. No other buyer is told my price, in a notice or in its written form, or can learn it from a refusal. No notice, list or refusal shows a buyer my instant price.
6. My offer is on hold only while a deal stands in its way, and comes back when that deal fails.
7. I'm told whenever my offer changes, and no deadline is missed.
8. My car takes offers only from when I list it until I delist or sell it, and nobody else becomes its seller meanwhile.
9. An offer's number is never used again, so a late reply can't reach another offer.
10. An event or a notice that's written and read back is exactly the one that was written. A damaged record is refused, and later releases read today's records, snapshots and written notices.
11. A restart from a snapshot and the later records gives the same offers, deadlines and notices as if there had been no restart. The small caller refuses to start if it can't give the deals and offer numbers that people were told of, within the limits in README.md.
12. Events are stored, and notices are sent, in the order in which the broker took the events. An event is stored before its notices are sent, and once it has been, no failure in sending keeps them from me for good.
13. My deal's price, or its inspection deadline, is amended only to exactly what one side proposed and the other accepted, while it was pending. A firm deal stays firm.
14. Proposing, accepting or dropping an amendment, or letting it expire, never ends my deal or releases an offer that it holds, and no other buyer hears of it.
15. An amended deal is completed only at its agreed price.

## Other rules
- A buyer's live offers are their one shopping list. After a purchase they can start a new one.
- A buyer has one live offer for a car at a time, and a seller can't bid for their own car.
- Either side may counter while an offer is open, even twice in a row.
- An offer that's made while its car or its buyer is in a deal starts on hold. One that's held for both reasons is `suspended`.
- An offer that's on hold can be withdrawn by either side, but not changed.
- An offer doesn't expire while it's on hold. It binds nobody until its buyer renews it, with a new expiry.
- Backups step in together. They're revived oldest first and never ranked by price, each is asked for consent, and the seller chooses among those who give it. With an instant price, the first renewal that meets it wins.
- A backup isn't told why a deal fell through. The site can choose to share that.
- While backups are asked to renew, the seller may accept a newcomer, which puts them on hold again.
- A renewal may change the terms, and it always takes the seller's acceptance, by hand or by their instant price, whoever spoke last before the hold.
- A seller may set, replace or clear a listed car's instant price at any time, even during a deal, and clearing nothing succeeds. That has no notice of its own, and is refused as `no_such_car` if the car isn't listed or isn't theirs.
- An instant price outlasts a failed deal, even one that the seller backed out of, and ends when the car is delisted or sold.
- An offer meets an instant price if it awaits the seller, its price is at least as high, and it has no inspection or one no longer than is allowed. If no window is given, none is allowed. So an offer that's on hold or revived doesn't meet it until its buyer renews it, as rules 2 and 4 require.
- An offer that meets the instant price is accepted on its own terms, by the event that brought that about and at its time. If several do, the highest wins, and in a tie the oldest. Overdue offers close first, then come the event's own notices, and then the usual ones for an acceptance.
- The broker doesn't limit offers, counteroffers or back-outs, so a buyer can find an instant price. A site that minds has to limit them.
- A deadline is missed at its very moment. Times count to the microsecond.
- An inspection's window runs from the acceptance, unless an amendment moves its end. If no result comes in time, the deal fails, and a later result is refused.
- A renewal's window runs from the time of the event that revived the offer, so a late tick doesn't shorten it, but a backdated event does.
- The backend passes the time of the call, and doesn't backdate an event. The broker believes the time that it's given.
- Each event is judged by its own time, which may be earlier than the last one's. Nothing that has closed comes back.
- A deal isn't over when its inspection passes, but when the backend reports the completed sale, or that one side backed out. A firm deal has no deadline.
- Either side of a live deal may propose an amendment, even one that changes nothing. A deal has one pending at most, and either side's new one replaces it. Meanwhile the deal stands as agreed, and its inspection's clock keeps running.
- An accepted amendment sets the deal's price and the end of its inspection, earlier or later. One with no inspection makes the deal firm and takes the window out of its terms, even if the car had already passed. The rest of the terms stay.
- Either side may drop an amendment, and it lapses at its expiry. If the inspection is overdue first, or at the same moment, the deal just fails. A pass, or anything that closes the deal, voids a pending amendment with no notice of its own.
- The next deadline counts an amendment's expiry, but a notice's deadline is when the offer closes.
- An amendment that has expired is announced by the next event that succeeds, in its turn among the overdue offers, even if that event is a pass or closes the deal. Until then, the revision to quote is the one from before it expired.
- Proposing, accepting or dropping an amendment is refused for the first of these that applies: `no_such_offer`, `out_of_date`, `not_a_deal`; then for a proposal `no_inspection_due`, `expiry_passed`, `deadline_too_soon`; for the others `no_amendment`; and for an acceptance `own_proposal`, `terms_differ`.
- A completed sale may give the price that was paid, which has to be the agreed one and not a pending one. It has to give it once any amendment has been accepted, even one that kept the price.
- A deal that fails is closed, and its buyer may make a new offer for the same car.
- A deal can't be withdrawn, only backed out of, so that a withdrawal which crosses an acceptance doesn't break it unawares.
- A car that's in a deal can't be delisted until the deal ends. A car that was sold or delisted can be listed again.
- Offers that one deal affects are announced oldest first, the car's before the buyer's. Overdue offers are closed before the event takes effect, earliest deadline first, and in a tie oldest first.
- Both sides get every notice. So a seller learns that a bidder has a deal elsewhere, though not for which car or at what price.
- The broker numbers the offers, so the backend must not lose an event that succeeded. An old snapshot without the later events would use their numbers again.
- A closed offer is forgotten. An event about one, or about somebody else's offer, is refused as `no_such_offer`.
- A record is read only byte for byte as it was written, so one with a line break left at its end is damaged. A notice's JSON may be spaced and ordered in any way.
- Writing doesn't judge. An event that a broker would refuse, or a notice that no broker would give, is written and read back like any other.
- The small caller doesn't start, and sends nothing, if a record is damaged or its event is refused, or if the records don't follow on from the snapshot and from each other. A restart keeps the renewal window that the site began with.
- The small caller stops if it can't store an event, or if its store panics, whether or not anything was kept. Every later event and save then fails as closed, until it's opened again. A save for which the store returns an error doesn't stop it.
- It stops too if sending a notice panics. The event stands, and its notices are sent when the site is opened again.
- Several sites may be opened on one store. One that hasn't seen every stored event stores nothing: its next event or save fails as closed, tells nobody anything, and stops it. That goes even for an event that it would have refused, since the refusal could be wrong. Another site's save doesn't stop it.
- The demo's wording of a pending amendment gives the inspection's proposed end, in Dubai's time, or says that the inspection is waived. For a deal that's already firm it says neither. A seller's counteroffer with no inspection is worded as a waiver too.
- The broker's lists can show an event that the small caller is still storing, and that a restart undoes if that fails. Only notices wait for the store.
