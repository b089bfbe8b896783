# Notes

## Rules that must always hold
1. My car is never promised to two buyers at once, whatever fails in the small caller's store, and however many sites share it.
2. I'm never in deals for two cars at once.
3. I'm only bound to the exact terms that one side proposed and the other accepted, while they were current and before they expired. An offer is accepted on my behalf only if it meets the instant price that I have set for that car at that moment.
4. Once my offer has been put on hold, nobody can hold me to it until I agree again.
5. No other buyer is told my price, in a notice or in its written form, or can learn it from a refusal. No notice, list or refusal shows a buyer my instant price.
6. My offer is on hold only while a deal stands in its way, and comes back when that deal fails.
7. I'm told whenever my offer changes, and no deadline is missed.
8. My car takes offers only from when I list it until I delist or sell it, and nobody else becomes its seller meanwhile.
9. An offer's number is never used again, so a late reply can't reach another offer.
10. An event or a notice that's written and read back is exactly the one that was written. A damaged record is refused, and later releases read today's records, snapshots and written notices.
11. A restart from a snapshot and the later records gives the same offers, deadlines and notices as if there had been no restart. The small caller refuses to start if it can't give the deals and offer numbers that people were told of, within the limits in README.md.
12. Events are stored, and notices are sent, in the order in which the broker took the events. An event is stored before its notices are sent, and once it has been, no failure in sending keeps them from me for good.
13. My deal's price, or its inspection deadline, is amended only to exactly what one side proposed and the other accepted, while it was pending. A firm deal stays firm.
14. Proposing, accepting or dropping an amendment, or letting it expire, never ends my deal or releases an offer that it holds, and no other buyer hears of it.
15. An amended deal is completed only at its agreed price.

## Other rules
These are the ones that SPEC.md, README.md and its page STORAGE.md don't give.

### Bargaining
- A buyer has one live offer for a car at a time, and a seller can't bid for their own car. After a purchase, a buyer can start a new shopping list.
- Either side may counter while an offer is open, even twice in a row.
- A car that's in a deal can't be delisted until the deal ends. A car that was sold or delisted can be listed again.

### Holds and backups
- An offer that's on hold can be withdrawn by either side, but not changed, and it doesn't expire.
- Backups step in together and are never ranked by price. The seller chooses among those who renew, or with an instant price, the first renewal that meets it wins. Meanwhile the seller may accept a newcomer, which puts them on hold again.
- A backup isn't told why a deal fell through. The site can choose to share that.
- A renewal needs an expiry that hasn't passed, and may change the other terms. It always takes the seller's acceptance, by hand or by their instant price, whoever spoke last before the hold.

### Instant prices
- A seller may set, replace or clear a listed car's instant price at any time, even during a deal, and clearing nothing succeeds. That has no notice of its own, and is refused as `no_such_car` if the car isn't listed or isn't theirs.

### Amendments
- An amendment may change nothing, or move the inspection's end earlier or later. One with no inspection takes the window out of the deal's terms, even if the car had already passed. The rest of the terms stay.
- A deal has one pending at most, and either side's new one replaces it. Meanwhile the inspection's clock keeps running.
- A pass, or anything that closes the deal, voids a pending amendment with no notice of its own. If the inspection is overdue before the amendment expires, or at the same moment, the deal just fails.
- An amendment that has expired is announced by the next event that succeeds, even if that event is a pass or closes the deal. Until then, the revision to quote is the one from before it expired.
- Proposing, accepting or dropping an amendment is refused for the first of these that applies: `no_such_offer`, `out_of_date`, `not_a_deal`; then for a proposal `no_inspection_due`, `expiry_passed`, `deadline_too_soon`; for the others `no_amendment`; and for an acceptance `own_proposal`, `terms_differ`.
- A price that a completed sale gives has to be the agreed one, and not a pending one. A deal counts as amended even if the amendment kept its price.

### Time and order
- A deadline is missed at its very moment, so an inspection result that comes then is refused. Times count to the microsecond.
- An inspection's window runs from the acceptance, which for an instant price is at the time of the event that brought it about. A renewal's window runs from the event that revived the offer, so a late tick doesn't shorten it.
- Each event is judged by its own time, which may be earlier than the last one's. Nothing that has closed comes back.
- An outcome tells first of overdue offers and expired amendments, earliest first, and in a tie oldest first. The event's own notices come next, and then those of an instant acceptance. Offers that one deal affects are announced oldest first, the car's before the buyer's.

### Written forms and wording
- A record with a line break left at its end is damaged. A notice's JSON may be spaced and ordered in any way.
- Writing doesn't judge. An event that a broker would refuse, or a notice that no broker would give, is written and read back like any other.
- The demo's wording of a pending amendment gives the inspection's proposed end, in Dubai's time, or says that the inspection is waived. For a deal that's already firm it says neither. A seller's counteroffer with no inspection is worded as a waiver too.
