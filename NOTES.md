# Notes

## Open questions
SPEC.md is a brief, so these were decided here. The owner may want them otherwise.

- **Can a buyer have several shopping lists?** No. A buyer's live offers are their one list, since a deal suspends "that buyer's other offers". After a purchase they can start a new one.
- **Do backups step in together or one at a time?** Together. They're revived oldest first, each is asked for consent, and the seller chooses among those who give it. They aren't ranked by price, since a rank would say something about the others' prices.
- **Does an offer expire while it's on hold?** No, or a three-day inspection would outlast every backup. It binds nobody until its buyer renews it, with a new expiry.
- **When is a deal over?** Not when the inspection passes, since the payment can still fail. The backend reports the completed sale, or that one side backed out. A firm deal has no deadline, since payments are the backend's.
- **Should a backup be told that the car failed an inspection?** The library doesn't tell them why a deal fell through. The report belongs to the first buyer, and the site can choose to share it.
- **May the backend backdate an event?** It's told not to, but the broker believes it. A failed inspection that's reported 15 hours late, with its own time, revives the backups with a 12-hour window that's already over. The broker could count from the latest time that it has seen instead, but one wrong time in the future would then spoil every later deadline.
- **Could the backend lose events that it has reported?** It's taken not to. If it restores an old snapshot without them, numbers are used again, and a late `CompleteSale` for one buyer's deal can complete another's. If the backend named each offer, that couldn't happen, and the numbers wouldn't tell users how busy the site is.
- **Do backups come before newcomers?** No. While they're asked to renew, the seller may accept a new buyer, which puts them on hold again. The car could be kept for them until their window ends, at the cost of the seller's time.

## Rules that must always hold
1. My car is never promised to two buyers at once.
2. I'm never in deals for two cars at once.
3. I'm only bound to the exact terms that one side proposed and the other accepted, while they were current and before they expired.
4. Once my offer has been put on hold, nobody can hold me to it until I agree again.
5. No other buyer is told my price, or can learn it from a refusal.
6. My offer is on hold only while a deal stands in its way, and comes back when that deal fails.
7. I'm told whenever my offer changes, and no deadline is missed.
8. My car takes offers only from when I list it until I delist or sell it, and nobody else becomes its seller meanwhile.
9. An offer's number is never used again, so a late reply can't reach another offer.

## Other rules
- A buyer has one live offer for a car at a time, and a seller can't bid for their own car.
- Either side may counter while an offer is open, even twice in a row.
- An offer that's made while its car or its buyer is in a deal starts on hold. One that's held for both reasons is `suspended`.
- An offer that's on hold can be withdrawn by either side, but not changed.
- A renewal may change the terms, and the seller always has to accept it, whoever spoke last before the hold.
- A deadline is missed at its very moment. Times count to the microsecond.
- An inspection's window runs from the acceptance. If no result comes in time, the deal fails, and a later result is refused.
- A renewal's window runs from the time of the event that revived the offer, so a late tick doesn't shorten it, but a backdated event does.
- Each event is judged by its own time, which may be earlier than the last one's. Nothing that has closed comes back.
- A deal that fails is closed, and its buyer may make a new offer for the same car.
- A deal can't be withdrawn, only backed out of, so that a withdrawal which crosses an acceptance doesn't break it unawares.
- A car that's in a deal can't be delisted until the deal ends. A car that was sold or delisted can be listed again.
- Offers that one deal affects are announced oldest first, the car's before the buyer's. Overdue offers are closed before the event takes effect, earliest deadline first, and in a tie oldest first.
- Both sides get every notice. So a seller learns that a bidder has a deal elsewhere, though not for which car or at what price.
- A closed offer is forgotten. An event about one, or about somebody else's offer, is refused as `no_such_offer`.
