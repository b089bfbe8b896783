// What the passing of time does to the offers.

part of market

// Meets each deadline that has come, of an offer or of an amendment. Closing an offer only changes
// others that are on hold, so the rest stay overdue. What it revives gets a full window from `now`,
// so a buyer loses nothing if the backend was down.
pub fn Market.meet_deadlines(edit self, now: Moment, edit notices: List<Notice>) {
  proved require @is_sound() and @is_aligned()
  claim @is_sound() and @is_aligned() and @differs_only_in_offers(old self)
  claim @has_announced(old self, old notices, notices, old @book)
  claim @has_only_expired_amendments(old self, now, old notices, notices)
  claim @has_met_deadlines(old self, now)

  // A plan that was made beforehand can still be carried out.
  claim every plan: Plan, event: Event {
    if (old self).is_planned(plan, event, now) { @fits(plan) }
  } by {
    @still_fits(old self, plan, event, now)
  }

  timers = @book.deadlines_due_by(now)
  for done, timer in timers {
    invariant @is_sound() and @is_aligned() and @differs_only_in_offers(old self)
    invariant @has_announced(old self, old notices, notices, old @book)
    invariant @has_only_expired_amendments(old self, now, old notices, notices)
    invariant every other: OfferId {
      was = (old @book).get(other)
      if was?.deadline() is some(due) and timers[..done].has((due, other)) {
        @book.get(other) is none
      } else if was?.amendment_deadline() is some(due) and timers[..done].has((due, other)) {
        has_amendment_expired(was, @book.get(other))
      } else {
        is_eased(was, @book.get(other), now + @renewal_window)
      }
    }

    (_, id) = timer

    // The timers are in order, so this one is for the first deadline that its offer has left.
    spec first = (old @book).at(id)
    prove every met in timers[..done] { met < timer }
    prove if first.amendment_deadline() is some(due) {
      timers[..done].has((due, id)) == (due != timer.0)
    }

    prove if first.deadline() is some(due) { not timers[..done].has((due, id)) }
    prove @book.get(id) is some(offer)
      and (offer.amendment_deadline() is none) == (first.deadline() == timer.0)

    spec halfway = self
    spec told = notices
    prove has_aged(old @book, @book)
    @apply(@book.at(id).meet_first_deadline(), now, edit notices)
    prove has_aged(old @book, @book)
    prove @has_announced(old self, old notices, notices, old @book) by {
      @announces_in_turn(old self, halfway, old notices, told, notices, old @book)
    }
  }
}
