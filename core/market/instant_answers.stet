// If an event has left an offer meeting its car's instant price, a second plan accepts it.

part of market

// Plans the acceptance, if any, that follows from a plan that has just been carried out. No offer
// met an instant price before it, and the end of a deal only revives offers, so this looks no
// further than what that plan named.
pub fn Market.plan_instant_answer(self, done: Plan, now: Moment) -> Plan {
  proved require @shows(done)
  claim @fits(result) and @is_answer(result, done, now)

  winner = match done {
    :set_price(car, _) => @instant_winner(car, @book.for_car(car))
    :open(offer) | :change(Change { offer, .. }) if offer.stage == :awaiting_seller =>
      @instant_winner(offer.car, [offer.id])
    else => none
  }

  if winner is some(id) { :change(@book.at(id).accepted(now)) } else { :wait }
}

// Of these offers for a car, returns the highest that meets its instant price, or the oldest such.
fn Market.instant_winner(self, car: CarId, ids: [OfferId]) -> OfferId? {
  proved require every id in ids { @book.get(id) is some(offer) and offer.car == car }
  claim if result is some(id) {
    ids.has(id) and rules.is_ready(@book.at(id), @instant_prices)
  }

  claim every id in ids {
    if rules.is_ready(@book.at(id), @instant_prices) {
      result is some(winner) and rules.is_no_worse(@book.at(winner), @book.at(id))
    }
  }

  instant = try @instant_prices.get(car)
  var best: OfferId? = none
  for done, id in ids {
    invariant if best is some(leader) { ids.has(leader) and @book.at(leader).meets(instant) }
    invariant every other in ids[..done] {
      if @book.at(other).meets(instant) {
        best is some(leader) and rules.is_no_worse(@book.at(leader), @book.at(other))
      }
    }

    offer = @book.at(id)
    if best is some(leader) and @book.at(leader).outranks(offer) { continue }
    if offer.meets(instant) { best = id }
  }

  best
}
