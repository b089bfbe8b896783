// The rules about a seller's instant price.

part of rules

// Rule 3. A car has the instant price that its seller last set, until they clear it or the car is
// delisted or sold. A new listing has none.
pub spec fn instant_prices_follow(
  before: Map<CarId, InstantPrice>,
  after: Map<CarId, InstantPrice>,
  book: Book,
  event: Event,
) -> Bool {
  every car: CarId {
    match event {
      :set_instant_price(named, _, instant) if named == car => after.get(car) == instant
      :clear_instant_price(named, _) | :list_car(named, _) | :delist_car(named, _)
        if named == car => not after.has(car)
      :complete_sale(id, _) if book.get(id)?.car == car => not after.has(car)
      else => after.get(car) == before.get(car)
    }
  }
}

// Rule 3. The deal has its buyer's own terms, which haven't expired and are good enough.
spec fn is_instant_deal(
  event: Event,
  before: Offer?,
  deal: Offer,
  prices: Map<CarId, InstantPrice>,
  now: Moment,
) -> Bool {
  has_buyers_terms(event, before, deal)
    and now < deal.terms.expires
    and is_good_enough(deal, prices)
    and not deal.is_amended
}

// Rules 3 and 4. The buyer proposes these terms in this event, or they already awaited the seller.
spec fn has_buyers_terms(event: Event, before: Offer?, deal: Offer) -> Bool {
  was = before else return event == :make_offer(deal.car, deal.buyer, deal.terms)
  proposal = Offer { ..deal, stage: :awaiting_seller }
  match event {
    :counter(reply) => is_open(was) and proposes(reply, was, proposal)
    :renew(reply) => was.stage is :revived(_) and proposes(reply, was, proposal)
    :set_instant_price(car, _, _) =>
      car == was.car and was.stage == :awaiting_seller and is_same_bargain(was, deal)
    else => false
  }
}

spec fn is_good_enough(offer: Offer, prices: Map<CarId, InstantPrice>) -> Bool {
  prices.get(offer.car) is some(instant)
    and offer.terms.price >= instant.price
    and if offer.terms.inspection is some(window) {
      instant.longest_inspection is some(longest) and window <= longest
    } else {
      true
    }
}

pub spec fn is_ready(offer: Offer, prices: Map<CarId, InstantPrice>) -> Bool {
  offer.stage == :awaiting_seller and is_good_enough(offer, prices)
}

// An offer that meets its car's instant price is never left waiting for the seller.
pub spec fn no_good_offer_waits(book: Book, prices: Map<CarId, InstantPrice>) -> Bool {
  every id: OfferId {
    if book.get(id) is some(offer) { not is_ready(offer, prices) }
  }
}

// Each offer that meets a new instant price, and isn't overdue, either wins or loses to a better.
pub spec fn best_offer_wins(
  before: Book,
  after: Book,
  prices: Map<CarId, InstantPrice>,
  now: Moment,
) -> Bool {
  every id: OfferId {
    if before.get(id) is some(rival) and is_ready(rival, prices) and not is_due(rival, now) {
      any winner: OfferId {
        after.get(winner) is some(deal)
          and is_deal(deal)
          and deal.car == rival.car
          and is_no_worse(deal, rival)
      }
    }
  }
}

pub spec fn is_no_worse(offer: Offer, rival: Offer) -> Bool {
  offer.terms.price > rival.terms.price
    or (offer.terms.price == rival.terms.price and offer.id <= rival.id)
}
