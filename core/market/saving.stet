// Turns a market into a snapshot, and back.

part of market

pub fn Market.snapshot(self) -> Snapshot {
  claim @is_held_in(result)

  Snapshot {
    renewal_window: @renewal_window,
    sellers: @sellers,
    offers: @book.all(),
    offers_made: @offers_made,
    instant_prices: @instant_prices,
  }
}

// Refuses offers that break the rules which events keep, since later events rely on those.
pub fn Market.restore(snapshot: Snapshot) -> Market fails BadSnapshot {
  claim if succeeds {
    result.is_sound()
      and result.is_aligned()
      and result.is_settled()
      and result.is_held_in(snapshot)
  }

  claim every saver: Market {
    if saver.is_sound()
        and saver.is_aligned()
        and saver.is_settled()
        and saver.is_held_in(snapshot) {
      succeeds
    }
  }

  Snapshot { renewal_window, sellers, offers, offers_made, instant_prices } = snapshot
  if instant_prices.any((car, _) => not sellers.has(car)) { fail :inconsistent }
  var market = Market { renewal_window, sellers, instant_prices, offers_made }
  for done, offer in offers {
    invariant market.is_sound() and market.is_settled() and market.has_offers(offers[..done])

    prove every saver: Market {
      if saver.is_sound() and saver.is_settled() and saver.is_held_in(snapshot) {
        market.has_room_for(offer)
      }
    } by {
      market.has_room_for_part_of(saver, offer)
    }

    if not market.has_room_for(offer) { fail :inconsistent }
    market.book.put(offer)
  }

  prove every saver: Market {
    if saver.is_aligned() and saver.is_held_in(snapshot) { market.is_aligned() }
  } by {
    market.is_aligned_like(saver)
  }

  for offer in market.book.all() {
    if not offer.is_aligned(market.book.obstacle(offer.car, offer.buyer)) { fail :inconsistent }
  }

  market
}

fn Market.has_room_for(self, offer: Offer) -> Bool {
  offer.stage != :closed
    and not (@instant_prices.get(offer.car) is some(instant) and offer.meets(instant))
    and offer.has_sound_amendments()
    and Int(offer.id) <= @offers_made
    and @sellers.get(offer.car) == offer.seller
    and offer.buyer != offer.seller
    and @book.get(offer.id) is none
    and @book.between(offer.car, offer.buyer) is none
    and (not offer.is_deal() or @book.obstacle(offer.car, offer.buyer) == :nothing)
}

// The snapshot has all that the market knows, and nothing else.
pub spec fn Market.is_held_in(self, snapshot: Snapshot) -> Bool {
  snapshot.renewal_window == @renewal_window
    and snapshot.offers_made == @offers_made
    and snapshot.sellers == @sellers
    and snapshot.instant_prices == @instant_prices
    and @has_offers(snapshot.offers)
}

spec fn Market.has_offers(self, offers: [Offer]) -> Bool {
  (every offer in offers { @book.get(offer.id) == offer })
    and (every id: OfferId {
      if @book.get(id) is some(offer) { offers.has(offer) }
    })
    and (every j in 0..offers.size {
      every i in 0..j { offers[i].id != offers[j].id }
    })
}

// A market that has some of another's offers has room for one more of them.
proof fn Market.has_room_for_part_of(self, whole: Market, offer: Offer) {
  require whole.is_sound() and @sellers == whole.sellers and @offers_made == whole.offers_made
  require whole.is_settled() and @instant_prices == whole.instant_prices
  require every id: OfferId { @book.get(id) is none or @book.get(id) == whole.book.get(id) }
  require whole.book.get(offer.id) == offer and @book.get(offer.id) is none
  claim @has_room_for(offer)

  @book.is_found_in(whole.book, offer.car, offer.buyer)
  @book.obstacles_are_deals(offer)
}

proof fn Market.is_aligned_like(self, other: Market) {
  require other.is_aligned() and every id: OfferId { @book.get(id) == other.book.get(id) }
  claim @is_aligned()

  prove every id: OfferId { @is_aligned_at(id) } by {
    if @book.get(id) is some(offer) {
      @book.is_found_in(other.book, offer.car, offer.buyer)
      other.book.is_found_in(@book, offer.car, offer.buyer)
    }
  }
}
