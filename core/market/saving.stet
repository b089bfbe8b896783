// Turns a market into a snapshot, and back.

part of market

pub fn Market.snapshot(self) -> Snapshot {
  claim @is_saved_in(result)

  Snapshot {
    renewal_window: @renewal_window,
    sellers: @sellers,
    offers: @book.all(),
    offers_made: @offers_made,
    instant_prices: @instant_prices,
  }
}

// Refuses offers that break the rules which events keep, since later events rely on those.
pub fn Market.restore(snapshot: Snapshot) -> Market fails BadSnapshot {
  claim if succeeds {
    result.is_sound()
      and result.is_aligned()
      and result.is_settled()
      and result.is_saved_in(snapshot)
  }

  claim every saver: Market {
    if saver.is_sound()
        and saver.is_aligned()
        and saver.is_settled()
        and saver.is_saved_in(snapshot) {
      succeeds
    }
  }

  Snapshot { renewal_window, sellers, offers, offers_made, instant_prices } = snapshot
  if instant_prices.any((car, _) => not sellers.has(car)) { fail :inconsistent }
  var market = Market { renewal_window, sellers, instant_prices, offers_made }
  for done, offer in offers {
    invariant market.is_sound() and market.is_settled() and market.has_offers(offers[..done])

    prove every saver: Market {
      if saver.is_sound() and saver.is_settled() and saver.is_saved_in(snapshot) {
        market.can_restore(offer)
      }
    } by {
      market.can_restore_part_of(saver, offer)
    }

    if not market.can_restore(offer) { fail :inconsistent }
    market.book.put(offer)
  }

  prove every saver: Market {
    if saver.is_aligned() and saver.is_saved_in(snapshot) { market.is_aligned() }
  } by {
    market.is_aligned_like(saver)
  }

  for offer in market.book.all() {
    if not offer.is_aligned(market.book.obstacle(offer.car, offer.buyer)) { fail :inconsistent }
  }

  prove market.is_aligned()
  prove market.is_saved_in(snapshot)
  market
}

// Whether a snapshot's offer can join those that have been restored so far.
fn Market.can_restore(self, offer: Offer) -> Bool {
  could_be_live(offer) and @could_have_taken(offer) and not @clashes_with(offer)
}

fn could_be_live(offer: Offer) -> Bool {
  offer.stage != :closed and offer.buyer != offer.seller and offer.has_sound_amendments()
}

// Its number has been given out, its seller has listed the car, and no instant price would have
// accepted it.
fn Market.could_have_taken(self, offer: Offer) -> Bool {
  Int(offer.id) <= @offers_made
    and @sellers.get(offer.car) == offer.seller
    and not (@instant_prices.get(offer.car) is some(instant) and offer.meets(instant))
}

// Another offer has its number, or its car and its buyer. Two deals can't share even one of those.
fn Market.clashes_with(self, offer: Offer) -> Bool {
  @book.get(offer.id) is not none
    or @book.between(offer.car, offer.buyer) is not none
    or (offer.is_deal() and @book.obstacle(offer.car, offer.buyer) != :nothing)
}

// The snapshot has all that the market knows, and nothing else.
pub spec fn Market.is_saved_in(self, snapshot: Snapshot) -> Bool {
  snapshot.renewal_window == @renewal_window
    and snapshot.offers_made == @offers_made
    and snapshot.sellers == @sellers
    and snapshot.instant_prices == @instant_prices
    and @has_offers(snapshot.offers)
}

spec fn Market.has_offers(self, offers: [Offer]) -> Bool {
  (every offer in offers { @book.get(offer.id) == offer })
    and (every id: OfferId {
      if @book.get(id) is some(offer) { offers.has(offer) }
    })
    and (every j in 0..offers.size {
      every i in 0..j { offers[i].id != offers[j].id }
    })
}

// A market that has some of another's offers can restore one more of them.
proof fn Market.can_restore_part_of(self, whole: Market, offer: Offer) {
  require whole.is_sound() and @sellers == whole.sellers and @offers_made == whole.offers_made
  require whole.is_settled() and @instant_prices == whole.instant_prices
  require every id: OfferId { @book.get(id) is none or @book.get(id) == whole.book.get(id) }
  require whole.book.get(offer.id) == offer and @book.get(offer.id) is none
  claim @can_restore(offer)

  @book.is_found_in(whole.book, offer.car, offer.buyer)
  @book.obstacles_are_deals(offer)
}

proof fn Market.is_aligned_like(self, other: Market) {
  require other.is_aligned() and every id: OfferId { @book.get(id) == other.book.get(id) }
  claim @is_aligned()

  prove every id: OfferId { @is_aligned_at(id) } by {
    if @book.get(id) is some(offer) {
      @book.is_found_in(other.book, offer.car, offer.buyer)
      other.book.is_found_in(@book, offer.car, offer.buyer)
    }
  }
}
