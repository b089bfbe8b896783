// A site's cars and offers. `Broker.report` takes an event through the first four parts, in order.

part market/planning, market/deadlines, market/carrying_out, market/instant_answers
part market/saving, market/invariants, market/turns

import ./book { Book }
import ./events { Event }
import ./index { has_no_repeats }
import ./notices { Notice, announce }
import ./offers {
  CarId, Change, InstantPrice, News, Offer, OfferId, Refusal, Stage, Terms, UserId, Window,
  check_expiry,
}
import ./rules
import ./snapshots { BadSnapshot, Snapshot }

pub type Market {
  pub readonly renewal_window: Window,
  // The seller of each car that's listed.
  pub readonly sellers: Map<CarId, UserId> = Map(),
  // These are kept apart from the offers, so that nothing which shows an offer can show one.
  pub readonly instant_prices: Map<CarId, InstantPrice> = Map(),
  pub readonly book: Book = Book.new(),
  pub readonly offers_made: Size = 0,
}

// What an event that has been checked will do.
pub type Plan =
  | wait
  | list(CarId, UserId)
  | delist(CarId)
  | set_price(CarId, InstantPrice)
  | clear_price(CarId)
  | open(Offer)
  | change(Change)
  // This keeps only the id, since an offer that's on hold may be revived before it's carried out.
  | close(OfferId, News)
  | sell(Offer)

pub fn Plan.new_offer(self) -> OfferId? {
  if self is :open(offer) { offer.id } else { none }
}

pub fn Market.new(renewal_window: Window) -> Market {
  claim result.is_sound() and result.is_aligned() and result.is_settled()

  Market { renewal_window }
}
