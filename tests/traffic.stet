// Makes up events for a small, busy site. Most fit the offers as they stand, so that runs reach
// deals and revivals, and the rest are stale, late or from the wrong person.

import random { Rng }
import ../broker { Broker }
import ../core/events { Event }
import ../core/offers {
  Aed, Amendment, AmendmentReply, CarId, InstantPrice, Offer, Reply, Terms, UserId,
}
import ./samples { ali, bea, camry, cy, hour, patrol, sam }

pub const people = [ali, bea, cy, sam]
pub const cars = [patrol, camry, CarId("sunny")]

pub fn live_offers(broker: Broker) -> List<Offer> {
  people.flat_map(buyer => broker.shopping_list(buyer)).sorted_by(offer => offer.id)
}

pub type Traffic {
  rng: Rng,
  pub readonly now: Moment = hour(0),
  // This is added to every price in Ali's offers.
  alis_markup: Int,
  // This is added to every instant price. If it's none, nobody sets one.
  instant_markup: Int?,
  // Recent offers as they once stood.
  seen: List<Offer> = [],
}

pub fn Traffic.new(seed: Int, alis_markup: Int = 0, instant_markup: Int? = 0) -> Traffic {
  Traffic { rng: random.new(seed), alis_markup, instant_markup }
}

// Moves the clock, and returns the next event. Only Sam and Cy sell, and everyone bids.
pub fn Traffic.next(edit self, live: [Offer]) -> Event {
  // Whole hours make events land exactly on deadlines.
  if @one_in(4) { @now += @pick([1h, 1h, 1h, 2h, -1h, 9h]) }
  car = @pick(cars)
  if @one_in(10) { return :list_car(car, @pick([sam, cy])) }
  if @one_in(30) { return :delist_car(car, @pick([sam, cy])) }
  if @one_in(20) { return :tick }
  if @instant_markup is some(markup) and @one_in(12) { return @about_instant_price(car, markup) }
  if live.is_empty() or @one_in(3) {
    buyer = @pick(people)
    return :make_offer(car, buyer, @terms_for(buyer))
  }

  @seen = @seen.last_items(5) + [@pick(live)]
  @about(if @one_in(8) { @pick(copy @seen) } else { @seen[@seen.size - 1] })
}

fn Traffic.about_instant_price(edit self, car: CarId, markup: Int) -> Event {
  seller = @pick([sam, cy])
  if @one_in(3) { return :clear_instant_price(car, seller) }
  :set_instant_price(car, seller, InstantPrice {
    price: Aed.units(@pick([5_000, 6_000, 7_000, 8_000]) + markup),
    longest_inspection: if @one_in(3) { none } else { @pick([3h, 12h]) },
  })
}

fn Traffic.about(edit self, offer: Offer) -> Event {
  by = if @one_in(8) { @pick(people) } else { @pick([offer.buyer, offer.seller]) }
  if @one_in(if offer.is_deal() { 2 } else { 40 }) { return @about_amending(offer, by) }
  agreed = Reply { offer: offer.id, by, revision: offer.revision, terms: offer.terms }
  changed = Reply { ..agreed, terms: @terms_for(offer.buyer) }
  if offer.stage is :revived(_) and @one_in(2) { return :renew(changed) }
  paid = @pick([offer.terms.price, changed.terms.price])
  @pick([
    Event.accept(agreed),
    :accept(agreed),
    :accept(agreed),
    :accept(changed),
    :counter(changed),
    :counter(changed),
    :renew(agreed),
    :withdraw(offer.id, by),
    :back_out(offer.id, by),
    :pass_inspection(offer.id),
    :fail_inspection(offer.id),
    :complete_sale(offer.id, none),
    :complete_sale(offer.id, paid),
  ])
}

fn Traffic.about_amending(edit self, offer: Offer, by: UserId) -> Event {
  amendment = Amendment {
    price: @price_for(offer.buyer),
    inspection_until: if @one_in(2) { none } else { @now + @pick([1h, 3h, 12h]) },
    expires: @now + @pick([0h, 1h, 1h, 3h, 12h]),
  }

  fresh = AmendmentReply { offer: offer.id, by, revision: offer.revision, amendment }
  if offer.pending is none and not @one_in(4) { return :propose_amendment(fresh) }
  agreed = AmendmentReply { ..fresh, amendment: offer.pending?.amendment else amendment }
  @pick([
    Event.accept_amendment(agreed),
    :accept_amendment(agreed),
    :accept_amendment(agreed),
    :accept_amendment(fresh),
    :propose_amendment(fresh),
    :drop_amendment(offer.id, by, offer.revision),
  ])
}

fn Traffic.price_for(edit self, buyer: UserId) -> Aed {
  Aed.units(@pick([5_000, 6_000, 7_000]) + if buyer == ali { @alis_markup } else { 0 })
}

fn Traffic.terms_for(edit self, buyer: UserId) -> Terms {
  Terms {
    price: @price_for(buyer),
    inspection: if @one_in(3) { none } else { @pick([1h, 3h, 12h]) },
    expires: @now + @pick([0h, 1h, 4h, 12h, 24h, 24h]),
  }
}

fn Traffic.one_in(edit self, count: Int) -> Bool { @rng.below(count) == 0 }

fn Traffic.pick<T: Copy + Owned>(edit self, choices: [T]) -> T { choices[@rng.below(choices.size)] }
