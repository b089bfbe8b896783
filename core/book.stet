// Keeps the live offers, and finds them without looking through the rest.

import ./index { Index, has_no_repeats }
import ./offers { CarId, Obstacle, Offer, OfferId, UserId }
import ./rules
import ./timers { Timer, Timers, is_in_order }

pub type Book {
  offers: Map<OfferId, Offer> = Map(),
  by_car: Index<CarId, UserId> = Index.new(),
  by_buyer: Index<UserId, CarId> = Index.new(),
  car_deals: Map<CarId, OfferId> = Map(),
  buyer_deals: Map<UserId, OfferId> = Map(),
  timers: Timers = Timers.new(),
}
  claim every _, offer in @offers { offer.has_sound_amendments() }

  // Every offer is in the indexes.
  claim every id, offer in @offers {
    offer.id == id
      and offer.stage != :closed
      and @by_car.get(offer.car, offer.buyer) == id
      and @by_buyer.get(offer.buyer, offer.car) == id
  }
  claim every id, offer in @offers {
    if offer.is_deal() {
      @car_deals.get(offer.car) == id and @buyer_deals.get(offer.buyer) == id
    }
  }
  claim every id, offer in @offers {
    if offer.deadline() is some(due) { @timers.has(due, id) }
  }
  claim every id, offer in @offers {
    if offer.amendment_deadline() is some(due) { @timers.has(due, id) }
  }

  // The indexes have nothing else.
  claim every car: CarId, buyer: UserId {
    if @by_car.get(car, buyer) is some(id) {
      @offers.get(id) is some(offer) and offer.car == car and offer.buyer == buyer
    }
  }
  claim every car: CarId, buyer: UserId { @by_buyer.get(buyer, car) == @by_car.get(car, buyer) }
  claim every car, id in @car_deals {
    @offers.get(id) is some(offer) and offer.is_deal() and offer.car == car
  }
  claim every buyer, id in @buyer_deals {
    @offers.get(id) is some(offer) and offer.is_deal() and offer.buyer == buyer
  }
  claim every due: Moment, id: OfferId {
    if @timers.has(due, id) { @offers.get(id) is some(offer) and has_timer(offer, due) }
  }

pub fn Book.new() -> Book {
  claim every id: OfferId { result.get(id) is none }

  Book {}
}

pub fn Book.get(self, id: OfferId) -> read Offer? { @offers.get(id) }

pub fn Book.all(self) -> List<Offer> {
  claim every id: OfferId {
    if @get(id) is some(offer) { result.has(offer) }
  }

  claim every offer in result { @get(offer.id) == offer }
  claim every j in 0..result.size {
    every i in 0..j { result[i].id != result[j].id }
  }

  @offers.values()
}

// Looks up an id that the book itself gave out.
pub fn Book.at(self, id: OfferId) -> read Offer {
  proved require @get(id) is not none

  @offers.get(id) else panic("the book only lists live offers")
}

pub fn Book.between(self, car: CarId, buyer: UserId) -> OfferId? { @by_car.get(car, buyer) }

pub fn Book.deal_for(self, car: CarId) -> OfferId? { try @car_deals.get(car) }

// A buyer who has a deal is no use as a backup, so that comes first.
pub fn Book.obstacle(self, car: CarId, buyer: UserId) -> Obstacle {
  if @buyer_deals.has(buyer) { return :buyer_in_deal }
  if @car_deals.has(car) { :car_in_deal } else { :nothing }
}

// The oldest offer comes first, here and in `of_buyer`.
pub fn Book.for_car(self, car: CarId) -> List<OfferId> {
  claim has_no_repeats(result)
  claim every id in result { @get(id) is some(offer) and offer.car == car }
  claim every id: OfferId {
    if @get(id) is some(offer) and offer.car == car { result.has(id) }
  }

  @by_car.all_in(car).sorted()
}

pub fn Book.of_buyer(self, buyer: UserId) -> List<OfferId> {
  claim has_no_repeats(result)
  claim every id in result { @get(id) is some(offer) and offer.buyer == buyer }
  claim every id: OfferId {
    if @get(id) is some(offer) and offer.buyer == buyer { result.has(id) }
  }

  @by_buyer.all_in(buyer).sorted()
}

pub fn Book.next_deadline(self) -> Moment? {
  claim every due: Moment, id: OfferId {
    if @get(id) is some(offer) and has_timer(offer, due) { result is some(next) and next <= due }
  }

  claim if result is some(next) {
    any id: OfferId { @get(id) is some(offer) and has_timer(offer, next) }
  }

  @timers.earliest()
}

// Returns each deadline that has come, in order. A deal's amendment may have one before its own.
pub fn Book.deadlines_due_by(self, now: Moment) -> List<Timer> {
  claim is_in_order(result)
  claim every timer in result {
    timer.0 <= now and @get(timer.1) is some(offer) and has_timer(offer, timer.0)
  }

  claim every due: Moment, id: OfferId {
    if due <= now and @get(id) is some(offer) and has_timer(offer, due) { result.has((due, id)) }
  }

  @timers.due_by(now)
}

// Stores a new offer or replaces an earlier revision. An offer that's closed is forgotten.
pub fn Book.put(edit self, offer: Offer) {
  proved require @admits(offer)
  claim @reflects(offer) and @differs_only_at(old self, offer.id)

  // Only a deal that's struck or ended changes an obstacle, and only for its own car and buyer.
  claim if offer.is_deal() == (old self).has_deal(offer.id) { @has_same_obstacles(old self) }
  claim every car: CarId, buyer: UserId {
    if car != offer.car and buyer != offer.buyer {
      @obstacle(car, buyer) == (old self).obstacle(car, buyer)
    }
  }

  claim every car: CarId, buyer: UserId {
    if not offer.is_deal() and (old self).obstacle(car, buyer) == :nothing {
      @obstacle(car, buyer) == :nothing
    }
  }

  @remove(offer.id)
  if offer.stage != :closed { @insert(offer) }
}

fn Book.insert(edit self, offer: Offer) {
  proved require @admits(offer) and @get(offer.id) is none and offer.stage != :closed
  claim @get(offer.id) == offer and @differs_only_at(old self, offer.id)

  @offers[offer.id] = offer
  @by_car.put(offer.car, offer.buyer, offer.id)
  @by_buyer.put(offer.buyer, offer.car, offer.id)
  if offer.deadline() is some(due) { @timers.add(due, offer.id) }
  if offer.amendment_deadline() is some(due) { @timers.add(due, offer.id) }
  if offer.is_deal() {
    @car_deals[offer.car] = offer.id
    @buyer_deals[offer.buyer] = offer.id
  }
}

fn Book.remove(edit self, id: OfferId) {
  claim @get(id) is none and @differs_only_at(old self, id)

  offer = @offers.swap_remove(id) else return
  @by_car.remove(offer.car, offer.buyer)
  @by_buyer.remove(offer.buyer, offer.car)
  if offer.deadline() is some(due) { @timers.remove(due, id) }
  if offer.amendment_deadline() is some(due) { @timers.remove(due, id) }
  if offer.is_deal() {
    @car_deals.swap_remove(offer.car)
    @buyer_deals.swap_remove(offer.buyer)
  }
}

spec fn has_timer(offer: Offer, due: Moment) -> Bool {
  offer.deadline() == due or offer.amendment_deadline() == due
}

// No other offer is between the same car and buyer, and if this is a deal, no other deal has
// either. Nor does it have an amendment that it couldn't have been given.
pub spec fn Book.admits(self, offer: Offer) -> Bool {
  (offer.stage == :closed or offer.has_sound_amendments()) and every id: OfferId {
    if @get(id) is some(other) {
      if id == offer.id {
        other.car == offer.car and other.buyer == offer.buyer
      } else if offer.is_deal() and other.is_deal() {
        other.car != offer.car and other.buyer != offer.buyer
      } else {
        other.car != offer.car or other.buyer != offer.buyer
      }
    }
  }
}

pub spec fn Book.differs_only_at(self, other: Book, changed: OfferId) -> Bool {
  every id: OfferId { id == changed or @get(id) == other.get(id) }
}

pub spec fn Book.has_deal(self, id: OfferId) -> Bool { @get(id) is some(offer) and offer.is_deal() }

pub spec fn Book.reflects(self, offer: Offer) -> Bool {
  if offer.stage == :closed { @get(offer.id) is none } else { @get(offer.id) == offer }
}

pub spec fn Book.has_same_obstacles(self, other: Book) -> Bool {
  every car: CarId, buyer: UserId { @obstacle(car, buyer) == other.obstacle(car, buyer) }
}

pub proof fn Book.obstacles_are_deals(self, offer: Offer) {
  claim (@obstacle(offer.car, offer.buyer) != :nothing) == rules.is_blocked(self, offer)
  claim (@obstacle(offer.car, offer.buyer) == :buyer_in_deal) == rules.is_buying(self, offer.buyer)

  if @car_deals.get(offer.car) is some(id) { prove @has_deal(id) }
  if @buyer_deals.get(offer.buyer) is some(id) { prove @has_deal(id) }
}

// What this book's indexes find, so do those of a book whose offers only have other terms, or other
// amendments pending.
pub proof fn Book.is_found_in(self, other: Book, car: CarId, buyer: UserId) {
  require every id: OfferId {
    if @get(id) is some(offer) {
      other.get(id) is some(twin)
        and twin == Offer { ..offer, terms: twin.terms, pending: twin.pending }
    }
  }

  claim if @between(car, buyer) is some(id) { other.between(car, buyer) == id }
  claim if @deal_for(car) is some(id) { other.deal_for(car) == id }
  claim if @obstacle(car, buyer) == :buyer_in_deal { other.obstacle(car, buyer) == :buyer_in_deal }

  if @between(car, buyer) is some(id) {
    prove other.get(id) is some(twin) and twin.car == car and twin.buyer == buyer
  }

  if @deal_for(car) is some(id) { prove other.has_deal(id) }
  if @buyer_deals.get(buyer) is some(id) { prove other.has_deal(id) }
}
