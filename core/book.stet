// Keeps the live offers, and finds them without looking through the rest.

import ./index { Index }
import ./offers { CarId, Obstacle, Offer, OfferId, UserId }
import ./timers { Timers }

pub type Book {
  offers: Map<OfferId, Offer> = Map(),
  by_car: Index<CarId, UserId> = Index.new(),
  by_buyer: Index<UserId, CarId> = Index.new(),
  car_deals: Map<CarId, OfferId> = Map(),
  buyer_deals: Map<UserId, OfferId> = Map(),
  timers: Timers = Timers.new(),
}

pub fn Book.new() -> Book { Book {} }

pub fn Book.get(self, id: OfferId) -> read Offer? { @offers.get(id) }

pub fn Book.all(self) -> List<Offer> { @offers.values() }

// Looks up an id that the book itself gave out.
pub fn Book.at(self, id: OfferId) -> read Offer {
  @offers.get(id) else panic("the book only lists live offers")
}

pub fn Book.between(self, car: CarId, buyer: UserId) -> OfferId? { @by_car.get(car, buyer) }

pub fn Book.deal_for(self, car: CarId) -> OfferId? { try @car_deals.get(car) }

// A buyer who has a deal is no use as a backup, so that comes first.
pub fn Book.obstacle(self, car: CarId, buyer: UserId) -> Obstacle {
  if @buyer_deals.has(buyer) { return :buyer_in_deal }
  if @car_deals.has(car) { :car_in_deal } else { :nothing }
}

// The oldest offer comes first, here and in `of_buyer`.
pub fn Book.for_car(self, car: CarId) -> List<OfferId> { @by_car.all_in(car).sorted() }

pub fn Book.of_buyer(self, buyer: UserId) -> List<OfferId> { @by_buyer.all_in(buyer).sorted() }

pub fn Book.next_deadline(self) -> Moment? { @timers.earliest() }

pub fn Book.overdue(self, now: Moment) -> List<OfferId> { @timers.due_by(now) }

// Stores a new offer or replaces an earlier revision. An offer that's closed is forgotten.
pub fn Book.put(edit self, offer: Offer) {
  @remove(offer.id)
  if offer.stage != :closed { @insert(offer) }
}

fn Book.insert(edit self, offer: Offer) {
  @offers[offer.id] = offer
  @by_car.put(offer.car, offer.buyer, offer.id)
  @by_buyer.put(offer.buyer, offer.car, offer.id)
  if offer.deadline() is some(due) { @timers.add(due, offer.id) }
  if offer.is_deal() {
    @car_deals[offer.car] = offer.id
    @buyer_deals[offer.buyer] = offer.id
  }
}

fn Book.remove(edit self, id: OfferId) {
  offer = @offers.swap_remove(id) else return
  @by_car.remove(offer.car, offer.buyer)
  @by_buyer.remove(offer.buyer, offer.car)
  if offer.deadline() is some(due) { @timers.remove(due, id) }
  if offer.is_deal() {
    @car_deals.swap_remove(offer.car)
    @buyer_deals.swap_remove(offer.buyer)
  }
}
