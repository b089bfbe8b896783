// What the backend reports.

import ./offers { CarId, OfferId, Reply, Terms, UserId }

// Something that happened on the site. The backend vouches that each person is who it says.
pub type Event =
  // A seller puts a car up for offers.
  | list_car(car: CarId, seller: UserId)
  // A seller takes a car off the market, which closes its offers.
  | delist_car(car: CarId, seller: UserId)
  // A buyer starts to bargain for a car.
  | make_offer(car: CarId, buyer: UserId, terms: Terms)
  // Either side proposes new terms.
  | counter(reply: Reply)
  // Either side stops bargaining.
  | withdraw(offer: OfferId, by: UserId)
