// What a test of the whole broker starts from. samples.stet has its people, cars, times and terms.

import ../broker { Broker, Outcome }
import ../core/notices { Notice }
import ../core/offers { CarId, Change, News, Offer, Terms, UserId }
import ./samples { camry, hour, patrol, sam }

// Sam is selling a Patrol and a Camry. A revived offer has 12 hours to be renewed.
pub fn showroom() -> Broker {
  var broker = Broker.new(12h)
  for car in [patrol, camry] { _ = broker.report(hour(0), :list_car(car, sam)) }
  broker
}

// Makes an offer, and returns it as it then stands.
pub fn bid(edit broker: Broker, now: Moment, buyer: UserId, car: CarId, terms: Terms) -> Offer {
  _ = changes_in(broker.report(now, :make_offer(car, buyer, terms)))
  offer_of(broker, buyer, car)
}

pub fn offer_of(broker: Broker, buyer: UserId, car: CarId) -> Offer {
  broker.offers_for(car, buyer).first() else panic("the test expects a live offer")
}

// Each change's offer number, news and revision, in order.
pub fn heard(outcome: Outcome) -> List<(Int, News, Int)> {
  changes_in(outcome).map(change => (Int(change.offer.id), change.news, Int(change.offer.revision)))
}

// Each change's buyer, car and news, for a story that's easier to follow by name than by number.
pub fn heard_by_name(outcome: Outcome) -> List<(UserId, CarId, News)> {
  changes_in(outcome).map(change => (change.offer.buyer, change.offer.car, change.news))
}

// Each change has to be told to its offer's buyer, and then in the same words to its seller.
fn changes_in(outcome: Outcome) -> List<Change> {
  outcome.notices.chunks(2).map(pair => {
    Notice { news, offer, .. } = pair[0]
    expect pair == [offer.buyer, offer.seller].map(to => Notice { ..pair[0], to })
    Change { offer, news }
  })
}
