// People, cars, times and terms for the tests.

import ../core/offers {
  Aed, Amendment, CarId, InstantPrice, Offer, OfferId, PendingAmendment, Reply, Terms, UserId,
  Window,
}

pub const ali = UserId("ali")
pub const bea = UserId("bea")
pub const cy = UserId("cy")
pub const dana = UserId("dana")
pub const eve = UserId("eve")
pub const sam = UserId("sam")
pub const patrol = CarId("patrol")
pub const camry = CarId("camry")

pub fn hour(count: Int) -> Moment { Moment.epoch() + count * 1h }

// A whole hour in January 2027, in UTC.
pub fn january(day: Int, hours: Int) -> Moment {
  Moment.from_seconds(1_798_761_600) + (day - 1) * 24h + hours * 1h
}

pub fn today(hours: Int) -> Moment { january(7, hours) }

// These expire at 09:00 on the day after `today`.
pub fn until_tomorrow(price: Aed, inspection: Window? = none) -> Terms {
  Terms { price, inspection, expires: january(8, 9) }
}

// These expire at hour 48, and have no inspection.
pub fn as_is(price: Aed) -> Terms { Terms { price, inspection: none, expires: hour(48) } }

// These allow 72 hours for an inspection.
pub fn inspected(price: Aed) -> Terms { Terms { ..as_is(price), inspection: 72h } }

// This allows 72 hours for an inspection.
pub fn at_least(price: Aed) -> InstantPrice { InstantPrice { price, longest_inspection: 72h } }

// An amendment that has no inspection.
pub fn firm_at(price: Aed, expires: Moment) -> Amendment {
  Amendment { price, inspection_until: none, expires }
}

pub fn proposed_by(by: UserId, amendment: Amendment) -> Box<PendingAmendment> {
  Box.of(PendingAmendment { by, amendment })
}

// A new offer for one of Sam's cars.
pub fn new_offer(number: Int, buyer: UserId, car: CarId) -> Offer {
  Offer {
    id: OfferId(number),
    car,
    buyer,
    seller: sam,
    revision: 1,
    terms: as_is(90_000),
    stage: :awaiting_seller,
  }
}

pub fn proposing(by: UserId, offer: Offer, terms: Terms) -> Reply {
  Reply { offer: offer.id, by, revision: offer.revision, terms }
}

pub fn agreeing(by: UserId, offer: Offer) -> Reply { proposing(by, offer, offer.terms) }
