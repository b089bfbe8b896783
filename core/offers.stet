// One offer, and what its buyer and seller may do with it. Nothing here knows of other offers.

// The backend's own name for a car.
pub type CarId = distinct Text where not it.is_empty()

// The backend's own name for a person, who may both buy and sell.
pub type UserId = distinct Text where not it.is_empty()

// Offers are numbered in the order they were made, and a number is never used again.
pub type OfferId = distinct Int

// A price in dirhams, exact to the fils.
pub type Aed = Decimal(2) where it > 0

// The time that's allowed for something.
pub type Window = Duration where it > 0s

// What one side proposes to the other.
pub data Terms {
  price: Aed,
  // If this is given, the car has to pass an inspection within that long of the acceptance.
  inspection: Window?,
  // The terms can be accepted before this moment, but not at it.
  expires: Moment,
}

// Where an offer stands.
pub type Stage =
  // The buyer proposed the terms, and the seller may accept them.
  | awaiting_seller
  // The seller proposed the terms, and the buyer may accept them.
  | awaiting_buyer
  // It's over, and the broker has forgotten it. Only a notice shows this stage.
  | closed

// The bargaining between one buyer and the seller of one car.
pub data Offer {
  id: OfferId,
  car: CarId,
  buyer: UserId,
  seller: UserId,
  // This starts at 1, and goes up with every change.
  revision: Int,
  terms: Terms,
  stage: Stage,
}

// Somebody's answer to an offer, as they last saw it.
pub data Reply {
  offer: OfferId,
  by: UserId,
  // The revision that they were shown.
  revision: Int,
  // The terms that they accept or propose.
  terms: Terms,
}

// What has just happened to an offer.
pub type News =
  // The buyer made it.
  | offered
  // One side proposed new terms.
  | countered
  // The buyer withdrew, which closed it.
  | withdrawn
  // The seller withdrew, which closed it.
  | declined
  // The seller took the car off the market, which closed it.
  | car_delisted

// An offer as it stands after some news.
pub data Change { offer: Offer, news: News }

// Why an event was refused.
pub table Refusal | reason: Str {
  already_listed  | "the car is already listed"
  no_such_car     | "the car isn't listed, or it's somebody else's to delist"
  own_car         | "a seller can't bid for their own car"
  already_bidding | "the buyer already has a live offer for this car"
  no_such_offer   | "there's no such live offer, or it's somebody else's"
  out_of_date     | "the offer has changed since it was shown"
  expiry_passed   | "the terms have already expired"
}

pub Refusal is Shown {
  fn text(self) -> Text { @reason }
}

pub fn Offer.involves(self, user: UserId) -> Bool { user == @buyer or user == @seller }

pub fn Offer.moved(self, stage: Stage, news: News) -> Change {
  Change { offer: Offer { ..self, revision: @revision + 1, stage }, news }
}

// Either side may counter, even if the last word was theirs. It's then the other's turn.
pub fn Offer.counter(self, reply: Reply, now: Moment) -> Change fails Refusal {
  @check_current(reply)
  check_expiry(reply.terms, now)
  turn: Stage = if reply.by == @buyer { :awaiting_seller } else { :awaiting_buyer }
  Offer { ..self, terms: reply.terms }.moved(turn, :countered)
}

// This asks for no revision, since whoever wants out wants it whatever the terms are by now.
pub fn Offer.withdraw(self, by: UserId) -> Change fails Refusal {
  @check_party(by)
  @moved(:closed, if by == @buyer { :withdrawn } else { :declined })
}

pub fn check_expiry(terms: Terms, now: Moment) fails Refusal {
  if terms.expires <= now { fail :expiry_passed }
}

// This comes before any other check, so that a stranger learns nothing from a refusal.
fn Offer.check_party(self, user: UserId) fails Refusal {
  if not @involves(user) { fail :no_such_offer }
}

fn Offer.check_current(self, reply: Reply) fails Refusal {
  @check_party(reply.by)
  if reply.revision != @revision { fail :out_of_date }
}
