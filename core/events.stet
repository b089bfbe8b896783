// What the backend reports.

import ./offers { Aed, AmendmentReply, CarId, InstantPrice, OfferId, Reply, Terms, UserId }

// Something that happened on the site. The backend vouches that each person is who it says.
pub type Event =
  // A seller puts a car up for offers. The backend vouches that it's theirs.
  | list_car(car: CarId, seller: UserId)
  // A seller takes a car off the market, which closes its offers.
  | delist_car(car: CarId, seller: UserId)
  // A seller says what they'd take for a car, in place of anything that they said before.
  | set_instant_price(car: CarId, seller: UserId, instant_price: InstantPrice)
  // A seller goes back to answering each offer for a car.
  | clear_instant_price(car: CarId, seller: UserId)
  // A buyer starts to bargain for a car.
  | make_offer(car: CarId, buyer: UserId, terms: Terms)
  // Either side proposes new terms.
  | counter(reply: Reply)
  // One side accepts the other's current terms, which the reply has to repeat exactly.
  | accept(reply: Reply)
  // A buyer gives fresh consent to a revived offer, on the same terms or on others.
  | renew(reply: Reply)
  // Either side closes an offer that isn't a deal.
  | withdraw(offer: OfferId, by: UserId)
  // Either side breaks off a deal. Report a payment that never came as the buyer's doing.
  | back_out(offer: OfferId, by: UserId)
  // Either side of a deal proposes an amendment, in place of any that's pending.
  | propose_amendment(reply: AmendmentReply)
  // The other side accepts the pending amendment, which the reply has to repeat exactly.
  | accept_amendment(reply: AmendmentReply)
  // Either side drops the pending amendment, and quotes the revision that they were shown.
  | drop_amendment(offer: OfferId, by: UserId, revision: Int)
  // The car in a deal passed its inspection.
  | pass_inspection(offer: OfferId)
  // The car in a deal failed its inspection.
  | fail_inspection(offer: OfferId)
  // A firm deal has been paid for. That delists the car, and ends the buyer's shopping list.
  // The price that was paid has to be given if the deal has been amended.
  | complete_sale(offer: OfferId, paid: Aed?)
  // Nothing but time has passed. Report this when the next deadline comes.
  | tick
