// One offer, its deadline and its holds. The parts have what its buyer and seller may do with it.
// Nothing here knows of other offers.

part offers/bargaining, offers/deals, offers/amendments, offers/instant_prices

// The backend's own name for a car.
pub type CarId = distinct Text where not it.is_empty()

// The backend's own name for a person, who may both buy and sell.
pub type UserId = distinct Text where not it.is_empty()

// Offers are numbered in the order they were made, and a number is never used again.
pub type OfferId = distinct Int

// A price in dirhams, exact to the fils.
pub type Aed = Decimal(2) where it > 0

// The time that's allowed for something.
pub type Window = Duration where it > 0s

// What one side proposes to the other.
pub data Terms {
  price: Aed,
  // If this is given, the car has to pass an inspection within that long of the acceptance,
  // unless an amendment sets another time.
  inspection: Window?,
  // The terms can be accepted before this moment, but not at it.
  expires: Moment,
}

// Where an offer stands.
pub type Stage =
  // The buyer proposed the terms, and the seller may accept them.
  | awaiting_seller
  // The seller proposed the terms, and the buyer may accept them.
  | awaiting_buyer
  // On hold, because the car is in a deal with another buyer.
  | backup
  // On hold, because the buyer is in a deal for another car. The car may be in one too.
  | suspended
  // No longer on hold. It binds nobody, and the buyer may renew it before `until`.
  | revived(until: Moment)
  // A deal whose car has to pass its inspection before `until`.
  | inspecting(until: Moment)
  // A deal that only waits for the sale to be completed.
  | firm
  // It's over, and the broker has forgotten it. Only a notice shows this stage.
  | closed

// The bargaining between one buyer and the seller of one car.
pub data Offer {
  id: OfferId,
  car: CarId,
  buyer: UserId,
  seller: UserId,
  // This starts at 1, and goes up with every change.
  revision: Size,
  terms: Terms,
  stage: Stage,
  // Only a deal can have one. It binds nobody, and the deal stands as agreed meanwhile.
  // It's boxed because offers are copied a lot, and few have one.
  pending: Box<PendingAmendment>? = none,
  // Whether an amendment has ever been accepted. If so, a completed sale has to give its price.
  is_amended: Bool = false,
}

// Somebody's answer to an offer, as they last saw it.
pub data Reply {
  offer: OfferId,
  by: UserId,
  // The revision that they were shown.
  revision: Int,
  // The terms that they accept or propose.
  terms: Terms,
}

// What has just happened to an offer.
pub type News =
  // The buyer made it.
  | offered
  // One side proposed new terms.
  | countered
  // One side accepted the other's terms, so it's a deal.
  | accepted
  // Another buyer has a deal for the car, so it's a backup.
  | lined_up
  // The buyer has a deal for another car.
  | suspended
  // No deal stands in its way any more, so its buyer is asked to renew it.
  | revived
  // The buyer gave fresh consent, so the seller may accept it.
  | renewed
  // The car passed its inspection, so the deal is firm.
  | inspection_passed
  // The car failed its inspection, which closed the deal.
  | inspection_failed
  // The sale was completed, which closed the deal.
  | sold
  // The car was sold to another buyer, which closed it.
  | sold_elsewhere
  // The buyer bought another car, which closed it.
  | bought_elsewhere
  // The buyer withdrew, which closed it.
  | withdrawn
  // The seller withdrew, which closed it.
  | declined
  // The buyer broke off the deal, which closed it.
  | buyer_backed_out
  // The seller broke off the deal, which closed it.
  | seller_backed_out
  // Nobody accepted its terms in time, which closed it.
  | expired
  // Its buyer didn't renew it in time, which closed it.
  | not_renewed
  // No inspection result came in time, which closed the deal.
  | inspection_overdue
  // The seller took the car off the market, which closed it.
  | car_delisted
  // One side of the deal proposed an amendment.
  | amendment_proposed
  // The other side accepted the pending amendment, so the deal has its price and its inspection.
  | amended
  // One side dropped the pending amendment, and the deal goes on as it was.
  | amendment_dropped
  // Nobody accepted the pending amendment in time, and the deal goes on as it was.
  | amendment_expired

// An offer as it stands after some news.
pub data Change { offer: Offer, news: News }

// What stands in the way of a buyer and a car, and the stage that a new offer then starts at.
pub table Obstacle | first_stage: Stage {
  nothing          | :awaiting_seller
  car_in_deal      | :backup
  buyer_in_deal    | :suspended
}

// Why an event was refused.
pub table Refusal   | reason: Str {
  already_listed    | "the car is already listed"
  no_such_car       | "the car isn't listed, or it's somebody else's to delist or to price"
  own_car           | "a seller can't bid for their own car"
  already_bidding   | "the buyer already has a live offer for this car"
  no_such_offer     | "there's no such live offer, or it's somebody else's"
  out_of_date       | "the offer has changed since it was shown"
  terms_differ      | "those aren't the offer's current terms"
  own_proposal      | "only the other side can accept these terms"
  on_hold           | "the offer is on hold while another deal is live"
  needs_renewal     | "the offer's buyer has to renew it first"
  not_renewable     | "only a revived offer can be renewed, and only by its buyer"
  is_a_deal         | "the offer has been accepted"
  not_a_deal        | "the offer hasn't been accepted"
  no_inspection_due | "the offer isn't waiting for an inspection"
  inspection_due    | "the car hasn't passed its inspection yet"
  car_in_deal       | "the car has a live deal"
  expiry_passed     | "the terms have already expired"
  deadline_too_soon | "the inspection would end before the amendment expires"
  no_amendment      | "the deal has no pending amendment, or it has expired"
  price_needed      | "the deal has been amended, so the sale has to give the price that was paid"
}

pub Refusal is Shown {
  fn text(self) -> Text { @reason }
}

fn Offer.involves(self, user: UserId) -> Bool { user == @buyer or user == @seller }

pub fn Offer.is_deal(self) -> Bool { @stage is :inspecting(_) | :firm }

pub fn Offer.is_on_hold(self) -> Bool { @stage is :backup | :suspended }

// Returns the moment at which the offer closes unless something happens first. One that's on hold
// has none, whatever its terms say, and nor does a firm deal.
export fn Offer.deadline(self) -> Moment? {
  match @stage {
    :awaiting_seller | :awaiting_buyer => @terms.expires
    :revived(until) | :inspecting(until) => until
    :backup | :suspended | :firm | :closed => none
  }
}

pub fn Offer.is_overdue(self, now: Moment) -> Bool { @deadline() is some(due) and due <= now }

// Any change voids a pending amendment, which was proposed for the deal as it stood.
pub fn Offer.moved(self, stage: Stage, news: News) -> Change {
  revision = Size.of(@revision + 1) else panic("no offer changes 2^56 times")
  Change { offer: Offer { ..self, revision, stage, pending: none }, news }
}

// Ends the offer's amendment if that expires first, and otherwise closes the offer.
pub fn Offer.meet_first_deadline(self) -> Change {
  if @amendment_deadline() is not none { return @moved(@stage, :amendment_expired) }
  news: News = match @stage {
    :revived(_) => :not_renewed
    :inspecting(_) => :inspection_overdue
    else => :expired
  }

  @moved(:closed, news)
}

// Says whether the offer is where the deals around it require it to be.
pub fn Offer.is_aligned(self, obstacle: Obstacle) -> Bool {
  @is_deal()
    or if obstacle == :nothing { not @is_on_hold() } else { @stage == obstacle.first_stage }
}

// Puts an offer that isn't aligned on hold, or revives it.
pub fn Offer.realigned(self, obstacle: Obstacle, renew_by: Moment) -> Change {
  match obstacle {
    :buyer_in_deal => @moved(:suspended, :suspended)
    :car_in_deal => @moved(:backup, :lined_up)
    :nothing => @moved(:revived(renew_by), :revived)
  }
}

pub fn check_expiry(expires: Moment, now: Moment) fails Refusal {
  if expires <= now { fail :expiry_passed }
}

// This comes before any other check, so that a stranger learns nothing from a refusal.
fn Offer.check_party(self, user: UserId) fails Refusal {
  if not @involves(user) { fail :no_such_offer }
}

fn Offer.check_current(self, by: UserId, revision: Int) fails Refusal {
  @check_party(by)
  if revision != @revision { fail :out_of_date }
}
