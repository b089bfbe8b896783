// How the two sides of a deal agree on another price or inspection deadline.

part of offers

// What one side of a deal proposes in place of its price and its inspection's deadline.
pub data Amendment {
  price: Aed,
  // When the inspection is to end. If this isn't given there's no inspection, so the deal is firm.
  inspection_until: Moment?,
  // It can be accepted before this moment, but not at it.
  expires: Moment,
}

// An amendment that waits for the other side's answer.
pub data PendingAmendment { by: UserId, amendment: Amendment }

// Somebody's proposal or acceptance of an amendment, to a deal as they last saw it.
pub data AmendmentReply {
  offer: OfferId,
  by: UserId,
  // The revision that they were shown.
  revision: Int,
  amendment: Amendment,
}

// Only a deal is amended, and what's pending is something that one of its sides could propose.
pub fn Offer.has_sound_amendments(self) -> Bool {
  if not @is_deal() { return @pending is none and not @is_amended }
  pending = @pending else return true
  until = pending.amendment.inspection_until else return @involves(pending.by)
  @involves(pending.by) and @stage != :firm and pending.amendment.expires <= until
}

// Returns the moment at which the pending amendment lapses. That's none if the deal would fail by
// then, which voids it.
pub fn Offer.amendment_deadline(self) -> Moment? {
  expires = (try @pending).amendment.expires
  if @is_overdue(expires) { none } else { expires }
}

// Returns an offer that isn't overdue as it will be once the deadlines up to `now` have been met.
//
// A change is planned before those deadlines are met, and carried out after. If the deal's
// amendment has expired, that will have used up a revision in between. So a step that can succeed
// on such a deal checks the offer as people last saw it, and then builds on this. The other steps
// needn't, since accepting or dropping an expired amendment is refused, as is bargaining on a deal.
pub fn Offer.as_of(self, now: Moment) -> Offer {
  if @amendment_deadline() is some(due) and due <= now {
    @moved(@stage, :amendment_expired).offer
  } else {
    self
  }
}

// The inspection can't end before the expiry, so an acceptance never leaves the deal overdue.
pub fn Offer.propose_amendment(self, reply: AmendmentReply, now: Moment) -> Change fails Refusal {
  @check_current_deal(reply.by, reply.revision)
  amendment = reply.amendment
  if amendment.inspection_until is not none and @stage == :firm { fail :no_inspection_due }
  check_expiry(amendment.expires, now)
  if amendment.inspection_until is some(until) and until < amendment.expires {
    fail :deadline_too_soon
  }

  var change = @as_of(now).moved(@stage, :amendment_proposed)
  change.offer.pending = Box.of(PendingAmendment { by: reply.by, amendment })
  change
}

pub fn Offer.accept_amendment(self, reply: AmendmentReply, now: Moment) -> Change fails Refusal {
  @check_current_deal(reply.by, reply.revision)
  PendingAmendment { by, amendment } = @live_amendment(now)
  if reply.by == by { fail :own_proposal }
  if reply.amendment != amendment { fail :terms_differ }
  var deal = Offer { ..self, is_amended: true }
  deal.terms.price = amendment.price
  if amendment.inspection_until is some(until) { return deal.moved(:inspecting(until), :amended) }
  deal.terms.inspection = none
  deal.moved(:firm, :amended)
}

pub fn Offer.drop_amendment(self, by: UserId, revision: Int, now: Moment) -> Change fails Refusal {
  @check_current_deal(by, revision)
  _ = @live_amendment(now)
  @moved(@stage, :amendment_dropped)
}

// This refuses an amendment that has expired, so a step that gets past it has no need of `as_of`.
fn Offer.live_amendment(self, now: Moment) -> read PendingAmendment fails Refusal {
  pending = @pending else fail :no_amendment
  if pending.amendment.expires <= now { fail :no_amendment }
  pending.value
}

fn Offer.check_current_deal(self, by: UserId, revision: Int) fails Refusal {
  @check_current(by, revision)
  if not @is_deal() { fail :not_a_deal }
}
