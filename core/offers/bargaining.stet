// What the two sides may do with an offer until it becomes a deal.

part of offers

// Either side may counter, even if the last word was theirs. It's then the other's turn.
pub fn Offer.counter(self, reply: Reply, now: Moment) -> Change fails Refusal {
  @check_current(reply.by, reply.revision)
  @check_open()
  check_expiry(reply.terms.expires, now)
  turn: Stage = if reply.by == @buyer { :awaiting_seller } else { :awaiting_buyer }
  Offer { ..self, terms: reply.terms }.moved(turn, :countered)
}

// The terms are compared as well as the revision, since a broker that's restored from an old copy
// can give the same revision to other terms.
pub fn Offer.accept(self, reply: Reply, now: Moment) -> Change fails Refusal {
  @check_current(reply.by, reply.revision)
  @check_open()
  awaited = if @stage == :awaiting_seller { @seller } else { @buyer }
  if reply.by != awaited { fail :own_proposal }
  if reply.terms != @terms { fail :terms_differ }
  @accepted(now)
}

pub fn Offer.accepted(self, now: Moment) -> Change {
  @moved(
    if @terms.inspection is some(window) { :inspecting(now + window) } else { :firm },
    :accepted,
  )
}

// Whoever spoke last before the hold, the seller has to accept the renewed terms.
pub fn Offer.renew(self, reply: Reply, now: Moment) -> Change fails Refusal {
  @check_current(reply.by, reply.revision)
  if @stage is not :revived(_) or reply.by != @buyer { fail :not_renewable }
  check_expiry(reply.terms.expires, now)
  Offer { ..self, terms: reply.terms }.moved(:awaiting_seller, :renewed)
}

// This asks for no revision, since whoever wants out wants it whatever the terms are by now. But if
// an acceptance got in first, they have to hear of that before they break a deal.
pub fn Offer.withdrawal(self, by: UserId) -> News fails Refusal {
  @check_party(by)
  if @is_deal() { fail :is_a_deal }
  if by == @buyer { :withdrawn } else { :declined }
}

fn Offer.check_open(self) fails Refusal {
  match @stage {
    :awaiting_seller | :awaiting_buyer => {}
    :backup | :suspended => fail :on_hold
    :revived(_) => fail :needs_renewal
    :inspecting(_) | :firm => fail :is_a_deal
    :closed => fail :no_such_offer
  }
}
