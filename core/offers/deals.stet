// How a deal becomes firm, or ends. It may have an amendment that has just expired, so each change
// starts from `as_of(now)`, which amendments.stet explains.

part of offers

pub fn Offer.pass_inspection(self, now: Moment) -> Change fails Refusal {
  if @stage is not :inspecting(_) { fail :no_inspection_due }
  @as_of(now).moved(:firm, :inspection_passed)
}

pub fn Offer.fail_inspection(self, now: Moment) -> Change fails Refusal {
  if @stage is not :inspecting(_) { fail :no_inspection_due }
  @as_of(now).moved(:closed, :inspection_failed)
}

pub fn Offer.back_out(self, by: UserId, now: Moment) -> Change fails Refusal {
  @check_party(by)
  if not @is_deal() { fail :not_a_deal }
  @as_of(now).moved(:closed, if by == @buyer { :buyer_backed_out } else { :seller_backed_out })
}

// A payment can cross an amendment, so once there's been one, the price is never assumed.
pub fn Offer.check_sale(self, paid: Aed?) fails Refusal {
  if not @is_deal() { fail :not_a_deal }
  if @stage != :firm { fail :inspection_due }
  if paid is some(price) and price != @terms.price { fail :terms_differ }
  if paid is none and @is_amended { fail :price_needed }
}
