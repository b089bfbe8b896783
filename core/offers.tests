import ../tests/samples { agreeing, ali, as_is, bea, hour, new_offer, patrol, proposing, sam }

const first = new_offer(1, ali, patrol)

test "a counteroffer replaces the terms and passes the turn" {
  second = first.counter(proposing(sam, first, as_is(99_000)), hour(0)).offer
  expect second == Offer { ..first, revision: 2, terms: as_is(99_000), stage: :awaiting_buyer }

  third = second.counter(proposing(ali, second, as_is(95_000)), hour(0)).offer
  expect third == Offer { ..first, revision: 3, terms: as_is(95_000) }
}

test "a buyer can change their own offer" {
  raised = first.counter(proposing(ali, first, as_is(91_000)), hour(0))
  expect raised.offer.stage == :awaiting_seller and raised.news == :countered
}

test "of two counteroffers that cross, the second is refused" {
  second = first.counter(proposing(sam, first, as_is(99_000)), hour(0)).offer
  expect second.counter(proposing(ali, first, as_is(91_000)), hour(0)) fails :out_of_date
}

test "a counteroffer has to expire in the future" {
  expect first.counter(agreeing(sam, first), hour(48)) fails :expiry_passed
}

test "either side can withdraw" {
  expect first.withdrawal(ali) == :withdrawn
  expect first.withdrawal(sam) == :declined
}

test "a stranger can't tell that the offer exists" {
  guess = Reply { ..agreeing(bea, first), revision: each(1, 2) }
  expect first.counter(guess, hour(0)) fails :no_such_offer
  expect first.withdrawal(bea) fails :no_such_offer
}

test "an acceptance binds only the exact current terms" {
  expect first.accept(agreeing(sam, first), hour(0)).offer
    == Offer { ..first, revision: 2, stage: :firm }
  expect first.accept(agreeing(ali, first), hour(0)) fails :own_proposal

  other = each(
    as_is(90_000.01),
    Terms { ..first.terms, inspection: 1h },
    Terms { ..first.terms, expires: hour(49) },
  )
  expect first.accept(proposing(sam, first, other), hour(0)) fails :terms_differ
}

test "terms that change and change back have to be seen again" {
  lowered = first.counter(proposing(ali, first, as_is(80_000)), hour(0)).offer
  restored = lowered.counter(proposing(ali, lowered, first.terms), hour(0)).offer
  expect restored.accept(agreeing(sam, first), hour(0)) fails :out_of_date
}

test "a withdrawal that comes too late doesn't break the deal" {
  deal = first.accept(agreeing(sam, first), hour(0)).offer
  expect deal.withdrawal(ali) fails :is_a_deal
  expect deal.counter(agreeing(ali, deal), hour(0)) fails :is_a_deal
  expect deal.back_out(sam, hour(0)).news == :seller_backed_out
  expect first.back_out(ali, hour(0)) fails :not_a_deal
}
