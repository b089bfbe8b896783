// Ali has a deal for Sam's Patrol, and they amend it.

import ../broker { Broker, read_notice, read_record, write_notice, write_record }
import ../core/events { Event }
import ../core/offers { Amendment, AmendmentReply, News, Offer, OfferId, Terms, UserId }
import ./helpers { heard }
import ./samples {
  agreeing, ali, as_is, bea, camry, cy, dana, firm_at, january, patrol, proposed_by, sam, today,
  until_tomorrow,
}

const deal_id = OfferId(1)
const inspection_end = january(10, 10)
const alis_cut = firm_at(86_000, today(18))
const sams_cut = firm_at(87_500, today(20))

// The deal is at revision 2. It holds Bea's offer for the Patrol, and Ali's for Dana's Camry.
fn struck() -> Broker {
  var broker = Broker.new(12h)
  events: List<Event> = [
    :list_car(patrol, sam),
    :list_car(camry, dana),
    :make_offer(patrol, ali, until_tomorrow(90_000, 72h)),
    :make_offer(patrol, bea, until_tomorrow(88_000)),
    :make_offer(camry, ali, until_tomorrow(40_000)),
  ]

  for event in events { _ = broker.report(today(9), event) }
  _ = broker.report(today(10), :accept(agreeing(sam, broker.deal())))
  broker
}

// Ali has proposed this at 12:00, so the deal is at revision 3.
fn proposed(amendment: Amendment) -> Broker {
  var broker = struck()
  _ = broker.report(today(12), propose(ali, 2, amendment))
  broker
}

fn propose(by: UserId, revision: Int, amendment: Amendment) -> Event {
  :propose_amendment(AmendmentReply { offer: deal_id, by, revision, amendment })
}

fn accept(by: UserId, revision: Int, amendment: Amendment) -> Event {
  :accept_amendment(AmendmentReply { offer: deal_id, by, revision, amendment })
}

fn Broker.deal(self) -> Offer { @shopping_list(ali)[0] }

fn Broker.held(self) -> List<Offer> { [@shopping_list(bea)[0], @shopping_list(ali)[1]] }

// Reports an event that has to give this news to Ali and Sam alone, and returns the next deadline.
fn Broker.step(edit self, now: Moment, event: Event, news: News) -> Moment? {
  revision = @deal().revision
  outcome = @report(now, event)
  deal = @deal()
  expect deal.revision == revision + 1 and @offers_for(patrol, sam)[0] == deal
  expect outcome.notices.map(notice => (notice.to, notice.news, notice.offer, notice.deadline))
    == [ali, sam].map(to => (to, news, deal, deal.deadline()))
  expect @held() == struck().held()
  outcome.next_deadline
}

test "a proposal leaves the deal as it was agreed" {
  var broker = struck()
  agreed = broker.deal()
  expect broker.step(today(12), propose(ali, 2, alis_cut), :amendment_proposed) == today(18)
  pending = proposed_by(ali, alis_cut)
  expect broker.deal() == Offer { ..agreed, revision: 3, pending }
  expect broker.deal().deadline() == inspection_end
}

test "a proposal is refused for the first reason that applies" {
  var broker = struck()
  bad = Amendment { ..firm_at(86_000, today(12)), inspection_until: today(11) }
  beas = AmendmentReply { offer: OfferId(2), by: bea, revision: 2, amendment: bad }
  expect broker.report(today(12), propose(bea, 1, bad)) fails :no_such_offer
  expect broker.report(
    today(12),
    :propose_amendment(AmendmentReply { ..beas, revision: 1 }),
  ) fails :out_of_date
  expect broker.report(today(12), :propose_amendment(beas)) fails :not_a_deal
  expect broker.report(today(12), propose(ali, 2, bad)) fails :expiry_passed
  expect broker.report(today(11), propose(ali, 2, bad)) fails :deadline_too_soon

  _ = broker.report(today(12), :pass_inspection(deal_id))
  expect broker.report(today(12), propose(ali, 3, bad)) fails :no_inspection_due
}

test "either side can drop an amendment, once" {
  var broker = proposed(alis_cut)
  by = each(sam, ali)
  expect broker.step(today(13), :drop_amendment(deal_id, by, 3), :amendment_dropped)
    == inspection_end
  expect broker.deal() == Offer { ..struck().deal(), revision: 4 }
  expect broker.report(today(13), :drop_amendment(deal_id, by, 4)) fails :no_amendment
}

test "a pass voids an amendment with no extra notice" {
  var broker = proposed(alis_cut)
  expect broker.step(today(13), :pass_inspection(deal_id), :inspection_passed) is none
  expect broker.deal() == Offer { ..struck().deal(), revision: 4, stage: :firm }
  expect heard(broker.report(today(13), :complete_sale(deal_id, none)))[0] == (1, :sold, 5)
}

test "so does the end of the deal" {
  var broker = proposed(alis_cut)
  (event, news) = each(
    (Event.fail_inspection(deal_id), News.inspection_failed),
    (:back_out(deal_id, sam), :seller_backed_out),
  )

  outcome = broker.report(today(13), event)
  expect heard(outcome) == [(1, news, 4), (2, :revived, 3), (3, :revived, 3)]
  expect outcome.notices[0].offer.pending is none and outcome.next_deadline == january(8, 1)
}

test "an amendment lapses at its expiry, and the deal goes on" {
  var broker = proposed(alis_cut)
  expect broker.report(today(18) - 1us, :tick).notices.is_empty()
  expect broker.report(today(18), accept(sam, 3, alis_cut)) fails :no_amendment
  expect broker.report(today(18), :drop_amendment(deal_id, sam, 3)) fails :no_amendment
  expect broker.step(today(18), :tick, :amendment_expired) == inspection_end
  expect broker.deal() == Offer { ..struck().deal(), revision: 4 }
}

test "a late tick tells of the expiry, and then of the overdue inspection" {
  var broker = proposed(alis_cut)
  expect heard(broker.report(inspection_end, :tick))
    == [(1, :amendment_expired, 4), (1, :inspection_overdue, 5), (2, :revived, 3), (3, :revived, 3)]
}

test "an inspection that's overdue first, or at the same moment, just fails the deal" {
  expires = inspection_end + each(0s, 1us)
  var broker = proposed(Amendment { price: 90_000, inspection_until: january(12, 10), expires })
  expect broker.next_deadline() == inspection_end

  outcome = broker.report(expires, :tick)
  expect heard(outcome) == [(1, :inspection_overdue, 4), (2, :revived, 3), (3, :revived, 3)]
  expect outcome.next_deadline == expires + 12h
}

test "an event that comes before the tick follows the expiry, with a revision of its own" {
  var broker = proposed(alis_cut)
  (event, news) = each(
    (propose(sam, 3, sams_cut), News.amendment_proposed),
    (:pass_inspection(deal_id), :inspection_passed),
    (:fail_inspection(deal_id), :inspection_failed),
    (:back_out(deal_id, ali), :buyer_backed_out),
  )

  expect heard(broker.report(today(18), event))[..2] == [(1, :amendment_expired, 4), (1, news, 5)]
}

test "an amendment's expiry takes its turn among other offers' deadlines" {
  var broker = proposed(alis_cut)
  for (buyer, expires) in [(bea, today(19)), (cy, today(17))] {
    _ = broker.report(today(12), :make_offer(camry, buyer, Terms { ..as_is(1), expires }))
  }

  expect heard(broker.report(inspection_end, :tick))[..4]
    == [(5, :expired, 2), (1, :amendment_expired, 4), (4, :expired, 2), (1, :inspection_overdue, 5)]
}

test "the price is bargained down, and nobody else is disturbed" {
  var broker = proposed(alis_cut)
  expect broker.step(today(13), propose(sam, 3, sams_cut), :amendment_proposed) == today(20)
  expect broker.deal().pending == proposed_by(sam, sams_cut)
  expect broker.step(today(14), accept(ali, 4, sams_cut), :amended) is none

  terms = until_tomorrow(87_500)
  expect broker.deal()
    == Offer { ..struck().deal(), revision: 5, terms, stage: :firm, is_amended: true }
  expect broker.held().map(offer => (offer.stage, offer.revision))
    == [(:backup, 2), (:suspended, 2)]
  expect broker.report(
    today(15),
    propose(ali, 5, Amendment { ..sams_cut, inspection_until: inspection_end }),
  ) fails :no_inspection_due
}

test "only the other side accepts, and only exactly what's pending" {
  var broker = proposed(alis_cut)
  _ = broker.report(today(13), propose(sam, 3, sams_cut))
  (now, saved) = (today(13) + 30m, broker.save())
  other = each(
    Amendment { ..sams_cut, price: 87_499.99 },
    Amendment { ..sams_cut, inspection_until: inspection_end },
    Amendment { ..sams_cut, expires: today(20) + 1us },
  )

  beas = AmendmentReply { offer: OfferId(2), by: bea, revision: 2, amendment: sams_cut }
  expect broker.report(now, accept(sam, 3, alis_cut)) fails :out_of_date
  expect broker.report(now, accept(sam, 4, each(sams_cut, other))) fails :own_proposal
  expect broker.report(now, accept(ali, 4, other)) fails :terms_differ
  expect broker.report(now, accept(bea, 4, each(sams_cut, other))) fails :no_such_offer
  expect broker.report(now, :counter(agreeing(ali, broker.deal()))) fails :is_a_deal
  expect broker.report(now, :accept(agreeing(ali, broker.deal()))) fails :is_a_deal
  expect broker.report(now, :propose_amendment(beas)) fails :not_a_deal
  expect broker.save() == saved
}

test "both sides can wait for a late garage" {
  until = january(12, 10)
  extension = Amendment { price: 90_000, inspection_until: until, expires: inspection_end }
  var broker = struck()
  expect broker.report(
    today(12),
    propose(ali, 2, Amendment { ..extension, expires: until + 1us }),
  ) fails :deadline_too_soon

  _ = broker.report(today(12), propose(ali, 2, extension))
  expect broker.step(today(13), accept(sam, 3, extension), :amended) == until
  expect broker.deal()
    == Offer { ..struck().deal(), revision: 4, stage: :inspecting(until), is_amended: true }
  expect broker.step(january(11, 10), :pass_inspection(deal_id), :inspection_passed) is none
  expect broker.deal().stage == :firm
}

test "an inspection can be cut short, but an acceptance never leaves it overdue" {
  sooner = Amendment { ..alis_cut, inspection_until: today(18) }
  var broker = proposed(sooner)
  expect broker.step(today(18) - 1us, accept(sam, 3, sooner), :amended) == today(18)
  expect heard(broker.report(today(18), :tick))[0] == (1, :inspection_overdue, 5)
}

test "an extension can't be accepted once the inspection is overdue" {
  extension = Amendment {
    price: 90_000,
    inspection_until: january(12, 10),
    expires: january(11, 0),
  }

  var broker = proposed(extension)
  expect broker.report(inspection_end, accept(sam, 3, extension)) fails :no_such_offer
}

// At 14:00 the deal became firm at 87,500 and revision 5.
fn bargained_down() -> Broker {
  var broker = proposed(alis_cut)
  _ = broker.report(today(13), propose(sam, 3, sams_cut))
  _ = broker.report(today(14), accept(ali, 4, sams_cut))
  broker
}

test "an amended deal is completed only at its agreed price" {
  var broker = bargained_down()
  expect broker.report(today(15), :complete_sale(deal_id, none)) fails :price_needed
  expect broker.report(today(15), :complete_sale(deal_id, 90_000)) fails :terms_differ
  _ = broker.step(today(15), propose(sam, 5, firm_at(89_000, today(20))), :amendment_proposed)
  expect broker.report(today(15), :complete_sale(deal_id, 89_000)) fails :terms_differ

  outcome = broker.report(today(15), :complete_sale(deal_id, 87_500))
  expect heard(outcome) == [(1, :sold, 7), (2, :sold_elsewhere, 3), (3, :bought_elsewhere, 3)]
  sold = outcome.notices[0].offer
  expect sold.terms.price == 87_500 and sold.pending is none and outcome.next_deadline is none
}

test "a sale that comes before the tick follows the expiry too" {
  var broker = bargained_down()
  _ = broker.report(today(15), propose(sam, 5, firm_at(89_000, today(20))))
  expect heard(broker.report(today(20), :complete_sale(deal_id, 87_500)))[..2]
    == [(1, :amendment_expired, 7), (1, :sold, 8)]
}

test "a price is checked last, even if the deal was never amended" {
  var broker = struck()
  expect broker.report(today(13), :complete_sale(OfferId(2), 1)) fails :not_a_deal
  expect broker.report(today(13), :complete_sale(deal_id, 1)) fails :inspection_due
  _ = broker.report(today(13), :pass_inspection(deal_id))
  expect broker.report(today(13), :complete_sale(deal_id, 89_999.99)) fails :terms_differ
  expect heard(broker.report(today(13), :complete_sale(deal_id, 90_000)))[0] == (1, :sold, 4)
}

test "an amendment that kept the price still makes the sale give it" {
  same = firm_at(90_000, today(18))
  var broker = proposed(same)
  _ = broker.report(today(13), accept(sam, 3, same))
  expect broker.report(today(13), :complete_sale(deal_id, none)) fails :price_needed
}

test "a restart keeps what's pending, and that the deal was amended" {
  var broker = proposed(alis_cut)
  var restarted = Broker.restore(broker.save())
  expect restarted.next_deadline() == today(18)
  for step in [(today(13), propose(sam, 3, sams_cut)), (today(14), accept(ali, 4, sams_cut))] {
    (now, event) = read_record(write_record(step.0, step.1))
    expect (now, event) == step
    outcome = restarted.report(now, event)
    expect outcome == broker.report(step.0, step.1)
    for notice in outcome.notices { expect read_notice(write_notice(notice)) == notice }
  }

  restarted = Broker.restore(restarted.save())
  expect restarted.report(today(15), :complete_sale(deal_id, none)) fails :price_needed
}
