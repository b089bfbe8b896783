// Rules about several calls of the broker. Each is a function that makes those calls and says
// whether the rule held, and it's only here to be proved.

part of broker

pub data Reported { now: Moment, event: Event }

// Rule 9. Once an offer has closed, its number finds nothing, whatever is reported later.
pub fn never_comes_back(edit broker: Broker, id: OfferId, later: [Reported]) -> Bool {
  claim result

  if broker.market.book.get(id) is none { return true }
  var has_closed = false
  for reported in later {
    invariant Int(id) <= broker.market.offers_made
    invariant has_closed == (broker.market.book.get(id) is none)

    _ = broker.report(reported.now, reported.event) catch _ { continue }
    is_live = broker.market.book.get(id) is not none
    if has_closed and is_live { return false }
    has_closed = not is_live
  }

  true
}

// Rule 15. Once an amendment has been accepted, the sale can only be completed by giving the price
// of the last one that was, whatever else is reported meanwhile.
pub fn sells_at_amended_price(
  edit broker: Broker,
  now: Moment,
  first: AmendmentReply,
  later: [Reported],
) -> Bool {
  claim result

  _ = broker.report(now, :accept_amendment(first)) catch _ { return true }
  var agreed = first.amendment.price
  for reported in later {
    invariant Int(first.offer) <= broker.market.offers_made
    invariant if broker.market.book.get(first.offer) is some(deal) {
      deal.is_deal() and deal.is_amended and deal.terms.price == agreed
    }

    _ = broker.report(reported.now, reported.event) catch _ { continue }
    match reported.event {
      :accept_amendment(reply) if reply.offer == first.offer => agreed = reply.amendment.price
      :complete_sale(id, paid) if id == first.offer and paid != agreed => return false
      else => {}
    }
  }

  true
}

// Rule 3, from the seller's side. For as long as a car stays listed, an offer that nobody accepts
// by hand becomes its deal only on terms that its seller last said they'd take, and hasn't taken
// back.
pub fn sells_only_as_told(
  edit broker: Broker,
  now: Moment,
  car: CarId,
  seller: UserId,
  id: OfferId,
  later: [Reported],
) -> Bool {
  claim result

  _ = broker.report(now, :list_car(car, seller)) catch _ { return true }
  var told: InstantPrice? = none
  for reported in later {
    invariant broker.market.sellers.get(car) == seller
    invariant broker.market.instant_prices.get(car) == told

    was_deal = broker.market.book.get(id) is some(was) and was.is_deal()
    _ = broker.report(reported.now, reported.event) catch _ { continue }
    if not broker.market.sellers.has(car) { return true }
    match reported.event {
      :set_instant_price(named, by, instant) if (named, by) == (car, seller) => told = instant
      :clear_instant_price(named, by) if (named, by) == (car, seller) => told = none
      :accept(reply) if reply.offer == id => continue
      else => {}
    }

    deal = broker.market.book.get(id) else continue
    if was_deal or not deal.is_deal() or deal.car != car { continue }
    least = told else return false
    if deal.terms.price < least.price { return false }
    if (deal.terms.inspection else 0s) > (least.longest_inspection else 0s) { return false }
  }

  true
}

// Rule 5. Whether an event is refused, and why, never depends on a price that's somebody
// else's. The two brokers may have any instant prices, so it never depends on those either.
pub fn refusals_hide_prices(edit one: Broker, edit other: Broker, now: Moment, event: Event) -> Bool
    fails nothing {
  proved require identical(one.market.sellers, other.market.sellers)
  proved require rules.differ_only_in_secrets(one.market.book, other.market.book, event)
  claim result

  proof plans_hide_prices(one.market, other.market, now, event)
  refusal_of(edit one, now, event) == refusal_of(edit other, now, event)
}

fn refusal_of(edit broker: Broker, now: Moment, event: Event) -> Refusal? {
  claim if (old broker.market).plan(event, now) fails refusal {
    result == refusal
  } else {
    result is none
  }

  _ = broker.report(now, event) catch refusal { return refusal }
  none
}

proof fn plans_hide_prices(one: Market, other: Market, now: Moment, event: Event) {
  require identical(one.sellers, other.sellers)
  require rules.differ_only_in_secrets(one.book, other.book, event)
  claim if one.plan(event, now) fails refusal { other.plan(event, now) fails refusal }
  claim if other.plan(event, now) fails refusal { one.plan(event, now) fails refusal }

  if event is :delist_car(car, user) | :make_offer(car, user, _) {
    one.book.is_found_in(other.book, car, user)
    other.book.is_found_in(one.book, car, user)
  }

  cases event
}

// A restart loses nothing: a broker's own snapshot is restored, with all that the broker knew.
pub fn survives_restart(broker: Broker) -> ProofOnly<Bool> fails nothing {
  claim result

  restored = Broker.restore(broker.save()) catch _ { return proof_only(false) }
  proof_only(knows_the_same(broker.market, restored.market))
}

spec fn knows_the_same(one: Market, other: Market) -> Bool {
  one.renewal_window == other.renewal_window
    and one.offers_made == other.offers_made
    and one.sellers == other.sellers
    and one.instant_prices == other.instant_prices
    and every id: OfferId { one.book.get(id) == other.book.get(id) }
}

// Rule 10. So no two events, and no two times, ever have the same record.
pub fn record_reads_back(now: Moment, event: Event) -> Bool fails nothing {
  claim result

  back = read_record(write_record(now, event)) catch _ { return false }
  back == (now, event)
}

// Rule 10.
pub fn notice_reads_back(notice: Notice) -> Bool fails nothing {
  claim result

  back = read_notice(write_notice(notice)) catch _ { return false }
  back == notice
}
