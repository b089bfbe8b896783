// Sam has said that he'd take AED 90,000 for his Patrol, with up to 72 hours for an inspection.

import ../broker { Broker, Outcome, read_record, write_record }
import ../core/events { Event }
import ../core/offers { InstantPrice, OfferId, Terms }
import ./helpers { bid, heard, heard_by_name, offer_of }
import ./samples {
  agreeing, ali, at_least, bea, camry, cy, dana, january, patrol, proposing, sam, today,
  until_tomorrow,
}

const silence = Outcome { notices: [], new_offer: none, next_deadline: none }

fn priced() -> Broker {
  var broker = Broker.new(12h)
  expect broker.report(today(9), :list_car(patrol, sam)) == silence
  expect broker.report(today(9), :set_instant_price(patrol, sam, at_least(90_000))) == silence
  broker
}

test "only the seller of a listed car can set or clear its instant price" {
  var broker = priced()
  event = each(
    Event.set_instant_price(patrol, dana, at_least(each(1, 90_000))),
    :clear_instant_price(patrol, dana),
    :set_instant_price(camry, sam, at_least(40_000)),
    :clear_instant_price(camry, sam),
  )

  expect broker.report(today(10), event) fails :no_such_car
  expect broker.save() == priced().save()
}

test "clearing succeeds even if there's nothing to clear" {
  var broker = priced()
  for _ in 0..2 {
    expect broker.report(today(10), :clear_instant_price(patrol, sam)) == silence
  }
}

const beas_offer = Event.make_offer(patrol, bea, until_tomorrow(88_000))
const alis_offer = Event.make_offer(patrol, ali, until_tomorrow(92_000, 72h))

// Ali's deal holds Bea's offer.
fn struck() -> (Broker, Outcome) {
  var broker = priced()
  expect heard(broker.report(today(10), beas_offer)) == [(1, :offered, 1)]
  outcome = broker.report(today(11), alis_offer)
  (broker, outcome)
}

test "an offer that meets the instant price is accepted at once, on its own terms" {
  (broker, outcome) = struck()
  expect heard(outcome) == [(2, :offered, 1), (2, :accepted, 2), (1, :lined_up, 2)]
  expect outcome.new_offer == OfferId(2) and outcome.next_deadline == january(10, 11)
  expect offer_of(broker, ali, patrol).terms == until_tomorrow(92_000, 72h)
  expect offer_of(broker, ali, patrol).stage == :inspecting(january(10, 11))
}

test "exactly the instant price is enough" {
  var broker = priced()
  expect heard(broker.report(today(10), :make_offer(patrol, ali, until_tomorrow(90_000))))
    == [(1, :offered, 1), (1, :accepted, 2)]
  expect offer_of(broker, ali, patrol).stage == :firm
}

test "a fils less or a microsecond more awaits the seller, who can still accept it" {
  var broker = priced()
  terms = each(until_tomorrow(89_999.99), until_tomorrow(95_000, 72h + 1us))
  expect heard(broker.report(today(10), :make_offer(patrol, ali, terms))) == [(1, :offered, 1)]
  expect heard(broker.report(today(11), :accept(agreeing(sam, offer_of(broker, ali, patrol)))))
    == [(1, :accepted, 2)]
}

test "an instant price with no window allows no inspection" {
  var broker = priced()
  as_seen = InstantPrice { price: 90_000, longest_inspection: none }
  expect broker.report(today(9), :set_instant_price(patrol, sam, as_seen)) == silence
  expect heard(broker.report(today(10), :make_offer(patrol, ali, until_tomorrow(95_000, 1h))))
    == [(1, :offered, 1)]
  expect offer_of(broker, ali, patrol).stage == :awaiting_seller
  expect heard(broker.report(today(10), :make_offer(patrol, bea, until_tomorrow(90_000))))[1]
    == (2, :accepted, 2)
}

test "the buyer's counteroffer can meet it, but not the seller's" {
  var broker = priced()
  _ = bid(edit broker, today(10), bea, patrol, until_tomorrow(88_000))
  sams = proposing(sam, offer_of(broker, bea, patrol), until_tomorrow(93_000))
  expect heard(broker.report(today(11), :counter(sams))) == [(1, :countered, 2)]
  expect heard(broker.report(today(11), :set_instant_price(patrol, sam, at_least(90_000)))) == []

  beas = proposing(bea, offer_of(broker, bea, patrol), until_tomorrow(90_000))
  expect heard(broker.report(today(12), :counter(beas))) == [(1, :countered, 3), (1, :accepted, 4)]
  expect offer_of(broker, bea, patrol).stage == :firm
    and offer_of(broker, bea, patrol).terms == until_tomorrow(90_000)
  expect heard(broker.report(today(13), :complete_sale(OfferId(1), none))) == [(1, :sold, 5)]
}

const lowering = Event.set_instant_price(patrol, sam, at_least(87_000))

fn with_three_low_offers() -> Broker {
  var broker = priced()
  _ = bid(edit broker, today(10), bea, patrol, until_tomorrow(88_000))
  for buyer in [ali, cy] {
    _ = bid(edit broker, today(10), buyer, patrol, until_tomorrow(89_000))
  }

  broker
}

test "a lower instant price takes the highest offer, and in a tie the oldest" {
  var broker = with_three_low_offers()
  expect heard(broker.report(today(11), lowering))
    == [(2, :accepted, 2), (1, :lined_up, 2), (3, :lined_up, 2)]
  expect offer_of(broker, ali, patrol).stage == :firm
    and offer_of(broker, ali, patrol).terms.price == 89_000
}

test "overdue offers close first" {
  var broker = with_three_low_offers()
  expect heard(broker.report(january(8, 9), lowering))
    == [(1, :expired, 2), (2, :expired, 2), (3, :expired, 2)]
  expect broker.offers_for(patrol, sam) == []
}

test "a higher offer whose inspection is too long doesn't stand in the way" {
  var broker = priced()
  _ = bid(edit broker, today(10), ali, patrol, until_tomorrow(99_000, 73h))
  _ = bid(edit broker, today(10), bea, patrol, until_tomorrow(88_000, 2h))
  expect heard(broker.report(today(11), lowering)) == [(2, :accepted, 2), (1, :lined_up, 2)]
  expect offer_of(broker, bea, patrol).stage == :inspecting(today(13))
}

test "it outlasts a failed deal, and a renewal can meet it" {
  var broker = struck().0
  expect heard(broker.report(today(15), :fail_inspection(OfferId(2))))
    == [(2, :inspection_failed, 3), (1, :revived, 3)]
  expect offer_of(broker, bea, patrol).stage == :revived(january(8, 3))

  renewal = proposing(bea, offer_of(broker, bea, patrol), until_tomorrow(90_000))
  outcome = broker.report(today(16), :renew(renewal))
  expect heard(outcome) == [(1, :renewed, 4), (1, :accepted, 5)]
  expect offer_of(broker, bea, patrol).stage == :firm and outcome.next_deadline is none
}

test "a backup that's high enough isn't accepted until its buyer renews it" {
  var broker = struck().0
  expect heard(broker.report(today(12), lowering)) == []
  expect heard(broker.report(today(15), :back_out(OfferId(2), sam)))
    == [(2, :seller_backed_out, 3), (1, :revived, 3)]
  expect heard(broker.report(today(15), lowering)) == []
  expect heard(broker.report(today(16), :renew(agreeing(bea, offer_of(broker, bea, patrol)))))
    == [(1, :renewed, 4), (1, :accepted, 5)]
}

test "a buyer who has a deal isn't given a second one" {
  var broker = struck().0
  _ = broker.report(today(12), :list_car(camry, dana))
  pricing = Event.set_instant_price(camry, dana, at_least(40_000))
  _ = broker.report(today(12), pricing)
  expect heard(broker.report(today(12), :make_offer(camry, ali, until_tomorrow(50_000))))
    == [(3, :offered, 1)]
  expect heard(broker.report(today(12), pricing)) == []
  expect broker.offers_for(camry, ali)[0].stage == :suspended
}

test "a newcomer takes a car whose inspection is overdue, and the backups wait again" {
  var broker = struck().0
  late = Terms { ..until_tomorrow(90_000), expires: january(11, 9) }
  expect heard(broker.report(january(10, 11), :make_offer(patrol, cy, late))) == [
    (2, :inspection_overdue, 3),
    (1, :revived, 3),
    (3, :offered, 1),
    (3, :accepted, 2),
    (1, :lined_up, 4),
  ]
}

test "it ends when it's cleared, or the car is delisted or sold" {
  var broker = priced()
  (clear, relist) = (Event.clear_instant_price(patrol, sam), Event.list_car(patrol, sam))
  events: List<Event> = each(
    [clear, clear],
    [:delist_car(patrol, sam), relist],
    [:make_offer(patrol, bea, until_tomorrow(90_000)), :complete_sale(OfferId(1), none), relist],
  )

  for event in events { _ = broker.report(today(9), event) }
  outcome = broker.report(today(10), :make_offer(patrol, ali, until_tomorrow(95_000)))
  expect heard_by_name(outcome) == [(ali, patrol, :offered)]
  expect offer_of(broker, ali, patrol).stage == :awaiting_seller
}

test "a restart keeps it, from a snapshot or from its record" {
  log: List<(Moment, Event)> = [
    (today(9), :list_car(patrol, sam)),
    (today(9), :set_instant_price(patrol, sam, at_least(90_000))),
    (today(10), beas_offer),
  ]

  saved_after = each(0..=log.size)
  var broker = Broker.new(12h)
  for (now, event) in log[..saved_after] { _ = broker.report(now, event) }
  broker = Broker.restore(broker.save())
  for entry in log[saved_after..] {
    (now, event) = read_record(write_record(entry.0, entry.1))
    _ = broker.report(now, event)
  }

  expect broker.report(today(11), alis_offer) == struck().1
}
