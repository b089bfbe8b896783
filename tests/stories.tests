// Stories in which several rules meet. Each begins in the showroom at 09:00.

import ../broker { Broker }
import ../core/events { Event }
import ../core/offers { InstantPrice, OfferId }
import ./helpers { bid, heard, offer_of, showroom }
import ./samples {
  agreeing, ali, bea, camry, eve, january, patrol, proposing, sam, today, until_tomorrow,
}

const nine = today(9)
const ninety_thousand = InstantPrice { price: 90_000, longest_inspection: none }

// Ali has made offer 1 for the Patrol, and Bea offer 2.
fn with_two_bidders() -> Broker {
  var broker = showroom()
  _ = bid(edit broker, nine, ali, patrol, until_tomorrow(90_000))
  _ = bid(edit broker, nine, bea, patrol, until_tomorrow(88_000))
  broker
}

fn with_alis_deal(take broker: Broker) -> Broker {
  _ = broker.report(nine, :accept(agreeing(sam, offer_of(broker, ali, patrol))))
  broker
}

test "a backup who has a deal of her own is revived only when that fails too" {
  var broker = with_alis_deal(with_two_bidders())
  expect offer_of(broker, bea, patrol).stage == :backup
  for_camry = bid(edit broker, nine, bea, camry, until_tomorrow(40_000))
  expect heard(broker.report(nine, :accept(agreeing(sam, for_camry))))
    == [(3, :accepted, 2), (2, :suspended, 3)]
  expect heard(broker.report(nine, :back_out(OfferId(1), ali))) == [(1, :buyer_backed_out, 3)]
  expect offer_of(broker, bea, patrol).stage == :suspended

  expect heard(broker.report(today(15), :back_out(OfferId(3), bea)))
    == [(3, :buyer_backed_out, 3), (2, :revived, 4)]
  expect offer_of(broker, bea, patrol).stage == :revived(january(8, 3))
}

test "a seller's counteroffer that's revived becomes the buyer's proposal when she renews it" {
  var broker = with_two_bidders()
  asked = until_tomorrow(93_000)
  _ = broker.report(nine, :counter(proposing(sam, offer_of(broker, bea, patrol), asked)))
  broker = with_alis_deal(broker)
  expect heard(broker.report(nine, :back_out(OfferId(1), ali)))
    == [(1, :buyer_backed_out, 3), (2, :revived, 4)]

  revived = offer_of(broker, bea, patrol)
  expect revived.terms == asked
  expect broker.report(nine, :accept(agreeing(bea, revived))) fails :needs_renewal
  _ = broker.report(nine, :renew(agreeing(bea, revived)))

  renewed = offer_of(broker, bea, patrol)
  expect broker.report(nine, :accept(agreeing(bea, renewed))) fails :own_proposal
  expect heard(broker.report(nine, :accept(agreeing(sam, renewed)))) == [(2, :accepted, 6)]
  expect offer_of(broker, bea, patrol).stage == :firm
}

test "a car that its buyer lists again keeps nothing from its last sale" {
  var broker = showroom()
  pricing = Event.set_instant_price(patrol, sam, ninety_thousand)
  _ = broker.report(nine, pricing)
  _ = bid(edit broker, nine, ali, patrol, until_tomorrow(90_000))
  expect heard(broker.report(nine, :complete_sale(OfferId(1), none))) == [(1, :sold, 3)]
  expect broker.report(nine, :complete_sale(OfferId(1), none)) fails :no_such_offer

  _ = broker.report(nine, :list_car(patrol, ali))
  expect broker.report(nine, pricing) fails :no_such_car
  expect broker.report(nine, :make_offer(patrol, ali, until_tomorrow(95_000))) fails :own_car
  sams = bid(edit broker, nine, sam, patrol, until_tomorrow(95_000))
  expect sams.id == OfferId(2) and sams.stage == :awaiting_seller and sams.seller == ali
}

test "a firm deal that nobody pays for holds the car until a side backs out" {
  var broker = with_alis_deal(with_two_bidders())
  next_year = nine + 365 * 24h
  tick = broker.report(next_year, :tick)
  expect tick.notices.is_empty() and tick.next_deadline is none

  expect heard(broker.report(next_year, :back_out(OfferId(1), sam)))
    == [(1, :seller_backed_out, 3), (2, :revived, 3)]
  expect offer_of(broker, bea, patrol).stage == :revived(next_year + 12h)
  expect broker.report(next_year, :complete_sale(OfferId(1), none)) fails :no_such_offer
}

test "a buyer who meets the instant price and backs out makes a rival renew" {
  var broker = showroom()
  _ = broker.report(nine, :set_instant_price(patrol, sam, ninety_thousand))
  _ = bid(edit broker, nine, bea, patrol, until_tomorrow(88_000))
  expect bid(edit broker, nine, eve, patrol, until_tomorrow(90_000)).stage == :firm
  expect heard(broker.report(nine, :back_out(OfferId(2), eve)))
    == [(2, :buyer_backed_out, 3), (1, :revived, 3)]

  revived = offer_of(broker, bea, patrol)
  expect revived.stage == :revived(today(21))
  expect broker.report(nine, :accept(agreeing(sam, revived))) fails :needs_renewal
}

test "a buyer whose deal failed can take the car again, ahead of a higher backup" {
  var broker = showroom()
  _ = broker.report(nine, :set_instant_price(patrol, sam, ninety_thousand))
  _ = bid(edit broker, nine, eve, patrol, until_tomorrow(90_000))
  _ = bid(edit broker, nine, bea, patrol, until_tomorrow(99_000))
  _ = broker.report(nine, :back_out(OfferId(1), sam))
  expect heard(broker.report(nine, :make_offer(patrol, eve, until_tomorrow(90_000))))
    == [(3, :offered, 1), (3, :accepted, 2), (2, :lined_up, 3)]
}
