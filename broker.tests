import bytes
import ./core/offers { Amendment, News, Stage, Terms }
import ./tests/helpers { bid, heard_by_name, offer_of, showroom }
import ./tests/samples {
  agreeing, ali, as_is, at_least, bea, camry, cy, firm_at, hour, inspected, patrol, proposed_by,
  proposing, sam,
}

test "an offer and a counteroffer are announced to both sides" {
  var broker = showroom()
  made = broker.report(hour(0), :make_offer(patrol, ali, as_is(90_000)))
  offer = offer_of(broker, ali, patrol)
  expect made.new_offer == offer.id and offer.terms == as_is(90_000)
  expect made.notices
    == [ali, sam].map(to => Notice { to, news: :offered, offer, deadline: hour(48) })

  countered = broker.report(hour(1), :counter(proposing(sam, offer, as_is(99_000))))
  expect heard_by_name(countered) == [(ali, patrol, :countered)] and countered.new_offer is none
  expect offer_of(broker, ali, patrol).terms == as_is(99_000)
}

test "an offer needs a listed car, somebody else's, and a future expiry" {
  var broker = showroom()
  terms = as_is(90_000)
  expect broker.report(hour(0), :make_offer(CarId("sunny"), ali, terms)) fails :no_such_car
  expect broker.report(hour(0), :make_offer(patrol, sam, terms)) fails :own_car
  expect broker.report(hour(48), :make_offer(patrol, ali, terms)) fails :expiry_passed
}

test "a buyer has one offer at a time for a car, and each has a new number" {
  var broker = showroom()
  first = bid(edit broker, hour(0), ali, patrol, as_is(90_000))
  expect broker.report(hour(0), :make_offer(patrol, ali, as_is(1))) fails :already_bidding

  _ = broker.report(hour(0), :withdraw(first.id, ali))
  expect bid(edit broker, hour(0), ali, patrol, as_is(80_000)).id != first.id
  expect broker.report(hour(0), :counter(agreeing(sam, first))) fails :no_such_offer
}

test "only its seller can delist a car, which closes its offers" {
  var broker = showroom()
  _ = bid(edit broker, hour(0), ali, patrol, as_is(90_000))
  _ = bid(edit broker, hour(0), bea, patrol, as_is(85_000))
  kept = bid(edit broker, hour(0), ali, camry, as_is(40_000))
  expect broker.report(hour(1), :list_car(patrol, cy)) fails :already_listed
  expect broker.report(hour(1), :delist_car(patrol, ali)) fails :no_such_car

  delisted = broker.report(hour(1), :delist_car(patrol, sam))
  expect heard_by_name(delisted) == [(ali, patrol, :car_delisted), (bea, patrol, :car_delisted)]
  expect broker.shopping_list(ali) == [kept]
  expect broker.report(hour(1), :make_offer(patrol, cy, as_is(1))) fails :no_such_car
}

test "a seller sees every offer for their car, and a buyer only their own" {
  var broker = showroom()
  alis = bid(edit broker, hour(0), ali, patrol, as_is(90_000))
  beas = bid(edit broker, hour(0), bea, patrol, as_is(85_000))
  expect broker.offers_for(patrol, sam) == [alis, beas]
  expect broker.offers_for(patrol, bea) == [beas]
  expect broker.offers_for(patrol, cy).is_empty()
}

test "a stranger is refused alike for a right guess at a price and for a wrong one" {
  var broker = showroom()
  alis = bid(edit broker, hour(0), ali, patrol, as_is(90_000))
  _ = bid(edit broker, hour(0), bea, patrol, as_is(85_000))
  guess = proposing(bea, alis, as_is(each(89_999.99, 90_000, 90_000.01)))
  probe = each(Event.accept(guess), :counter(guess), :renew(guess))
  expect broker.report(hour(1), probe) fails :no_such_offer
}

// Ali bids for both cars, Bea for the Patrol and Cy for the Camry. Sam accepts Ali's for the
// Patrol.
fn after_deal(terms: Terms) -> (Broker, Outcome) {
  var broker = showroom()
  _ = bid(edit broker, hour(0), bea, patrol, as_is(85_000))
  offer = bid(edit broker, hour(0), ali, patrol, terms)
  _ = bid(edit broker, hour(0), ali, camry, as_is(40_000))
  _ = bid(edit broker, hour(0), cy, camry, as_is(38_000))
  outcome = broker.report(hour(1), :accept(agreeing(sam, offer)))
  (broker, outcome)
}

fn with_deal(terms: Terms) -> Broker { after_deal(terms).0 }

test "a deal lines up the car's other bidders and suspends the buyer's other offers" {
  var (broker, outcome) = after_deal(as_is(90_000))
  expect heard_by_name(outcome)
    == [(ali, patrol, :accepted), (bea, patrol, :lined_up), (ali, camry, :suspended)]
  expect offer_of(broker, cy, camry).stage == :awaiting_seller

  held = each(offer_of(broker, bea, patrol), offer_of(broker, ali, camry))
  expect broker.report(hour(2), :accept(agreeing(sam, held))) fails :on_hold
  expect broker.report(hour(2), :counter(agreeing(held.buyer, held))) fails :on_hold
  expect broker.report(hour(2), :renew(agreeing(held.buyer, held))) fails :not_renewable
  expect broker.report(hour(2), :delist_car(patrol, sam)) fails :car_in_deal
}

test "an offer that's made during a deal starts on hold" {
  var broker = with_deal(as_is(90_000))
  _ = broker.report(hour(2), :withdraw(offer_of(broker, ali, camry).id, ali))
  expect bid(edit broker, hour(0), ali, camry, as_is(41_000)).stage == :suspended
  expect bid(edit broker, hour(0), cy, patrol, as_is(200_000)).stage == :backup
}

test "a revived offer needs its buyer's fresh consent" {
  var broker = with_deal(as_is(90_000))
  held = offer_of(broker, bea, patrol)
  outcome = broker.report(hour(2), :back_out(offer_of(broker, ali, patrol).id, ali))
  expect heard_by_name(outcome)
    == [(ali, patrol, :buyer_backed_out), (bea, patrol, :revived), (ali, camry, :revived)]

  revived = offer_of(broker, bea, patrol)
  expect revived.stage == :revived(hour(14))
  expect broker.report(hour(3), :accept(agreeing(sam, revived))) fails :needs_renewal
  expect broker.report(hour(3), :counter(agreeing(sam, revived))) fails :needs_renewal
  expect broker.report(hour(3), :renew(agreeing(sam, revived))) fails :not_renewable
  expect broker.report(hour(3), :renew(agreeing(bea, held))) fails :out_of_date

  _ = broker.report(hour(3), :renew(proposing(bea, revived, as_is(84_000))))
  _ = broker.report(hour(4), :accept(agreeing(sam, offer_of(broker, bea, patrol))))
  expect offer_of(broker, bea, patrol).stage == :firm
  expect offer_of(broker, bea, patrol).terms == as_is(84_000)
}

test "an offer that two deals hold is revived only when both have failed" {
  var broker = with_deal(as_is(90_000))
  second = broker.report(hour(2), :accept(agreeing(sam, offer_of(broker, cy, camry))))
  expect heard_by_name(second) == [(cy, camry, :accepted)]

  _ = broker.report(hour(3), :back_out(offer_of(broker, ali, patrol).id, sam))
  expect offer_of(broker, ali, camry).stage == :backup
  _ = broker.report(hour(4), :back_out(offer_of(broker, cy, camry).id, sam))
  expect offer_of(broker, ali, camry).stage == :revived(hour(16))
}

test "a failed inspection revives the backups and the buyer's other offers" {
  var broker = with_deal(inspected(90_000))
  deal = offer_of(broker, ali, patrol)
  expect deal.stage == :inspecting(hour(73))

  outcome = broker.report(hour(5), :fail_inspection(deal.id))
  expect heard_by_name(outcome)
    == [(ali, patrol, :inspection_failed), (bea, patrol, :revived), (ali, camry, :revived)]
  expect broker.report(hour(5), :pass_inspection(deal.id)) fails :no_such_offer
}

test "a passed inspection is final, and the backups wait for the sale" {
  var broker = with_deal(inspected(90_000))
  deal = offer_of(broker, ali, patrol)
  expect broker.report(hour(5), :complete_sale(deal.id, none)) fails :inspection_due

  outcome = broker.report(hour(5), :pass_inspection(deal.id))
  expect heard_by_name(outcome) == [(ali, patrol, :inspection_passed)]
  expect offer_of(broker, bea, patrol).stage == :backup
  expect broker.report(hour(6), :fail_inspection(deal.id)) fails :no_inspection_due
}

test "a sale closes the car's offers and the buyer's, and the buyer can start again" {
  var broker = with_deal(as_is(90_000))
  cys = offer_of(broker, cy, camry)
  expect broker.report(hour(2), :complete_sale(cys.id, none)) fails :not_a_deal

  outcome = broker.report(hour(2), :complete_sale(offer_of(broker, ali, patrol).id, none))
  expect heard_by_name(outcome)
    == [(ali, patrol, :sold), (bea, patrol, :sold_elsewhere), (ali, camry, :bought_elsewhere)]
  expect broker.report(hour(3), :make_offer(patrol, cy, as_is(1))) fails :no_such_car
  expect bid(edit broker, hour(0), ali, camry, as_is(40_000)).stage == :awaiting_seller
}

test "an offer expires at its deadline, whether or not a tick has come" {
  var broker = showroom()
  offer = bid(edit broker, hour(0), ali, patrol, as_is(90_000))
  early = broker.report(hour(48) - 1us, :tick)
  expect early.notices.is_empty() and early.next_deadline == hour(48)
  expect broker.report(hour(48), :accept(agreeing(sam, offer))) fails :no_such_offer

  due = broker.report(hour(48), :tick)
  expect heard_by_name(due) == [(ali, patrol, :expired)] and due.next_deadline is none
}

test "a clock that goes back doesn't bring back an expired offer" {
  var broker = showroom()
  offer = bid(edit broker, hour(0), ali, patrol, as_is(90_000))
  _ = broker.report(hour(48), :tick)
  expect broker.report(hour(47), :accept(agreeing(sam, offer))) fails :no_such_offer
}

test "a failed inspection that's backdated uses up the backups' window" {
  var broker = with_deal(inspected(90_000))
  _ = broker.report(hour(20), :tick)
  _ = broker.report(hour(5), :fail_inspection(offer_of(broker, ali, patrol).id))
  expect heard_by_name(broker.report(hour(20), :tick))
    == [(bea, patrol, :not_renewed), (ali, camry, :not_renewed)]
}

test "a new offer can replace one that's overdue" {
  var broker = showroom()
  _ = bid(edit broker, hour(0), ali, patrol, as_is(90_000))
  outcome =
    broker.report(hour(48), :make_offer(patrol, ali, Terms { ..as_is(1), expires: hour(50) }))
  expect heard_by_name(outcome) == [(ali, patrol, :expired), (ali, patrol, :offered)]
}

test "backups outlast their own expiry, and get a full window after an overdue inspection" {
  var broker = with_deal(inspected(90_000))
  deal = offer_of(broker, ali, patrol)
  expect heard_by_name(broker.report(hour(72), :tick)) == [(cy, camry, :expired)]
  expect broker.report(hour(73), :pass_inspection(deal.id)) fails :no_such_offer

  late = broker.report(hour(100), :tick)
  expect heard_by_name(late)
    == [(ali, patrol, :inspection_overdue), (bea, patrol, :revived), (ali, camry, :revived)]
  expect late.next_deadline == hour(112)

  // The old terms have expired by now, so consent needs a new expiry.
  revived = offer_of(broker, bea, patrol)
  expect broker.report(hour(101), :renew(agreeing(bea, revived))) fails :expiry_passed
  expect heard_by_name(broker.report(hour(112), :tick))
    == [(bea, patrol, :not_renewed), (ali, camry, :not_renewed)]
}

test "an offer that's revived and withdrawn in one call gets a revision for each" {
  var broker = with_deal(inspected(90_000))
  held = offer_of(broker, bea, patrol)
  outcome = broker.report(hour(73), :withdraw(held.id, bea))
  told = outcome.notices.filter(notice => notice.to == bea)
  expect told.map(notice => (notice.news, notice.offer.revision))
    == [(:revived, 3), (:withdrawn, 4)]
  expect told[1].offer.stage == :closed
}

test "a snapshot that's cut short is refused" {
  saved = with_deal(inspected(90_000)).save()
  expect Broker.restore(saved[..each(0..saved.size)]) fails :unreadable
}

test "a snapshot with a damaged price is refused" {
  var saved = with_deal(as_is(90_000)).save()
  price = bytes.encode(9_000_000)  // In fils.
  at = saved.find_bytes(price) else panic("the snapshot has the deal's price")
  saved[at + price.size - 1] ^= 0x80
  expect Broker.restore(saved) fails :unreadable
}

test "a snapshot that breaks a rule is refused" {
  broker = with_deal(as_is(90_000))
  good = broker.market.snapshot()
  backup = offer_of(broker, bea, patrol)
  suspended = offer_of(broker, ali, camry)
  open = offer_of(broker, cy, camry)
  spoiled = each(
    Offer { ..backup, stage: each(Stage.firm, :awaiting_seller, :suspended, :closed) },
    Offer { ..suspended, stage: :firm },
    Offer { ..open, stage: :backup },
    Offer { ..open, buyer: each(ali, sam) },
    Offer { ..open, seller: bea },
    Offer { ..open, car: CarId("sunny") },
  )

  offers = good.offers.map(offer => if offer.id == spoiled.id { spoiled } else { offer })
  expect Broker.restore(Snapshot { ..good, offers }.to_bytes()) fails :inconsistent
  expect Broker.restore(Snapshot { ..good, offers_made: 3 }.to_bytes()) fails :inconsistent
}

test "a snapshot with an amendment that nobody could have proposed is refused" {
  broker = with_deal(inspected(90_000))
  good = broker.market.snapshot()
  (deal, backup) = (offer_of(broker, ali, patrol), offer_of(broker, bea, patrol))
  amendment = Amendment { ..firm_at(86_000, hour(9)), inspection_until: hour(9) }
  pending = proposed_by(sam, amendment)
  too_soon = proposed_by(sam, Amendment { ..amendment, expires: hour(10) })
  (changed, is_sound) = each(
    (Offer { ..deal, pending, is_amended: true }, true),
    (Offer { ..deal, pending, stage: :firm }, false),
    (Offer { ..deal, pending: each(too_soon, proposed_by(bea, amendment)) }, false),
    (Offer { ..backup, pending }, false),
    (Offer { ..backup, is_amended: true }, false),
  )

  offers = good.offers.map(offer => if offer.id == changed.id { changed } else { offer })
  saved = Snapshot { ..good, offers }.to_bytes()
  if is_sound {
    expect offer_of(Broker.restore(saved), ali, patrol) == changed
  } else {
    expect Broker.restore(saved) fails :inconsistent
  }
}

test "a snapshot keeps an instant price, unless its car isn't listed" {
  var broker = showroom()
  _ = broker.report(hour(0), :set_instant_price(patrol, sam, at_least(90_000)))
  expect Broker.restore(broker.save()).market.instant_prices
    == Map.of_pairs([(patrol, at_least(90_000))])

  var snapshot = broker.market.snapshot()
  snapshot.sellers.swap_remove(patrol)
  expect Broker.restore(snapshot.to_bytes()) fails :inconsistent
}

test "a snapshot in which an offer that meets the instant price still waits is refused" {
  var broker = showroom()
  _ = bid(edit broker, hour(0), ali, patrol, as_is(90_000))
  var snapshot = broker.market.snapshot()
  snapshot.instant_prices[patrol] = at_least(90_000.01)
  expect offer_of(Broker.restore(snapshot.to_bytes()), ali, patrol).stage == :awaiting_seller
  snapshot.instant_prices[patrol] = at_least(90_000)
  expect Broker.restore(snapshot.to_bytes()) fails :inconsistent
}
