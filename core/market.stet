// How an event changes the cars and offers. It's first checked and turned into a plan, which
// changes nothing, and the plan is then carried out, which can't fail.
//
// Overdue offers are closed between the two, so a plan has to treat them as already gone. The same
// goes for amendments that have expired, each of which will have raised its deal's revision.
//
// Last, if an offer now meets its car's instant price, a second plan accepts it for the seller.

part invariants, turns

import ./book { Book }
import ./events { Event }
import ./index { has_no_repeats }
import ./notices { Notice, announce }
import ./offers {
  CarId, Change, InstantPrice, News, Offer, OfferId, Refusal, Stage, Terms, UserId, Window,
  check_expiry,
}
import ./rules
import ./snapshots { BadSnapshot, Snapshot }

pub type Market {
  pub readonly renewal_window: Window,
  // The seller of each car that's listed.
  pub readonly sellers: Map<CarId, UserId> = Map(),
  // These are kept apart from the offers, so that nothing which shows an offer can show one.
  pub readonly instant_prices: Map<CarId, InstantPrice> = Map(),
  pub readonly book: Book = Book.new(),
  pub readonly offers_made: Size = 0,
}

pub type Plan =
  | wait
  | list(CarId, UserId)
  | delist(CarId)
  | set_price(CarId, InstantPrice)
  | clear_price(CarId)
  | open(Offer)
  | change(Change)
  // This keeps only the id, since an offer that's on hold may be revived before it's carried out.
  | close(OfferId, News)
  | sell(Offer)

pub fn Plan.new_offer(self) -> OfferId? {
  if self is :open(offer) { offer.id } else { none }
}

pub fn Market.new(renewal_window: Window) -> Market {
  claim result.is_sound() and result.is_aligned() and result.is_settled()

  Market { renewal_window }
}

pub fn Market.plan(self, event: Event, now: Moment) -> Plan fails Refusal {
  claim succeeds == rules.is_valid(event, @book, @sellers, now) by { cases event }
  claim if rules.is_from_stranger(event, @book) { fails :no_such_offer } by { cases event }
  claim if succeeds { @is_planned(result, event, now) } by { cases event }

  match event {
    :list_car(car, seller) => {
      if @sellers.has(car) { fail :already_listed }
      :list(car, seller)
    }
    :delist_car(car, seller) => {
      @check_seller(car, seller)
      if @is_live(@book.deal_for(car), now) { fail :car_in_deal }
      :delist(car)
    }
    :set_instant_price(car, seller, instant) => {
      @check_seller(car, seller)
      :set_price(car, instant)
    }
    :clear_instant_price(car, seller) => {
      @check_seller(car, seller)
      :clear_price(car)
    }
    :make_offer(car, buyer, terms) => :open(@new_offer(car, buyer, terms, now))
    :counter(reply) => :change(@live(reply.offer, now).counter(reply, now))
    :accept(reply) => :change(@live(reply.offer, now).accept(reply, now))
    :renew(reply) => :change(@live(reply.offer, now).renew(reply, now))
    :withdraw(id, by) => :close(id, @live(id, now).withdrawal(by))
    :back_out(id, by) => :change(@live(id, now).back_out(by, now))
    :propose_amendment(reply) => :change(@live(reply.offer, now).propose_amendment(reply, now))
    :accept_amendment(reply) => :change(@live(reply.offer, now).accept_amendment(reply, now))
    :drop_amendment(id, by, revision) => :change(@live(id, now).drop_amendment(by, revision, now))
    :pass_inspection(id) => :change(@live(id, now).pass_inspection(now))
    :fail_inspection(id) => :change(@live(id, now).fail_inspection(now))
    :complete_sale(id, paid) => {
      deal = @live(id, now)
      deal.check_sale(paid)
      :sell(deal.as_of(now))
    }
    :tick => :wait
  }
}

fn Market.check_seller(self, car: CarId, user: UserId) fails Refusal {
  if @sellers.get(car) != user { fail :no_such_car }
}

fn Market.new_offer(self, car: CarId, buyer: UserId, terms: Terms, now: Moment) -> Offer
    fails Refusal {
  seller = @sellers.get(car) else fail :no_such_car
  if buyer == seller { fail :own_car }
  if @is_live(@book.between(car, buyer), now) { fail :already_bidding }
  check_expiry(terms.expires, now)
  id = OfferId(@offers_made + 1)
  Offer { id, car, buyer, seller, revision: 1, terms, stage: :awaiting_seller }
}

fn Market.live(self, id: OfferId, now: Moment) -> read Offer fails Refusal {
  offer = @book.get(id) else fail :no_such_offer
  if offer.is_overdue(now) { fail :no_such_offer }
  offer
}

fn Market.is_live(self, found: OfferId?, now: Moment) -> Bool {
  proved require if found is some(id) { @book.get(id) is not none }

  found is some(id) and not @book.at(id).is_overdue(now)
}

// Meets each deadline that has come, of an offer or of an amendment. Closing an offer only changes
// others that are on hold, so the rest stay overdue. What it revives gets a full window from `now`,
// so a buyer loses nothing if the backend was down.
pub fn Market.close_overdue(edit self, now: Moment, edit notices: List<Notice>) {
  proved require @is_sound() and @is_aligned()
  claim @is_sound() and @is_aligned() and @differs_only_in_offers(old self)
  claim @has_announced(old self, old notices, notices, old @book)
  claim @has_only_lapsed(old self, now, old notices, notices)
  claim @has_waited(old self, now)

  timers = @book.overdue(now)
  for done, timer in timers {
    invariant @is_sound() and @is_aligned() and @differs_only_in_offers(old self)
    invariant @has_announced(old self, old notices, notices, old @book)
    invariant @has_only_lapsed(old self, now, old notices, notices)
    invariant every other: OfferId {
      was = (old @book).get(other)
      if was?.deadline() is some(due) and timers[..done].has((due, other)) {
        @book.get(other) is none
      } else if was?.amendment_deadline() is some(due) and timers[..done].has((due, other)) {
        has_lapsed(was, @book.get(other))
      } else {
        is_eased(was, @book.get(other), now + @renewal_window)
      }
    }

    (_, id) = timer

    // The timers are in order, so this one is for the first deadline that its offer has left.
    spec first = (old @book).at(id)
    prove every met in timers[..done] { met < timer }
    prove if first.amendment_deadline() is some(due) {
      timers[..done].has((due, id)) == (due != timer.0)
    }

    prove if first.deadline() is some(due) { not timers[..done].has((due, id)) }
    prove @book.get(id) is some(offer)
      and (offer.amendment_deadline() is none) == (first.deadline() == timer.0)

    spec halfway = self
    spec told = notices
    prove has_aged(old @book, @book)
    @apply(@book.at(id).lapsed(), now, edit notices)
    prove has_aged(old @book, @book)
    prove @has_announced(old self, old notices, notices, old @book) by {
      @announces_in_turn(old self, halfway, old notices, told, notices, old @book)
    }
  }
}

pub fn Market.carry_out(edit self, plan: Plan, now: Moment, edit notices: List<Notice>) {
  proved require @is_sound() and @is_aligned() and @fits(plan)
  claim @is_sound() and @is_aligned()
  claim @has_announced(old self, old notices, notices, @book)
  claim @has_carried_out(old self, plan, now)
  claim @is_discreet(old self, plan, old notices, notices)
  claim @renewal_window == old @renewal_window
  claim @offers_made == old @offers_made + if plan is :open(_) { 1 } else { 0 }

  match plan {
    :wait => {}
    :list(car, seller) => @sellers[car] = seller
    :delist(car) => @delist(car, :car_delisted, edit notices)
    :set_price(car, instant) => @instant_prices[car] = instant
    :clear_price(car) => @instant_prices.swap_remove(car)
    :open(offer) => @open(offer, edit notices)
    :change(change) => @apply(change, now, edit notices)
    :close(id, news) => @close_all([id], news, edit notices)
    :sell(deal) => @sell(deal, edit notices)
  }
}

// Plans the acceptance, if any, that follows from a plan that has just been carried out. No offer
// met an instant price before it, and the end of a deal only revives offers, so this looks no
// further than what that plan named.
pub fn Market.plan_instant_answer(self, done: Plan, now: Moment) -> Plan {
  proved require @shows(done)
  claim @fits(result) and @is_answer(result, done, now)

  winner = match done {
    :set_price(car, _) => @instant_winner(car, @book.for_car(car))
    :open(offer) | :change(Change { offer, .. }) if offer.stage == :awaiting_seller =>
      @instant_winner(offer.car, [offer.id])
    else => none
  }

  if winner is some(id) { :change(@book.at(id).accepted(now)) } else { :wait }
}

// Of these offers for a car, returns the highest that meets its instant price, or the oldest such.
fn Market.instant_winner(self, car: CarId, ids: [OfferId]) -> OfferId? {
  proved require every id in ids { @book.get(id) is some(offer) and offer.car == car }
  claim if result is some(id) {
    ids.has(id) and rules.is_ready(@book.at(id), @instant_prices)
  }

  claim every id in ids {
    if rules.is_ready(@book.at(id), @instant_prices) {
      result is some(winner) and rules.is_no_worse(@book.at(winner), @book.at(id))
    }
  }

  instant = try @instant_prices.get(car)
  var best: OfferId? = none
  for done, id in ids {
    invariant if best is some(leader) { ids.has(leader) and @book.at(leader).meets(instant) }
    invariant every other in ids[..done] {
      if @book.at(other).meets(instant) {
        best is some(leader) and rules.is_no_worse(@book.at(leader), @book.at(other))
      }
    }

    offer = @book.at(id)
    if best is some(leader) and @book.at(leader).outranks(offer) { continue }
    if offer.meets(instant) { best = id }
  }

  best
}

fn Market.open(edit self, offer: Offer, edit notices: List<Notice>) {
  proved require @is_sound() and @is_aligned() and @fits(:open(offer))
  claim @is_sound() and @is_aligned()
  claim @has_announced(old self, old notices, notices, @book)
  claim every id: OfferId { is_opened(offer, id, (old @book).get(id), @book.get(id)) }

  @offers_made += 1
  stage = @book.obstacle(offer.car, offer.buyer).first_stage
  @record(Change { offer: Offer { ..offer, stage }, news: :offered }, edit notices)
}

// Changes an offer. If that strikes a deal or ends one, the offers around it follow.
fn Market.apply(edit self, change: Change, now: Moment, edit notices: List<Notice>) {
  proved require @is_sound() and @is_aligned() and @fits(:change(change))
  claim @is_sound() and @is_aligned() and @differs_only_in_offers(old self)
  claim if change.offer.stage == :closed {
    @has_announced(old self, old notices, notices, old @book)
  } else {
    @has_announced(old self, old notices, notices, @book)
  }

  claim @is_discreet(old self, :change(change), old notices, notices)
  claim @book.reflects(change.offer)
  claim if change.offer.stage == :awaiting_seller {
    @book.differs_only_at(old @book, change.offer.id)
  }

  claim every id: OfferId {
    id == change.offer.id or is_nudged((old @book).get(id), @book.get(id), now + @renewal_window)
  }

  claim if change.offer.stage == :closed {
    every id: OfferId {
      id == change.offer.id or is_eased((old @book).get(id), @book.get(id), now + @renewal_window)
    }
  }

  offer = change.offer
  was_deal = @book.at(offer.id).is_deal()
  @record(change, edit notices)
  if offer.is_deal() != was_deal {
    @realign(@book.for_car(offer.car) + @book.of_buyer(offer.buyer), now, edit notices)
  }
}

fn Market.realign(edit self, ids: [OfferId], now: Moment, edit notices: List<Notice>) {
  proved require every id in ids { @book.get(id) is not none }
  claim @differs_only_in_offers(old self) and @book.has_same_obstacles(old @book)
  claim @has_announced(old self, old notices, notices, old @book)
  claim every id in ids { @is_aligned_at(id) }
  claim every id: OfferId {
    is_nudged((old @book).get(id), @book.get(id), now + @renewal_window)
  }

  claim every id: OfferId {
    if (old self).is_aligned_at(id) { @book.get(id) == (old @book).get(id) }
  }

  for done, id in ids {
    invariant @differs_only_in_offers(old self) and @book.has_same_obstacles(old @book)
    invariant @has_announced(old self, old notices, notices, old @book)
    invariant every other in ids[..done] { @is_aligned_at(other) }
    invariant every other: OfferId {
      is_nudged((old @book).get(other), @book.get(other), now + @renewal_window)
    }

    invariant every other: OfferId {
      @is_aligned_at(other) or @book.get(other) == (old @book).get(other)
    }

    invariant every other: OfferId {
      if (old self).is_aligned_at(other) { @book.get(other) == (old @book).get(other) }
    }

    offer = @book.at(id)
    obstacle = @book.obstacle(offer.car, offer.buyer)
    if not offer.is_aligned(obstacle) {
      @record(offer.realigned(obstacle, now + @renewal_window), edit notices)
    }
  }
}

fn Market.sell(edit self, deal: Offer, edit notices: List<Notice>) {
  proved require @is_sound() and @is_aligned() and @fits(:sell(deal))
  claim @is_sound() and @is_aligned() and @has_delisted(old self, deal.car)
  claim @has_announced(old self, old notices, notices, old @book)
  claim every id: OfferId {
    was = (old @book).get(id)
    if was?.car == deal.car or was?.buyer == deal.buyer {
      @book.get(id) is none
    } else {
      @book.get(id) == was
    }
  }

  @record(deal.moved(:closed, :sold), edit notices)
  prove @has_announced(old self, old notices, notices, old @book)
  @delist(deal.car, :sold_elsewhere, edit notices)
  prove @has_announced(old self, old notices, notices, old @book)
  @close_all(@book.of_buyer(deal.buyer), :bought_elsewhere, edit notices)
}

fn Market.delist(edit self, car: CarId, news: News, edit notices: List<Notice>) {
  proved require @is_sound() and @fits(:delist(car)) and is_letdown(news)
  claim @is_sound() and @book.has_same_obstacles(old @book) and @has_delisted(old self, car)
  claim @has_announced(old self, old notices, notices, old @book)
  claim every id: OfferId {
    was = (old @book).get(id)
    if was?.car == car { @book.get(id) is none } else { @book.get(id) == was }
  }

  @close_all(@book.for_car(car), news, edit notices)
  @sellers.swap_remove(car)
  @instant_prices.swap_remove(car)
}

fn Market.close_all(edit self, ids: [OfferId], news: News, edit notices: List<Notice>) {
  proved require has_no_repeats(ids) and is_letdown(news)
  proved require every id in ids { @book.get(id) is some(offer) and not offer.is_deal() }
  claim @differs_only_in_offers(old self) and @book.has_same_obstacles(old @book)
  claim @has_announced(old self, old notices, notices, old @book)
  claim every id: OfferId {
    if ids.has(id) { @book.get(id) is none } else { @book.get(id) == (old @book).get(id) }
  }

  for done, id in ids {
    invariant @has_announced(old self, old notices, notices, old @book)
    invariant every other: OfferId {
      if ids[..done].has(other) {
        @book.get(other) is none
      } else {
        @book.get(other) == (old @book).get(other)
      }
    }

    @record(@book.at(id).moved(:closed, news), edit notices)
  }
}

// Every change to an offer goes through here, so none goes unannounced.
fn Market.record(edit self, change: Change, edit notices: List<Notice>) {
  proved require @book.admits(change.offer)

  @book.put(change.offer)
  announce(edit notices, change)
}

pub fn Market.snapshot(self) -> Snapshot {
  claim @is_held_in(result)

  Snapshot {
    renewal_window: @renewal_window,
    sellers: @sellers,
    offers: @book.all(),
    offers_made: @offers_made,
    instant_prices: @instant_prices,
  }
}

// Refuses offers that break the rules which events keep, since later events rely on those.
pub fn Market.restore(snapshot: Snapshot) -> Market fails BadSnapshot {
  claim if succeeds {
    result.is_sound()
      and result.is_aligned()
      and result.is_settled()
      and result.is_held_in(snapshot)
  }

  claim every saver: Market {
    if saver.is_sound()
        and saver.is_aligned()
        and saver.is_settled()
        and saver.is_held_in(snapshot) {
      succeeds
    }
  }

  Snapshot { renewal_window, sellers, offers, offers_made, instant_prices } = snapshot
  if instant_prices.any((car, _) => not sellers.has(car)) { fail :inconsistent }
  var market = Market { renewal_window, sellers, instant_prices, offers_made }
  for done, offer in offers {
    invariant market.is_sound() and market.is_settled() and market.has_offers(offers[..done])

    prove every saver: Market {
      if saver.is_sound() and saver.is_settled() and saver.is_held_in(snapshot) {
        market.has_room_for(offer)
      }
    } by {
      market.has_room_for_part_of(saver, offer)
    }

    if not market.has_room_for(offer) { fail :inconsistent }
    market.book.put(offer)
  }

  prove every saver: Market {
    if saver.is_aligned() and saver.is_held_in(snapshot) { market.is_aligned() }
  } by {
    market.is_aligned_like(saver)
  }

  for offer in market.book.all() {
    if not offer.is_aligned(market.book.obstacle(offer.car, offer.buyer)) { fail :inconsistent }
  }

  market
}

fn Market.has_room_for(self, offer: Offer) -> Bool {
  offer.stage != :closed
    and not (@instant_prices.get(offer.car) is some(instant) and offer.meets(instant))
    and offer.has_sound_amendments()
    and Int(offer.id) <= @offers_made
    and @sellers.get(offer.car) == offer.seller
    and offer.buyer != offer.seller
    and @book.get(offer.id) is none
    and @book.between(offer.car, offer.buyer) is none
    and (not offer.is_deal() or @book.obstacle(offer.car, offer.buyer) == :nothing)
}
