// A slow, plain broker to compare the real one with. It shares only the types, keeps no index, and
// looks at every offer after every change.

import ../core/events { Event }
import ../core/notices { Notice }
import ../core/offers {
  CarId, InstantPrice, News, Offer, OfferId, PendingAmendment, Refusal, Reply, Stage, UserId,
}

pub data Model {
  window: Duration,
  listings: List<(CarId, UserId)> = [],
  instant_prices: List<(CarId, InstantPrice)> = [],
  offers: List<Offer> = [],
  made: Int = 0,
  notices: List<Notice> = [],
}

fn deadline_of(offer: Offer) -> Moment? {
  if offer.stage is :revived(until) | :inspecting(until) { return until }
  if offer.stage is :awaiting_buyer | :awaiting_seller { offer.terms.expires } else { none }
}

fn is_deal(offer: Offer) -> Bool { offer.stage is :firm | :inspecting(_) }

// Returns every offer's deadline and every amendment's expiry, earliest first.
pub fn Model.deadlines(self) -> List<(Moment, OfferId)> {
  closings = @offers.filter_map(offer => (try deadline_of(offer), offer.id))
  expiries = @offers.filter_map(offer => ((try offer.pending).amendment.expires, offer.id))
  (closings + expiries).sorted()
}

// Returns the model after the event, with that event's notices.
pub fn Model.after(self, now: Moment, event: Event) -> Model fails Refusal {
  var next = Model { ..self, notices: [] }
  for (due, id) in @deadlines().filter(deadline => deadline.0 <= now) {
    offer = copy (next.offers.first_where(live => live.id == id) else continue)
    if deadline_of(offer) != due {
      next.set(offer, offer.stage, :amendment_expired)
      continue
    }

    var news = News.expired
    if offer.stage is :revived(_) { news = :not_renewed }
    if is_deal(offer) { news = :inspection_overdue }
    next.set(offer, :closed, news)
    next.review(now)
  }

  // The real broker refuses before it closes anything, so it sees a held offer as still held.
  if event is :counter(reply) | :accept(reply) | :renew(reply) {
    _ = next.find(reply.offer)
    @check_reply(event, reply)
  }

  // It doesn't count an amendment's expiry in the revision either, as nobody has been told of it.
  quoted = match event {
    :propose_amendment(reply) | :accept_amendment(reply) =>
      some((reply.offer, reply.by, reply.revision))
    :drop_amendment(id, by, revision) => some((id, by, revision))
    else => none
  }

  if quoted is some((id, by, revision)) {
    _ = next.find(id)
    if @find_for(id, by).revision != revision { fail :out_of_date }
    if not is_deal(@find(id)) { fail :not_a_deal }
  }

  next.act(now, event)
  next.review(now)
  for (car, instant) in copy next.instant_prices { next.sell_instantly(now, car, instant) }
  next
}

fn Model.sell_instantly(edit self, now: Moment, car: CarId, instant: InstantPrice) {
  if @offers.any(offer => offer.car == car and is_deal(offer)) { return }
  var best: Offer? = none
  for offer in @offers {
    if offer.car != car or offer.stage != :awaiting_seller { continue }
    if offer.terms.price < instant.price { continue }
    if (offer.terms.inspection else 0s) > (instant.longest_inspection else 0s) { continue }
    if best is some(older) and older.terms.price >= offer.terms.price { continue }
    best = offer
  }

  offer = best else return
  reply = Reply { offer: offer.id, by: offer.seller, revision: offer.revision, terms: offer.terms }
  @act(now, :accept(reply)) catch refusal { panic("the seller is refused as {refusal.name}") }
  @review(now)
}

fn Model.check_reply(self, event: Event, reply: Reply) fails Refusal {
  offer = @find_for(reply.offer, reply.by)
  if offer.revision != reply.revision { fail :out_of_date }
  if event is :renew(_) {
    if offer.stage is :revived(_) and reply.by == offer.buyer { return }
    fail :not_renewable
  }

  if offer.stage is :backup | :suspended { fail :on_hold }
  if offer.stage is :revived(_) { fail :needs_renewal }
  if is_deal(offer) { fail :is_a_deal }
}

fn Model.act(edit self, now: Moment, event: Event) fails Refusal {
  match event {
    :tick => {}
    :list_car(car, seller) => {
      if @listings.any(listing => listing.0 == car) { fail :already_listed }
      @listings.push((car, seller))
    }
    :delist_car(car, seller) => {
      if not @listings.has((car, seller)) { fail :no_such_car }
      if @offers.any(offer => offer.car == car and is_deal(offer)) { fail :car_in_deal }
      @take_off_market(car, :car_delisted)
    }
    :set_instant_price(car, seller, _) | :clear_instant_price(car, seller) => {
      if not @listings.has((car, seller)) { fail :no_such_car }
      @instant_prices.retain(entry => entry.0 != car)
      if event is :set_instant_price(_, _, instant) { @instant_prices.push((car, instant)) }
    }
    :make_offer(car, buyer, terms) => {
      (_, seller) = @listings.first_where(listing => listing.0 == car) else fail :no_such_car
      if seller == buyer { fail :own_car }
      if @offers.any(offer => offer.car == car and offer.buyer == buyer) { fail :already_bidding }
      if terms.expires <= now { fail :expiry_passed }
      @made += 1
      offer = Offer { id: OfferId(@made), car, buyer, seller, revision: 0, terms, stage: :closed }
      @set(offer, @hold_on(offer) else :awaiting_seller, :offered)
    }
    :counter(reply) | :renew(reply) => {
      if reply.terms.expires <= now { fail :expiry_passed }
      offer = Offer { ..@find(reply.offer), terms: reply.terms }
      stage: Stage = if reply.by == offer.seller { :awaiting_buyer } else { :awaiting_seller }
      @set(offer, stage, if event is :renew(_) { :renewed } else { :countered })
    }
    :accept(reply) => {
      offer = @find(reply.offer)
      if (reply.by == offer.buyer) != (offer.stage == :awaiting_buyer) { fail :own_proposal }
      if reply.terms != offer.terms { fail :terms_differ }
      var stage = Stage.firm
      if offer.terms.inspection is some(allowed) { stage = :inspecting(now + allowed) }
      @set(offer, stage, :accepted)
    }
    :withdraw(id, by) => {
      offer = @find_for(id, by)
      if is_deal(offer) { fail :is_a_deal }
      @set(offer, :closed, if by == offer.seller { :declined } else { :withdrawn })
    }
    :back_out(id, by) => {
      offer = @find_for(id, by)
      if not is_deal(offer) { fail :not_a_deal }
      @set(offer, :closed, if by == offer.seller { :seller_backed_out } else { :buyer_backed_out })
    }
    :propose_amendment(reply) => {
      (deal, amendment) = (@find(reply.offer), reply.amendment)
      if deal.stage == :firm and amendment.inspection_until is not none { fail :no_inspection_due }
      if amendment.expires <= now { fail :expiry_passed }
      if (amendment.inspection_until else amendment.expires) < amendment.expires {
        fail :deadline_too_soon
      }

      @set(deal, deal.stage, :amendment_proposed, Box.of(PendingAmendment {
        by: reply.by,
        amendment,
      }))
    }
    :accept_amendment(reply) => {
      var deal = @find(reply.offer)
      pending = deal.pending else fail :no_amendment
      if pending.by == reply.by { fail :own_proposal }
      if pending.amendment != reply.amendment { fail :terms_differ }
      deal.is_amended = true
      deal.terms.price = reply.amendment.price
      if reply.amendment.inspection_until is some(until) {
        @set(deal, :inspecting(until), :amended)
      } else {
        deal.terms.inspection = none
        @set(deal, :firm, :amended)
      }
    }
    :drop_amendment(id, _, _) => {
      deal = @find(id)
      if deal.pending is none { fail :no_amendment }
      @set(deal, deal.stage, :amendment_dropped)
    }
    :pass_inspection(id) => @set(@inspected(id), :firm, :inspection_passed)
    :fail_inspection(id) => @set(@inspected(id), :closed, :inspection_failed)
    :complete_sale(id, paid) => {
      deal = @find(id)
      if deal.stage is :inspecting(_) { fail :inspection_due }
      if deal.stage != :firm { fail :not_a_deal }
      if (paid else deal.terms.price) != deal.terms.price { fail :terms_differ }
      if deal.is_amended and paid is none { fail :price_needed }
      @set(deal, :closed, :sold)
      @take_off_market(deal.car, :sold_elsewhere)
      for offer in copy @offers {
        if offer.buyer == deal.buyer { @set(offer, :closed, :bought_elsewhere) }
      }
    }
  }
}

fn Model.find(self, id: OfferId) -> Offer fails Refusal {
  @offers.first_where(offer => offer.id == id) else fail :no_such_offer
}

fn Model.find_for(self, id: OfferId, user: UserId) -> Offer fails Refusal {
  offer = @find(id)
  if [offer.buyer, offer.seller].has(user) { offer } else { fail :no_such_offer }
}

fn Model.inspected(self, id: OfferId) -> Offer fails Refusal {
  offer = @find(id)
  if offer.stage is :inspecting(_) { offer } else { fail :no_inspection_due }
}

fn Model.take_off_market(edit self, car: CarId, news: News) {
  @listings.retain(listing => listing.0 != car)
  @instant_prices.retain(entry => entry.0 != car)
  for offer in copy @offers {
    if offer.car == car { @set(offer, :closed, news) }
  }
}

fn Model.hold_on(self, offer: Offer) -> Stage? {
  deals = @offers.filter(other => is_deal(other) and other.id != offer.id)
  if deals.any(deal => deal.buyer == offer.buyer) { return :suspended }
  if deals.any(deal => deal.car == offer.car) { :backup } else { none }
}

fn Model.review(edit self, now: Moment) {
  for offer in copy @offers {
    if @hold_on(offer) is some(hold) {
      if offer.stage != hold {
        @set(offer, hold, if hold == :backup { :lined_up } else { :suspended })
      }
    } else if offer.stage is :backup | :suspended {
      @set(offer, :revived(now + @window), :revived)
    }
  }
}

fn Model.set(
  edit self,
  before: Offer,
  stage: Stage,
  news: News,
  pending: Box<PendingAmendment>? = none,
) {
  offer = Offer { ..before, stage, pending, revision: before.revision + 1 }
  @offers.retain(other => other.id != offer.id)
  if stage != :closed { @offers.push(offer) }
  @offers.sort_by(each_offer => each_offer.id)
  for to in [offer.buyer, offer.seller] {
    @notices.push(Notice { to, news, offer, deadline: deadline_of(offer) })
  }
}
