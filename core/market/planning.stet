// Checks an event and turns it into a plan, or refuses it. Nothing changes yet.
//
// The deadlines that have come are met before the plan is carried out, so it has to treat overdue
// offers as already gone. The same goes for amendments that have expired, each of which will have
// raised its deal's revision.

part of market

pub fn Market.plan(self, event: Event, now: Moment) -> Plan fails Refusal {
  claim succeeds == rules.is_valid(event, @book, @sellers, now) by { cases event }
  claim if rules.is_from_stranger(event, @book) { fails :no_such_offer } by { cases event }
  claim if succeeds { @is_planned(result, event, now) } by { cases event }

  match event {
    :list_car(car, seller) => {
      if @sellers.has(car) { fail :already_listed }
      :list(car, seller)
    }
    :delist_car(car, seller) => {
      @check_seller(car, seller)
      if @is_live(@book.deal_for(car), now) { fail :car_in_deal }
      :delist(car)
    }
    :set_instant_price(car, seller, instant) => {
      @check_seller(car, seller)
      :set_price(car, instant)
    }
    :clear_instant_price(car, seller) => {
      @check_seller(car, seller)
      :clear_price(car)
    }
    :make_offer(car, buyer, terms) => :open(@new_offer(car, buyer, terms, now))
    :counter(reply) => :change(@live(reply.offer, now).counter(reply, now))
    :accept(reply) => :change(@live(reply.offer, now).accept(reply, now))
    :renew(reply) => :change(@live(reply.offer, now).renew(reply, now))
    :withdraw(id, by) => :close(id, @live(id, now).withdrawal(by))
    :back_out(id, by) => :change(@live(id, now).back_out(by, now))
    :propose_amendment(reply) => :change(@live(reply.offer, now).propose_amendment(reply, now))
    :accept_amendment(reply) => :change(@live(reply.offer, now).accept_amendment(reply, now))
    :drop_amendment(id, by, revision) => :change(@live(id, now).drop_amendment(by, revision, now))
    :pass_inspection(id) => :change(@live(id, now).pass_inspection(now))
    :fail_inspection(id) => :change(@live(id, now).fail_inspection(now))
    :complete_sale(id, paid) => {
      deal = @live(id, now)
      deal.check_sale(paid)
      :sell(deal.as_of(now))
    }
    :tick => :wait
  }
}

fn Market.check_seller(self, car: CarId, user: UserId) fails Refusal {
  if @sellers.get(car) != user { fail :no_such_car }
}

fn Market.new_offer(self, car: CarId, buyer: UserId, terms: Terms, now: Moment) -> Offer
    fails Refusal {
  seller = @sellers.get(car) else fail :no_such_car
  if buyer == seller { fail :own_car }
  if @is_live(@book.between(car, buyer), now) { fail :already_bidding }
  check_expiry(terms.expires, now)
  id = OfferId(@offers_made + 1)
  Offer { id, car, buyer, seller, revision: 1, terms, stage: :awaiting_seller }
}

fn Market.live(self, id: OfferId, now: Moment) -> read Offer fails Refusal {
  offer = @book.get(id) else fail :no_such_offer
  if offer.is_overdue(now) { fail :no_such_offer }
  offer
}

fn Market.is_live(self, found: OfferId?, now: Moment) -> Bool {
  proved require if found is some(id) { @book.get(id) is not none }

  found is some(id) and not @book.at(id).is_overdue(now)
}
