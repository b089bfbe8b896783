// Why an event that succeeds keeps the rules. There are too many to prove in one search, so each
// lemma takes a few.

part of market

// An event is planned, the deadlines that have come are met, and the plan is then carried out.
// Last comes the answer that an instant price gives.
pub spec data Turn {
  before: Market,
  halfway: Market,
  acted: Market,
  after: Market,
  plan: Plan,
  answer: Plan,
  event: Event,
  now: Moment,
}

spec fn Turn.is_taken(self) -> Bool {
  @before.is_sound()
    and @before.is_aligned()
    and @after.is_aligned()
    and @before.is_planned(@plan, @event, @now)
    and @halfway.differs_only_in_offers(@before)
    and @halfway.has_met_deadlines(@before, @now)
    and @acted.has_carried_out(@halfway, @plan, @now)
    and @acted.renewal_window == @before.renewal_window
    and @acted.is_answer(@answer, @plan, @now)
    and @after.has_carried_out(@acted, @answer, @now)
}

// The plan is what the event asks for, once the deadlines up to `now` have been met.
spec fn Market.is_planned(self, plan: Plan, event: Event, now: Moment) -> Bool {
  opaque
  match plan {
    :wait => event == :tick
    :list(car, seller) => event == :list_car(car, seller) and not @sellers.has(car)
    :delist(car) => @sellers.get(car) is some(seller)
      and event == :delist_car(car, seller)
      and @is_gone_by(@book.deal_for(car), now)
    :set_price(car, instant) =>
      @sellers.get(car) is some(seller) and event == :set_instant_price(car, seller, instant)
    :clear_price(car) =>
      @sellers.get(car) is some(seller) and event == :clear_instant_price(car, seller)
    :open(offer) => event == :make_offer(offer.car, offer.buyer, offer.terms)
      and offer.revision == 1
      and offer.stage == :awaiting_seller
      and now < offer.terms.expires
      and @is_next(offer)
      and @is_gone_by(@book.between(offer.car, offer.buyer), now)
    :change(change) => @book.get(change.offer.id) is some(was)
      and not was.is_overdue(now)
      and may_become(was, change.offer)
      and change.offer.revision > was.revision
      and rules.leads_to(change.news, change.offer)
      and change.news != :sold
      and follows(event, was, change.offer, now)
      and if rules.only_amends(event) { rules.is_about_amendment(change.news) } else { true }
    :close(id, news) => @book.get(id) is some(offer)
      and not offer.is_overdue(now)
      and not offer.is_deal()
      and is_letdown(news)
      and (event == :withdraw(id, offer.buyer) or event == :withdraw(id, offer.seller))
    :sell(deal) => @book.get(deal.id) is some(was)
      and was.stage == :firm
      and event is :complete_sale(id, _)
      and id == deal.id
      and if was.amendment_deadline() is some(due) and due <= now {
        has_amendment_expired(was, deal)
      } else {
        deal == was
      }
  }
}

spec fn Market.is_gone_by(self, found: OfferId?, now: Moment) -> Bool {
  id = found else return true
  @is_overdue(id, now)
}

// What an event does to the offer that it names.
spec fn follows(event: Event, was: Offer, offer: Offer, now: Moment) -> Bool {
  opaque
  same_terms = offer.terms == was.terms and offer.is_amended == was.is_amended
  same_deal = same_terms and offer.stage == was.stage
  match event {
    :counter(reply) => was.stage is :awaiting_seller | :awaiting_buyer
      and rules.proposes(reply, was, offer)
      and now < reply.terms.expires
    :renew(reply) => was.stage is :revived(_)
      and reply.by == was.buyer
      and rules.proposes(reply, was, offer)
      and now < reply.terms.expires
    :accept(reply) => rules.accepts_exactly(reply, was, now)
      and same_terms
      and offer.pending is none
      and offer.stage
        == if was.terms.inspection is some(window) {
          Stage.inspecting(now + window)
        } else {
          Stage.firm
        }
    :propose_amendment(reply) => reply.offer == was.id
      and rules.may_amend(reply.by, reply.revision, was)
      and same_deal
      and offer.pending is some(pending)
      and (pending.by, pending.amendment) == (reply.by, reply.amendment)
      and now < reply.amendment.expires
    :accept_amendment(_) => rules.amends(event, was, offer, now) and not offer.is_overdue(now)
    :drop_amendment(id, by, revision) =>
      id == was.id and rules.may_amend(by, revision, was) and same_deal and offer.pending is none
    :pass_inspection(id) => id == was.id
      and was.stage is :inspecting(_)
      and same_terms
      and offer.stage == :firm
      and offer.pending is none
    :fail_inspection(id) => id == was.id and was.is_deal() and offer.stage == :closed
    :back_out(id, by) =>
      id == was.id and was.is_deal() and rules.is_party(by, was) and offer.stage == :closed
    else => false
  }
}

pub proof fn Market.still_fits(self, before: Market, plan: Plan, event: Event, now: Moment) {
  require before.is_sound() and before.is_planned(plan, event, now)
  require @differs_only_in_offers(before) and @has_met_deadlines(before, now)
  claim @fits(plan) and has_aged(before.book, @book)

  unfold @has_met_deadlines(before, now)
  unfold before.is_planned(plan, event, now)
  if plan is :delist(car) and @book.deal_for(car) is some(id) {
    prove before.book.get(id) is some(was) and was.is_deal() and was.car == car
    prove before.book.deal_for(car) == id
  }

  if plan is :open(offer) and @book.between(offer.car, offer.buyer) is some(id) {
    prove before.book.get(id) is some(was) and was.car == offer.car and was.buyer == offer.buyer
    prove before.book.between(offer.car, offer.buyer) == id
  }

  cases plan
}

pub proof fn Market.shows_what_was_done(self, halfway: Market, plan: Plan, now: Moment) {
  require @has_carried_out(halfway, plan, now)
  claim @shows(plan)
}

// An acceptance keeps every offer's terms and every other deal, so the earlier notices stay true.
pub proof fn Turn.answers_in_turn(self, told: [Notice], notices: [Notice]) {
  require @is_taken()
  require @acted.has_announced(@before, [], told, @acted.book)
  require @after.has_announced(@acted, told, notices, @after.book)
  claim @after.has_announced(@before, [], notices, @after.book)

  prove every notice in notices {
    if is_fit_to_send(notice, @acted.book) { is_fit_to_send(notice, @after.book) }
  } by {
    unfold @after.has_carried_out(@acted, @answer, @now)
    unfold @acted.is_answer(@answer, @plan, @now)
  }

  prove rules.changes_are_told(@before.book, @after.book, notices)
}

pub proof fn Turn.keeps_deals(self) {
  require @is_taken()
  claim rules.deals_are_agreed(@before.book, @after.book, @after.instant_prices, @event, @now)
  claim rules.inspections_are_kept(@before.book, @after.book, @event)
  claim rules.deals_stand(@before.book, @after.book, @event, @now)
  claim rules.inspections_get_their_window(@before.book, @after.book, @now)

  unfold @halfway.has_met_deadlines(@before, @now)
  unfold @acted.has_carried_out(@halfway, @plan, @now)
  unfold @acted.is_answer(@answer, @plan, @now)
  unfold @after.has_carried_out(@acted, @answer, @now)
  unfold @before.is_planned(@plan, @event, @now)
  cases @plan
}

pub proof fn Turn.keeps_holds(self) {
  require @is_taken()
  claim rules.only_holds_are_revived(@before.book, @after.book, @now, @before.renewal_window)
  claim rules.revisions_rise(@before.book, @after.book)

  unfold @halfway.has_met_deadlines(@before, @now)
  unfold @acted.has_carried_out(@halfway, @plan, @now)
  unfold @acted.is_answer(@answer, @plan, @now)
  unfold @after.has_carried_out(@acted, @answer, @now)
  unfold @before.is_planned(@plan, @event, @now)
  cases @plan
}

pub proof fn Turn.keeps_proposals(self) {
  require @is_taken()
  claim rules.proposals_are_meant(@before.book, @after.book, @event, @now)

  unfold @halfway.has_met_deadlines(@before, @now)
  unfold @acted.has_carried_out(@halfway, @plan, @now)
  unfold @acted.is_answer(@answer, @plan, @now)
  unfold @after.has_carried_out(@acted, @answer, @now)
  unfold @before.is_planned(@plan, @event, @now)
  cases @plan
}

pub proof fn Turn.keeps_amendments(self) {
  require @is_taken()
  claim rules.amendments_are_meant(@before.book, @after.book, @event, @now)
  claim if rules.only_amends(@event) { rules.deals_survive(@before.book, @after.book, @now) }

  unfold @halfway.has_met_deadlines(@before, @now)
  unfold @acted.has_carried_out(@halfway, @plan, @now)
  unfold @acted.is_answer(@answer, @plan, @now)
  unfold @after.has_carried_out(@acted, @answer, @now)
  unfold @before.is_planned(@plan, @event, @now)
  cases @plan
}

pub proof fn Turn.keeps_instant_prices(self) {
  require @is_taken()
  claim rules.instant_prices_follow(
    @before.instant_prices, @after.instant_prices, @before.book, @event,
  )

  unfold @after.has_carried_out(@acted, @answer, @now)
  unfold @before.is_planned(@plan, @event, @now)
}

pub proof fn Turn.serves_the_best_offer(self) {
  require @is_taken() and @before.is_settled() and rules.held_exactly_when_blocked(@after.book)
  claim @after.is_settled()
  claim rules.best_offer_wins(@before.book, @after.book, @after.instant_prices, @now)

  unfold @halfway.has_met_deadlines(@before, @now)
  unfold @acted.has_carried_out(@halfway, @plan, @now)
  unfold @acted.is_answer(@answer, @plan, @now)
  unfold @after.has_carried_out(@acted, @answer, @now)
  unfold @before.is_planned(@plan, @event, @now)
  cases @plan
}

pub proof fn Turn.closes_what_it_should(self) {
  require @is_taken()
  claim rules.closed_exactly_when_due(@before.book, @after.book, @event, @now)
  claim rules.listings_follow(@before.sellers, @after.sellers, @before.book, @event)

  unfold @halfway.has_met_deadlines(@before, @now)
  unfold @acted.has_carried_out(@halfway, @plan, @now)
  unfold @acted.is_answer(@answer, @plan, @now)
  unfold @after.has_carried_out(@acted, @answer, @now)
  unfold @before.is_planned(@plan, @event, @now)
  cases @plan
}

pub proof fn Turn.takes_effect(self) {
  require @is_taken()
  claim rules.takes_effect(@event, @before.book, @after.book, @plan.new_offer())
  claim every id: OfferId {
    (@before.book.get(id) is none and @after.book.get(id) is not none) == (@plan.new_offer() == id)
  }

  unfold @after.has_carried_out(@acted, @answer, @now)
  unfold @before.is_planned(@plan, @event, @now)
}

pub proof fn Turn.lets_backups_step_in(self) {
  require @is_taken() and rules.held_exactly_when_blocked(@after.book)
  claim every id: OfferId {
    if @before.book.get(id) is some(deal) and rules.breaks(@event, deal, @now) {
      rules.backups_step_in(deal, @before.book, @after.book, @now + @before.renewal_window)
    }
  }

  unfold @halfway.has_met_deadlines(@before, @now)
  unfold @acted.has_carried_out(@halfway, @plan, @now)
  unfold @acted.is_answer(@answer, @plan, @now)
  unfold @after.has_carried_out(@acted, @answer, @now)
  unfold @before.is_planned(@plan, @event, @now)
  cases @plan
}

pub proof fn Turn.disturbs_nobody(
  self,
  told: [Notice],
  acted_notices: [Notice],
  notices: [Notice],
) {
  require @is_taken()
  require @halfway.has_only_expired_amendments(@before, @now, [], told)
  require @acted.is_discreet(@halfway, @plan, told, acted_notices)
  require @after.is_discreet(@acted, @answer, acted_notices, notices)
  require @after.has_announced(@before, [], notices, @after.book)
  claim if rules.only_amends(@event) and not rules.has_overdue(@before.book, @now) {
    rules.nobody_else_hears(@before.book, @after.book, notices)
  }

  unfold @halfway.has_met_deadlines(@before, @now)
  unfold @acted.has_carried_out(@halfway, @plan, @now)
  unfold @acted.is_answer(@answer, @plan, @now)
  unfold @after.has_carried_out(@acted, @answer, @now)
  unfold @after.has_announced(@before, [], notices, @after.book)
  unfold @before.is_planned(@plan, @event, @now)
  cases @plan
}
