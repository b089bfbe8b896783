// Why an event that succeeds keeps the rules.
//
// What each step does is stated by an `opaque` spec function, which keeps the other proofs quick. A
// lemma here looks inside those that it needs with `unfold`. That reaches no further than its own
// lemma, so some of those lines have to be repeated.

part of market

// The market and the notices so far, after one of the steps of `Broker.report`.
pub spec data Progress { market: Market, notices: List<Notice> }

// All that `Broker.report` did for an event.
pub spec data Turn {
  event: Event,
  now: Moment,
  plan: Plan,
  // This is the acceptance, if any, that an instant price gave.
  answer: Plan,
  before: Market,
  // These are from when the deadlines had been met, and the plan and the answer carried out.
  waited: Progress,
  acted: Progress,
  after: Progress,
}

// The rules follow from what each step claims, for each kind of plan. They're in the order that
// `Broker.report` has them.
pub proof fn Turn.keeps_the_rules(self) {
  spec before = @before
  spec after = @after.market

  require @is_taken() and @is_announced() and before.is_settled()

  claim rules.takes_effect(@event, before.book, after.book, @plan.new_offer())

  // Rule 3.
  claim rules.deals_are_agreed(before.book, after.book, after.instant_prices, @event, @now)
  claim rules.deals_stand(before.book, after.book, @event, @now)
  claim rules.inspections_are_kept(before.book, after.book, @event)
  claim rules.proposals_are_meant(before.book, after.book, @event, @now)
  claim rules.revisions_rise(before.book, after.book)
  claim after.is_settled()
  claim rules.best_offer_wins(before.book, after.book, after.instant_prices, @now)
  claim rules.instant_prices_follow(
    before.instant_prices, after.instant_prices, before.book, @event,
  )

  // Rules 4 and 6.
  claim rules.held_exactly_when_blocked(after.book)
  claim rules.suspended_exactly_when_buying(after.book)
  claim rules.only_holds_are_revived(before.book, after.book, @now, before.renewal_window)
  claim every id: OfferId {
    if before.book.get(id) is some(deal) and rules.breaks(@event, deal, @now) {
      rules.backups_step_in(deal, before.book, after.book, @now + before.renewal_window)
    }
  }

  // Rules 5 and 7.
  claim after.has_announced(before, [], @after.notices, after.book)
  claim rules.inspections_get_their_window(before.book, after.book, @now)
  claim rules.closed_exactly_when_due(before.book, after.book, @event, @now)

  // Rules 8 and 9.
  claim rules.listings_follow(before.sellers, after.sellers, before.book, @event)
  claim every id: OfferId {
    (before.book.get(id) is none and after.book.get(id) is not none) == (@plan.new_offer() == id)
  }

  // Rules 13 and 14.
  claim rules.amendments_are_meant(before.book, after.book, @event, @now)
  claim if rules.only_amends(@event) { rules.deals_survive(before.book, after.book, @now) }
  claim if rules.only_amends(@event) and not rules.has_overdue(before.book, @now) {
    rules.nobody_else_hears(before.book, after.book, @after.notices)
  }

  after.holds_are_justified()
  @announces_everything()
  @leaves_no_good_offer_waiting()
  unfold before.is_planned(@plan, @event, @now)
  unfold @waited.market.has_met_deadlines(before, @now)
  unfold @acted.market.has_carried_out(@waited.market, @plan, @now)
  unfold @acted.market.is_answer(@answer, @plan, @now)
  unfold after.has_carried_out(@acted.market, @answer, @now)
  cases @plan
}

// What the steps claim of the market.
spec fn Turn.is_taken(self) -> Bool {
  (waited, acted, after) = (@waited.market, @acted.market, @after.market)
  @before.is_sound()
    and @before.is_aligned()
    and after.is_aligned()
    and @before.is_planned(@plan, @event, @now)
    and waited.differs_only_in_offers(@before)
    and waited.has_met_deadlines(@before, @now)
    and acted.has_carried_out(waited, @plan, @now)
    and acted.renewal_window == @before.renewal_window
    and acted.is_answer(@answer, @plan, @now)
    and after.has_carried_out(acted, @answer, @now)
}

// What they claim of the notices.
spec fn Turn.is_announced(self) -> Bool {
  (waited, acted, after) = (@waited.market, @acted.market, @after.market)
  waited.has_announced(@before, [], @waited.notices, @before.book)
    and waited.has_only_expired_amendments(@before, @now, [], @waited.notices)
    and acted.has_announced(waited, @waited.notices, @acted.notices, acted.book)
    and acted.is_discreet(waited, @plan, @waited.notices, @acted.notices)
    and after.has_announced(acted, @acted.notices, @after.notices, after.book)
    and after.is_discreet(acted, @answer, @acted.notices, @after.notices)
}

// This takes several times as long when it's proved among the other rules.
proof fn Turn.leaves_no_good_offer_waiting(self) {
  require @is_taken() and @before.is_settled()
  claim @after.market.is_settled()

  unfold @waited.market.has_met_deadlines(@before, @now)
  unfold @acted.market.has_carried_out(@waited.market, @plan, @now)
  unfold @acted.market.is_answer(@answer, @plan, @now)
  unfold @after.market.has_carried_out(@acted.market, @answer, @now)
  unfold @before.is_planned(@plan, @event, @now)
  cases @plan
}

// Each step has announced its own changes, so together they've announced them all.
proof fn Turn.announces_everything(self) {
  require @is_taken() and @is_announced()
  claim @after.market.has_announced(@before, [], @after.notices, @after.market.book)

  (waited, acted, after) = (@waited.market, @acted.market, @after.market)
  acted.announces_in_turn(@before, waited, [], @waited.notices, @acted.notices, acted.book)

  // An acceptance keeps every offer's terms and every other deal, so the earlier notices stay true.
  prove every notice in @after.notices {
    if is_fit_to_send(notice, acted.book) { is_fit_to_send(notice, after.book) }
  }

  prove rules.changes_are_told(@before.book, after.book, @after.notices)
}

// The plan is what the event asks for, once the deadlines up to `now` have been met.
spec fn Market.is_planned(self, plan: Plan, event: Event, now: Moment) -> Bool {
  opaque
  match plan {
    :wait => event == :tick
    :list(car, seller) => event == :list_car(car, seller) and not @sellers.has(car)
    :delist(car) => @sellers.get(car) is some(seller)
      and event == :delist_car(car, seller)
      and @is_gone_by(@book.deal_for(car), now)
    :set_price(car, instant) =>
      @sellers.get(car) is some(seller) and event == :set_instant_price(car, seller, instant)
    :clear_price(car) =>
      @sellers.get(car) is some(seller) and event == :clear_instant_price(car, seller)
    :open(offer) => event == :make_offer(offer.car, offer.buyer, offer.terms)
      and offer.revision == 1
      and offer.stage == :awaiting_seller
      and now < offer.terms.expires
      and @is_next(offer)
      and @is_gone_by(@book.between(offer.car, offer.buyer), now)
    :change(change) => @book.get(change.offer.id) is some(was)
      and not was.is_overdue(now)
      and may_become(was, change.offer)
      and change.offer.revision > was.revision
      and rules.leads_to(change.news, change.offer)
      and change.news != :sold
      and follows(event, was, change.offer, now)
      and if rules.only_amends(event) { rules.is_about_amendment(change.news) } else { true }
    :close(id, news) => @book.get(id) is some(offer)
      and not offer.is_overdue(now)
      and not offer.is_deal()
      and is_letdown(news)
      and (event == :withdraw(id, offer.buyer) or event == :withdraw(id, offer.seller))
    :sell(deal) => @book.get(deal.id) is some(was)
      and was.stage == :firm
      and event is :complete_sale(id, _)
      and id == deal.id
      and if was.amendment_deadline() is some(due) and due <= now {
        has_amendment_expired(was, deal)
      } else {
        deal == was
      }
  }
}

spec fn Market.is_gone_by(self, found: OfferId?, now: Moment) -> Bool {
  id = found else return true
  @is_overdue(id, now)
}

// What an event does to the offer that it names.
spec fn follows(event: Event, was: Offer, offer: Offer, now: Moment) -> Bool {
  opaque
  same_terms = offer.terms == was.terms and offer.is_amended == was.is_amended
  same_deal = same_terms and offer.stage == was.stage
  match event {
    :counter(reply) => was.stage is :awaiting_seller | :awaiting_buyer
      and rules.proposes(reply, was, offer)
      and now < reply.terms.expires
    :renew(reply) => was.stage is :revived(_)
      and reply.by == was.buyer
      and rules.proposes(reply, was, offer)
      and now < reply.terms.expires
    :accept(reply) => rules.accepts_exactly(reply, was, now)
      and same_terms
      and offer.pending is none
      and offer.stage
        == if was.terms.inspection is some(window) {
          Stage.inspecting(now + window)
        } else {
          Stage.firm
        }
    :propose_amendment(reply) => reply.offer == was.id
      and rules.may_amend(reply.by, reply.revision, was)
      and same_deal
      and offer.pending is some(pending)
      and (pending.by, pending.amendment) == (reply.by, reply.amendment)
      and now < reply.amendment.expires
    :accept_amendment(_) => rules.amends(event, was, offer, now) and not offer.is_overdue(now)
    :drop_amendment(id, by, revision) =>
      id == was.id and rules.may_amend(by, revision, was) and same_deal and offer.pending is none
    :pass_inspection(id) => id == was.id
      and was.stage is :inspecting(_)
      and same_terms
      and offer.stage == :firm
      and offer.pending is none
    :fail_inspection(id) => id == was.id and was.is_deal() and offer.stage == :closed
    :back_out(id, by) =>
      id == was.id and was.is_deal() and rules.is_party(by, was) and offer.stage == :closed
    else => false
  }
}

// Meeting the deadlines doesn't spoil a plan that was made beforehand.
proof fn Market.still_fits(self, before: Market, plan: Plan, event: Event, now: Moment) {
  require before.is_sound() and before.is_planned(plan, event, now)
  require @differs_only_in_offers(before) and @has_met_deadlines(before, now)
  claim @fits(plan) and has_aged(before.book, @book)

  unfold @has_met_deadlines(before, now)
  unfold before.is_planned(plan, event, now)
  if plan is :delist(car) and @book.deal_for(car) is some(id) {
    prove before.book.get(id) is some(was) and was.is_deal() and was.car == car
    prove before.book.deal_for(car) == id
  }

  if plan is :open(offer) and @book.between(offer.car, offer.buyer) is some(id) {
    prove before.book.get(id) is some(was) and was.car == offer.car and was.buyer == offer.buyer
    prove before.book.between(offer.car, offer.buyer) == id
  }

  cases plan
}
