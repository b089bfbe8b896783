// The terms in which the market's steps say what they need and what they change.

part of market

// Every offer is for a listed car, names its seller, and has a number that's been given out. Only
// a listed car has an instant price.
pub spec fn Market.is_sound(self) -> Bool {
  (every car: CarId { @sellers.has(car) or not @instant_prices.has(car) }) and every id: OfferId {
    if @book.get(id) is some(offer) {
      Int(id) <= @offers_made
        and @sellers.get(offer.car) == offer.seller
        and offer.buyer != offer.seller
    }
  }
}

// Every offer is on hold or not, as the deals around it require.
pub spec fn Market.is_aligned(self) -> Bool {
  every id: OfferId { @is_aligned_at(id) }
}

spec fn Market.is_aligned_at(self, id: OfferId) -> Bool {
  offer = @book.get(id) else return true
  offer.is_aligned(@book.obstacle(offer.car, offer.buyer))
}

spec fn Market.is_settled(self) -> Bool { rules.no_good_offer_waits(@book, @instant_prices) }

// The plan can be carried out on the market as it stands.
spec fn Market.fits(self, plan: Plan) -> Bool {
  match plan {
    :wait => true
    :list(car, _) => not @sellers.has(car)
    :delist(car) => @book.deal_for(car) is none
    :set_price(car, _) | :clear_price(car) => @sellers.has(car)
    :open(offer) => @is_next(offer) and @book.between(offer.car, offer.buyer) is none
    :change(change) => @book.get(change.offer.id) is some(was)
      and may_become(was, change.offer)
      and rules.leads_to(change.news, change.offer)
      and change.news != :sold
    :close(id, news) => @book.get(id) is some(offer) and not offer.is_deal() and is_letdown(news)
    :sell(deal) => @book.get(deal.id) == deal and deal.stage == :firm
  }
}

// The offer is a new one for a listed car, with the next number.
spec fn Market.is_next(self, offer: Offer) -> Bool {
  Int(offer.id) == @offers_made + 1
    and @sellers.get(offer.car) == offer.seller
    and offer.buyer != offer.seller
    and offer.pending is none
    and not offer.is_amended
}

// The news closes an offer that isn't a deal, before its deadline.
spec fn is_letdown(news: News) -> Bool {
  news is :withdrawn | :declined | :car_delisted | :sold_elsewhere | :bought_elsewhere
}

spec fn Market.has_carried_out(self, before: Market, plan: Plan, now: Moment) -> Bool {
  opaque
  (every id: OfferId {
    plan.turns(id, before.book.get(id), @book.get(id), now + before.renewal_window)
  })
    and every car: CarId {
      @sellers.get(car) == plan.seller_after(car, before.sellers.get(car))
        and @instant_prices.get(car) == plan.price_after(car, before.instant_prices.get(car))
    }
}

// What carrying out the plan does to one offer.
spec fn Plan.turns(self, id: OfferId, before: Offer?, after: Offer?, renew_by: Moment) -> Bool {
  match self {
    :wait | :list(_, _) => after == before
    :delist(car) if before?.car == car => after is none
    :open(offer) => is_opened(offer, id, before, after)
    :change(change) if id != change.offer.id => if change.offer.stage == :awaiting_seller {
      after == before
    } else {
      is_nudged(before, after, renew_by)
    }
    :change(change) => if change.offer.stage == :closed {
      after is none
    } else {
      after == change.offer
    }
    :close(closed, _) if id == closed => after is none
    :sell(deal) if before?.car == deal.car or before?.buyer == deal.buyer => after is none
    else => after == before
  }
}

// Who's selling a car once the plan has been carried out.
spec fn Plan.seller_after(self, car: CarId, before: UserId?) -> UserId? {
  match self {
    :list(listed, seller) if listed == car => seller
    :delist(delisted) if delisted == car => none
    :sell(deal) if deal.car == car => none
    else => before
  }
}

// A car's instant price once the plan has been carried out.
spec fn Plan.price_after(self, car: CarId, before: InstantPrice?) -> InstantPrice? {
  match self {
    :set_price(named, instant) if named == car => instant
    :clear_price(named) | :delist(named) if named == car => none
    :sell(deal) if deal.car == car => none
    else => before
  }
}

// The offer that the plan left awaiting its seller, if any, is in the book.
spec fn Market.shows(self, done: Plan) -> Bool {
  match done {
    :open(offer) | :change(Change { offer, .. }) if offer.stage == :awaiting_seller =>
      @book.get(offer.id)?.car == offer.car
    else => true
  }
}

// Carrying out the plan may have made the offer meet its car's instant price.
spec fn Plan.puts_forward(self, offer: Offer) -> Bool {
  match self {
    :set_price(car, _) => car == offer.car
    :open(named) | :change(Change { offer: named, .. }) =>
      named.stage == :awaiting_seller and named.id == offer.id
    else => false
  }
}

// The answer accepts the best offer that the plan put forward and that's ready, if there is one.
spec fn Market.is_answer(self, answer: Plan, done: Plan, now: Moment) -> Bool {
  opaque
  (answer is :wait
      or (answer is :change(change)
        and @book.get(change.offer.id) is some(was)
        and done.puts_forward(was)
        and rules.is_ready(was, @instant_prices)
        and is_struck(was, change.offer, now)))
    and every id: OfferId {
      if @book.get(id) is some(rival)
          and done.puts_forward(rival)
          and rules.is_ready(rival, @instant_prices) {
        answer is :change(change) and rules.is_no_worse(change.offer, rival)
      }
    }
}

// What an acceptance does to an offer.
spec fn is_struck(was: Offer, deal: Offer, now: Moment) -> Bool {
  deal.revision == was.revision + 1
    and deal == Offer { ..was, revision: deal.revision, stage: deal.stage }
    and deal.stage
      == if was.terms.inspection is some(window) {
        Stage.inspecting(now + window)
      } else {
        Stage.firm
      }
}

// What opening an offer does to the one that has this id.
spec fn is_opened(offer: Offer, id: OfferId, before: Offer?, after: Offer?) -> Bool {
  if id != offer.id { return after == before }
  before is none
    and after is some(opened)
    and opened == Offer { ..offer, stage: opened.stage }
    and opened.stage is :awaiting_seller | :backup | :suspended
}

// Only `realign` puts an offer on hold or takes it off, and a deal stays one until it's closed.
spec fn may_become(was: Offer, offer: Offer) -> Bool {
  (offer.id, offer.car, offer.buyer, offer.seller) == (was.id, was.car, was.buyer, was.seller)
    and not was.is_on_hold()
    and not offer.is_on_hold()
    and if offer.stage == :closed {
      offer.terms == was.terms and offer.pending is none
    } else {
      offer.has_sound_amendments()
    }
    and (offer.stage == :closed or offer.is_deal() or not was.is_deal())
}

// All that other people's deals can do to an offer: put it on hold, or revive it from one.
spec fn is_nudged(before: Offer?, after: Offer?, renew_by: Moment) -> Bool {
  was = before else return after is none
  offer = after else return false
  offer == was
    or (not was.is_deal()
      and (offer.is_on_hold() or (was.is_on_hold() and offer.stage == :revived(renew_by)))
      and offer.revision > was.revision
      and offer == Offer { ..was, revision: offer.revision, stage: offer.stage })
}

// All that the end of other people's deals can do to an offer. It has to have been on hold.
spec fn is_eased(before: Offer?, after: Offer?, renew_by: Moment) -> Bool {
  after == before
    or (before is some(was) and was.is_on_hold() and is_nudged(before, after, renew_by))
}

// What the expiry of its amendment does to a deal.
spec fn has_amendment_expired(before: Offer?, after: Offer?) -> Bool {
  before is some(was)
    and after is some(deal)
    and was.pending is not none
    and deal.revision == was.revision + 1
    and deal == Offer { ..was, revision: deal.revision, pending: none }
}

// What meeting each deadline up to `now` does to the offers.
spec fn Market.has_met_deadlines(self, before: Market, now: Moment) -> Bool {
  opaque
  every id: OfferId {
    was = before.book.get(id)
    if before.is_overdue(id, now) {
      @book.get(id) is none
    } else if was?.amendment_deadline() is some(due) and due <= now {
      has_amendment_expired(was, @book.get(id))
    } else {
      is_eased(was, @book.get(id), now + before.renewal_window)
    }
  }
}

// Time has passed, so there are no new offers, terms or deals.
spec fn has_aged(before: Book, after: Book) -> Bool {
  every id: OfferId {
    if after.get(id) is some(offer) {
      before.get(id) is some(was)
        and (offer == was
          or has_amendment_expired(was, offer)
          or (not offer.is_deal()
            and offer == Offer { ..was, revision: offer.revision, stage: offer.stage }))
    }
  }
}

// Unless an offer was overdue, meeting the deadlines changed only deals, and told only of expiries.
spec fn Market.has_only_expired_amendments(
  self,
  was: Market,
  now: Moment,
  earlier: [Notice],
  notices: [Notice],
) -> Bool {
  rules.has_overdue(was.book, now)
    or (adds_only(:amendment_expired, earlier, notices)
      and every id: OfferId { was.book.has_deal(id) or @book.get(id) == was.book.get(id) })
}

// Waiting tells nobody anything. A change to a deal that stays one has only its own news, and
// changes no other offer.
spec fn Market.is_discreet(
  self,
  was: Market,
  plan: Plan,
  earlier: [Notice],
  notices: [Notice],
) -> Bool {
  match plan {
    :wait => notices == earlier
    :change(change) if change.offer.is_deal() and was.book.has_deal(change.offer.id) =>
      adds_only(change.news, earlier, notices) and @book.differs_only_at(was.book, change.offer.id)
    else => true
  }
}

// Each notice that a step added has this news.
spec fn adds_only(news: News, earlier: [Notice], notices: [Notice]) -> Bool {
  every notice in notices { earlier.has(notice) or notice.news == news }
}

spec fn Market.is_overdue(self, id: OfferId, now: Moment) -> Bool {
  @book.get(id) is some(offer) and offer.is_overdue(now)
}

spec fn Market.differs_only_in_offers(self, other: Market) -> Bool {
  identical(self, Market { ..other, book: @book })
}

spec fn Market.has_delisted(self, was: Market, car: CarId) -> Bool {
  not @sellers.has(car) and not @instant_prices.has(car) and every other: CarId {
    other == car
      or (@sellers.get(other) == was.sellers.get(other)
        and @instant_prices.get(other) == was.instant_prices.get(other))
  }
}

// A step keeps the earlier notices, and adds private, true ones that tell of all its changes. Each
// shows the terms from before the step, or else those in `proposed`.
spec fn Market.has_announced(
  self,
  was: Market,
  earlier: [Notice],
  notices: [Notice],
  proposed: Book,
) -> Bool {
  opaque
  (every notice in earlier { notices.has(notice) })
    and (every notice in notices {
      earlier.has(notice) or is_fit_to_send(notice, was.book) or is_fit_to_send(notice, proposed)
    })
    and rules.changes_are_told(was.book, @book, notices)
}

spec fn is_fit_to_send(notice: Notice, book: Book) -> Bool {
  rules.is_private(notice, book) and rules.is_truthful(notice, book)
}

// Time passes, and then there's another step. Together they've announced all that they did.
proof fn Market.announces_in_turn(
  self,
  first: Market,
  halfway: Market,
  earlier: [Notice],
  told: [Notice],
  notices: [Notice],
  proposed: Book,
) {
  require halfway.has_announced(first, earlier, told, first.book)
    and has_aged(first.book, halfway.book)
  require @has_announced(halfway, told, notices, halfway.book)
    or @has_announced(halfway, told, notices, @book)
  require identical(proposed, @book) or has_aged(first.book, @book)
  claim @has_announced(first, earlier, notices, proposed)

  prove every notice in notices {
    earlier.has(notice) or is_fit_to_send(notice, first.book) or is_fit_to_send(notice, proposed)
  } by {
    was_fit_to_send(notice, first.book, halfway.book)
  }

  prove rules.changes_are_told(first.book, @book, notices)
}

proof fn was_fit_to_send(notice: Notice, before: Book, after: Book) {
  claim if has_aged(before, after) and is_fit_to_send(notice, after) {
    is_fit_to_send(notice, before)
  }
}

pub proof fn Market.holds_are_justified(self) {
  require @is_aligned()
  claim rules.held_exactly_when_blocked(@book) and rules.suspended_exactly_when_buying(@book)

  prove every id: OfferId {
    if @book.get(id) is some(offer) and not offer.is_deal() {
      offer.is_on_hold() == rules.is_blocked(@book, offer)
        and (offer.stage == :suspended) == rules.is_buying(@book, offer.buyer)
    }
  } by {
    if @book.get(id) is some(offer) { @book.obstacles_are_deals(offer) }
  }
}
