// Which events have to succeed, and what they have to do. A broker that refused or ignored every
// event would keep the other rules, but not these.

part of rules

// An event succeeds exactly if this holds. An offer whose deadline has come counts as gone.
pub spec fn is_valid(event: Event, book: Book, sellers: Map<CarId, UserId>, now: Moment) -> Bool {
  match event {
    :list_car(car, _) => not sellers.has(car)
    :delist_car(car, seller) => sellers.get(car) == seller and not has_live_deal(book, car, now)
    :set_instant_price(car, seller, _) | :clear_instant_price(car, seller) =>
      sellers.get(car) == seller
    :make_offer(car, buyer, terms) => sellers.get(car) is some(seller)
      and buyer != seller
      and not has_live_bid(book, car, buyer, now)
      and now < terms.expires
    :counter(reply) => live(book, reply.offer, now) is some(offer)
      and is_open(offer)
      and is_party(reply.by, offer)
      and reply.revision == offer.revision
      and now < reply.terms.expires
    :accept(reply) => book.get(reply.offer) is some(offer) and accepts_exactly(reply, offer, now)
    :renew(reply) => live(book, reply.offer, now) is some(offer)
      and offer.stage is :revived(_)
      and reply.by == offer.buyer
      and reply.revision == offer.revision
      and now < reply.terms.expires
    :withdraw(id, by) =>
      live(book, id, now) is some(offer) and is_party(by, offer) and not is_deal(offer)
    :back_out(id, by) =>
      live(book, id, now) is some(offer) and is_party(by, offer) and is_deal(offer)
    :propose_amendment(reply) => live(book, reply.offer, now) is some(deal)
      and may_amend(reply.by, reply.revision, deal)
      and now < reply.amendment.expires
      and if reply.amendment.inspection_until is some(until) {
        deal.stage != :firm and reply.amendment.expires <= until
      } else {
        true
      }
    :accept_amendment(reply) =>
      live(book, reply.offer, now) is some(deal) and accepts_amendment_exactly(reply, deal, now)
    :drop_amendment(id, by, revision) => live(book, id, now) is some(deal)
      and may_amend(by, revision, deal)
      and deal.pending is some(pending)
      and now < pending.amendment.expires
    :pass_inspection(id) | :fail_inspection(id) =>
      live(book, id, now) is some(offer) and offer.stage is :inspecting(_)
    :complete_sale(id, paid) => book.get(id) is some(offer)
      and offer.stage == :firm
      and (paid == offer.terms.price or (paid is none and not offer.is_amended))
    :tick => true
  }
}

// What an event that succeeds does to its own offer. `closed_exactly_when_due` covers the events
// that end one.
pub spec fn takes_effect(event: Event, before: Book, after: Book, new_offer: OfferId?) -> Bool {
  match event {
    :make_offer(car, buyer, terms) => new_offer is some(id)
      and after.get(id) is some(offer)
      and (offer.car, offer.buyer, offer.terms) == (car, buyer, terms)
      and offer.revision == if is_deal(offer) { 2 } else { 1 }
    :counter(reply) | :renew(reply) => before.get(reply.offer) is some(was)
      and after.get(reply.offer) is some(offer)
      and offer.revision > was.revision
      and (proposes(reply, was, offer) or (is_deal(offer) and has_buyers_terms(event, was, offer)))
    :accept(reply) => after.get(reply.offer) is some(deal) and is_deal(deal)
    :propose_amendment(reply) => after.get(reply.offer) is some(deal)
      and deal.pending is some(pending)
      and (pending.by, pending.amendment) == (reply.by, reply.amendment)
    :accept_amendment(reply) => before.get(reply.offer) is some(was)
      and after.get(reply.offer) is some(deal)
      and is_amended_to(reply.amendment, was, deal)
    :drop_amendment(id, _, _) => after.get(id) is some(deal) and deal.pending is none
    :pass_inspection(id) => after.get(id) is some(deal) and deal.stage == :firm
    else => true
  }
}

// Rule 6, from a backup's side. The event breaks a deal, or is a tick after its inspection was due.
pub spec fn breaks(event: Event, deal: Offer, now: Moment) -> Bool {
  is_deal(deal)
    and if is_due(deal, now) {
      event == :tick
    } else {
      event == :back_out(deal.id, deal.buyer)
        or event == :back_out(deal.id, deal.seller)
        or (event == :fail_inspection(deal.id) and deal.stage != :firm)
    }
}

// Rule 6. The deal is gone, and every offer that it held is revived, unless another deal holds it.
pub spec fn backups_step_in(deal: Offer, before: Book, after: Book, renew_by: Moment) -> Bool {
  after.get(deal.id) is none and every id: OfferId {
    if id != deal.id and before.get(id) is some(was) and overlap(deal, was) {
      after.get(id) is some(offer)
        and (offer.stage == :revived(renew_by) or is_blocked(after, offer))
    }
  }
}

spec fn live(book: Book, id: OfferId, now: Moment) -> Offer? {
  offer = try book.get(id)
  if is_due(offer, now) { none } else { offer }
}

spec fn has_live_deal(book: Book, car: CarId, now: Moment) -> Bool {
  any id: OfferId {
    live(book, id, now) is some(offer) and offer.car == car and is_deal(offer)
  }
}

spec fn has_live_bid(book: Book, car: CarId, buyer: UserId, now: Moment) -> Bool {
  any id: OfferId {
    live(book, id, now) is some(offer) and offer.car == car and offer.buyer == buyer
  }
}
