// The rules in NOTES.md, as broker.stet claims them. They read the offers with `Book.get` alone,
// and call none of the code that they judge.

part rules/amendments, rules/instant_prices, rules/requests

import ./book { Book }
import ./events { Event }
import ./notices { Notice }
import ./offers {
  Amendment, AmendmentReply, CarId, InstantPrice, News, Offer, OfferId, Reply, Stage, Terms, UserId,
  Window,
}

// Rules 1 and 2.
pub spec fn no_deals_overlap(book: Book) -> Bool {
  every a: OfferId, b: OfferId {
    if a != b and book.get(a) is some(one) and book.get(b) is some(other) {
      not (is_deal(one) and is_deal(other) and overlap(one, other))
    }
  }
}

// Rules 3 and 13. A deal keeps its terms unless it's amended, and a new one comes only from an
// exact acceptance, or from meeting the instant price.
pub spec fn deals_are_agreed(
  before: Book,
  after: Book,
  prices: Map<CarId, InstantPrice>,
  event: Event,
  now: Moment,
) -> Bool {
  every id: OfferId {
    if after.get(id) is some(deal) and is_deal(deal) {
      is_instant_deal(event, before.get(id), deal, prices, now)
        or (before.get(id) is some(was) and is_agreed(event, was, deal, now))
    }
  }
}

spec fn is_agreed(event: Event, was: Offer, deal: Offer, now: Moment) -> Bool {
  amends(event, was, deal, now)
    or (is_same_bargain(was, deal)
      and deal.is_amended == was.is_amended
      and (is_deal(was) or (event is :accept(reply) and accepts_exactly(reply, was, now))))
}

pub spec fn accepts_exactly(reply: Reply, offer: Offer, now: Moment) -> Bool {
  reply.offer == offer.id
    and reply.revision == offer.revision
    and reply.terms == offer.terms
    and now < offer.terms.expires
    and ((offer.stage == :awaiting_seller and reply.by == offer.seller)
      or (offer.stage == :awaiting_buyer and reply.by == offer.buyer))
}

// Rule 3. A deal with an inspection condition only becomes firm by passing it. An amendment that
// makes it firm takes the condition away.
pub spec fn inspections_are_kept(before: Book, after: Book, event: Event) -> Bool {
  every id: OfferId {
    if after.get(id) is some(deal) and deal.stage == :firm and deal.terms.inspection is not none {
      before.get(id)?.stage == :firm or event == :pass_inspection(id)
    }
  }
}

// Rules 3, 7 and 13. Until a deal closes, it can only pass its inspection, be amended, or gain or
// lose a pending amendment. So it's never held or revived, and once firm it stays firm.
pub spec fn deals_stand(before: Book, after: Book, event: Event, now: Moment) -> Bool {
  every id: OfferId {
    if before.get(id) is some(was) and is_deal(was) and after.get(id) is some(deal) {
      (was.stage != :firm or deal.stage == :firm)
        and (deal == was
          or (event == :pass_inspection(id) and was.stage is :inspecting(_) and deal.stage == :firm)
          or amends(event, was, deal, now)
          or (deal.stage == was.stage and changes_pending(event, was, now)))
    }
  }
}

// Rule 7. A new deal has the time that its terms allow for an inspection, from the acceptance.
pub spec fn inspections_get_their_window(before: Book, after: Book, now: Moment) -> Bool {
  every id: OfferId {
    if not (before.get(id) is some(was) and is_deal(was)) and after.get(id) is some(deal) {
      if deal.stage is :inspecting(until) {
        deal.terms.inspection is some(window) and until == now + window
      }
    }
  }
}

// Rules 4 and 6. An offer is revived only from a hold, with a full window that then stays put. And
// that's the only way out of a hold.
pub spec fn only_holds_are_revived(before: Book, after: Book, now: Moment, window: Window) -> Bool {
  every id: OfferId {
    if after.get(id) is some(offer) {
      if before.get(id) is some(was) and is_on_hold(was) {
        is_on_hold(offer) or offer.stage == :revived(now + window)
      } else {
        offer.stage is not :revived(_) or before.get(id) == offer
      }
    }
  }
}

// Rules 3 and 4. Every change raises the revision, so a reply from before it can never be current.
pub spec fn revisions_rise(before: Book, after: Book) -> Bool {
  every id: OfferId {
    if before.get(id) is some(was) and after.get(id) is some(offer) {
      offer == was or offer.revision > was.revision
    }
  }
}

// Rules 3 and 4. An offer only gets new terms, or comes to await an acceptance, when the side that
// would be bound proposes them. After a hold, that takes its buyer's renewal.
pub spec fn proposals_are_meant(before: Book, after: Book, event: Event, now: Moment) -> Bool {
  every id: OfferId {
    if after.get(id) is some(offer) {
      if before.get(id) is some(was) {
        offer == was
          or (is_same_bargain(was, offer) and not is_open(offer))
          or amends(event, was, offer, now)
          or (is_deal(offer) and has_buyers_terms(event, was, offer))
          or (event is :counter(reply) and is_open(was) and proposes(reply, was, offer))
          or (event is :renew(reply)
            and was.stage is :revived(_)
            and reply.by == was.buyer
            and proposes(reply, was, offer))
      } else {
        event == :make_offer(offer.car, offer.buyer, offer.terms) and offer.stage != :awaiting_buyer
      }
    }
  }
}

pub spec fn proposes(reply: Reply, was: Offer, offer: Offer) -> Bool {
  reply.offer == was.id
    and reply.revision == was.revision
    and is_same_bargain(Offer { ..was, terms: reply.terms }, offer)
    and ((reply.by == was.buyer and offer.stage == :awaiting_seller)
      or (reply.by == was.seller and offer.stage == :awaiting_buyer))
}

// Rule 5. The notice goes to the buyer or the seller of an offer, and has that offer's own terms,
// and no amendment but its own.
pub spec fn is_private(notice: Notice, book: Book) -> Bool {
  book.get(notice.offer.id) is some(offer)
    and is_party(notice.to, offer)
    and is_same_bargain(offer, notice.offer)
    and (notice.offer.pending is none or notice.offer.pending == offer.pending)
}

// Rule 5. Somebody names an offer that isn't theirs, or that doesn't exist.
pub spec fn is_from_stranger(event: Event, book: Book) -> Bool {
  match event {
    :counter(reply) | :accept(reply) | :renew(reply) => not is_own(reply.offer, reply.by, book)
    :propose_amendment(reply) | :accept_amendment(reply) => not is_own(reply.offer, reply.by, book)
    :withdraw(id, by) | :back_out(id, by) | :drop_amendment(id, by, _) => not is_own(id, by, book)
    else => false
  }
}

spec fn is_own(id: OfferId, user: UserId, book: Book) -> Bool {
  book.get(id) is some(offer) and is_party(user, offer)
}

// Rule 5. The books differ only in prices and pending amendments that whoever is behind the event
// may not see. A sale that gives a price is checked against that deal's agreed one.
pub spec fn differ_only_in_secrets(one: Book, other: Book, event: Event) -> Bool {
  every id: OfferId {
    one.get(id) == other.get(id)
      or (one.get(id) is some(a)
        and other.get(id) is some(b)
        and b == Offer { ..a, terms: Terms { ..a.terms, price: b.terms.price }, pending: b.pending }
        and not (event is :complete_sale(sold, some(_)) and sold == id and a.terms != b.terms)
        and not (actor(event) is some(user) and is_party(user, a)))
  }
}

// This is none for the backend's own events.
spec fn actor(event: Event) -> UserId? {
  match event {
    :list_car(_, user) | :delist_car(_, user) | :make_offer(_, user, _) => user
    :set_instant_price(_, user, _) | :clear_instant_price(_, user) => user
    :withdraw(_, user) | :back_out(_, user) | :drop_amendment(_, user, _) => user
    :propose_amendment(reply) | :accept_amendment(reply) => reply.by
    :counter(reply) | :accept(reply) | :renew(reply) => reply.by
    :pass_inspection(_) | :fail_inspection(_) | :complete_sale(_, _) | :tick => none
  }
}

// Rule 6.
pub spec fn held_exactly_when_blocked(book: Book) -> Bool {
  opaque
  every id: OfferId {
    if book.get(id) is some(offer) and not is_deal(offer) {
      is_on_hold(offer) == is_blocked(book, offer)
    }
  }
}

// Rule 6. A hold says whose deal is in the way. So a backup's buyer is free to step in, and nobody
// is told that a buyer has a deal elsewhere unless they do.
pub spec fn suspended_exactly_when_buying(book: Book) -> Bool {
  opaque
  every id: OfferId {
    if book.get(id) is some(offer) and not is_deal(offer) {
      (offer.stage == :suspended) == is_buying(book, offer.buyer)
    }
  }
}

pub spec fn is_buying(book: Book, buyer: UserId) -> Bool {
  any id: OfferId {
    book.get(id) is some(deal) and is_deal(deal) and deal.buyer == buyer
  }
}

pub spec fn is_blocked(book: Book, offer: Offer) -> Bool {
  any id: OfferId {
    book.get(id) is some(deal) and is_deal(deal) and overlap(deal, offer)
  }
}

// Rules 6 and 7. An offer is closed when its deadline has come or the event ends it, and never
// otherwise. So a deal that fails takes no other offer with it.
pub spec fn closed_exactly_when_due(before: Book, after: Book, event: Event, now: Moment) -> Bool {
  every id: OfferId {
    if before.get(id) is some(was) {
      (after.get(id) is none) == (is_due(was, now) or ends(event, was, before))
    }
  }
}

spec fn ends(event: Event, offer: Offer, book: Book) -> Bool {
  match event {
    :withdraw(id, by) | :back_out(id, by) => id == offer.id and is_party(by, offer)
    :fail_inspection(id) => id == offer.id
    :delist_car(car, seller) => car == offer.car and seller == offer.seller
    :complete_sale(id, _) =>
      book.get(id) is some(deal) and deal.stage == :firm and overlap(deal, offer)
    else => false
  }
}

// Rule 7. Both sides of each offer that changed are told how it now stands.
pub spec fn changes_are_told(before: Book, after: Book, notices: [Notice]) -> Bool {
  opaque
  every id: OfferId {
    after.get(id) == before.get(id) or is_told(id, after.get(id), notices)
  }
}

pub spec fn is_told(id: OfferId, now: Offer?, notices: [Notice]) -> Bool {
  (any notice in notices { notice.to == notice.offer.buyer and shows(notice, id, now) })
    and (any notice in notices { notice.to == notice.offer.seller and shows(notice, id, now) })
}

spec fn shows(notice: Notice, id: OfferId, now: Offer?) -> Bool {
  notice.offer.id == id
    and if now is none { notice.offer.stage == :closed } else { notice.offer == now }
}

// Rule 7. A notice has the deadline of the offer that it shows, and news that leads to its stage.
// Nobody is told of a deal that the book doesn't have, or of a sale unless their deal is firm.
pub spec fn is_truthful(notice: Notice, book: Book) -> Bool {
  notice.deadline == deadline(notice.offer)
    and leads_to(notice.news, notice.offer)
    and (not is_deal(notice.offer) or is_real(notice.offer, book))
    and (notice.news != :sold or (book.get(notice.offer.id) is some(deal) and deal.stage == :firm))
}

// One call may tell of an amendment's expiry, and then change that deal again.
spec fn is_real(shown: Offer, book: Book) -> Bool {
  book.get(shown.id) is some(deal)
    and (shown == deal
      or (deal.pending is not none
        and shown.revision == deal.revision + 1
        and shown == Offer { ..deal, revision: shown.revision, pending: none }))
}

pub spec fn leads_to(news: News, offer: Offer) -> Bool {
  match news {
    :offered => offer.stage == :awaiting_seller or is_on_hold(offer)
    :countered => is_open(offer)
    :accepted => is_deal(offer)
    :lined_up => offer.stage == :backup
    :suspended => offer.stage == :suspended
    :revived => offer.stage is :revived(_)
    :renewed => offer.stage == :awaiting_seller
    :inspection_passed => offer.stage == :firm
    :amendment_proposed => is_deal(offer) and offer.pending is not none
    :amended => is_deal(offer) and offer.pending is none and offer.is_amended
    :amendment_dropped | :amendment_expired => is_deal(offer) and offer.pending is none
    else => offer.stage == :closed
  }
}

// Rule 7. It counts each offer's deadline, and each pending amendment's expiry.
pub spec fn is_earliest_deadline(next: Moment?, book: Book) -> Bool {
  (every id: OfferId {
    if book.get(id) is some(offer) and first_deadline(offer) is some(due) {
      next is some(first) and first <= due
    }
  })
    and (next is none or any id: OfferId {
      book.get(id) is some(offer) and first_deadline(offer) == next
    })
}

// Rule 8. A car is listed, under one seller, from that seller's listing until it's delisted or
// sold.
pub spec fn listings_follow(
  before: Map<CarId, UserId>,
  after: Map<CarId, UserId>,
  book: Book,
  event: Event,
) -> Bool {
  every car: CarId {
    match event {
      :list_car(listed, seller) if listed == car => after.get(car) == seller
      :delist_car(delisted, _) if delisted == car => not after.has(car)
      :complete_sale(id, _) if book.get(id)?.car == car => not after.has(car)
      else => after.get(car) == before.get(car)
    }
  }
}

// Rule 9. The only offer that appears is the one that the outcome names. Its number is above all
// those that had been given out, and now counts among them.
pub spec fn numbers_are_fresh(
  before: Book,
  after: Book,
  made_before: Int,
  made_after: Int,
  new_offer: OfferId?,
) -> Bool {
  (every id: OfferId {
    (before.get(id) is none and after.get(id) is not none) == (new_offer == id)
  })
    and if new_offer is some(id) {
      Int(id) == made_after and made_after == made_before + 1
    } else {
      made_after == made_before
    }
}

spec fn deadline(offer: Offer) -> Moment? {
  if offer.stage is :revived(until) | :inspecting(until) { return until }
  if is_open(offer) { offer.terms.expires } else { none }
}

spec fn first_deadline(offer: Offer) -> Moment? {
  pending = offer.pending else return deadline(offer)
  if is_due(offer, pending.amendment.expires) { deadline(offer) } else { pending.amendment.expires }
}

spec fn is_due(offer: Offer, now: Moment) -> Bool { deadline(offer) is some(due) and due <= now }

spec fn is_deal(offer: Offer) -> Bool { offer.stage is :inspecting(_) | :firm }

spec fn is_on_hold(offer: Offer) -> Bool { offer.stage is :backup | :suspended }

spec fn is_open(offer: Offer) -> Bool { offer.stage is :awaiting_seller | :awaiting_buyer }

pub spec fn is_party(user: UserId, offer: Offer) -> Bool {
  user == offer.buyer or user == offer.seller
}

spec fn overlap(a: Offer, b: Offer) -> Bool { a.car == b.car or a.buyer == b.buyer }

spec fn is_same_bargain(a: Offer, b: Offer) -> Bool {
  a.car == b.car and a.buyer == b.buyer and a.seller == b.seller and a.terms == b.terms
}
