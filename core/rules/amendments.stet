// The rules about amending a deal.

part of rules

// Rule 13. The event accepts the deal's pending amendment, and the deal then has just that.
pub spec fn amends(event: Event, was: Offer, deal: Offer, now: Moment) -> Bool {
  event is :accept_amendment(reply)
    and accepts_amendment_exactly(reply, was, now)
    and is_amended_to(reply.amendment, was, deal)
}

spec fn accepts_amendment_exactly(reply: AmendmentReply, deal: Offer, now: Moment) -> Bool {
  reply.offer == deal.id
    and may_amend(reply.by, reply.revision, deal)
    and deal.pending is some(pending)
    and reply.by != pending.by
    and reply.amendment == pending.amendment
    and now < pending.amendment.expires
}

pub spec fn may_amend(user: UserId, revision: Int, deal: Offer) -> Bool {
  is_deal(deal) and is_party(user, deal) and revision == deal.revision
}

spec fn is_amended_to(amendment: Amendment, was: Offer, deal: Offer) -> Bool {
  is_same_bargain(Offer { ..was, terms: deal.terms }, deal)
    and deal.terms.price == amendment.price
    and deal.terms.expires == was.terms.expires
    and deal.is_amended
    and deal.pending is none
    and if amendment.inspection_until is some(until) {
      deal.stage == :inspecting(until) and deal.terms.inspection == was.terms.inspection
    } else {
      deal.stage == :firm and deal.terms.inspection is none
    }
}

// Rule 13. What's pending was proposed by the side that it names, and hasn't expired. It stays
// until it does, unless an event about that deal ends it.
pub spec fn amendments_are_meant(before: Book, after: Book, event: Event, now: Moment) -> Bool {
  every id: OfferId {
    if after.get(id) is some(offer) {
      if offer.pending is some(pending) {
        before.get(id) is some(was)
          and now < pending.amendment.expires
          and (offer.pending == was.pending
            or (event is :propose_amendment(reply)
              and (reply.offer, reply.by, reply.amendment) == (id, pending.by, pending.amendment)
              and may_amend(reply.by, reply.revision, was)))
      } else if before.get(id) is some(was) and was.pending is not none {
        changes_pending(event, was, now)
          or amends(event, was, offer, now)
          or event == :pass_inspection(id)
      } else {
        true
      }
    }
  }
}

// One of the deal's sides proposes or drops an amendment, or the pending one has expired.
spec fn changes_pending(event: Event, deal: Offer, now: Moment) -> Bool {
  if deal.pending is some(pending) and pending.amendment.expires <= now { return true }
  match event {
    :propose_amendment(reply) =>
      reply.offer == deal.id and may_amend(reply.by, reply.revision, deal)
    :drop_amendment(id, by, revision) => id == deal.id and may_amend(by, revision, deal)
    else => false
  }
}

// Rule 14 is about these. A tick is what lets an amendment expire.
pub spec fn only_amends(event: Event) -> Bool {
  event is :propose_amendment(_) | :accept_amendment(_) | :drop_amendment(_, _, _) | :tick
}

// Rule 14. Each deal whose inspection wasn't already overdue is still live, with time left, and the
// offers that it held are still held.
pub spec fn deals_survive(before: Book, after: Book, now: Moment) -> Bool {
  every id: OfferId, other: OfferId {
    if before.get(id) is some(was) and is_deal(was) and not is_due(was, now) {
      after.get(id) is some(deal)
        and is_deal(deal)
        and not is_due(deal, now)
        and if other != id and before.get(other) is some(held) and overlap(was, held) {
          after.get(other) is some(offer) and is_on_hold(offer)
        } else {
          true
        }
    }
  }
}

pub spec fn has_overdue(book: Book, now: Moment) -> Bool {
  any id: OfferId { book.get(id) is some(offer) and is_due(offer, now) }
}

// Rule 14. No offer but a deal changes, and each notice tells a deal's own side of its amendment.
pub spec fn nobody_else_hears(before: Book, after: Book, notices: [Notice]) -> Bool {
  (every id: OfferId {
    after.get(id) == before.get(id) or (before.get(id) is some(deal) and is_deal(deal))
  })
    and every notice in notices {
      is_about_amendment(notice.news)
        and before.get(notice.offer.id) is some(deal)
        and is_deal(deal)
        and is_party(notice.to, deal)
    }
}

pub spec fn is_about_amendment(news: News) -> Bool {
  news is :amendment_proposed | :amended | :amendment_dropped | :amendment_expired
}
