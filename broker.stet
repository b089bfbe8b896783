// Runs private offers and counteroffers between the buyers and sellers of used cars.
//
// The backend reports each event with its time, and gets back the notices to send and the next
// deadline. The broker reads no clock and sends nothing, so the same events always give the same
// answers.

// A panic would cost the backend every live offer, so a release has to prove each guard.
must only panic explicitly

part proved

import ./core/events { Event }
import ./core/market { Market, Progress, Turn }
import ./core/notices { Notice }
import ./core/offers {
  AmendmentReply, CarId, InstantPrice, Offer, OfferId, Refusal, UserId, Window,
}
import ./core/records { BadRecord }
import ./core/rules
import ./core/snapshots { BadSnapshot, Snapshot }
import ./core/written_notices { BadNotice }

// All of one site's listed cars and live offers.
pub type Broker { market: Market }
  claim @market.is_sound() and @market.is_aligned()
  // Rules 1 and 2.
  claim rules.no_deals_overlap(@market.book)
  // Rule 6.
  claim rules.held_exactly_when_blocked(@market.book)
  claim rules.suspended_exactly_when_buying(@market.book)
  // An instant price takes effect at once.
  claim rules.no_good_offer_waits(@market.book, @market.instant_prices)

// What the backend has to do after an event.
pub data Outcome {
  // Send each one only to the person that it names, and in this order. Those about overdue offers
  // and expired amendments come first, whoever's they are.
  notices: List<Notice>,
  // If the event made an offer, this is its number.
  new_offer: OfferId?,
  // When to report a tick, if nothing else has happened by then. It replaces any earlier one.
  next_deadline: Moment?,
}

// Makes a broker that has no cars. A buyer gets `renewal_window` to renew an offer that's revived.
export fn Broker.new(renewal_window: Window) -> Broker {
  claim result.market.renewal_window == renewal_window and result.market.sellers.is_empty()
  claim every id: OfferId { result.market.book.get(id) is none }

  Broker { market: Market.new(renewal_window) }
}

// Applies an event, after ending the offers and amendments whose deadlines have come. An event
// that's refused changes nothing, so those then wait for the next one. If an offer then meets its
// car's instant price, it's accepted for the seller.
//
// `now` is the time of this call, even for news of something earlier. New deadlines run from it, so
// an earlier time would leave the buyers of revived offers less time to renew, or none.
export fn Broker.report(edit self, now: Moment, event: Event) -> Outcome fails Refusal {
  spec before = old @market.book

  // An event succeeds exactly if it's valid, and then takes effect. A broker that refused
  // everything would keep the numbered rules too, but not these.
  claim succeeds == rules.is_valid(event, before, old @market.sellers, now)
  claim if succeeds {
    rules.takes_effect(event, before, @market.book, result.new_offer)
  }

  claim if fails { identical(self, old self) }

  // Rule 3. Nobody is bound except to what they agreed to. Rules 1 and 2 are claimed of `Broker`.
  claim rules.deals_are_agreed(before, @market.book, @market.instant_prices, event, now)
  claim rules.deals_stand(before, @market.book, event, now)
  claim rules.inspections_are_kept(before, @market.book, event)
  claim rules.proposals_are_meant(before, @market.book, event, now)
  claim rules.revisions_rise(before, @market.book)

  // Rule 3, for instant prices. The seller's latest one counts, and it takes the best offer.
  claim if succeeds {
    rules.best_offer_wins(before, @market.book, @market.instant_prices, now)
  }

  claim if succeeds {
    rules.instant_prices_follow(old @market.instant_prices, @market.instant_prices, before, event)
  }

  // Rules 4 and 6. An offer on hold comes back when the deal fails, and then needs fresh consent.
  claim rules.only_holds_are_revived(before, @market.book, now, @market.renewal_window)
  claim @market.renewal_window == old @market.renewal_window
  claim every id: OfferId {
    if before.get(id) is some(deal) and rules.breaks(event, deal, now) {
      succeeds and rules.backups_step_in(deal, before, @market.book, now + @market.renewal_window)
    }
  }

  // Rule 5. Prices stay private. The last of these lets proved.stet compare two refusals.
  claim if succeeds {
    every notice in result.notices {
      rules.is_private(notice, before) or rules.is_private(notice, @market.book)
    }
  }

  claim if rules.is_from_stranger(event, before) { fails :no_such_offer }
  claim if (old @market).plan(event, now) fails refusal { fails refusal } else { succeeds }

  // Rule 7. No deadline is missed, and people are told the truth about every change.
  claim rules.inspections_get_their_window(before, @market.book, now)
  claim if succeeds {
    rules.closed_exactly_when_due(before, @market.book, event, now)
  }

  claim if succeeds {
    rules.is_earliest_deadline(result.next_deadline, @market.book)
  }

  claim if succeeds { rules.changes_are_told(before, @market.book, result.notices) }
  claim if succeeds {
    every notice in result.notices {
      rules.is_truthful(notice, before) or rules.is_truthful(notice, @market.book)
    }
  }

  // Rule 8. A car takes offers only while it's listed.
  claim if succeeds {
    rules.listings_follow(old @market.sellers, @market.sellers, before, event)
  }

  // Rule 9. An offer's number is never used again.
  claim if succeeds {
    rules.numbers_are_fresh(
      before,
      @market.book,
      old @market.offers_made,
      @market.offers_made,
      result.new_offer,
    )
  }

  // Rules 13 and 14. An amendment needs both sides, and disturbs nothing else.
  claim if succeeds { rules.amendments_are_meant(before, @market.book, event, now) }
  claim if rules.only_amends(event) { rules.deals_survive(before, @market.book, now) }
  claim if succeeds and rules.only_amends(event) and not rules.has_overdue(before, now) {
    rules.nobody_else_hears(before, @market.book, result.notices)
  }

  // 1. Check the event. Only this step can refuse it, and it changes nothing. The `spec` lines
  // after the others note where each one left things, for the proof.
  plan = @market.plan(event, now)

  // 2. End the offers and amendments whose deadlines have come.
  var notices = List<Notice>()
  @market.meet_deadlines(now, edit notices)
  spec waited = Progress { market: @market, notices }

  // 3. Do what the event asks.
  @market.carry_out(plan, now, edit notices)
  spec acted = Progress { market: @market, notices }

  // 4. Accept the offer, if any, that now meets an instant price.
  answer = @market.plan_instant_answer(plan, now)
  @market.carry_out(answer, now, edit notices)
  spec after = Progress { market: @market, notices }

  spec turn = Turn { event, now, plan, answer, before: old @market, waited, acted, after }
  proof turn.keeps_the_rules()
  Outcome { notices, new_offer: plan.new_offer(), next_deadline: @next_deadline() }
}

// Returns the earliest deadline of any offer, or expiry of any amendment.
export fn Broker.next_deadline(self) -> Moment? {
  claim rules.is_earliest_deadline(result, @market.book)

  @market.book.next_deadline()
}

// Returns a buyer's live offers, oldest first.
export fn Broker.shopping_list(self, buyer: UserId) -> List<Offer> {
  claim every offer in result { offer.buyer == buyer }
  claim every offer in result { @market.book.get(offer.id) == offer }
  claim every id: OfferId {
    if @market.book.get(id) is some(offer) and offer.buyer == buyer { result.has(offer) }
  }

  @market.book.of_buyer(buyer).map(id => copy @market.book.at(id))
}

// Returns those of a car's live offers that the viewer may see, oldest first. The seller sees them
// all, and a buyer only their own.
export fn Broker.offers_for(self, car: CarId, viewer: UserId) -> List<Offer> {
  claim every offer in result { rules.is_party(viewer, offer) and offer.car == car }
  claim every offer in result { @market.book.get(offer.id) == offer }
  claim every id: OfferId {
    if @market.book.get(id) is some(offer) and rules.is_party(viewer, offer) and offer.car == car {
      result.has(offer)
    }
  }

  if @market.sellers.get(car) == viewer {
    return @market.book.for_car(car).map(id => copy @market.book.at(id))
  }

  own = @market.book.between(car, viewer) else return []
  [@market.book.at(own)]
}

// Returns all that the broker knows, to be restored after a restart. It has everybody's prices.
export fn Broker.save(self) -> List<u8> { @market.snapshot().to_bytes() }

// Makes a broker that carries on from where a saved one was. Damaged bytes are refused.
export fn Broker.restore(saved: [u8]) -> Broker fails BadSnapshot {
  market = Market.restore(Snapshot.from_bytes(saved))
  proof market.holds_are_justified()
  Broker { market }
}

// Returns a record of an event and the time that was reported with it, to be stored and reported
// again after a restart. It's one line, with no line break at its end.
export fn write_record(now: Moment, event: Event) -> Text {
  claim not result.has('\n') and not result.has('\r')

  records.to_line(now, event)
}

// Returns the time and the event in a record. One that's cut short or damaged is refused. This
// takes bytes, since a damaged record may not be text.
export fn read_record(line: [u8]) -> (Moment, Event) fails BadRecord { records.from_line(line) }

// Returns a notice as one line of JSON, which a messaging service can read without this library.
export fn write_notice(notice: Notice) -> Text {
  claim not result.has('\n') and not result.has('\r')

  written_notices.to_line(notice)
}

// Returns the notice in what `write_notice` wrote, and refuses text that isn't one.
export fn read_notice(line: [u8]) -> Notice fails BadNotice { written_notices.from_line(line) }
