// Rules about several calls of the broker. Each is a function that makes those calls and says
// whether the rule held, and it's only here to be proved.

part of broker

pub data Reported { now: Moment, event: Event }

// Rule 9. Once an offer has closed, its number finds nothing, whatever is reported later.
pub fn never_comes_back(edit broker: Broker, id: OfferId, later: [Reported]) -> Bool {
  claim result

  if broker.market.book.get(id) is none { return true }
  var has_closed = false
  for reported in later {
    invariant Int(id) <= broker.market.offers_made
    invariant has_closed == (broker.market.book.get(id) is none)

    _ = broker.report(reported.now, reported.event) catch _ { continue }
    is_live = broker.market.book.get(id) is not none
    if has_closed and is_live { return false }
    has_closed = not is_live
  }

  true
}
