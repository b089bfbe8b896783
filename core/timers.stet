// Keeps the offers' deadlines in order.

import sorted { SortedMap }
import ./index { has_no_repeats }
import ./offers { OfferId }

pub type Timers { queue: SortedMap<(Moment, OfferId), ()> }
  claim @queue.is_valid()

pub fn Timers.new() -> Timers {
  claim every due: Moment, id: OfferId { not result.has(due, id) }

  Timers { queue: SortedMap.new() }
}

pub fn Timers.add(edit self, due: Moment, id: OfferId) {
  claim @has(due, id) and @differs_only_at(old self, due, id)

  _ = @queue.put((due, id), ())
}

pub fn Timers.remove(edit self, due: Moment, id: OfferId) {
  claim not @has(due, id) and @differs_only_at(old self, due, id)

  _ = @queue.remove((due, id))
}

pub fn Timers.earliest(self) -> Moment? {
  claim every due: Moment, id: OfferId {
    if @has(due, id) { result is some(first) and first <= due }
  }

  claim if result is some(first) {
    any id: OfferId { @has(first, id) }
  }

  (due, id) = (try @queue.first()).key
  prove @has(due, id)
  due
}

// The earliest deadline comes first, and in a tie the oldest offer.
pub fn Timers.due_by(self, now: Moment) -> List<OfferId> {
  claim every due: Moment, id: OfferId {
    if @has(due, id) and due <= now { result.has(id) }
  }

  claim if @has_one_per_offer() { has_no_repeats(result) }

  claim every id in result {
    any due: Moment { @has(due, id) and due <= now }
  }

  var ids = List<OfferId>()
  for entry in @queue.iter() {
    (due, id) = entry.key
    if due > now { break }
    ids.push(id)
  }

  ids
}

pub spec fn Timers.has(self, due: Moment, id: OfferId) -> Bool {
  any entry in @queue.entries() { entry.key == (due, id) }
}

spec fn Timers.differs_only_at(self, other: Timers, due: Moment, id: OfferId) -> Bool {
  every d: Moment, i: OfferId { (d, i) == (due, id) or @has(d, i) == other.has(d, i) }
}

spec fn Timers.has_one_per_offer(self) -> Bool {
  every a in @queue.entries() {
    every b in @queue.entries() { a.key.1 != b.key.1 or a.key == b.key }
  }
}

pub proof fn Timers.deadlines_are_unique(self) {
  require every a: Moment, b: Moment, id: OfferId { a == b or not @has(a, id) or not @has(b, id) }
  claim @has_one_per_offer()

  prove every entry in @queue.entries() { @has(entry.key.0, entry.key.1) }
}
