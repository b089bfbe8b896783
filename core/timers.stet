// Keeps the deadlines of offers and their amendments in order.

import sorted { SortedMap }
import ./offers { OfferId }

pub type Timer = (Moment, OfferId)

pub type Timers { queue: SortedMap<Timer, ()> }
  claim @queue.is_valid()

pub fn Timers.new() -> Timers {
  claim every due: Moment, id: OfferId { not result.has(due, id) }

  Timers { queue: SortedMap.new() }
}

pub fn Timers.add(edit self, due: Moment, id: OfferId) {
  claim @has(due, id) and @differs_only_at(old self, due, id)

  _ = @queue.put((due, id), ())
}

pub fn Timers.remove(edit self, due: Moment, id: OfferId) {
  claim not @has(due, id) and @differs_only_at(old self, due, id)

  _ = @queue.remove((due, id))
}

pub fn Timers.earliest(self) -> Moment? {
  claim every due: Moment, id: OfferId {
    if @has(due, id) { result is some(first) and first <= due }
  }

  claim if result is some(first) {
    any id: OfferId { @has(first, id) }
  }

  (due, id) = (try @queue.first()).key
  prove @has(due, id)
  due
}

// The earliest deadline comes first, and in a tie the oldest offer.
pub fn Timers.due_by(self, now: Moment) -> List<Timer> {
  claim every due: Moment, id: OfferId {
    if @has(due, id) and due <= now { result.has((due, id)) }
  }

  claim is_in_order(result)
  claim every timer in result { @has(timer.0, timer.1) and timer.0 <= now }

  var timers = List<Timer>()
  for entry in @queue.iter() {
    (due, id) = entry.key
    if due > now { break }
    timers.push((due, id))
  }

  timers
}

pub spec fn Timers.has(self, due: Moment, id: OfferId) -> Bool {
  any entry in @queue.entries() { entry.key == (due, id) }
}

spec fn Timers.differs_only_at(self, other: Timers, due: Moment, id: OfferId) -> Bool {
  every d: Moment, i: OfferId { (d, i) == (due, id) or @has(d, i) == other.has(d, i) }
}

pub spec fn is_in_order(timers: [Timer]) -> Bool {
  every j in 0..timers.size {
    every i in 0..j { timers[i] < timers[j] }
  }
}
