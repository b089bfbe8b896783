// Keeps the offers' deadlines in order.

import sorted { SortedMap }
import ./offers { OfferId }

pub type Timers { queue: SortedMap<(Moment, OfferId), ()> }

pub fn Timers.new() -> Timers { Timers { queue: SortedMap.new() } }

pub fn Timers.add(edit self, due: Moment, id: OfferId) { _ = @queue.put((due, id), ()) }

pub fn Timers.remove(edit self, due: Moment, id: OfferId) { _ = @queue.remove((due, id)) }

pub fn Timers.earliest(self) -> Moment? { (try @queue.first()).key.0 }

// The earliest deadline comes first, and in a tie the oldest offer.
pub fn Timers.due_by(self, now: Moment) -> List<OfferId> {
  var ids = List<OfferId>()
  for entry in @queue.iter() {
    (due, id) = entry.key
    if due > now { break }
    ids.push(id)
  }

  ids
}
