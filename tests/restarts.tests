// What STORAGE.md promises a backend that restarts.

import ../broker { Broker, Outcome, read_record, write_record }
import ../core/events { Event }
import ../core/notices { Notice }
import ../core/offers { CarId, OfferId, UserId }
import ./samples { agreeing, ali, as_is, hour, patrol, sam }
import ./traffic { Traffic, live_offers }

// The record of an event that succeeded, with a snapshot from just before it.
data Logged { saved: List<u8>, record: Text, outcome: Outcome }

// Runs a broker that never restarts. Like a backend, this doesn't log the events that are refused.
fn log_of(seed: Int, steps: Int) -> List<Logged> {
  var broker = Broker.new(3h), traffic = Traffic.new(seed), log = List<Logged>()
  for _ in 0..steps {
    event = traffic.next(live_offers(broker))
    saved = broker.save()
    outcome = broker.report(traffic.now, event) catch _ { continue }
    log.push(Logged { saved, record: write_record(traffic.now, event), outcome })
  }

  log
}

// Restores the first entry's snapshot, and reports all of the events again.
fn replay(log: [Logged]) -> List<Outcome> {
  var broker = Broker.restore((log.first() else return []).saved)
  log.map(entry => {
    (now, event) = read_record(entry.record)
    broker.report(now, event)
  })
}

fn key_of(notice: Notice) -> (UserId, OfferId, Int) {
  (notice.to, notice.offer.id, notice.offer.revision)
}

fn expect_same_outcomes(log: [Logged]) {
  for start in 0..log.size {
    later = log[start..].first_items(20)
    expect replay(later) == later.map(entry => entry.outcome)
  }
}

test "a restored broker gives the same notices in the same order" (seed: Int) {
  expect_same_outcomes(log_of(seed, 100))
}

test "it does so wherever a long run is restarted" { expect_same_outcomes(log_of(1, 3_000)) }

// Others bid for the Patrol, and so does Ali, who also bids for other cars. The counteroffers then
// shuffle the broker's indexes, which a restored one builds afresh.
fn crowded_site() -> Broker {
  var broker = Broker.new(3h)
  _ = broker.report(hour(0), :list_car(patrol, sam))
  _ = broker.report(hour(0), :make_offer(patrol, ali, as_is(90_000)))
  for name in ["e", "b", "f", "a", "d", "c"] {
    _ = broker.report(hour(0), :list_car(CarId(name), sam))
    _ = broker.report(hour(0), :make_offer(CarId(name), ali, as_is(40_000)))
    _ = broker.report(hour(0), :make_offer(patrol, UserId(name), as_is(80_000)))
  }

  for offer in broker.offers_for(patrol, sam)[1..4] + broker.shopping_list(ali)[1..4] {
    _ = broker.report(hour(0), :counter(agreeing(sam, offer)))
  }

  broker
}

test "a crowd is told oldest first, with a restart or without" {
  var broker = crowded_site()
  if each(false, true) { broker = Broker.restore(broker.save()) }
  first = broker.shopping_list(ali)[0]
  accept = Event.accept(agreeing(sam, first))

  // A car's offers come before a buyer's, and deadlines that tie go by the offer's number.
  (for_car, of_buyer) = ([3, 5, 7, 9, 11, 13], [2, 4, 6, 8, 10, 12])
  around: List<Int> = [1] + for_car + of_buyer
  steps: List<(Int, Event, List<Int>)> = each(
    [(1, accept, around), (2, :back_out(first.id, ali), around)],
    [(1, accept, around), (2, :complete_sale(first.id, none), around)],
    [(1, :delist_car(patrol, sam), [1] + for_car)],
    [(48, :tick, around.sorted())],
  )

  for (at, event, numbers) in steps {
    told =
      broker.report(hour(at), event).notices.map(notice => (Int(notice.offer.id), notice.to == sam))
    expect told == numbers.flat_map(number => [(number, false), (number, true)])
  }
}

test "no two notices share a recipient, an offer and a revision" (seed: Int) {
  var keys = Set<(UserId, OfferId, Int)>()
  for notice in log_of(seed, 300).flat_map(entry => entry.outcome.notices) {
    expect not keys.has(key_of(notice))
    keys.add(key_of(notice))
  }
}

test "a backend that skips the notices it has sent delivers each one once" (
  seed: Int,
  a: u8,
  b: u8,
) {
  log = log_of(seed, 200)
  all = log.flat_map(entry => entry.outcome.notices)

  // It crashes at some time after its last snapshot, perhaps partway through an event's notices.
  saved_at = a % (log.size + 1)
  sent_by_then = log[..saved_at].sum(entry => entry.outcome.notices.size)
  var sent = copy all.first_items(sent_by_then + b % 40)
  var keys = Set.of(sent.map(key_of))
  for notice in replay(log[saved_at..]).flat_map(outcome => outcome.notices) {
    if not keys.has(key_of(notice)) { sent.push(notice) }
    keys.add(key_of(notice))
  }

  expect sent == all
}

// What a disk or a network may do to a snapshot or a record.
type Damage =
  | flip(at: u16, bit: u8)
  | overwrite(at: u16, run: List<u8>)
  | insert(at: u16, byte: u8)
  | drop(at: u16)
  | cut_short(at: u16)
  // A write stopped partway, so the rest is still the one before it.
  | tear(at: u16)

fn Damage.done_to(self, saved: [u8], earlier: [u8]) -> List<u8> {
  var damaged = copy saved
  match self {
    :flip(at, bit) => damaged[at % saved.size] ^= u8(1) << (bit % 8)
    :overwrite(at, run) => for i, byte in run { damaged[(at + i) % saved.size] = byte }
    :insert(at, byte) => damaged.insert(at % saved.size, byte)
    :drop(at) => _ = damaged.remove(at % saved.size)
    :cut_short(at) => damaged.truncate(at % saved.size)
    :tear(at) => {
      damaged.truncate(at % saved.size)
      damaged.extend(earlier[min(damaged.size, earlier.size)..])
    }
  }

  damaged
}

test "a snapshot is restored only if it's just as a broker saved it" (
  seed: Int,
  harms: List<Damage>,
) {
  [.., earlier, last] = log_of(seed, 100) else return
  for harm in harms {
    damaged = harm.done_to(last.saved, earlier.saved)
    if damaged != last.saved and damaged != earlier.saved { expect Broker.restore(damaged) fails _ }
  }
}

test "a record is read only if it's just as it was written" (
  now: Moment,
  event: Event,
  other: Event,
  harms: List<Damage>,
) {
  (record, earlier) = (write_record(now, event).into_bytes(), write_record(now, other).into_bytes())
  for harm in harms {
    damaged = harm.done_to(record, earlier)
    if damaged != record and damaged != earlier { expect read_record(damaged) fails :damaged }
  }
}

test "no bit of a crowded site's snapshot can be flipped unnoticed" {
  var saved = crowded_site().save()
  for at in 0..saved.size {
    for bit in 0..8 {
      saved[at] ^= u8(1) << bit
      expect Broker.restore(saved) fails :unreadable
      saved[at] ^= u8(1) << bit
    }
  }
}
