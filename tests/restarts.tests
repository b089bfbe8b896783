// What README.md promises a backend that restarts.

import ../broker { Broker, Outcome }
import ../core/events { Event }
import ../core/notices { Notice }
import ../core/offers { OfferId, UserId }
import ./traffic { Traffic, live_offers }

// An event that succeeded, with a snapshot from just before it.
data Logged { saved: List<u8>, now: Moment, event: Event, outcome: Outcome }

// Runs a broker that never restarts. Like a backend, this doesn't log the events that are refused.
fn log_of(seed: Int, steps: Int) -> List<Logged> {
  var broker = Broker.new(3h), traffic = Traffic.new(seed), log = List<Logged>()
  for _ in 0..steps {
    event = traffic.next(live_offers(broker))
    saved = broker.save()
    outcome = broker.report(traffic.now, event) catch _ { continue }
    log.push(Logged { saved, now: traffic.now, event, outcome })
  }

  log
}

// Restores the first entry's snapshot, and reports all of the events again.
fn replay(log: [Logged]) -> List<Outcome> {
  var broker = Broker.restore((log.first() else return []).saved)
  log.map(entry => broker.report(entry.now, entry.event))
}

fn key_of(notice: Notice) -> (UserId, OfferId, Int) {
  (notice.to, notice.offer.id, notice.offer.revision)
}

fn expect_same_outcomes(log: [Logged]) {
  for start in 0..log.size {
    later = log[start..].first_items(20)
    expect replay(later) == later.map(entry => entry.outcome)
  }
}

test "a restored broker gives the same notices in the same order" (seed: Int) {
  expect_same_outcomes(log_of(seed, 100))
}

test "it does so wherever a long run is restarted" { expect_same_outcomes(log_of(1, 3_000)) }

test "no two notices share a recipient, an offer and a revision" (seed: Int) {
  var keys = Set<(UserId, OfferId, Int)>()
  for notice in log_of(seed, 300).flat_map(entry => entry.outcome.notices) {
    expect not keys.has(key_of(notice))
    keys.add(key_of(notice))
  }
}

test "a backend that skips the notices it has sent delivers each one once" (
  seed: Int,
  a: u8,
  b: u8,
) {
  log = log_of(seed, 200)
  all = log.flat_map(entry => entry.outcome.notices)

  // It crashes at some time after its last snapshot, perhaps partway through an event's notices.
  saved_at = a % (log.size + 1)
  sent_by_then = log[..saved_at].sum(entry => entry.outcome.notices.size)
  var sent = copy all.first_items(sent_by_then + b % 40)
  var keys = Set.of(sent.map(key_of))
  for notice in replay(log[saved_at..]).flat_map(outcome => outcome.notices) {
    if not keys.has(key_of(notice)) { sent.push(notice) }
    keys.add(key_of(notice))
  }

  expect sent == all
}
