import ../broker { Broker, Outcome, write_notice }
import ../core/events { Event }
import ../core/notices { Notice }
import ../core/offers { News, Offer, Refusal }
import ./samples { bea }
import ./model { Model }
import ./traffic { Traffic, cars, live_offers, people }

const window = 3h

// The model keeps each offer's notices in order, but goes through the offers in its own.
fn by_offer(notices: [Notice]) -> List<Notice> { notices.sorted_by(notice => notice.offer.id) }

// Returns the names of the news and the refusals that came up.
fn compare_with_model(seed: Int, steps: Int) -> Set<Text> {
  var broker = Broker.new(window), model = Model { window }, traffic = Traffic.new(seed)
  var met = Set<Text>()
  for step in 0..steps {
    // The model never restarts, so this shows that a restart loses nothing.
    if step % 37 == 36 { broker = restarted(broker) }
    event = traffic.next(model.offers)
    now = traffic.now
    made_before = model.made
    model = model.after(now, event) catch refusal {
      expect broker.refusal(now, event) == refusal
      met.add(refusal.name)
      continue
    }

    outcome = broker.report(now, event)
    expect by_offer(outcome.notices) == by_offer(model.notices)
    expect outcome.next_deadline == model.deadlines().first()?.0
    expect outcome.new_offer.map(id => Int(id))
      == if model.made > made_before { some(model.made) } else { none }
    expect live_offers(broker) == model.offers
    for notice in outcome.notices { met.add(notice.news.name) }

    (car, viewer) = (cars[model.made % cars.size], people[model.made % people.size])
    expect broker.offers_for(car, viewer) == model.offers.filter(offer => {
      offer.car == car and (offer.buyer == viewer or offer.seller == viewer)
    })
  }

  met
}

fn restarted(broker: Broker) -> Broker {
  Broker.restore(broker.save()) catch problem { panic("a broker's own snapshot is {problem.name}") }
}

fn Broker.refusal(edit self, now: Moment, event: Event) -> Refusal? {
  _ = @report(now, event) catch refusal { return refusal }
  none
}

test "the broker agrees with a plain model" (seed: Int) { _ = compare_with_model(seed, 200) }

test "a long run agrees too, and meets every kind of news and refusal" {
  met = compare_with_model(1, 10_000)
  expect News.all.filter(news => not met.has(news.name)) == []
  expect Refusal.all.filter(refusal => not met.has(refusal.name)) == []
}

// Returns all that Bea, who sells nothing, could learn from a run.
fn beas_view(take traffic: Traffic) -> (List<Text>, List<Refusal?>) {
  var broker = Broker.new(window), notices = List<Text>(), refusals = List<Refusal?>()
  for _ in 0..200 {
    event = traffic.next(live_offers(broker))
    outcome = broker.report(traffic.now, event) catch refusal {
      refusals.push(refusal)
      continue
    }

    refusals.push(none)
    notices.extend(outcome.notices.filter(notice => notice.to == bea).map(write_notice))
  }

  (notices, refusals)
}

test "nothing that Bea hears depends on whether Ali outbids her" (seed: Int) {
  expect beas_view(Traffic.new(seed, -4_000, none)) == beas_view(Traffic.new(seed, 4_000, none))
}

// The other prices are whole thousands of fils, so Ali's meet and beat the same ones in both runs.
test "with instant prices, it doesn't depend on how far he outbids her" (seed: Int) {
  expect beas_view(Traffic.new(seed, 1)) == beas_view(Traffic.new(seed, 999))
}

// Returns every answer that the broker gives in a run.
fn all_answers(take traffic: Traffic) -> (List<Outcome>, List<(Int, Refusal)>, List<Offer>) {
  var broker = Broker.new(window)
  var outcomes = List<Outcome>(), refusals = List<(Int, Refusal)>(), shown = List<Offer>()
  for step in 0..200 {
    event = traffic.next(live_offers(broker))
    outcomes.push(broker.report(traffic.now, event) catch refusal {
      refusals.push((step, refusal))
      continue
    })

    shown.extend(live_offers(broker))
    for car in cars {
      shown.extend(people.flat_map(viewer => broker.offers_for(car, viewer)))
    }
  }

  (outcomes, refusals, shown)
}

test "no answer depends on an instant price, beyond which offers meet it" (seed: Int) {
  expect all_answers(Traffic.new(seed, 0, 0)) == all_answers(Traffic.new(seed, 0, -999))
}
