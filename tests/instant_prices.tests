// Sam has said that he'd take AED 90,000 for his Patrol, with up to 72 hours for an inspection.

import ../broker { Broker, Outcome }
import ../core/events { Event }
import ../core/offers { UserId }
import ../core/samples { at_least, camry, january, patrol, sam }

const dana = UserId("dana")
const silence = Outcome { notices: [], new_offer: none, next_deadline: none }

fn today(hours: Int) -> Moment { january(7, hours) }

fn priced() -> Broker {
  var broker = Broker.new(12h)
  expect broker.report(today(9), :list_car(patrol, sam)) == silence
  expect broker.report(today(9), :set_instant_price(patrol, sam, at_least(90_000))) == silence
  broker
}

test "only the seller of a listed car can set or clear its instant price" {
  var broker = priced()
  event = each(
    Event.set_instant_price(patrol, dana, at_least(each(1, 90_000))),
    :clear_instant_price(patrol, dana),
    :set_instant_price(camry, sam, at_least(40_000)),
    :clear_instant_price(camry, sam),
  )

  expect broker.report(today(10), event) fails :no_such_car
  expect broker.save() == priced().save()
}

test "clearing succeeds even if there's nothing to clear" {
  var broker = priced()
  for _ in 0..2 {
    expect broker.report(today(10), :clear_instant_price(patrol, sam)) == silence
  }
}
