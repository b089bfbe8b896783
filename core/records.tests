import ./offers { Amendment }
import ../tests/samples { ali, as_is, at_least, firm_at, hour, inspected, patrol, sam }

test "any event reads back, with its time" (at: Moment, event: Event) {
  expect from_line(to_line(at, event)) == (at, event)
}

test "a record is one line, whatever is in a name" {
  odd = each("\n", "\r", "\u{b}", "\u{c}", "\u{1e}", "\u{85}", "\u{2028}", "\u{2029}", "\u{0}")
  event = Event.list_car(patrol, UserId(each("", " \"", `\`) + odd))
  line = to_line(hour(9), event)
  expect not line.contains(odd) and from_line(line) == (hour(9), event)
}

// Sites have stored lines like these, so they must never be edited to suit a change.
const first_records: List<Text> = [
  `527ccd53 {"at":"1970-01-01T09:00:00.000Z","event":{"list_car":["patrol","sam"]}}`,
  `5ff8f669 {"at":"1970-01-01T09:00:00.000Z","event":{"delist_car":["patrol","sam"]}}`,
  `20fd8e18 {"at":"1970-01-01T09:00:00.000Z","event":{"make_offer":["patrol","ali",{"price":90000.00,"inspection":259200,"expires":"1970-01-03T00:00:00.000Z"}]}}`,
  `c42b7817 {"at":"1970-01-01T09:00:00.000Z","event":{"counter":{"offer":1,"by":"ali","revision":2,"terms":{"price":88000.50,"expires":"1970-01-03T00:00:00.000Z"}}}}`,
  `911b85a1 {"at":"1970-01-01T09:00:00.000Z","event":{"accept":{"offer":1,"by":"ali","revision":2,"terms":{"price":88000.50,"expires":"1970-01-03T00:00:00.000Z"}}}}`,
  `c1885d99 {"at":"1970-01-01T09:00:00.000Z","event":{"renew":{"offer":1,"by":"ali","revision":2,"terms":{"price":88000.50,"expires":"1970-01-03T00:00:00.000Z"}}}}`,
  `e60b9d3d {"at":"1970-01-01T09:00:00.000Z","event":{"withdraw":[1,"ali"]}}`,
  `df87afc8 {"at":"1970-01-01T09:00:00.000Z","event":{"back_out":[1,"ali"]}}`,
  `bf8c8571 {"at":"1970-01-01T09:00:00.000Z","event":{"pass_inspection":1}}`,
  `369c80be {"at":"1970-01-01T09:00:00.000Z","event":{"fail_inspection":1}}`,
  `b7329bdc {"at":"1970-01-01T09:00:00.000Z","event":{"complete_sale":1}}`,
  `7c082c3a {"at":"1970-01-01T09:00:00.000Z","event":"tick"}`,
]

test "the first release's records are still read" {
  id = OfferId(1)
  reply = Reply { offer: id, by: ali, revision: 2, terms: as_is(88_000.5) }
  events: List<Event> = [
    :list_car(patrol, sam),
    :delist_car(patrol, sam),
    :make_offer(patrol, ali, inspected(90_000)),
    :counter(reply),
    :accept(reply),
    :renew(reply),
    :withdraw(id, ali),
    :back_out(id, ali),
    :pass_inspection(id),
    :fail_inspection(id),
    :complete_sale(id, none),
    :tick,
  ]

  expect first_records.map(line => from_line(line)) == events.map(event => (hour(9), event))
}

// The same goes for these, from the release that added amendments.
const amendment_records: List<Text> = [
  `d0dedb7f {"at":"1970-01-01T09:00:00.000Z","event":{"propose_amendment":{"offer":1,"by":"ali","revision":2,"amendment":{"price":86000.50,"inspection_until":"1970-01-05T00:00:00.000Z","expires":"1970-01-01T18:00:00.000Z"}}}}`,
  `bdb758f8 {"at":"1970-01-01T09:00:00.000Z","event":{"accept_amendment":{"offer":1,"by":"ali","revision":2,"amendment":{"price":86000.50,"expires":"1970-01-01T18:00:00.000Z"}}}}`,
  `dc4cea69 {"at":"1970-01-01T09:00:00.000Z","event":{"drop_amendment":[1,"ali",2]}}`,
  `95bc2f8e {"at":"1970-01-01T09:00:00.000Z","event":{"complete_sale_at":[1,86000.50]}}`,
]

test "the first records of amendments are still read" {
  amendment = Amendment { ..firm_at(86_000.5, hour(18)), inspection_until: hour(96) }
  reply = AmendmentReply { offer: OfferId(1), by: ali, revision: 2, amendment }
  events: List<Event> = [
    :propose_amendment(reply),
    :accept_amendment(AmendmentReply { ..reply, amendment: firm_at(86_000.5, hour(18)) }),
    :drop_amendment(OfferId(1), ali, 2),
    :complete_sale(OfferId(1), 86_000.5),
  ]

  expect amendment_records.map(line => from_line(line)) == events.map(event => (hour(9), event))
}

// And for these, from the release that added instant prices.
const instant_price_records: List<Text> = [
  `d63cb27f {"at":"1970-01-01T09:00:00.000Z","event":{"set_instant_price":["patrol","sam",{"price":90000.00,"longest_inspection":259200}]}}`,
  `7487bc4c {"at":"1970-01-01T09:00:00.000Z","event":{"set_instant_price":["patrol","sam",{"price":87000.50}]}}`,
  `4e93cfd2 {"at":"1970-01-01T09:00:00.000Z","event":{"clear_instant_price":["patrol","sam"]}}`,
]

test "the first records of instant prices are still read" {
  events: List<Event> = [
    :set_instant_price(patrol, sam, at_least(90_000)),
    :set_instant_price(patrol, sam, InstantPrice { price: 87_000.5, longest_inspection: none }),
    :clear_instant_price(patrol, sam),
  ]

  expect instant_price_records.map(line => from_line(line)) == events.map(event => (hour(9), event))
}

test "a whole record is refused if its kind, a field or a value is unknown" {
  (was, now) = each(
    ("make_offer", "make_gift"),
    ("inspection", "test_drive"),
    ("90000.00", each("90000.001", "0.00")),
    ("259200", "0"),
    (`"ali"`, `""`),
  )

  body = first_records[2][9..].replace(was, now)
  expect from_line(checksum_of(body) + " " + body) fails :unknown
}
