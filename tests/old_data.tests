// What earlier releases wrote, oldest first. Each is named for what it added. Sites have stored
// data like this, so it must never be edited to suit a change.

import codec
import ../broker { Broker, read_notice, read_record }
import ../core/events { Event }
import ../core/notices { Notice }
import ../core/offers { Amendment, AmendmentReply, InstantPrice, OfferId, Reply }
import ./helpers { offer_of }
import ./samples {
  ali, as_is, at_least, bea, camry, cy, firm_at, hour, inspected, january, patrol, proposed_by, sam,
}

fn restored(hex: [Text]) -> Broker {
  Broker.restore(codec.from_hex(hex.join("")) else panic("it's hex"))
}

fn Broker.replay(edit self, record: Str) -> List<Notice> {
  (now, event) = read_record(record)
  @report(now, event).notices
}

fn expect_records_of(events: [Event], records: [Text]) {
  expect records.map(line => read_record(line)) == events.map(event => (hour(9), event))
}

// The first release had only snapshots, with no checksum. This one was saved from Go, and Ali has a
// deal for the Patrol.
const first_release_snapshot: List<Text> = [
  "842f0b3e3a32ab94d06446706174726f6c4373616d4563616d72794373616d03a3077f087712955cd85d8eb98fc256",
  "d24373616dc0709446706174726f6c020243626561836e4eebe40df91a20b381e01e4036d3f19b64064373616dc117",
  "8c1e4096aa0fb0640646706174726f6c010243616c69836e4eebe40df91a4054891c002086593c1e4036d3f19b6406",
  "4373616dc09c384563616d7279030243616c69836e4eebe40df91a00093de01e4036d3f19b64061c00b0eb0e0a",
]

test "a snapshot from before the checksum is still restored" {
  broker = restored(first_release_snapshot)
  deal = offer_of(broker, ali, patrol)
  expect deal.stage is :inspecting(_) and deal.terms.price == 90_000
  expect offer_of(broker, bea, patrol).stage == :backup
  expect offer_of(broker, ali, camry).stage == :suspended
}

// The records release added records and written notices. This has a record of each kind.
const records_release_records: List<Text> = [
  `527ccd53 {"at":"1970-01-01T09:00:00.000Z","event":{"list_car":["patrol","sam"]}}`,
  `5ff8f669 {"at":"1970-01-01T09:00:00.000Z","event":{"delist_car":["patrol","sam"]}}`,
  `20fd8e18 {"at":"1970-01-01T09:00:00.000Z","event":{"make_offer":["patrol","ali",{"price":90000.00,"inspection":259200,"expires":"1970-01-03T00:00:00.000Z"}]}}`,
  `c42b7817 {"at":"1970-01-01T09:00:00.000Z","event":{"counter":{"offer":1,"by":"ali","revision":2,"terms":{"price":88000.50,"expires":"1970-01-03T00:00:00.000Z"}}}}`,
  `911b85a1 {"at":"1970-01-01T09:00:00.000Z","event":{"accept":{"offer":1,"by":"ali","revision":2,"terms":{"price":88000.50,"expires":"1970-01-03T00:00:00.000Z"}}}}`,
  `c1885d99 {"at":"1970-01-01T09:00:00.000Z","event":{"renew":{"offer":1,"by":"ali","revision":2,"terms":{"price":88000.50,"expires":"1970-01-03T00:00:00.000Z"}}}}`,
  `e60b9d3d {"at":"1970-01-01T09:00:00.000Z","event":{"withdraw":[1,"ali"]}}`,
  `df87afc8 {"at":"1970-01-01T09:00:00.000Z","event":{"back_out":[1,"ali"]}}`,
  `bf8c8571 {"at":"1970-01-01T09:00:00.000Z","event":{"pass_inspection":1}}`,
  `369c80be {"at":"1970-01-01T09:00:00.000Z","event":{"fail_inspection":1}}`,
  `b7329bdc {"at":"1970-01-01T09:00:00.000Z","event":{"complete_sale":1}}`,
  `7c082c3a {"at":"1970-01-01T09:00:00.000Z","event":"tick"}`,
]

test "the records release's records are still read" {
  id = OfferId(1)
  reply = Reply { offer: id, by: ali, revision: 2, terms: as_is(88_000.5) }
  events: List<Event> = [
    :list_car(patrol, sam),
    :delist_car(patrol, sam),
    :make_offer(patrol, ali, inspected(90_000)),
    :counter(reply),
    :accept(reply),
    :renew(reply),
    :withdraw(id, ali),
    :back_out(id, ali),
    :pass_inspection(id),
    :fail_inspection(id),
    :complete_sale(id, none),
    :tick,
  ]

  expect_records_of(events, records_release_records)
}

// Ali has a deal for Sam's Patrol, which holds Bea's offer for it and Ali's for Dana's Camry.
const records_release_snapshot: List<Text> = [
  "84e8b24b842f0b3e3a32ab94d06446706174726f6c4373616d4563616d72794464616e6103a3077f087712955cd85d8e",
  "b98fc256d24373616dc0709446706174726f6c020243626561836e4eebe40df91a004786e01e0084482e8b6406437361",
  "6dc1178c1e00e88a40b4640646706174726f6c010243616c69836e4eebe40df91a4054891c002086593c1e0084482e8b",
  "64064464616e61c09c384563616d7279030243616c69836e4eebe40df91a00093de01e0084482e8b64061c00b0eb0e0a",
]

const records_release_pass =
  `f974b5bb {"at":"2027-01-07T15:00:00.000Z","event":{"pass_inspection":1}}`

const records_release_sale =
  `5deda392 {"at":"2027-01-07T15:00:00.000Z","event":{"complete_sale":1}}`

const records_release_notice = `{"to":"ali","news":"accepted","deadline":"2027-01-10T10:00:00.000Z","offer":{"id":1,"car":"patrol","buyer":"ali","seller":"sam","revision":2,"stage":"inspecting","stage_until":"2027-01-10T10:00:00.000Z","price":"90000.00","inspection_seconds":259200,"expires":"2027-01-08T09:00:00.000Z"}}`

test "an old snapshot and old records still sell the car" {
  var broker = restored(records_release_snapshot)
  _ = broker.replay(records_release_pass)
  notices = broker.replay(records_release_sale)
  expect notices.map(notice => notice.news)
    == [:sold, :sold, :sold_elsewhere, :sold_elsewhere, :bought_elsewhere, :bought_elsewhere]
  expect notices[0].offer.terms.price == 90_000
}

test "an old written notice is read as one with nothing pending" {
  deal = restored(records_release_snapshot).shopping_list(ali)[0]
  expect deal.pending is none and not deal.is_amended
  expect read_notice(records_release_notice)
    == Notice { to: ali, news: :accepted, offer: deal, deadline: january(10, 10) }
}

// The amendments release added these kinds of record.
const amendments_release_records: List<Text> = [
  `d0dedb7f {"at":"1970-01-01T09:00:00.000Z","event":{"propose_amendment":{"offer":1,"by":"ali","revision":2,"amendment":{"price":86000.50,"inspection_until":"1970-01-05T00:00:00.000Z","expires":"1970-01-01T18:00:00.000Z"}}}}`,
  `bdb758f8 {"at":"1970-01-01T09:00:00.000Z","event":{"accept_amendment":{"offer":1,"by":"ali","revision":2,"amendment":{"price":86000.50,"expires":"1970-01-01T18:00:00.000Z"}}}}`,
  `dc4cea69 {"at":"1970-01-01T09:00:00.000Z","event":{"drop_amendment":[1,"ali",2]}}`,
  `95bc2f8e {"at":"1970-01-01T09:00:00.000Z","event":{"complete_sale_at":[1,86000.50]}}`,
]

test "the first records of amendments are still read" {
  amendment = Amendment { ..firm_at(86_000.5, hour(18)), inspection_until: hour(96) }
  reply = AmendmentReply { offer: OfferId(1), by: ali, revision: 2, amendment }
  events: List<Event> = [
    :propose_amendment(reply),
    :accept_amendment(AmendmentReply { ..reply, amendment: firm_at(86_000.5, hour(18)) }),
    :drop_amendment(OfferId(1), ali, 2),
    :complete_sale(OfferId(1), 86_000.5),
  ]

  expect_records_of(events, amendments_release_records)
}

// Bea's offer for Sam's Patrol awaits him, and Cy has asked for a lower price in his deal for
// Dana's Camry.
const amendments_release_snapshot: List<Text> = [
  "344013d8842f0b3e3a32ab94d06446706174726f6c4373616d4563616d72794464616e6102a209ad027f087712955cd8",
  "5d8eb98fc256d283e6004373616dc0362a46706174726f6c010143626561836e4eebe40df91a004786e01e0084482e8b",
  "6406e0004464616e61c0dab54563616d72790203426379836e4eebe40df91a00093de01e0084482e8b640682bf980ed6",
  "426379836e4e6db00df91a60823be01e00e8a19b7e64061c00b0eb0e0a",
]

const amendments_release_high_offer = `ea8d4a94 {"at":"2027-01-07T11:00:00.000Z","event":{"make_offer":["patrol","ali",{"price":95000.00,"expires":"2027-01-08T09:00:00.000Z"}]}}`
const amendments_release_notice = `{"to":"ali","news":"offered","deadline":"2027-01-08T09:00:00.000Z","offer":{"id":3,"car":"patrol","buyer":"ali","seller":"sam","revision":1,"stage":"awaiting_seller","stage_until":null,"price":"95000.00","inspection_seconds":null,"expires":"2027-01-08T09:00:00.000Z","pending":null,"is_amended":false}}`

test "after a snapshot from before instant prices, a high offer still awaits the seller" {
  var broker = restored(amendments_release_snapshot)
  expect broker.shopping_list(cy)[0].pending == proposed_by(cy, firm_at(39_000, january(7, 18)))

  notices = broker.replay(amendments_release_high_offer)
  expect notices.size == 2 and notices[0] == read_notice(amendments_release_notice)
  expect broker.shopping_list(ali)[0].stage == :awaiting_seller
}

// The instant prices release added these kinds of record.
const instant_prices_release_records: List<Text> = [
  `d63cb27f {"at":"1970-01-01T09:00:00.000Z","event":{"set_instant_price":["patrol","sam",{"price":90000.00,"longest_inspection":259200}]}}`,
  `7487bc4c {"at":"1970-01-01T09:00:00.000Z","event":{"set_instant_price":["patrol","sam",{"price":87000.50}]}}`,
  `4e93cfd2 {"at":"1970-01-01T09:00:00.000Z","event":{"clear_instant_price":["patrol","sam"]}}`,
]

test "the first records of instant prices are still read" {
  events: List<Event> = [
    :set_instant_price(patrol, sam, at_least(90_000)),
    :set_instant_price(patrol, sam, InstantPrice { price: 87_000.5, longest_inspection: none }),
    :clear_instant_price(patrol, sam),
  ]

  expect_records_of(events, instant_prices_release_records)
}
