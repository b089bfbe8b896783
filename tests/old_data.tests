// What earlier releases wrote. Sites have stored data like this, so it must never be edited to suit
// a change.

import codec
import ../broker { Broker, read_notice, read_record }
import ../core/notices { Notice }
import ./samples { ali, cy, firm_at, january, proposed_by }

// From the last release without amendments. Ali has a deal for Sam's Patrol, which holds Bea's
// offer for it and Ali's for Dana's Camry.
const snapshot: List<Text> = [
  "84e8b24b842f0b3e3a32ab94d06446706174726f6c4373616d4563616d72794464616e6103a3077f087712955cd85d8e",
  "b98fc256d24373616dc0709446706174726f6c020243626561836e4eebe40df91a004786e01e0084482e8b6406437361",
  "6dc1178c1e00e88a40b4640646706174726f6c010243616c69836e4eebe40df91a4054891c002086593c1e0084482e8b",
  "64064464616e61c09c384563616d7279030243616c69836e4eebe40df91a00093de01e0084482e8b64061c00b0eb0e0a",
]

const pass = `f974b5bb {"at":"2027-01-07T15:00:00.000Z","event":{"pass_inspection":1}}`
const sale = `5deda392 {"at":"2027-01-07T15:00:00.000Z","event":{"complete_sale":1}}`
const acceptance = `{"to":"ali","news":"accepted","deadline":"2027-01-10T10:00:00.000Z","offer":{"id":1,"car":"patrol","buyer":"ali","seller":"sam","revision":2,"stage":"inspecting","stage_until":"2027-01-10T10:00:00.000Z","price":"90000.00","inspection_seconds":259200,"expires":"2027-01-08T09:00:00.000Z"}}`

fn restored() -> Broker {
  Broker.restore(codec.from_hex(snapshot.join("")) else panic("it's hex"))
}

fn Broker.replay(edit self, record: Str) -> List<Notice> {
  (now, event) = read_record(record)
  @report(now, event).notices
}

test "an old snapshot and old records still sell the car" {
  var broker = restored()
  _ = broker.replay(pass)
  notices = broker.replay(sale)
  expect notices.map(notice => notice.news)
    == [:sold, :sold, :sold_elsewhere, :sold_elsewhere, :bought_elsewhere, :bought_elsewhere]
  expect notices[0].offer.terms.price == 90_000
}

test "an old written notice is read as one with nothing pending" {
  deal = restored().shopping_list(ali)[0]
  expect deal.pending is none and not deal.is_amended
  expect read_notice(acceptance)
    == Notice { to: ali, news: :accepted, offer: deal, deadline: january(10, 10) }
}

// From the last release without instant prices. Bea's offer for Sam's Patrol awaits him, and Cy has
// asked for a lower price in his deal for Dana's Camry.
const later_snapshot: List<Text> = [
  "344013d8842f0b3e3a32ab94d06446706174726f6c4373616d4563616d72794464616e6102a209ad027f087712955cd8",
  "5d8eb98fc256d283e6004373616dc0362a46706174726f6c010143626561836e4eebe40df91a004786e01e0084482e8b",
  "6406e0004464616e61c0dab54563616d72790203426379836e4eebe40df91a00093de01e0084482e8b640682bf980ed6",
  "426379836e4e6db00df91a60823be01e00e8a19b7e64061c00b0eb0e0a",
]

const high_offer = `ea8d4a94 {"at":"2027-01-07T11:00:00.000Z","event":{"make_offer":["patrol","ali",{"price":95000.00,"expires":"2027-01-08T09:00:00.000Z"}]}}`
const offered = `{"to":"ali","news":"offered","deadline":"2027-01-08T09:00:00.000Z","offer":{"id":3,"car":"patrol","buyer":"ali","seller":"sam","revision":1,"stage":"awaiting_seller","stage_until":null,"price":"95000.00","inspection_seconds":null,"expires":"2027-01-08T09:00:00.000Z","pending":null,"is_amended":false}}`

test "after a snapshot from before instant prices, a high offer still awaits the seller" {
  var broker = Broker.restore(codec.from_hex(later_snapshot.join("")) else panic("it's hex"))
  expect broker.shopping_list(cy)[0].pending == proposed_by(cy, firm_at(39_000, january(7, 18)))

  notices = broker.replay(high_offer)
  expect notices.size == 2 and notices[0] == read_notice(offered)
  expect broker.shopping_list(ali)[0].stage == :awaiting_seller
}
