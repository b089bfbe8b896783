// What the last release without amendments wrote. Sites have stored data like this, so it must
// never be edited to suit a change.
//
// Ali has a deal for Sam's Patrol, which holds Bea's offer for it and Ali's for Dana's Camry.

import codec
import ../broker { Broker, read_notice, read_record }
import ../core/notices { Notice }
import ../core/samples { ali, january }

const snapshot: List<Text> = [
  "84e8b24b842f0b3e3a32ab94d06446706174726f6c4373616d4563616d72794464616e6103a3077f087712955cd85d8e",
  "b98fc256d24373616dc0709446706174726f6c020243626561836e4eebe40df91a004786e01e0084482e8b6406437361",
  "6dc1178c1e00e88a40b4640646706174726f6c010243616c69836e4eebe40df91a4054891c002086593c1e0084482e8b",
  "64064464616e61c09c384563616d7279030243616c69836e4eebe40df91a00093de01e0084482e8b64061c00b0eb0e0a",
]

const pass = `f974b5bb {"at":"2027-01-07T15:00:00.000Z","event":{"pass_inspection":1}}`
const sale = `5deda392 {"at":"2027-01-07T15:00:00.000Z","event":{"complete_sale":1}}`
const acceptance = `{"to":"ali","news":"accepted","deadline":"2027-01-10T10:00:00.000Z","offer":{"id":1,"car":"patrol","buyer":"ali","seller":"sam","revision":2,"stage":"inspecting","stage_until":"2027-01-10T10:00:00.000Z","price":"90000.00","inspection_seconds":259200,"expires":"2027-01-08T09:00:00.000Z"}}`

fn restored() -> Broker {
  Broker.restore(codec.from_hex(snapshot.join("")) else panic("it's hex"))
}

fn Broker.replay(edit self, record: Str) -> List<Notice> {
  (now, event) = read_record(record)
  @report(now, event).notices
}

test "an old snapshot and old records still sell the car" {
  var broker = restored()
  _ = broker.replay(pass)
  notices = broker.replay(sale)
  expect notices.map(notice => notice.news)
    == [:sold, :sold, :sold_elsewhere, :sold_elsewhere, :bought_elsewhere, :bought_elsewhere]
  expect notices[0].offer.terms.price == 90_000
}

test "an old written notice is read as one with nothing pending" {
  deal = restored().shopping_list(ali)[0]
  expect deal.pending is none and not deal.is_amended
  expect read_notice(acceptance)
    == Notice { to: ali, news: :accepted, offer: deal, deadline: january(10, 10) }
}
