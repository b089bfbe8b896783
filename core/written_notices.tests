import ../tests/samples { bea, hour, inspected, new_offer, patrol, proposed_by }

test "any notice reads back" (notice: Notice) { expect from_line(to_line(notice)) == notice }

test "a stage is written by the name that the library has for it" (notice: Notice) {
  (name, _) = "{notice.offer.stage}".cut('(')
  expect json.parse(to_line(notice)).at("offer").at("stage").text() == name
}

fn revival() -> Notice {
  offer = Offer { ..new_offer(2, bea, patrol), terms: inspected(88_000), stage: :revived(hour(27)) }
  Notice { to: bea, news: :revived, offer, deadline: hour(27) }
}

fn proposal() -> Notice {
  amendment = Amendment { price: 86_000, inspection_until: hour(96), expires: hour(18) }
  pending = proposed_by(bea, amendment)
  offer = Offer { ..revival().offer, stage: :inspecting(hour(72)), pending, is_amended: true }
  Notice { to: bea, news: :accepted, offer, deadline: hour(72) }
}

test "a notice shows the pending amendment and who proposed it" {
  expect to_line(revival()).ends_with(`"pending":null,"is_amended":false}}`)
  expect to_line(proposal()).ends_with(
    `"pending":{"by":"bea","price":"86000.00","inspection_until":"1970-01-05T00:00:00.000Z","expires":"1970-01-01T18:00:00.000Z"},"is_amended":true}}`
  )
}

test "a queue may space a notice's JSON as it likes" {
  expect from_line(json.pretty(to_line(revival())) + "\n") == revival()
}

test "other text isn't a notice" {
  expect from_line(each("", `{}`, "null", "[]", "revived")) fails :unreadable
  line = to_line(revival())
  expect from_line(line[..each(0..line.size)]) fails :unreadable
}

test "a notice that lacks any field is refused" {
  (notice, count) = each((revival(), 16), (proposal(), 20))
  var tree = json.parse(to_line(notice)).tree()
  var fields = tree.root().entries().map(field => "{field.name}")
    + tree.at("offer").entries().map(field => "offer/{field.name}")
  if notice.offer.pending is not none {
    fields += tree.at("offer").at("pending").entries().map(field => "offer/pending/{field.name}")
  }

  expect fields.size == count
  _ = tree.remove_at(fields[each(0..count)].split('/').list())
  expect from_line(tree.json()) fails :unreadable
}

test "a notice with a field that makes no sense is refused" {
  (was, now) = each(
    (`"to":"bea"`, each(`"to":""`, `"to":"bea","to":"ali"`, `"to":"bea","cc":"ali"`)),
    (`"news":"revived"`, `"news":"haggled"`),
    (`"stage":"revived"`, each(`"stage":"haggling"`, `"stage":"firm"`)),
    (`"stage_until":"1970-01-02T03:00:00.000Z"`, `"stage_until":null`),
    ("88000.00", each("0.00", "-1.00", "88000.001", "92233720368547758.08", "a lot")),
    ("259200", "0"),
    (`"is_amended":false`, `"is_amended":null`),
  )

  expect from_line(to_line(revival()).replace(was, now)) fails :unreadable
}

test "a notice with an amendment that makes no sense is refused" {
  (was, now) = each(
    (`"by":"bea"`, each(`"by":""`, `"by":"bea","cc":"ali"`)),
    ("86000.00", each("0.00", "86000.001")),
  )

  expect from_line(to_line(proposal()).replace(was, now)) fails :unreadable
}
