import ./samples { bea, bid, hour, inspected, patrol }

test "any notice reads back" (notice: Notice) { expect from_line(to_line(notice)) == notice }

test "a stage is written by the name that the library has for it" (notice: Notice) {
  (name, _) = "{notice.offer.stage}".cut('(')
  expect json.parse(to_line(notice)).at("offer").at("stage").text() == name
}

fn revival() -> Notice {
  offer = Offer { ..bid(2, bea, patrol), terms: inspected(88_000), stage: :revived(hour(27)) }
  Notice { to: bea, news: :revived, offer, deadline: hour(27) }
}

test "a queue may space a notice's JSON as it likes" {
  expect from_line(json.pretty(to_line(revival())) + "\n") == revival()
}

test "other text isn't a notice" {
  expect from_line(each("", `{}`, "null", "[]", "revived")) fails :unreadable
  line = to_line(revival())
  expect from_line(line[..each(0..line.size)]) fails :unreadable
}

test "a notice that lacks any field is refused" {
  var tree = json.parse(to_line(revival())).tree()
  fields = tree.root().entries().map(field => "{field.name}")
    + tree.at("offer").entries().map(field => "offer/{field.name}")
  expect fields.size == 14
  _ = tree.remove_at(fields[each(0..14)].split('/').list())
  expect from_line(tree.json()) fails :unreadable
}

test "a notice with a field that makes no sense is refused" {
  (was, now) = each(
    (`"to":"bea"`, each(`"to":""`, `"to":"bea","to":"ali"`, `"to":"bea","cc":"ali"`)),
    (`"news":"revived"`, `"news":"haggled"`),
    (`"stage":"revived"`, each(`"stage":"haggling"`, `"stage":"firm"`)),
    (`"stage_until":"1970-01-02T03:00:00.000Z"`, `"stage_until":null`),
    ("88000.00", each("0.00", "-1.00", "88000.001", "92233720368547758.08", "a lot")),
    ("259200", "0"),
  )

  expect from_line(to_line(revival()).replace(was, now)) fails :unreadable
}
