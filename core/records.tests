import ../tests/samples { ali, hour, inspected, patrol }

test "any event reads back, with its time" (at: Moment, event: Event) {
  expect from_line(to_line(at, event)) == (at, event)
}

test "a record is one line, whatever is in a name" {
  odd = each("\n", "\r", "\u{b}", "\u{c}", "\u{1e}", "\u{85}", "\u{2028}", "\u{2029}", "\u{0}")
  event = Event.list_car(patrol, UserId(each("", " \"", `\`) + odd))
  line = to_line(hour(9), event)
  expect not line.contains(odd) and from_line(line) == (hour(9), event)
}

test "a whole record is refused if its kind, a field or a value is unknown" {
  (was, now) = each(
    ("make_offer", "make_gift"),
    ("inspection", "test_drive"),
    ("90000.00", each("90000.001", "0.00")),
    ("259200", "0"),
    (`"ali"`, `""`),
  )

  line = to_line(hour(9), :make_offer(patrol, ali, inspected(90_000)))
  body = line[9..].replace(was, now)
  expect from_line(checksum_of(body) + " " + body) fails :unknown
}
