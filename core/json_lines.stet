// JSON that takes one line, whoever splits the lines.

import json { Json }
import time

// A Window, as a number of seconds. JSON has no form for a plain Duration.
pub type Seconds = time.Seconds where it > 0s

pub fn encode<T: Json + Equal + Owned>(value: T) -> Text {
  plain = json.encode(value)
  line = escape_separators(plain)

  // The proofs that a line reads back can't see that an escape means its character.
  if line != plain and decode<T>(line) != value { panic("an escape means its character") }
  line
}

// A field that isn't known is refused, since skipping it could change what the line says.
pub fn decode<T: Json + Owned>(line: [u8]) -> T? {
  json.decode_strict<T>(line) catch _ { return none }
}

// JSON lets a string hold these three, but Python and Java end a line at them.
fn escape_separators(text: Str) -> Text {
  text.replace("\u{85}", `\u0085`).replace("\u{2028}", `\u2028`).replace("\u{2029}", `\u2029`)
}
