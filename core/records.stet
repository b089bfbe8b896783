// How an event is stored: one line, with a checksum, a space and then JSON.

import codec
import crc
import json { Json }
import ./events { Event }
import ./json_lines

pub data Record { at: Moment, event: Event }

// Later releases have to read these, so `stet check` refuses a change to Event that would stop
// them. It can't see a change to the checksum, but records.tests has a line of each kind.
Record is Json { is_saved = true }

pub fn Record.to_line(self) -> Text {
  body = json_lines.encode(self)
  checksum_of(body) + " " + body
}

pub fn Record.from_line(line: [u8]) -> Record fails BadRecord {
  (checksum, some(body)) = line.cut(' ') else fail :damaged
  if checksum != checksum_of(body).bytes { fail :damaged }
  json_lines.decode<Record>(body) else fail :unknown
}

fn checksum_of(body: [u8]) -> Text { codec.hex(crc.crc32(0, body).be_bytes()) }

// Why a line couldn't be read as a record.
pub table BadRecord | reason: Str {
  damaged           | "the line isn't a record, or it's been cut short or damaged"
  unknown           | "the record is whole, but isn't of an event that this release knows"
}

pub BadRecord is Shown {
  fn text(self) -> Text { @reason }
}
