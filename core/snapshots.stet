// What a broker saves. The indexes and the timers are left out, and built again from the offers.

import bytes { Bytes }
import crc
import ./offers { CarId, InstantPrice, Offer, UserId, Window }

pub data Snapshot {
  renewal_window: Window,
  sellers: Map<CarId, UserId>,
  offers: List<Offer>,
  offers_made: Size,
  instant_prices: Map<CarId, InstantPrice> = Map(),
}

pub Snapshot is Bytes { is_saved = true }

const checksum_size = 4

// Returns a checksum and then the snapshot. Without one, damaged bytes often read as other terms.
pub fn Snapshot.to_bytes(self) -> List<u8> {
  body = bytes.encode(self)
  checksum_of(body) + body
}

pub fn Snapshot.from_bytes(saved: [u8]) -> Snapshot fails BadSnapshot {
  // Earlier releases wrote no checksum. A damaged snapshot can't pass for one of theirs, since its
  // first field names are in the wrong place.
  body = checked_body(saved) else saved
  bytes.try_decode<Snapshot>(body) else fail :unreadable
}

fn checked_body(saved: [u8]) -> [u8]? {
  body = try saved.slice(checksum_size, saved.size)
  if saved.starts_with(checksum_of(body)) { body } else { none }
}

fn checksum_of(body: [u8]) -> List<u8> { copy crc.crc32(0, body).le_bytes()[..] }

// Why some bytes couldn't be restored.
pub table BadSnapshot | reason: Str {
  unreadable          | "the bytes aren't a saved broker, or they've been damaged"
  inconsistent        | "the saved offers break the broker's rules"
}

pub BadSnapshot is Shown {
  fn text(self) -> Text { @reason }
}
