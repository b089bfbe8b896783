// What a broker saves. The indexes and the timers are left out, and built again from the offers.

import bytes { Bytes }
import ./offers { CarId, Offer, UserId, Window }

pub data Snapshot {
  renewal_window: Window,
  sellers: Map<CarId, UserId>,
  offers: List<Offer>,
  offers_made: Size,
}

pub Snapshot is Bytes { is_saved = true }

// Why some bytes couldn't be restored.
pub table BadSnapshot | reason: Str {
  unreadable          | "the bytes aren't a saved broker"
  inconsistent        | "the saved offers break the broker's rules"
}

pub BadSnapshot is Shown {
  fn text(self) -> Text { @reason }
}
