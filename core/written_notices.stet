// How a notice is written for a messaging service: one line of JSON, always with the same fields.

import json { Json }
import ./json_lines { Seconds }
import ./notices { Notice }
import ./offers {
  Aed, Amendment, CarId, News, Offer, OfferId, PendingAmendment, Stage, Terms, UserId,
}

// A `??` field is written as null if it has no value. A line that leaves one out is refused, or a
// lost field would read as no deadline or no inspection.
data WrittenNotice { to: UserId, news: News, deadline: Moment??, offer: WrittenOffer }

// Notices may wait in a queue while a new release is deployed.
WrittenNotice is Json { is_saved = true }

data WrittenOffer {
  id: OfferId,
  car: CarId,
  buyer: UserId,
  seller: UserId,
  revision: Size,
  stage: StageName,
  stage_until: Moment??,
  // This is in quotes, since many readers round a long number.
  price: Text,
  inspection_seconds: Seconds??,
  expires: Moment,
  // A notice from before there were amendments has neither of these.
  pending: WrittenAmendment??,
  is_amended: Bool??,
}

data WrittenAmendment { by: UserId, price: Text, inspection_until: Moment??, expires: Moment }

type StageName =
  | awaiting_seller
  | awaiting_buyer
  | backup
  | suspended
  | revived
  | inspecting
  | firm
  | closed

pub fn to_line(notice: Notice) -> Text {
  Notice { to, news, offer, deadline } = notice
  json_lines.encode(WrittenNotice { to, news, deadline: some(deadline), offer: written(offer) })
}

pub fn from_line(line: [u8]) -> Notice fails BadNotice {
  WrittenNotice { to, news, deadline, offer } =
    json_lines.decode<WrittenNotice>(line) else fail :unreadable
  Notice {
    to,
    news,
    offer: offer_in(offer) else fail :unreadable,
    deadline: deadline else fail :unreadable,
  }
}

fn written(offer: Offer) -> WrittenOffer {
  Offer { id, car, buyer, seller, revision, terms, stage, pending, is_amended } = offer
  (name, until) = parts_of(stage)
  WrittenOffer {
    id,
    car,
    buyer,
    seller,
    revision,
    stage: name,
    stage_until: some(until),
    price: terms.price.text(),
    inspection_seconds: some(terms.inspection),
    expires: terms.expires,
    pending: some(pending.map(boxed => written_amendment(boxed.value))),
    is_amended: some(some(is_amended)),
  }
}

fn written_amendment(pending: PendingAmendment) -> WrittenAmendment {
  Amendment { price, inspection_until, expires } = pending.amendment
  WrittenAmendment {
    by: pending.by,
    price: price.text(),
    inspection_until: some(inspection_until),
    expires,
  }
}

fn offer_in(offer: WrittenOffer) -> Offer? {
  WrittenOffer { id, car, buyer, seller, revision, expires, .. } = offer
  stage = try stage_of(offer.stage, try offer.stage_until)
  price = try price_in(offer.price)
  terms = Terms { price, inspection: try offer.inspection_seconds, expires }
  (pending, is_amended) = try amendments_in(offer)
  Offer { id, car, buyer, seller, revision, terms, stage, pending, is_amended }
}

fn amendments_in(offer: WrittenOffer) -> (Box<PendingAmendment>?, Bool)? {
  if offer.pending is none and offer.is_amended is none { return (none, false) }
  is_amended = try (try offer.is_amended)
  pending = (try offer.pending) else return (none, is_amended)
  amendment = Amendment {
    price: try price_in(pending.price),
    inspection_until: try pending.inspection_until,
    expires: pending.expires,
  }

  (Box.of(PendingAmendment { by: pending.by, amendment }), is_amended)
}

fn parts_of(stage: Stage) -> (StageName, Moment?) {
  match stage {
    :awaiting_seller => (:awaiting_seller, none)
    :awaiting_buyer => (:awaiting_buyer, none)
    :backup => (:backup, none)
    :suspended => (:suspended, none)
    :revived(until) => (:revived, until)
    :inspecting(until) => (:inspecting, until)
    :firm => (:firm, none)
    :closed => (:closed, none)
  }
}

fn stage_of(name: StageName, until: Moment?) -> Stage? {
  match (name, until) {
    (:awaiting_seller, none) => :awaiting_seller
    (:awaiting_buyer, none) => :awaiting_buyer
    (:backup, none) => :backup
    (:suspended, none) => :suspended
    (:revived, some(at)) => :revived(at)
    (:inspecting, some(at)) => :inspecting(at)
    (:firm, none) => :firm
    (:closed, none) => :closed
    else => none
  }
}

// Unlike a price, this may be zero or less, so it can be read from any text.
type Amount = Decimal(2)

fn price_in(text: Str) -> Aed? {
  amount = try Amount.read(text)
  if amount > 0 { Aed.units(amount.units) } else { none }
}

// Why a line couldn't be read as a notice.
pub table BadNotice | reason: Str {
  unreadable        | "the text isn't a notice"
}

pub BadNotice is Shown {
  fn text(self) -> Text { @reason }
}
