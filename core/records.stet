// How an event is stored: one line, with a checksum, a space and then JSON.

import codec
import crc
import json { Json }
import ./events { Event }
import ./json_lines { Seconds }
import ./offers { Aed, AmendmentReply, CarId, InstantPrice, OfferId, Reply, Terms, UserId }

data Record { at: Moment, event: WrittenEvent }

// Later releases have to read these, so `stet check` refuses a change to the types that would stop
// them. It can't see a change to the checksum, but tests/old_data.tests has a line of each
// kind.
Record is Json { is_saved = true }

// This is an Event with its windows in seconds. A Window can't be in seconds itself, since a
// snapshot that held one couldn't be proved to read back.
type WrittenEvent =
  | list_car(car: CarId, seller: UserId)
  | delist_car(car: CarId, seller: UserId)
  | set_instant_price(car: CarId, seller: UserId, instant_price: WrittenInstantPrice)
  | clear_instant_price(car: CarId, seller: UserId)
  | make_offer(car: CarId, buyer: UserId, terms: WrittenTerms)
  | counter(reply: WrittenReply)
  | accept(reply: WrittenReply)
  | renew(reply: WrittenReply)
  | withdraw(offer: OfferId, by: UserId)
  | back_out(offer: OfferId, by: UserId)
  | propose_amendment(reply: AmendmentReply)
  | accept_amendment(reply: AmendmentReply)
  | drop_amendment(offer: OfferId, by: UserId, revision: Int)
  | pass_inspection(offer: OfferId)
  | fail_inspection(offer: OfferId)
  | complete_sale(offer: OfferId)
  // A sale that gives its price is a kind of its own, so that earlier records keep their form.
  | complete_sale_at(offer: OfferId, paid: Aed)
  | tick

data WrittenReply { offer: OfferId, by: UserId, revision: Int, terms: WrittenTerms }
data WrittenTerms { price: Aed, inspection: Seconds?, expires: Moment }
data WrittenInstantPrice { price: Aed, longest_inspection: Seconds? }

pub fn to_line(at: Moment, event: Event) -> Text {
  body = json_lines.encode(Record { at, event: WrittenEvent.of(event) })
  checksum_of(body) + " " + body
}

pub fn from_line(line: [u8]) -> (Moment, Event) fails BadRecord {
  (checksum, some(body)) = line.cut(' ') else fail :damaged
  if checksum != checksum_of(body).bytes { fail :damaged }
  record = json_lines.decode<Record>(body) else fail :unknown
  (record.at, record.event.event())
}

fn checksum_of(body: [u8]) -> Text { codec.hex(crc.crc32(0, body).be_bytes()) }

fn WrittenEvent.of(event: Event) -> WrittenEvent {
  match event {
    :list_car(car, seller) => :list_car(car, seller)
    :delist_car(car, seller) => :delist_car(car, seller)
    :set_instant_price(car, seller, instant) =>
      :set_instant_price(car, seller, WrittenInstantPrice.of(instant))
    :clear_instant_price(car, seller) => :clear_instant_price(car, seller)
    :make_offer(car, buyer, terms) => :make_offer(car, buyer, WrittenTerms.of(terms))
    :counter(reply) => :counter(WrittenReply.of(reply))
    :accept(reply) => :accept(WrittenReply.of(reply))
    :renew(reply) => :renew(WrittenReply.of(reply))
    :withdraw(id, by) => :withdraw(id, by)
    :back_out(id, by) => :back_out(id, by)
    :propose_amendment(reply) => :propose_amendment(reply)
    :accept_amendment(reply) => :accept_amendment(reply)
    :drop_amendment(id, by, revision) => :drop_amendment(id, by, revision)
    :pass_inspection(id) => :pass_inspection(id)
    :fail_inspection(id) => :fail_inspection(id)
    :complete_sale(id, none) => :complete_sale(id)
    :complete_sale(id, some(paid)) => :complete_sale_at(id, paid)
    :tick => :tick
  }
}

fn WrittenEvent.event(self) -> Event {
  match self {
    :list_car(car, seller) => :list_car(car, seller)
    :delist_car(car, seller) => :delist_car(car, seller)
    :set_instant_price(car, seller, instant) =>
      :set_instant_price(car, seller, instant.instant_price())
    :clear_instant_price(car, seller) => :clear_instant_price(car, seller)
    :make_offer(car, buyer, terms) => :make_offer(car, buyer, terms.terms())
    :counter(reply) => :counter(reply.reply())
    :accept(reply) => :accept(reply.reply())
    :renew(reply) => :renew(reply.reply())
    :withdraw(id, by) => :withdraw(id, by)
    :back_out(id, by) => :back_out(id, by)
    :propose_amendment(reply) => :propose_amendment(reply)
    :accept_amendment(reply) => :accept_amendment(reply)
    :drop_amendment(id, by, revision) => :drop_amendment(id, by, revision)
    :pass_inspection(id) => :pass_inspection(id)
    :fail_inspection(id) => :fail_inspection(id)
    :complete_sale(id) => :complete_sale(id, none)
    :complete_sale_at(id, paid) => :complete_sale(id, paid)
    :tick => :tick
  }
}

fn WrittenReply.of(reply: Reply) -> WrittenReply {
  Reply { offer, by, revision, terms } = reply
  WrittenReply { offer, by, revision, terms: WrittenTerms.of(terms) }
}

fn WrittenReply.reply(self) -> Reply {
  Reply { offer: @offer, by: @by, revision: @revision, terms: @terms.terms() }
}

fn WrittenTerms.of(terms: Terms) -> WrittenTerms {
  WrittenTerms { price: terms.price, inspection: terms.inspection, expires: terms.expires }
}

fn WrittenTerms.terms(self) -> Terms {
  Terms { price: @price, inspection: @inspection, expires: @expires }
}

fn WrittenInstantPrice.of(instant: InstantPrice) -> WrittenInstantPrice {
  WrittenInstantPrice { price: instant.price, longest_inspection: instant.longest_inspection }
}

fn WrittenInstantPrice.instant_price(self) -> InstantPrice {
  InstantPrice { price: @price, longest_inspection: @longest_inspection }
}

// Why a line couldn't be read as a record.
pub table BadRecord | reason: Str {
  damaged           | "the line isn't a record, or it's been cut short or damaged"
  unknown           | "the record is whole, but isn't of an event that this release knows"
}

pub BadRecord is Shown {
  fn text(self) -> Text { @reason }
}
