// Prints a long drawn run of the native broker, for hosts/go/transcript_test.go to repeat with the
// generated Go. Each line is a call, " => " and all of its answer. Times are in microseconds.

import codec
import ../broker { Broker, Outcome }
import ../core/events { Event }
import ../core/offers { Amendment, AmendmentReply, Offer, Reply, Terms, Window }
import ./traffic { Traffic, cars, live_offers, people }

fn main() {
  var broker = Broker.new(3h), traffic = Traffic.new(2)
  Console.print("new {3h.micros()} => ok")
  for step in 0..20_000 {
    event = traffic.next(live_offers(broker))
    answer = outcome_text(broker.report(traffic.now, event)) catch refusal {
      "refused {refusal.name}: {refusal}"
    }

    Console.print("report {traffic.now.micros()} {event_text(event)} => {answer}")
    (car, person) = (cars[step % cars.size], people[step % people.size])
    Console.print("shopping_list {person} => {list_text(broker.shopping_list(person))}")
    Console.print("offers_for {car} {person} => {list_text(broker.offers_for(car, person))}")
    Console.print("next_deadline => {time_text(broker.next_deadline())}")
    if step % 101 == 100 {
      saved = broker.save()
      broker = Broker.restore(saved)
      Console.print("restart => {codec.hex(saved)}")
    }
  }
}

fn event_text(event: Event) -> Text {
  match event {
    :list_car(car, seller) => "list_car {car} {seller}"
    :delist_car(car, seller) => "delist_car {car} {seller}"
    :set_instant_price(car, seller, instant) =>
      "set_instant_price {car} {seller} {instant.price} {window_text(instant.longest_inspection)}"
    :clear_instant_price(car, seller) => "clear_instant_price {car} {seller}"
    :make_offer(car, buyer, terms) => "make_offer {car} {buyer} {terms_text(terms)}"
    :counter(reply) => "counter {reply_text(reply)}"
    :accept(reply) => "accept {reply_text(reply)}"
    :renew(reply) => "renew {reply_text(reply)}"
    :withdraw(id, by) => "withdraw {id} {by}"
    :back_out(id, by) => "back_out {id} {by}"
    :propose_amendment(reply) => "propose_amendment {amendment_reply_text(reply)}"
    :accept_amendment(reply) => "accept_amendment {amendment_reply_text(reply)}"
    :drop_amendment(id, by, revision) => "drop_amendment {id} {by} {revision}"
    :pass_inspection(id) => "pass_inspection {id}"
    :fail_inspection(id) => "fail_inspection {id}"
    :complete_sale(id, none) => "complete_sale {id} -"
    :complete_sale(id, some(paid)) => "complete_sale {id} {paid}"
    :tick => "tick"
  }
}

fn reply_text(reply: Reply) -> Text {
  "{reply.offer} {reply.by} {reply.revision} {terms_text(reply.terms)}"
}

fn amendment_reply_text(reply: AmendmentReply) -> Text {
  "{reply.offer} {reply.by} {reply.revision} {amendment_text(reply.amendment)}"
}

fn outcome_text(outcome: Outcome) -> Text {
  new_offer = if outcome.new_offer is some(id) { "{id}" } else { "-" }
  notices = outcome.notices.map(notice => {
    "({notice.to} {notice.news.name} {offer_text(notice.offer)} {time_text(notice.deadline)})"
  })

  "{new_offer} {time_text(outcome.next_deadline)} [{notices.join(" ")}]"
}

fn list_text(offers: [Offer]) -> Text { "[{offers.map(offer_text).join(" ")}]" }

fn offer_text(offer: Offer) -> Text {
  Offer { id, car, buyer, seller, revision, terms, stage, pending, is_amended } = offer
  stage_text: Text = match stage {
    :revived(until) => "revived {until.micros()}"
    :inspecting(until) => "inspecting {until.micros()}"
    else => "{stage}"
  }

  deadline = time_text(offer.deadline())
  proposal = if pending is some(p) { "{p.by} {amendment_text(p.amendment)}" } else { "-" }
  bargain = "{id} {car} {buyer} {seller} {revision} {terms_text(terms)}"
  "({bargain} {stage_text} {deadline} {proposal} {is_amended})"
}

fn amendment_text(amendment: Amendment) -> Text {
  "{amendment.price} {time_text(amendment.inspection_until)} {amendment.expires.micros()}"
}

fn terms_text(terms: Terms) -> Text {
  "{terms.price} {window_text(terms.inspection)} {terms.expires.micros()}"
}

fn window_text(window: Window?) -> Text {
  if window is some(length) { "{length.micros()}" } else { "-" }
}

fn time_text(time: Moment?) -> Text {
  if time is some(at) { "{at.micros()}" } else { "-" }
}
