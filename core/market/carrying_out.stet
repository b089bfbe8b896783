// Carries out a plan, which can't fail, and announces each change.

part of market

pub fn Market.carry_out(edit self, plan: Plan, now: Moment, edit notices: List<Notice>) {
  proved require @is_sound() and @is_aligned() and @fits(plan)
  claim @is_sound() and @is_aligned()
  claim @has_announced(old self, old notices, notices, @book)
  claim @has_carried_out(old self, plan, now) and @shows(plan)
  claim @is_discreet(old self, plan, old notices, notices)
  claim @renewal_window == old @renewal_window
  claim @offers_made == old @offers_made + if plan is :open(_) { 1 } else { 0 }

  match plan {
    :wait => {}
    :list(car, seller) => @sellers[car] = seller
    :delist(car) => @delist(car, :car_delisted, edit notices)
    :set_price(car, instant) => @instant_prices[car] = instant
    :clear_price(car) => @instant_prices.swap_remove(car)
    :open(offer) => @open(offer, edit notices)
    :change(change) => @apply(change, now, edit notices)
    :close(id, news) => @close_all([id], news, edit notices)
    :sell(deal) => @sell(deal, edit notices)
  }
}

fn Market.open(edit self, offer: Offer, edit notices: List<Notice>) {
  proved require @is_sound() and @is_aligned() and @fits(:open(offer))
  claim @is_sound() and @is_aligned()
  claim @has_announced(old self, old notices, notices, @book)
  claim every id: OfferId { is_opened(offer, id, (old @book).get(id), @book.get(id)) }

  @offers_made += 1
  stage = @book.obstacle(offer.car, offer.buyer).first_stage
  @record(Change { offer: Offer { ..offer, stage }, news: :offered }, edit notices)
}

// Changes an offer. If that strikes a deal or ends one, the offers around it follow.
fn Market.apply(edit self, change: Change, now: Moment, edit notices: List<Notice>) {
  proved require @is_sound() and @is_aligned() and @fits(:change(change))
  claim @is_sound() and @is_aligned() and @differs_only_in_offers(old self)
  claim if change.offer.stage == :closed {
    @has_announced(old self, old notices, notices, old @book)
  } else {
    @has_announced(old self, old notices, notices, @book)
  }

  claim @is_discreet(old self, :change(change), old notices, notices)
  claim @book.reflects(change.offer)
  claim if change.offer.stage == :awaiting_seller {
    @book.differs_only_at(old @book, change.offer.id)
  }

  claim every id: OfferId {
    id == change.offer.id or is_nudged((old @book).get(id), @book.get(id), now + @renewal_window)
  }

  claim if change.offer.stage == :closed {
    every id: OfferId {
      id == change.offer.id or is_eased((old @book).get(id), @book.get(id), now + @renewal_window)
    }
  }

  offer = change.offer
  was_deal = @book.at(offer.id).is_deal()
  @record(change, edit notices)
  if offer.is_deal() != was_deal {
    @realign(@book.for_car(offer.car) + @book.of_buyer(offer.buyer), now, edit notices)
  }
}

fn Market.realign(edit self, ids: [OfferId], now: Moment, edit notices: List<Notice>) {
  proved require every id in ids { @book.get(id) is not none }
  claim @differs_only_in_offers(old self) and @book.has_same_obstacles(old @book)
  claim @has_announced(old self, old notices, notices, old @book)
  claim every id in ids { @is_aligned_at(id) }
  claim every id: OfferId {
    is_nudged((old @book).get(id), @book.get(id), now + @renewal_window)
  }

  claim every id: OfferId {
    if (old self).is_aligned_at(id) { @book.get(id) == (old @book).get(id) }
  }

  for done, id in ids {
    invariant @differs_only_in_offers(old self) and @book.has_same_obstacles(old @book)
    invariant @has_announced(old self, old notices, notices, old @book)
    invariant every other in ids[..done] { @is_aligned_at(other) }
    invariant every other: OfferId {
      is_nudged((old @book).get(other), @book.get(other), now + @renewal_window)
    }

    invariant every other: OfferId {
      @is_aligned_at(other) or @book.get(other) == (old @book).get(other)
    }

    invariant every other: OfferId {
      if (old self).is_aligned_at(other) { @book.get(other) == (old @book).get(other) }
    }

    offer = @book.at(id)
    obstacle = @book.obstacle(offer.car, offer.buyer)
    if not offer.is_aligned(obstacle) {
      @record(offer.realigned(obstacle, now + @renewal_window), edit notices)
    }
  }
}

fn Market.sell(edit self, deal: Offer, edit notices: List<Notice>) {
  proved require @is_sound() and @is_aligned() and @fits(:sell(deal))
  claim @is_sound() and @is_aligned() and @has_delisted(old self, deal.car)
  claim @has_announced(old self, old notices, notices, old @book)
  claim every id: OfferId {
    was = (old @book).get(id)
    if was?.car == deal.car or was?.buyer == deal.buyer {
      @book.get(id) is none
    } else {
      @book.get(id) == was
    }
  }

  @record(deal.moved(:closed, :sold), edit notices)
  prove @has_announced(old self, old notices, notices, old @book)
  @delist(deal.car, :sold_elsewhere, edit notices)
  prove @has_announced(old self, old notices, notices, old @book)
  @close_all(@book.of_buyer(deal.buyer), :bought_elsewhere, edit notices)
}

fn Market.delist(edit self, car: CarId, news: News, edit notices: List<Notice>) {
  proved require @is_sound() and @fits(:delist(car)) and is_letdown(news)
  claim @is_sound() and @book.has_same_obstacles(old @book) and @has_delisted(old self, car)
  claim @has_announced(old self, old notices, notices, old @book)
  claim every id: OfferId {
    was = (old @book).get(id)
    if was?.car == car { @book.get(id) is none } else { @book.get(id) == was }
  }

  @close_all(@book.for_car(car), news, edit notices)
  @sellers.swap_remove(car)
  @instant_prices.swap_remove(car)
}

fn Market.close_all(edit self, ids: [OfferId], news: News, edit notices: List<Notice>) {
  proved require has_no_repeats(ids) and is_letdown(news)
  proved require every id in ids { @book.get(id) is some(offer) and not offer.is_deal() }
  claim @differs_only_in_offers(old self) and @book.has_same_obstacles(old @book)
  claim @has_announced(old self, old notices, notices, old @book)
  claim every id: OfferId {
    if ids.has(id) { @book.get(id) is none } else { @book.get(id) == (old @book).get(id) }
  }

  for done, id in ids {
    invariant @has_announced(old self, old notices, notices, old @book)
    invariant every other: OfferId {
      if ids[..done].has(other) {
        @book.get(other) is none
      } else {
        @book.get(other) == (old @book).get(other)
      }
    }

    @record(@book.at(id).moved(:closed, news), edit notices)
  }
}

// Every change to an offer goes through here, so none goes unannounced.
fn Market.record(edit self, change: Change, edit notices: List<Notice>) {
  proved require @book.admits(change.offer)

  @book.put(change.offer)
  announce(edit notices, change)
}
