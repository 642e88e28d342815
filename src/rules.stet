// The rules that `State.rules` lists, in the same order. Each writes out its own limits, so that a
// slip in one of the code's constants can't change the rule too.
part of state

// One change to the tables. `user_id` is empty if the server made it by itself.
data Change { before: read State, after: read State, user_id: Text, now: Moment }

// Whether `rule` is true of each auction that was added, edited or removed. It's given the
// auction's id, what it was and what it became.
inline fn Change.all_auctions(self, rule: fn(Text, Auction?, Auction?) -> Bool) -> Bool {
  @after.auctions.all_changes(@before.auctions, rule)
}

// Whether the auction was there, and had already opened. It may have closed since.
fn had_opened(was: Auction?) -> Bool { was is some(earlier) and earlier.stage is not :draft }

// ## Drafts and opening

fn Change.only_agent_drafts(self) -> Bool {
  @all_auctions((_, was, became) => {
    if had_opened(was) { return true }
    (was is none or was?.agent.id == @user_id)
      and (became is none
        or (became?.agent.id == @user_id and became?.stage is some(:draft | :open)))
  })
}

// Removing a draft needs no approval.
fn Change.only_approved_start(self) -> Bool {
  may_start = is_approved(@user_id)
  @all_auctions((_, was, became) => may_start or became is none or had_opened(was))
}

fn Change.opens_near_closing(self) -> Bool {
  @all_auctions((_, was, became) => {
    later = became else return true
    later.stage is :draft or had_opened(was) or later.closes_at() - @now <= 24h * 180
  })
}

// ## Once it has opened

fn Change.terms_are_frozen(self) -> Bool {
  @all_auctions((_, was, became) => {
    if not had_opened(was) { return true }
    became is some(later)
      and later.stage is not :draft
      and later.agent == was?.agent
      and later.setup == was?.setup
  })
}

fn Change.closing_moves_later(self) -> Bool {
  @all_auctions((_, was, became) => {
    later = became else return true
    if had_opened(was) and was is some(earlier) {
      later.extended_to == earlier.extended_to
        or (earlier.agent.id == @user_id
          and earlier.closes_at() < later.closes_at() <= earlier.setup.terms.closes_at + 720h)
    } else {
      later.extended_to is none
    }
  })
}

fn Change.stays_closed(self) -> Bool {
  @all_auctions((_, was, became) => {
    earlier = was else return true
    later = became else return true
    match earlier.stage {
      :draft => true
      :open => @now < earlier.closes_at() or later.closes_at() == earlier.closes_at()
      :unsold | :sold(_) | :topping(_) =>
        later.stage is not :open and later.closes_at() == earlier.closes_at()
    }
  })
}

// ## Offers

fn Change.only_own_offers(self) -> Bool {
  @after.offers.all_changes(@before.offers, ((id, publisher_id), _, _) => {
    publisher_id == @user_id
      and @before.auctions.get(id) is some(auction)
      and auction.setup.publishers.any(publisher => publisher.id == publisher_id)
      and auction.stage is :open
      and @now < auction.closes_at()
  })
}

// Only what's being saved is looked at, so an older offer with a later date can still lead.
fn Change.offers_pay_in_time(self) -> Bool {
  sealed_offers_do = @after.offers.all_changes(@before.offers, ((id, _), _, became) => {
    sealed = became else return true
    @after.auctions.get(id) is some(auction) and pays_in_time(auction.setup.terms, sealed.offer)
  })

  tops_do = @all_auctions((_, _, became) => {
    later = became else return true
    :topping(round) = later.stage else return true
    match round.answer {
      :failed(offer) | :succeeded(offer) => pays_in_time(later.setup.terms, offer)
      :waiting | :declined | :lapsed => true
    }
  })

  sealed_offers_do and tops_do
}

fn pays_in_time(terms: Terms, offer: Offer) -> Bool {
  closing_day = time.date(terms.closes_at)
  offer.installments.all(installment => time.days_between(closing_day, installment.date) <= 3650)
}

// ## Closing

fn Change.closes_fairly(self) -> Bool {
  @all_auctions((id, was, became) => {
    if was?.stage is not some(:open) { return true }
    later = became else return false
    later.stage is :open or (@now >= later.closes_at() and @after.is_led_by_best(id, later))
  })
}

// The leader is an invited publisher's sealed offer. No other is worth more, and none that came in
// earlier is worth as much.
fn State.is_led_by_best(self, id: Str, auction: Auction) -> Bool {
  Setup { terms, publishers, .. } = auction.setup
  leader = auction.leader() else return publishers.all(each => not @offers.has((id, each.id)))
  best = @offers.get((id, leader.publisher.id)) else return false
  leading = value_of(terms, leader.offer)
  publishers.has(leader.publisher) and best.offer == leader.offer and publishers.all(rival => {
    sealed = @offers.get((id, rival.id)) else return true
    value = value_of(terms, sealed.offer)
    if sealed.sequence < best.sequence { value < leading } else { value <= leading }
  })
}

fn Change.right_is_honored(self) -> Bool {
  @all_auctions((_, was, became) => {
    was?.stage is not some(:open) or (became is some(later) and has_due_round(later, @now))
  })
}

// Whether an auction that has just closed has the topping round that its terms call for.
fn has_due_round(auction: Auction, now: Moment) -> Bool {
  right = auction.setup.topping
  match auction.stage {
    :sold(bid) => right is none or right?.holder.id == bid.publisher.id
    :topping(round) => right == round.right
      and round.right.holder.id != round.leader.publisher.id
      and round.answer is :waiting
      and round.until == now + 1h * round.right.hours
    :draft | :open | :unsold => true
  }
}

// ## Topping, and the result

fn Change.tops_fairly(self) -> Bool {
  @all_auctions((_, was, became) => {
    earlier = was else return true
    :topping(round) = earlier.stage else return true
    some(:topping(later)) = became?.stage else return false
    later == Round { ..round, answer: later.answer }
      and (later == round or @is_fair_answer(earlier.setup, later))
  })
}

fn Change.is_fair_answer(self, setup: Setup, round: Round) -> Bool {
  may_answer = setup.topping?.holder.id == @user_id and @now < round.until
  match round.answer {
    :waiting => false
    :lapsed => @now >= round.until
    :declined => may_answer
    :failed(offer) => may_answer and not beats_leader(setup.terms, round, offer)
    :succeeded(offer) => may_answer and beats_leader(setup.terms, round, offer)
  }
}

// This says it in the spec's words, and mustn't share the arithmetic of `topping.value_needed`.
fn beats_leader(terms: Terms, round: Round, offer: Offer) -> Bool {
  leading = i128(value_of(terms, round.leader.offer).units)
  topping = i128(value_of(terms, offer).units)
  topping > leading and topping * 10_000 >= leading * (10_000 + round.right.margin_percent.units)
}

fn Change.result_is_final(self) -> Bool {
  @all_auctions((_, was, became) => {
    match was?.stage {
      some(:unsold | :sold(_)) => became == was
      some(:topping(round)) => round.answer is :waiting or became == was
      some(:draft | :open) | none => true
    }
  })
}

// ## The quota

const max_auctions_per_agent = 10_000

fn Change.is_within_quota(self) -> Bool {
  @after.auctions.count_by(it => it.agent, @user_id) <= max_auctions_per_agent
}
