// The stored data, and the rules that every change has to follow. The tables are private, so routes
// reach them only through access.stet and changes.stet.
part access, changes, secrecy

import error
import settings
import time
import server/saved_state { Tx }
import server/store
import ./agents { Agents }
import ./auction { Auction, Bid, Party, Setup }
import ./offer { Offer }
import ./terms { Terms }
import ./topping { Round }
import ./valuation { value_of }
import ./views { AuctionView, RightView, RoundView, Summary, TermsView }

const max_auctions_per_agent = 10_000

pub data AuctionIndexes {
  agent: store.Index<Text>,
  viewer: store.Index<(Text, Moment)>,  // each user who can see it, and when it closes
  deadline: store.Due,
}

pub AuctionIndexes is store.Indexes<Text, Auction> {
  fn add_keys(edit self, _id: Text, auction: Auction) {
    @agent.add(auction.agent.id)
    @deadline.add(auction.deadline())
    for id in viewer_ids(auction) { @viewer.add((id, auction.closes_at())) }
  }
}

// `sequence` puts offers in the order that they came in, even within a millisecond. It's never
// shown, since its gaps would count other people's offers.
pub data Sealed { offer: Offer, sequence: Text }

pub type State {
  auctions: store.Table<Text, Auction, store.InMemory, AuctionIndexes> = store.Table(),
  offers: store.Table<(Text, Text), Sealed> = store.Table(),  // by auction and publisher
}

pub State is store.Tables

pub const database = saved_state.Database<State>.new()

pub State is saved_state.Stored {
  keeps_members = true

  // This runs after every change. If a rule is broken, nothing is saved.
  fn rules(before: State, after: State, edit tx: Tx) {
    State { auctions, offers } = after  // A new table won't compile until it's listed here.

    only_agent_drafts = auctions.all_changes(before.auctions, (_, was, became) => {
      if was is some(earlier) and earlier.stage is not :draft { return true }
      (was is none or was?.agent.id == tx.user_id)
        and (became is none
          or (became?.agent.id == tx.user_id and became?.stage is some(:draft | :open)))
    })

    kept_drafts = tx.keeps_rule("only its agent can write or open a draft", only_agent_drafts)
    proved require kept_drafts

    may_start = is_approved(tx.user_id)
    only_approved_start = auctions.all_changes(before.auctions, (_, was, became) => {
      may_start or became is none or (was is some(earlier) and earlier.stage is not :draft)
    })

    kept_approval =
      tx.keeps_rule("only an approved agent can write or open a draft", only_approved_start)
    proved require kept_approval

    opens_near_closing = auctions.all_changes(before.auctions, (_, was, became) => {
      later = became else return true
      later.stage is :draft
        or (was is some(earlier) and earlier.stage is not :draft)
        or later.closes_at() - tx.now <= 24h * 180
    })

    kept_opening =
      tx.keeps_rule("no auction opens over 180 days before its closing time", opens_near_closing)
    proved require kept_opening

    is_frozen = auctions.all_changes(before.auctions, (_, was, became) => {
      earlier = was else return true
      earlier.stage is :draft
        or (became is some(later)
          and later.stage is not :draft
          and later.agent == earlier.agent
          and later.setup == earlier.setup)
    })

    kept_frozen = tx.keeps_rule("the terms never change once offers are open", is_frozen)
    proved require kept_frozen

    moves_later = auctions.all_changes(before.auctions, (_, was, became) => {
      later = became else return true
      if was is some(earlier) and earlier.stage is not :draft {
        later.extended_to == earlier.extended_to
          or (earlier.agent.id == tx.user_id
            and earlier.closes_at() < later.closes_at() <= earlier.setup.terms.closes_at + 720h)
      } else {
        later.extended_to is none
      }
    })

    kept_later =
      tx.keeps_rule("only its agent moves a closing time, later, by up to 30 days", moves_later)
    proved require kept_later

    stays_closed = auctions.all_changes(before.auctions, (_, was, became) => {
      earlier = was else return true
      later = became else return true
      match earlier.stage {
        :draft => true
        :open => tx.now < earlier.closes_at() or later.closes_at() == earlier.closes_at()
        :unsold | :sold(_) | :topping(_) =>
          later.stage is not :open and later.closes_at() == earlier.closes_at()
      }
    })

    kept_closed = tx.keeps_rule("an auction that has reached closing stays closed", stays_closed)
    proved require kept_closed

    only_own_offers = offers.all_changes(before.offers, ((id, publisher_id), _, _) => {
      publisher_id == tx.user_id
        and before.auctions.get(id) is some(auction)
        and auction.setup.publishers.any(publisher => publisher.id == publisher_id)
        and auction.stage is :open
        and tx.now < auction.closes_at()
    })

    kept_offers = tx.keeps_rule(
      "only its invited publisher can change an offer, and only before closing",
      only_own_offers,
    )
    proved require kept_offers

    // Only what's being saved is looked at, so an older offer with a later date can still lead.
    offers_pay_in_time = offers.all_changes(before.offers, ((id, _), _, became) => {
      sealed = became else return true
      auctions.get(id) is some(auction) and pays_in_time(auction.setup.terms, sealed.offer)
    })

    tops_pay_in_time = auctions.all_changes(before.auctions, (_, _, became) => {
      later = became else return true
      :topping(round) = later.stage else return true
      match round.answer {
        :failed(offer) | :succeeded(offer) => pays_in_time(later.setup.terms, offer)
        :waiting | :declined | :lapsed => true
      }
    })

    kept_dates = tx.keeps_rule(
      "no offer is taken with an installment over 3,650 days after the closing day",
      offers_pay_in_time and tops_pay_in_time,
    )
    proved require kept_dates

    closes_fairly = auctions.all_changes(before.auctions, (id, was, became) => {
      if was?.stage is not some(:open) { return true }
      later = became else return false
      later.stage is :open or (tx.now >= later.closes_at() and after.is_led_by_best(id, later))
    })

    kept_closing = tx.keeps_rule("offers are opened on time, and the best one leads", closes_fairly)
    proved require kept_closing

    right_is_honored = auctions.all_changes(before.auctions, (_, was, became) => {
      was?.stage is not some(:open) or (became is some(later) and honors_right(later, tx.now))
    })

    kept_right = tx.keeps_rule("the previous publisher gets their chance to top", right_is_honored)
    proved require kept_right

    tops_fairly = auctions.all_changes(before.auctions, (_, was, became) => {
      earlier = was else return true
      :topping(round) = earlier.stage else return true
      some(:topping(later)) = became?.stage else return false
      later == Round { ..round, answer: later.answer }
        and (later == round or is_fair_answer(earlier.setup, later, tx))
    })

    kept_topping =
      tx.keeps_rule("a topping offer wins only in time, and by the margin", tops_fairly)
    proved require kept_topping

    is_final = auctions.all_changes(before.auctions, (_, was, became) => {
      match was?.stage {
        some(:unsold | :sold(_)) => became == was
        some(:topping(round)) => round.answer is :waiting or became == was
        some(:draft | :open) | none => true
      }
    })

    kept_final = tx.keeps_rule("a result is final", is_final)
    proved require kept_final

    tx.guard_rule(
      "an agent has at most 10,000 auctions",
      auctions.count_by(it => it.agent, tx.user_id) <= max_auctions_per_agent,
      message: "You have too many auctions.",
    )
  }
}

fn pays_in_time(terms: Terms, offer: Offer) -> Bool {
  closing_day = time.date(terms.closes_at)
  offer.installments.all(installment => time.days_between(closing_day, installment.date) <= 3650)
}

// The leader is an invited publisher's sealed offer. No other is worth more, and none that came in
// earlier is worth as much.
fn State.is_led_by_best(self, id: Str, auction: Auction) -> Bool {
  Setup { terms, publishers, .. } = auction.setup
  leader = auction.leader() else return publishers.all(each => not @offers.has((id, each.id)))
  best = @offers.get((id, leader.publisher.id)) else return false
  leading = value_of(terms, leader.offer)
  publishers.has(leader.publisher) and best.offer == leader.offer and publishers.all(rival => {
    sealed = @offers.get((id, rival.id)) else return true
    value = value_of(terms, sealed.offer)
    if sealed.sequence < best.sequence { value < leading } else { value <= leading }
  })
}

// Whether an auction that has just closed has the topping round that its terms call for.
fn honors_right(auction: Auction, now: Moment) -> Bool {
  right = auction.setup.topping
  match auction.stage {
    :sold(bid) => right is none or right?.holder.id == bid.publisher.id
    :topping(round) => right == round.right
      and round.right.holder.id != round.leader.publisher.id
      and round.answer is :waiting
      and round.until == now + 1h * round.right.hours
    :draft | :open | :unsold => true
  }
}

fn is_fair_answer(setup: Setup, round: Round, tx: Tx) -> Bool {
  may_answer = setup.topping?.holder.id == tx.user_id and tx.now < round.until
  match round.answer {
    :waiting => false
    :lapsed => tx.now >= round.until
    :declined => may_answer
    :failed(offer) => may_answer and not beats_leader(setup.terms, round, offer)
    :succeeded(offer) => may_answer and beats_leader(setup.terms, round, offer)
  }
}

// This says it in the spec's words, and mustn't share the arithmetic of `topping.value_needed`.
fn beats_leader(terms: Terms, round: Round, offer: Offer) -> Bool {
  leading = i128(value_of(terms, round.leader.offer).units)
  topping = i128(value_of(terms, offer).units)
  topping > leading and topping * 10_000 >= leading * (10_000 + round.right.margin_percent.units)
}
