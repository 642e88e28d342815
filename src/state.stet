// The stored data, and the rules that every change has to follow. The tables are private, so routes
// reach them only through access.stet and changes.stet.
part access, changes, rules, secrecy

import error
import settings
import time
import server/saved_state { Tx }
import server/store
import ./agents { Agents }
import ./auction { Auction, Bid, Party, Setup }
import ./offer { Offer }
import ./terms { Terms }
import ./topping { Round }
import ./valuation { value_of }
import ./views { AuctionView, RightView, RoundView, Summary, TermsView }

pub data AuctionIndexes {
  agent: store.Index<Text>,
  viewer: store.Index<(Text, Moment)>,  // each user who can see it, and when it closes
  deadline: store.Due,
}

pub AuctionIndexes is store.Indexes<Text, Auction> {
  fn add_keys(edit self, _id: Text, auction: Auction) {
    @agent.add(auction.agent.id)
    @deadline.add(auction.deadline())
    for id in viewer_ids(auction) { @viewer.add((id, auction.closes_at())) }
  }
}

// `sequence` puts offers in the order that they came in, even within a millisecond. It's never
// shown, since its gaps would count other people's offers.
pub data Sealed { offer: Offer, sequence: Text }

pub type State {
  auctions: store.Table<Text, Auction, store.InMemory, AuctionIndexes> = store.Table(),
  offers: store.Table<(Text, Text), Sealed> = store.Table(),  // by auction and publisher
}

pub State is store.Tables

pub const database = saved_state.Database<State>.new()

pub State is saved_state.Stored {
  keeps_members = true

  // This runs after every change. If a rule is broken, nothing is saved. Each has a function in
  // rules.stet, and the `proved require` below it shows that no route or job can break it.
  fn rules(before: State, after: State, edit tx: Tx) {
    State { auctions: _, offers: _ } = after  // A new table won't compile until it's listed here.

    change = Change { before, after, user_id: tx.user_id, now: tx.now }

    var kept = tx.keeps_rule("only its agent can write or open a draft", change.only_agent_drafts())
    proved require kept

    kept = tx.keeps_rule(
      "only an approved agent can write or open a draft",
      change.only_approved_start(),
    )
    proved require kept

    kept = tx.keeps_rule(
      "no auction opens over 180 days before its closing time",
      change.opens_near_closing(),
    )
    proved require kept

    kept = tx.keeps_rule("the terms never change once offers are open", change.terms_are_frozen())
    proved require kept

    kept = tx.keeps_rule(
      "only its agent moves a closing time, later, by up to 30 days",
      change.closing_moves_later(),
    )
    proved require kept

    kept = tx.keeps_rule("an auction that has reached closing stays closed", change.stays_closed())
    proved require kept

    kept = tx.keeps_rule(
      "only its invited publisher can change an offer, and only before closing",
      change.only_own_offers(),
    )
    proved require kept

    kept = tx.keeps_rule(
      "no offer is taken with an installment over 3,650 days after the closing day",
      change.offers_pay_in_time(),
    )
    proved require kept

    kept =
      tx.keeps_rule("offers are opened on time, and the best one leads", change.closes_fairly())
    proved require kept

    kept =
      tx.keeps_rule("the previous publisher gets their chance to top", change.right_is_honored())
    proved require kept

    kept =
      tx.keeps_rule("a topping offer wins only in time, and by the margin", change.tops_fairly())
    proved require kept

    kept = tx.keeps_rule("a result is final", change.result_is_final())
    proved require kept

    // No route tests this one, so it's checked and not proved, and the caller gets its message.
    tx.guard_rule(
      "an agent has at most 10,000 auctions",
      change.is_within_quota(),
      message: "You have too many auctions.",
    )
  }
}
