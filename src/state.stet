// The stored data, and the rules that every change has to follow. The tables are private, so routes
// reach them only through access.stet and changes.stet.
part access, changes

import error
import server/saved_state { Tx }
import server/store
import ./auction { Auction, Party, Setup }
import ./offer { Offer }
import ./terms { Terms }
import ./views { AuctionView, RightView, Summary }

const max_auctions_per_agent = 10_000

pub data AuctionIndexes {
  agent: store.Index<Text>,
  viewer: store.Index<(Text, Moment)>,  // each user who can see it, and when it closes
}

pub AuctionIndexes is store.Indexes<Text, Auction> {
  fn add_keys(edit self, _id: Text, auction: Auction) {
    @agent.add(auction.agent.id)
    for id in viewer_ids(auction) { @viewer.add((id, auction.setup.terms.closes_at)) }
  }
}

// `sequence` puts offers in the order that they came in, even within a millisecond. It's never
// shown, since its gaps would count other people's offers.
pub data Sealed { offer: Offer, sequence: Text }

pub type State {
  auctions: store.Table<Text, Auction, store.InMemory, AuctionIndexes> = store.Table(),
  offers: store.Table<(Text, Text), Sealed> = store.Table(),  // by auction and publisher
}

pub State is store.Tables

pub const database = saved_state.Database<State>.new()

pub State is saved_state.Stored {
  keeps_members = true

  // This runs after every change. If a rule is broken, nothing is saved.
  fn rules(before: State, after: State, edit tx: Tx) {
    State { auctions, offers } = after  // A new table won't compile until it's listed here.

    only_agent_drafts = auctions.all_changes(before.auctions, (_, was, now) => {
      if was is some(earlier) and earlier.stage is not :draft { return true }
      (was is none or was?.agent.id == tx.user_id)
        and (now is none or (now?.agent.id == tx.user_id and now?.stage is some(:draft | :open)))
    })

    kept_drafts = tx.keeps_rule("only its agent can write or open a draft", only_agent_drafts)
    proved require kept_drafts

    is_frozen = auctions.all_changes(before.auctions, (_, was, now) => {
      earlier = was else return true
      earlier.stage is :draft
        or (now is some(later)
          and later.stage is not :draft
          and later.agent == earlier.agent
          and later.setup == earlier.setup)
    })

    kept_frozen = tx.keeps_rule("the terms never change once offers are open", is_frozen)
    proved require kept_frozen

    only_own_offers = offers.all_changes(before.offers, ((id, publisher_id), _, _) => {
      publisher_id == tx.user_id
        and before.auctions.get(id) is some(auction)
        and auction.setup.publishers.any(publisher => publisher.id == publisher_id)
        and auction.stage is :open
        and tx.now < auction.setup.terms.closes_at
    })

    kept_offers = tx.keeps_rule(
      "only its invited publisher can change an offer, and only before closing",
      only_own_offers,
    )
    proved require kept_offers

    tx.guard_rule(
      "an agent has at most 10,000 auctions",
      auctions.count_by(it => it.agent, tx.user_id) <= max_auctions_per_agent,
      message: "You have too many auctions.",
    )
  }
}
