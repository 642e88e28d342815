// The stored data, and the rules that every change has to follow. The tables are private, so routes
// reach them only through access.stet and changes.stet.
part access, changes

import error
import server/saved_state { Tx }
import server/store
import ./auction { Auction, Party, Setup }
import ./views { AuctionView, RightView, Summary }

const max_auctions_per_agent = 10_000

pub data AuctionIndexes {
  agent: store.Index<Text>,
  viewer: store.Index<(Text, Moment)>,  // each user who can see it, and when it closes
}

pub AuctionIndexes is store.Indexes<Text, Auction> {
  fn add_keys(edit self, _id: Text, auction: Auction) {
    @agent.add(auction.agent.id)
    for id in viewer_ids(auction) { @viewer.add((id, auction.setup.terms.closes_at)) }
  }
}

pub type State {
  auctions: store.Table<Text, Auction, store.InMemory, AuctionIndexes> = store.Table(),
}

pub State is store.Tables

pub const database = saved_state.Database<State>.new()

pub State is saved_state.Stored {
  keeps_members = true

  // This runs after every change. If a rule is broken, nothing is saved.
  fn rules(before: State, after: State, edit tx: Tx) {
    State { auctions } = after  // A new table won't compile until it's listed here.

    only_agent_drafts = auctions.all_changes(before.auctions, (_, was, now) => {
      if was is some(earlier) and earlier.stage is not :draft { return true }
      (was is none or was?.agent.id == tx.user_id)
        and (now is none or (now?.agent.id == tx.user_id and now?.stage is some(:draft | :open)))
    })

    kept_drafts = tx.keeps_rule("only its agent can write or open a draft", only_agent_drafts)
    proved require kept_drafts

    is_frozen = auctions.all_changes(before.auctions, (_, was, now) => {
      earlier = was else return true
      earlier.stage is :draft
        or (now is some(later)
          and later.stage is not :draft
          and later.agent == earlier.agent
          and later.setup == earlier.setup)
    })

    kept_frozen = tx.keeps_rule("the terms never change once offers are open", is_frozen)
    proved require kept_frozen

    tx.guard_rule(
      "an agent has at most 10,000 auctions",
      auctions.count_by(it => it.agent, tx.user_id) <= max_auctions_per_agent,
      message: "You have too many auctions.",
    )
  }
}
