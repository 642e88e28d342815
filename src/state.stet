// The stored data, and the rules that every change has to follow. The tables are private, so routes
// reach them only through access.stet and changes.stet.
part access, changes

import error
import server/saved_state { Tx }
import server/store
import ./auction { Auction, Party, Setup }
import ./views { AuctionView, RightView, Summary }

const max_auctions_per_agent = 10_000

pub data AuctionIndexes {
  agent: store.Index<Text>,
  viewer: store.Index<(Text, Moment)>,  // each user who can see it, and when it closes
}

pub AuctionIndexes is store.Indexes<Text, Auction> {
  fn add_keys(edit self, _id: Text, auction: Auction) {
    @agent.add(auction.agent.id)
    @viewer.add((auction.agent.id, auction.setup.terms.closes_at))
  }
}

pub type State {
  auctions: store.Table<Text, Auction, store.InMemory, AuctionIndexes> = store.Table(),
}

pub State is store.Tables

pub const database = saved_state.Database<State>.new()

pub State is saved_state.Stored {
  keeps_members = true

  // This runs after every change. If a rule is broken, nothing is saved.
  fn rules(before: State, after: State, edit tx: Tx) {
    State { auctions } = after  // A new table won't compile until it's listed here.

    is_own = auctions.all_new_values(before.auctions, row => row.agent.id, id => id == tx.user_id)
    kept_own = tx.keeps_rule("an auction belongs to the agent who made it", is_own)
    proved require kept_own

    tx.guard_rule(
      "an agent has at most 10,000 auctions",
      auctions.count_by(it => it.agent, tx.user_id) <= max_auctions_per_agent,
      message: "You have too many auctions.",
    )
  }
}
