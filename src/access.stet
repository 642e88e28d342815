// Who may see what. Routes get their rows from these functions, and don't test the caller
// themselves.
part of state

// An auction that's none of the user's business gets 404, as if it didn't exist.
fn State.visible_to(self, user_id: Str, id: Str) -> Auction {
  auction = error.found(@auctions.get(id))
  if auction.agent.id != user_id { fail error.not_found() }
  auction
}

pub fn State.auction_view(self, user_id: Str, id: Str) -> AuctionView {
  Auction { agent, setup } = @visible_to(user_id, id)
  AuctionView {
    id,
    agent: agent.name,
    terms: setup.terms,
    publishers: setup.publishers.map(publisher => publisher.name),
    topping: setup.topping.map(right => RightView {
      publisher: right.holder.name,
      margin_percent: right.margin_percent,
      hours: right.hours,
    }),
  }
}

// The auctions that the user can see, with the latest closing first.
pub fn State.list_auctions(self, user_id: Str, cursor: Str, limit: Int) -> store.Page<Summary> {
  rows = @auctions.all_by(it => it.viewer).under(user_id).reversed()
  rows.page(cursor, limit, (id, auction) => Summary {
    id,
    agent: auction.agent.name,
    title: auction.setup.terms.title,
    closes_at: auction.setup.terms.closes_at,
  })
}
