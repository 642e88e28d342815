// Who may see and do what. Routes get their rows from these functions, and don't test the caller
// themselves.
part of state

pub fn State.add_auction(edit self, tx: Tx, id: Str, title: Name) {
  @auctions.insert(id, Auction { agent_id: tx.user_id, title })
}
