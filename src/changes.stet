// The changes that can be made, each on behalf of `tx.user_id`.
part of state

pub fn State.add_draft(edit self, tx: Tx, id: Str, take setup: Setup) {
  member = tx.members.get(tx.user_id) else panic("a signed-in caller has an account")
  @auctions.insert(id, Auction { agent: Party { id: tx.user_id, name: member.name }, setup })
}
