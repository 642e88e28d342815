// The changes that can be made, each on behalf of `tx.user_id`.
part of state

pub fn State.add_draft(edit self, tx: Tx, id: Str, take setup: Setup) {
  member = tx.members.get(tx.user_id) else panic("a signed-in caller has an account")
  @auctions.insert(id, Auction { agent: Party { id: tx.user_id, name: member.name }, setup })
}

fn State.own_draft(self, tx: Tx, id: Str) -> Auction {
  auction = @run_by(tx.user_id, id)
  if auction.stage is not :draft {
    fail error.conflict("An auction is frozen once it has opened.", code: "frozen")
  }

  auction
}

pub fn State.replace_draft(edit self, tx: Tx, id: Str, take setup: Setup) {
  @auctions.put(id, Auction { ..@own_draft(tx, id), setup })
}

pub fn State.remove_draft(edit self, tx: Tx, id: Str) {
  _ = @own_draft(tx, id)
  @auctions.remove(id)
}

// An open auction can't be moved earlier or removed, so a mistyped year has to be caught here.
const max_time_to_closing = 4320h

pub fn State.open(edit self, tx: Tx, id: Str) {
  claim succeeds
    == (old @auctions.row(id) is some(row)
      and row.agent.id == tx.user_id
      and row.stage is :draft
      and tx.now < row.closes_at() <= tx.now + 24h * 180)

  draft = @own_draft(tx, id)
  if tx.now >= draft.setup.terms.closes_at {
    fail error.conflict("Its closing time has already passed.", code: "too_late")
  }

  if draft.setup.terms.closes_at - tx.now > max_time_to_closing {
    fail error.conflict("Its closing time is more than 180 days away.", code: "too_early")
  }

  @auctions.put(id, Auction { ..draft, stage: :open })
}

pub fn State.extend(edit self, tx: Tx, id: Str, closes_at: Moment) {
  claim succeeds
    == (old @auctions.row(id) is some(row)
      and row.agent.id == tx.user_id
      and row.stage is :open
      and tx.now < row.closes_at() < closes_at <= row.setup.terms.closes_at + 720h)

  // It then takes offers until just that time, which is when it's due to close.
  claim if succeeds {
    @auctions.row(id) is some(row)
      and row.deadline() == closes_at
      and every now: Moment { row.takes_offers(now) == (now < closes_at) }
  }

  var auction = @run_by(tx.user_id, id)
  auction.extend(closes_at, tx.now)
  @auctions.put(id, auction)
}

fn State.taking_offers(self, tx: Tx, id: Str) -> Auction {
  auction = @invited_to(tx.user_id, id)
  if not auction.takes_offers(tx.now) { fail error.conflict("Offers have closed.", code: "closed") }
  auction
}

// A second offer replaces the first, and loses its place in a tie.
pub fn State.seal_offer(edit self, edit tx: Tx, id: Str, take offer: Offer) {
  // The store's later ids sort after its earlier ones, even if the clock is set back.
  claim if succeeds {
    any saved_state.Tx.new_id(_) returned newest {
      @offers.row((id, tx.user_id)) is some(sealed)
        and sealed.offer == old offer
        and sealed.sequence == newest
    }
  }

  offer.check_fits(@taking_offers(tx, id).setup.terms)
  @offers.put((id, tx.user_id), Sealed { offer, sequence: tx.new_id() })
}

pub fn State.withdraw_offer(edit self, tx: Tx, id: Str) {
  _ = @taking_offers(tx, id)
  _ = @own_offer(tx.user_id, id)
  @offers.remove((id, tx.user_id))
}

pub fn State.top(edit self, tx: Tx, id: Str, take offer: Offer) {
  auction = @held_by(tx.user_id, id)
  var round = auction.round()
  round.top(auction.setup.terms, offer, tx.now)
  @auctions.put(id, Auction { ..auction, stage: :topping(round) })
}

pub fn State.decline_to_top(edit self, tx: Tx, id: Str) {
  auction = @held_by(tx.user_id, id)
  var round = auction.round()
  round.decline(tx.now)
  @auctions.put(id, Auction { ..auction, stage: :topping(round) })
}

pub fn State.deadlines(self) -> store.Times<Text> { @auctions.times(it => it.deadline) }

// The server makes this change by itself, for no user.
pub fn State.pass_deadline(edit self, edit tx: Tx, id: Str) {
  var auction = @auctions.get(id) else panic("a row that's due is there")
  deadline = auction.deadline() else panic("a row that's due has a deadline")
  if tx.now < deadline { return }  // The clock was set back, so this will be tried again.
  if auction.stage is :topping(round) {
    auction.stage = :topping(Round { ..round, answer: :lapsed })
  } else {
    auction.close(@bids(id, auction), tx.now)
  }

  @auctions.put(id, auction)
}
