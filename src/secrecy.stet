// Proves that what a user reads doesn't depend on what's hidden from them. Nothing calls this code.
// It says who may know what by itself, so that a slip in access.stet can't change the rule too.
part of state

import ./amounts

// What the routes can read about one auction. Add a case for each new `pub` function in access.stet
// that reads one. Three there have none, and privacy.tests and agents.tests cover them instead:
// - `list_auctions` reads a page of many auctions, and a proof can't tell which rows are on a page.
// - `check_approved` and `check_approved_for` only refuse a write, and no reply to a write is
//   proved to keep secrets. They also read the list of agents, which isn't in the State.
pub type Question = auction | terms | own_offer | opened_bids | round

type Reply =
  | auction(AuctionView)
  | terms(Terms)
  | own_offer(Offer)
  | opened_bids(List<Bid>)
  | round(RoundView)
  | refused(error.Error)

fn State.reply_to(self, user_id: Str, id: Str, question: Question) -> Reply {
  match question {
    :auction => Reply.auction(@auction_view(user_id, id))
    :terms => Reply.terms(@terms(user_id, id))
    :own_offer => Reply.own_offer(@own_offer(user_id, id))
    :opened_bids => Reply.opened_bids(@opened_bids(user_id, id))
    :round => Reply.round(@round_view(user_id, id))
  } catch refusal {
    Reply.refused(refusal)
  }
}

// Making, changing or withdrawing a sealed offer makes no difference to anyone but its publisher,
// and the agent once the auction has closed.
pub fn sealed_offer_is_hidden(
  edit state: State,
  user_id: Str,
  question: Question,
  asked_id: Str,
  id: Str,
  publisher_id: Str,
  other: Sealed?,
) -> ProofOnly<Bool> fails nothing {
  claim result

  is_opened_to_user = state.auctions.get(id) is some(auction)
    and auction.agent.id == user_id
    and auction.stage is not (:draft | :open)
  if user_id == publisher_id or is_opened_to_user { return proof_only(true) }

  // `opened_bids` itself claims that it gives only the offers of the auction that was asked for.
  if question is :opened_bids and asked_id != id { return proof_only(true) }

  before = state.reply_to(user_id, asked_id, question)
  if other is some(sealed) {
    state.offers.put((id, publisher_id), sealed)
  } else {
    state.offers.remove((id, publisher_id))
  }

  after = state.reply_to(user_id, asked_id, question)
  proof_only(identical(before, after))
}

// All that a publisher who takes part may know of an auction. The previous publisher's round has
// the leading offer, without its name.
data Known {
  agent: Party,
  terms: Terms,
  extended_to: Moment?,
  stage: views.StageView,
  own_invitations: List<Party>,
  margin_and_hours: (amounts.Percent, Int)?,
  own_right: Party?,
  own_win: Party?,
  own_round: Round?,
}

fn known_to(user_id: Str, auction: Auction) -> Known {
  own_right = if auction.setup.topping is some(right) and right.holder.id == user_id {
    some(right.holder)
  } else {
    none
  }

  Known {
    agent: auction.agent,
    terms: auction.setup.terms,
    extended_to: auction.extended_to,
    stage: views.stage_of(auction),
    own_invitations: auction.setup.publishers.filter(publisher => publisher.id == user_id),
    margin_and_hours: auction.setup.topping.map(right => (right.margin_percent, Int(right.hours))),
    own_right,
    own_win: if auction.winner() is some(winner) and winner.id == user_id {
      some(winner)
    } else {
      none
    },
    own_round: if own_right is not none and auction.stage is :topping(round) {
      some(Round { ..round, leader: Bid { ..round.leader, publisher: Party { id: "", name: "" } } })
    } else {
      none
    },
  }
}

// Two auctions that agree on that look the same to that publisher, whoever else is invited, may
// top, leads or has won, and whatever anyone else has offered.
pub fn rest_of_auction_is_hidden(
  edit state: State,
  user_id: Str,
  question: Question,
  id: Str,
  other: Auction,
) -> ProofOnly<Bool> fails nothing {
  claim result

  auction = state.auctions.get(id) else return proof_only(true)
  if auction.agent.id == user_id or known_to(user_id, auction) != known_to(user_id, other) {
    return proof_only(true)
  }

  prove (auction.invitee(user_id) is none) == (other.invitee(user_id) is none)
  prove auction.is_right_holder(user_id) == other.is_right_holder(user_id)
  before = state.reply_to(user_id, id, question)
  state.auctions.put(id, other)
  after = state.reply_to(user_id, id, question)
  prove if question is :terms { identical(before, after) }
  prove if question is :own_offer { identical(before, after) }
  prove if question is :opened_bids { identical(before, after) }
  prove if question is :auction { identical(before, after) }
  prove if question is :round { identical(before, after) }
  proof_only(identical(before, after))
}

// An auction might as well not exist, for a user who takes no part in it or asks about another.
// Only its agent takes part in a draft.
pub fn auction_is_hidden_from_outsiders(
  edit state: State,
  user_id: Str,
  question: Question,
  asked_id: Str,
  id: Str,
) -> ProofOnly<Bool> fails nothing {
  claim result

  auction = state.auctions.get(id) else return proof_only(true)
  is_named = auction.setup.publishers.any(publisher => publisher.id == user_id)
    or auction.setup.topping?.holder.id == user_id
  takes_part = auction.agent.id == user_id or (is_named and auction.stage is not :draft)
  if takes_part and asked_id == id { return proof_only(true) }

  before = state.reply_to(user_id, asked_id, question)
  state.auctions.remove(id)
  after = state.reply_to(user_id, asked_id, question)
  proof_only(identical(before, after))
}
