// One book's auction: who takes part, on what terms, and how far it has got.
import ./amounts { Percent }
import ./offer { Offer }
import ./terms { Terms }
import ./valuation

// An account. Its name never changes.
pub data Party { id: Text, name: Text }

pub type Hours = Int where 1 <= it <= 8760

// The previous publisher has this many hours after closing to beat the leader by the margin.
pub data ToppingRight { holder: Party, margin_percent: Percent, hours: Hours }

// All that the agent decides.
pub data Setup { terms: Terms, publishers: List<Party>, topping: ToppingRight? }

pub data Bid { publisher: Party, offer: Offer }

pub type Stage = draft | open | unsold | sold(Bid)

pub data Auction { agent: Party, setup: Setup, stage: Stage = :draft }

pub fn Auction.invitee(self, user_id: Str) -> Party? {
  @setup.publishers.first_where(publisher => publisher.id == user_id)
}

pub fn Auction.is_right_holder(self, user_id: Str) -> Bool {
  @setup.topping is some(right) and right.holder.id == user_id
}

pub fn Auction.takes_offers(self, now: Moment) -> Bool {
  @stage is :open and now < @setup.terms.closes_at
}

pub fn Auction.has_closed(self) -> Bool { @stage is not (:draft | :open) }

// The best of the sealed offers, once they've been opened.
pub fn Auction.leader(self) -> Bid? {
  match @stage {
    :draft | :open | :unsold => none
    :sold(bid) => bid
  }
}

pub fn Auction.winner(self) -> Party? { @leader()?.publisher }

// When the auction moves on by itself.
pub fn Auction.deadline(self) -> Moment? {
  if @stage is :open { @setup.terms.closes_at } else { none }
}

// The bids are in the order that they came in.
pub fn Auction.close(edit self, bids: [Bid]) {
  leader = valuation.find_leader(@setup.terms, bids.map(bid => bid.offer))
  @stage = if leader is some(at) { :sold(bids[at]) } else { :unsold }
}
