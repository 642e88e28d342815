// One book's auction: who takes part, on what terms, and how far it has got.
import ./amounts { Percent }
import ./terms { Terms }

// An account. Its name never changes.
pub data Party { id: Text, name: Text }

pub type Hours = Int where 1 <= it <= 8760

// The previous publisher has this many hours after closing to beat the leader by the margin.
pub data ToppingRight { holder: Party, margin_percent: Percent, hours: Hours }

// All that the agent decides.
pub data Setup { terms: Terms, publishers: List<Party>, topping: ToppingRight? }

pub type Stage = draft | open

pub data Auction { agent: Party, setup: Setup, stage: Stage = :draft }

pub fn Auction.invitee(self, user_id: Str) -> Party? {
  @setup.publishers.first_where(publisher => publisher.id == user_id)
}

pub fn Auction.is_right_holder(self, user_id: Str) -> Bool {
  @setup.topping is some(right) and right.holder.id == user_id
}

pub fn Auction.takes_offers(self, now: Moment) -> Bool {
  @stage is :open and now < @setup.terms.closes_at
}
