// One book's auction: who takes part, on what terms, and how far it has got.
import error
import server/store
import ./amounts { Percent }
import ./offer { Offer }
import ./terms { Terms }
import ./topping { Round }
import ./valuation

// An account. Its name never changes.
pub data Party { id: Text, name: Text }

const max_extension = 720h

pub type Hours = Int where 1 <= it <= 8760

// The previous publisher has this many hours after closing to beat the leader by the margin.
pub data ToppingRight { holder: Party, margin_percent: Percent, hours: Hours }

// All that the agent decides.
pub data Setup { terms: Terms, publishers: List<Party>, topping: ToppingRight? }

pub data Bid { publisher: Party, offer: Offer }

// An auction that goes to a topping round stays at that stage, and the round records how it ended.
pub type Stage = draft | open | unsold | sold(Bid) | topping(Round)

// An extension is kept apart from the terms, since every offer is discounted to their closing day,
// and sealed ones have to keep their values.
pub data Auction { agent: Party, setup: Setup, stage: Stage = :draft, extended_to: Moment? = none }
  where stage is not :draft or (setup.terms.discounting is :exact and extended_to is none)

pub Auction is store.Row {
  version = 2
  fn upgrade(take old: AuctionV1) -> Auction {
    AuctionV1 { agent, setup, stage } = take old
    terms = Terms {
      ..setup.terms,
      discounting: if stage is :draft { :exact } else { :nine_places },
    }

    Auction { agent, setup: Setup { ..setup, terms }, stage }
  }
}

// An auction as it was saved while every discount was cut to nine places.
data AuctionV1 { agent: Party, setup: Setup, stage: Stage = :draft }
pub AuctionV1 is store.Row

pub fn Auction.invitee(self, user_id: Str) -> Party? {
  @setup.publishers.first_where(publisher => publisher.id == user_id)
}

pub fn Auction.is_right_holder(self, user_id: Str) -> Bool {
  @setup.topping is some(right) and right.holder.id == user_id
}

pub fn Auction.closes_at(self) -> Moment { @extended_to else @setup.terms.closes_at }

pub fn Auction.takes_offers(self, now: Moment) -> Bool { @stage is :open and now < @closes_at() }

pub fn Auction.extend(edit self, closes_at: Moment, now: Moment) {
  if @stage is :draft {
    fail error.conflict("A draft can't be extended.", code: "not_open")
  }

  if not @takes_offers(now) { fail error.conflict("Offers have closed.", code: "closed") }
  error.check(
    @closes_at() < closes_at <= @setup.terms.closes_at + max_extension,
    "The new closing time has to be later, and at most 30 days after the one that it opened with.",
    code: "bad_extension",
  )

  @extended_to = closes_at
}

pub fn Auction.has_closed(self) -> Bool { @stage is not (:draft | :open) }

// The best of the sealed offers, once they've been opened.
pub fn Auction.leader(self) -> Bid? {
  match @stage {
    :draft | :open | :unsold => none
    :sold(bid) => bid
    :topping(round) => round.leader
  }
}

pub fn Auction.winner(self) -> Party? {
  claim match @stage {
    :draft | :open | :unsold => result is none
    :sold(bid) => result == bid.publisher
    :topping(round) => match round.answer {
      :waiting => result is none
      :succeeded(_) => result == round.right.holder
      :declined | :lapsed | :failed(_) => result == round.leader.publisher
    }
  }

  if @stage is :topping(round) { round.winner() } else { @leader()?.publisher }
}

pub fn Auction.round(self) -> Round {
  :topping(round) =
    @stage else fail error.conflict("There's no offer to top.", code: "nothing_to_top")
  round
}

// When the auction moves on by itself.
pub fn Auction.deadline(self) -> Moment? {
  match @stage {
    :open => @closes_at()
    :topping(round) if round.answer is :waiting => round.until
    :draft | :unsold | :sold(_) | :topping(_) => none
  }
}

// The bids are in the order that they came in. The time to top starts now, and not at the planned
// closing, so a server that was down then doesn't shorten it.
pub fn Auction.close(edit self, bids: [Bid], now: Moment) {
  found = valuation.find_leader(@setup.terms, bids.map(bid => bid.offer))
  @stage = match (found, @setup.topping) {
    (none, _) => :unsold
    (some(at), some(right)) if right.holder.id != bids[at].publisher.id =>
      :topping(Round { right, leader: bids[at], until: now + 1h * right.hours })
    (some(at), _) => :sold(bids[at])
  }
}
