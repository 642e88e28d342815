// What replies show. An auction, its terms and its round are copied out field by field, so that a
// field that's added to one of those isn't sent by accident. But an `Offer`, a `Format`, a
// `Territory`, a `Statement` and a `Scenario` are sent whole, just as they came in and are stored.
// So a field that's added to one of these is shown to everyone who can see it.
import json { Json }
import ./amounts { Money, Percent, Price }
import ./auction { Auction }
import ./formula
import ./offer { Offer }
import ./terms { Format, Scenario, Statement, Terms, Territory }
import ./topping { Round }
import ./valuation { Appraisal }

pub type StageView = draft | open | topping | unsold | sold

pub fn stage_of(auction: Auction) -> StageView {
  // Everyone who takes part sees this, so it mustn't say how a round ended.
  claim (result is :sold) == (auction.winner() is not none)
  claim (result is :draft) == (auction.stage is :draft)
  claim (result is :open) == (auction.stage is :open)
  claim (result is :unsold) == (auction.stage is :unsold)

  match auction.stage {
    :draft => :draft
    :open => :open
    :unsold => :unsold
    :sold(_) => :sold
    :topping(round) => if round.answer is :waiting { :topping } else { :sold }
  }
}

pub data Summary is Json { id: Text, agent: Text, stage: StageView, title: Text, closes_at: Moment }

// The terms as the agent wrote them, but with the closing time as it is now.
pub data TermsView {
  title: Text,
  closes_at: Moment,
  currency: Text,
  list_price: Price?,
  formats: List<Format>?,
  discount_percent: Percent,
  territories: List<Territory>,
  statements: List<Statement>,
  scenarios: List<Scenario>,
}

pub fn TermsView.new(auction: Auction) -> TermsView {
  terms = auction.setup.terms
  TermsView {
    title: terms.title,
    closes_at: auction.closes_at(),
    currency: terms.currency,
    list_price: terms.list_price,
    formats: terms.formats,
    discount_percent: terms.discount_percent,
    territories: terms.territories,
    statements: terms.statements,
    scenarios: terms.scenarios,
  }
}

pub data RightView { publisher: Text?, margin_percent: Percent, hours: Int }

pub data AuctionView is Json {
  id: Text,
  agent: Text,
  stage: StageView,
  extended_from: Moment?,
  terms: TermsView,
  publishers: List<Text>,
  topping: RightView?,
  winner: Text?,
}

pub data OfferView is Json { offer: Offer, appraisal: Appraisal }

pub fn OfferView.new(terms: Terms, offer: Offer) -> OfferView {
  OfferView { offer, appraisal: valuation.appraise(terms, offer) }
}

pub type AnswerView = waiting | declined | lapsed | failed | succeeded

pub data RoundView is Json {
  answer: AnswerView,
  until: Moment,
  value_needed: Money,
  leading: OfferView,
  topping: OfferView?,
}

pub fn RoundView.new(terms: Terms, round: Round) -> RoundView {
  // The previous publisher stakes their one chance on this figure.
  spec leading = formula.value(terms, round.leader.offer)
  claim every value: Money {
    (value >= result.value_needed)
      == (value.units > leading
        and value.units * 10_000 >= leading * (10_000 + round.right.margin_percent.units))
  }

  claim result.until == round.until and result.leading.offer == round.leader.offer
  claim (result.answer is :waiting) == (round.answer is :waiting)
  claim (result.answer is :succeeded) == (round.answer is :succeeded(_))

  RoundView {
    answer: match round.answer {
      :waiting => :waiting
      :declined => :declined
      :lapsed => :lapsed
      :failed(_) => :failed
      :succeeded(_) => :succeeded
    },
    until: round.until,
    value_needed: round.value_needed(terms),
    leading: OfferView(terms, round.leader.offer),
    topping: if round.answer is :failed(offer) | :succeeded(offer) {
      OfferView(terms, offer)
    } else {
      none
    },
  }
}
