// What replies show. They're apart from the stored types, so that a field that's added to one of
// those isn't sent by accident.
import json { Json }
import ./amounts { Percent }
import ./auction { Auction }
import ./offer { Offer }
import ./terms { Terms }
import ./valuation { Appraisal }

pub type StageView = draft | open | unsold | sold

pub fn stage_of(auction: Auction) -> StageView {
  match auction.stage {
    :draft => :draft
    :open => :open
    :unsold => :unsold
    :sold(_) => :sold
  }
}

pub data Summary is Json { id: Text, agent: Text, stage: StageView, title: Text, closes_at: Moment }

pub data RightView { publisher: Text?, margin_percent: Percent, hours: Int }

pub data AuctionView is Json {
  id: Text,
  agent: Text,
  stage: StageView,
  terms: Terms,
  publishers: List<Text>,
  topping: RightView?,
  winner: Text?,
}

pub data OfferView is Json { offer: Offer, appraisal: Appraisal }

pub fn OfferView.new(terms: Terms, offer: Offer) -> OfferView {
  OfferView { offer, appraisal: valuation.appraise(terms, offer) }
}
