// What replies show. They're apart from the stored types, so that a field that's added to one of
// those isn't sent by accident.
import json { Json }
import ./amounts { Percent }
import ./terms { Terms }

pub data Summary is Json { id: Text, agent: Text, title: Text, closes_at: Moment }

pub data RightView { publisher: Text, margin_percent: Percent, hours: Int }

pub data AuctionView is Json {
  id: Text,
  agent: Text,
  terms: Terms,
  publishers: List<Text>,
  topping: RightView?,
}
