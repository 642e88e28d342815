// The server on data that older builds saved. extension.tests has the data from before extensions.
import server/scenarios { as_user, checkpoint, start }
import ./amounts { Money, Percent }
import ./offer { Offer }
import ./old_data {
  expect_replies, far_date_data, far_date_replies, nine_place_data, one_price_data,
  one_price_replies, with_old_data,
}
import ./samples { closing_time, plain_offer }
import ./scenes {
  Cast, appraise_as, extension, go_to_closing, log_in, password_change, refusal, restart, seal_as,
  top_as, try_login,
}

with scenarios

// In the auctions that get offers here, the one territory is the world.
fn for_world(advance: Money, on_day: Int, percent: Percent = 10) -> Offer {
  plain_offer([(advance, on_day)], percent, territories: ["World"])
}

// ## From when every discount was cut to nine places

// That build wrote these three auctions at a discount of 5%, and stopped five hours before the
// sample's closing time.

// Ash has sealed 105,000 on day 365, and then Birch 100,000 on day 0. Nobody may top.
const open = "/auctions/3cf46ed008dce87a116cb5bee7b2d88d"

// It closes six hours later.
const draft = "/auctions/df82a246813d24acf7a982ce08e43328"

// Ash leads with 100,000 on day 0, and Prior has yet to answer.
const topping = "/auctions/07223884cc9d947adcaecdf8665c35ac"

// The server starts an hour before the open auction's closing time, and then an hour after it.
fn with_nine_places(scene: fn(Cast)) {
  with_old_data(nine_place_data, after: each(26h, 28h), scene)
}

test "an auction that was already open keeps its valuation, through closing and restarts" {
  with_nine_places(cast => {
    expect cast.ash.get("{open}/offer").json_at("appraisal.value") == "99999.99"
    go_to_closing(1h)
    start([])
    expect appraise_as(cast.ash, open, for_world(105_000, on_day: 365)).json_at("value")
      == "99999.99"
    expect cast.agent.get(open).text_at("winner") == "birch"
    comparison = cast.agent.get("{open}/comparison")
    expect comparison.json_at("offers.1.appraisal.value") == "99999.99"
    for list in ["offers", "lead_by_scenario", "lead_by_sales"] {
      expect comparison.text_at("{list}.0.publisher") == "birch"
    }
  })
}

test "an auction that was already open keeps its valuation when it's extended" {
  with_nine_places(cast => {
    is_open = Moment.from_ms(checkpoint().at) < closing_time
    expect cast.agent.post("{open}/extend", extension(48h)).status()
      == if is_open { 200 } else { 409 }
    go_to_closing(48h)
    expect cast.ash.get("{open}/offer").json_at("appraisal.value") == "99999.99"
    expect cast.agent.get(open).text_at("winner") == "birch"
  })
}

test "a topping round that was under way keeps its valuation" {
  with_nine_places(cast => {
    round = top_as(cast.prior, topping, for_world(115_500, on_day: 365))
    expect round.json_at("topping.appraisal.value") == "109999.99"
    expect round.text_at("answer") == "failed"
  })
}

test "an old draft is valued exactly, before and after it's opened" {
  with_nine_places(cast => {
    offer = for_world(105_000, on_day: 365)
    expect appraise_as(cast.agent, draft, offer).json_at("value") == "100000.00"
    expect cast.agent.post("{draft}/open", "").status() == 200
    start([])
    expect appraise_as(cast.ash, draft, offer).json_at("value") == "100000.00"
  })
}

// ## From before formats

// That data has a draft, an open auction with two offers, a round that's waiting and a top that
// failed.
test "what was saved before formats gives the same replies, byte for byte" {
  with_old_data(one_price_data, _ => expect_replies(one_price_replies, count: 8))
}

// ## From when far-off dates were taken, and a password couldn't be changed

// That data has the auctions below, and one that Prior won with 30,000,000 on day 36,500.

// At 5%, with 100,000 copies, Ash has sealed 30,000 on day 0, and Birch 30,000,000 on day 36,500.
const with_far_offer = "/auctions/abd6199d74cd017905508be472af42e7"

// It opened 372 days before its closing time, which is on day 371 of the sample's.
const distant = "/auctions/9b933d6872461efdb2850edbd9bc4503"

// These close at 9999-12-31T23:59:59, in UTC and at -23:00.
const at_calendar_end = [
  "/auctions/d05b3c0376a8fa0a7fd6d1ccf6be8124",
  "/auctions/04bd5dbdbf30b06ab0b634debfabf38f",
]

fn with_far_dates(scene: fn(Cast)) { with_old_data(far_date_data, after: 1h, scene) }

test "what was saved with far-off dates gives the same replies, byte for byte" {
  with_far_dates(_ => expect_replies(far_date_replies, count: 5))
}

test "a saved offer that's due in a century keeps its value, and leads at closing" {
  with_far_dates(cast => {
    expect cast.birch.get("{with_far_offer}/offer").json_at("appraisal.value") == "228134.69"
    expect cast.ash.get("{with_far_offer}/offer").json_at("appraisal.value") == "191904.76"

    go_to_closing()
    expect cast.agent.get("{with_far_offer}/comparison").text_at("offers.0.publisher") == "birch"
    expect cast.prior.get("{with_far_offer}/topping").json_at("value_needed") == "250948.16"
    expect top_as(cast.prior, with_far_offer, for_world(1, on_day: 0)).status() == 200
    expect cast.agent.get(with_far_offer).text_at("winner") == "birch"
  })
}

test "a saved offer that's due in a century can't be sealed again, and stays as it was" {
  again = for_world(30_000_000, on_day: 36_500, percent: 0)
  with_far_dates(cast => {
    path = "{with_far_offer}/offer"
    saved = cast.birch.get(path)
    expect refusal(seal_as(cast.birch, with_far_offer, again)) == "400 installment_out_of_range"
    expect cast.birch.get(path).body == saved.body
    expect cast.birch.delete(path).status() == 204
  })
}

test "an auction that opened 372 days before its closing time runs on" {
  with_far_dates(cast => {
    expect seal_as(cast.ash, distant, for_world(30_000, on_day: 371 + 60)).status() == 200
    expect refusal(cast.agent.post("{distant}/open", "")) == "409 frozen"
    expect refusal(cast.ash.post("{distant}/open", "")) == "403 not_agent"
    expect cast.agent.post("{distant}/extend", extension(24h * 372)).status() == 200
    go_to_closing(24h * 372)
    expect log_in("prior").get("{distant}/topping").json_at("value_needed") == "33000.00"
  })
}

test "an open auction's closing time at the end of the calendar survives a restart" {
  path = at_calendar_end[each(0, 1)]
  with_far_dates(cast => {
    restart()
    expect cast.ash.get(path).text_at("stage") == "open"

    // So does an extension that goes past it.
    extended = cast.agent.post("{path}/extend", `{"closes_at": "9999-12-31T23:59:59-23:30"}`)
    restart()
    expect extended.status() == 200 and cast.agent.get(path).body == extended.body
  })
}

// Ash's sessions in that data.
const old_tokens = ["s_3cf46ed008dce87a116cb5bee7b2d88d", "s_802de65ee590dab9ae072f05031edde2"]

test "an account that was saved earlier can change its password, which ends its sessions" {
  with_far_dates(_ => {
    path = "{with_far_offer}/offer"
    sessions =
      old_tokens.map(token => as_user("ash").with_header("authorization", "Bearer {token}"))
    for session in sessions { expect session.get(path).status() == 200 }

    changed = sessions[0].post("/password", password_change("ash password", "a new password"))
    expect changed.status() == 200
    for session in sessions { expect session.get(path).status() == 401 }
    expect as_user("ash").with_login(changed).get(path).json_at("appraisal.value") == "191904.76"
    expect try_login("ash", "ash password").status() == 401
    expect try_login("ash", "a new password").status() == 200
  })
}
