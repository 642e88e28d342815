// The limits on far-off dates, through the server. upgrade.tests has those that were saved earlier.
import json
import time
import server/scenarios { checkpoint, start, wait }
import ./samples { day, paying, plain_offer, plain_terms, undiscounted_terms }
import ./scenes {
  DraftBody, appraise_as, extension, go_to_closing, log_in, refusal, replace_as, seal_as,
  sign_up_cast, top_as, with_server,
}
import ./terms { Statement, Terms }

with scenarios

const too_far = "400 installment_out_of_range"

test "a top can't be due after day 3,650, and one that's refused leaves the chance" {
  with_server(() => {
    cast = sign_up_cast()
    path = cast.open(DraftBody { terms: undiscounted_terms() })
    expect seal_as(cast.ash, path, paying(30_000, on_day: 60)).status() == 200
    go_to_closing()
    for on_day in [36_500, 3651] {
      expect refusal(top_as(cast.prior, path, paying(33_000, on_day))) == too_far
      expect cast.prior.get("{path}/topping").text_at("answer") == "waiting"
    }

    expect top_as(cast.prior, path, paying(33_000, on_day: 3650)).text_at("answer") == "succeeded"
  })
}

test "not a cent of an offer can be due after day 3,650, and an extension doesn't move that day" {
  is_extended = each(false, true)
  latest = paying(100_000, on_day: 3650)
  cent_later = plain_offer([(99_999.99, 0), (0.01, 3651)])
  with_server(() => {
    cast = sign_up_cast()
    path = cast.open(DraftBody { terms: plain_terms() })
    if is_extended {
      expect cast.agent.post("{path}/extend", extension(720h)).status() == 200
      go_to_closing(719h)
    }

    ash = log_in("ash")
    expect appraise_as(ash, path, latest).json_at("value") == "61391.32"
    sealed = seal_as(ash, path, latest)
    expect sealed.json_at("appraisal.value") == "61391.32"

    expect refusal(appraise_as(ash, path, cent_later)) == too_far
    expect refusal(seal_as(ash, path, cent_later)) == too_far
    expect ash.get("{path}/offer").body == sealed.body
  })
}

test "a statement can still be 100 years off" {
  statements = [Statement { date: day(36_525), sales_percent: 100 }]
  with_server(() => {
    cast = sign_up_cast()
    path = cast.open(DraftBody { terms: Terms { ..undiscounted_terms(), statements } })
    expect seal_as(cast.ash, path, paying(1000, on_day: 0)).json_at("appraisal.value") == "2000.00"
  })
}

fn from_now(span: Duration) -> Moment { Moment.from_ms(checkpoint().at) + span }

fn draft_closing(closes_at: Moment) -> DraftBody {
  statements = [Statement { date: time.date(closes_at + 24h * 365), sales_percent: 100 }]
  DraftBody { terms: Terms { ..plain_terms(), closes_at, statements } }
}

test "a draft with a mistyped year is saved but doesn't open, and can be corrected" {
  with_server(() => {
    cast = sign_up_cast()
    path = cast.draft(draft_closing(from_now(24h * 372)))
    expect refusal(cast.agent.post("{path}/open", "")) == "409 too_early"
    expect cast.agent.get(path).text_at("stage") == "draft" and cast.ash.get(path).status() == 404

    expect replace_as(cast.agent, path, draft_closing(from_now(24h * 7))).status() == 200
    expect cast.agent.post("{path}/open", "").text_at("stage") == "open"
  })
}

test "a draft opens from 4,320 hours before its closing time, and can then be extended as usual" {
  with_server(() => {
    cast = sign_up_cast()
    closes_at = from_now(4320h + 1s)
    path = cast.draft(draft_closing(closes_at))
    expect refusal(cast.agent.post("{path}/open", "")) == "409 too_early"

    wait(1s)
    expect cast.agent.post("{path}/open", "").status() == 200
    later = json.object().put("closes_at", time.format(closes_at + 720h)).finish()
    expect cast.agent.post("{path}/extend", later).status() == 200
    expect refusal(cast.agent.post("{path}/open", "")) == "409 frozen"
  })
}

test "the other refusals to open come before too_early" {
  with_server(() => {
    cast = sign_up_cast()
    path = cast.draft(draft_closing(from_now(24h * 372)))
    expect cast.ash.post("{path}/open", "").status() == 404
    start(["AGENTS=ash"])
    expect refusal(cast.agent.post("{path}/open", "")) == "403 not_an_agent"
  })
}
