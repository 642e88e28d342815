// The limits on far-off dates, through the server. upgrade.tests has those that were saved earlier.
import json
import server/scenarios
import ./samples { day, plain_offer, plain_terms }
import ./scenes {
  extension, go_to_closing, log_in, paying, refusal, sign_up_cast, undiscounted_draft,
  with_plain_terms, with_server, with_terms,
}
import ./terms { Statement, Terms }

with scenarios

const too_far = "400 installment_out_of_range"

test "a top can't be due after day 3,650, and one that's refused leaves the chance" {
  with_server(() => {
    cast = sign_up_cast()
    path = cast.open(undiscounted_draft())
    expect cast.ash.put("{path}/offer", paying(30_000, on_day: 60)).status() == 200
    go_to_closing()
    for on_day in [36_500, 3651] {
      expect refusal(cast.prior.post("{path}/topping", paying(33_000, on_day))) == too_far
      expect cast.prior.get("{path}/topping").text_at("answer") == "waiting"
    }

    expect cast.prior.post("{path}/topping", paying(33_000, on_day: 3650)).text_at("answer")
      == "succeeded"
  })
}

test "not a cent of an offer can be due after day 3,650, and an extension doesn't move that day" {
  is_extended = each(false, true)
  latest = paying(100_000, on_day: 3650)
  cent_later = json.encode(plain_offer([(99_999.99, 0), (0.01, 3651)]))
  with_server(() => {
    cast = sign_up_cast()
    path = cast.open(with_plain_terms())
    if is_extended {
      expect cast.agent.post("{path}/extend", extension(720h)).status() == 200
      go_to_closing(719h)
    }

    ash = log_in("ash")
    expect ash.post("{path}/appraisal", latest).json_at("value") == "61391.32"
    sealed = ash.put("{path}/offer", latest)
    expect sealed.json_at("appraisal.value") == "61391.32"

    expect refusal(ash.post("{path}/appraisal", cent_later)) == too_far
    expect refusal(ash.put("{path}/offer", cent_later)) == too_far
    expect ash.get("{path}/offer").body == sealed.body
  })
}

test "a statement can still be 100 years off" {
  statements = [Statement { date: day(36_525), sales_percent: 100 }]
  with_server(() => {
    cast = sign_up_cast()
    path = cast.open(with_terms(Terms { ..plain_terms(), discount_percent: 0, statements }))
    expect cast.ash.put("{path}/offer", paying(1000, on_day: 0)).json_at("appraisal.value")
      == "2000.00"
  })
}
