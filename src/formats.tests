// Auctions with formats, through the server.
import json
import server/scenarios
import ./amounts { Money }
import ./offer { Offer }
import ./royalty { Tier }
import ./samples {
  cautious_offer, day, format_terms, formats_of, narrow_offer, usual_offer, without_audio,
}
import ./scenes {
  Cast, DraftBody, appraise_as, go_to_closing, path_of, refusal, restart, seal_as, sign_up,
  sign_up_cast, top_as, with_server,
}
import ./terms { Terms }

with scenarios

fn cedar_offer() -> Offer {
  var formats = formats_of(usual_offer())
  formats[2].royalties = [Tier { above: 0, percent: 25 }, Tier { above: 10_000, percent: 50 }]
  Offer { ..usual_offer(advance: 45_000), formats }
}

// Ash, Birch and Cedar seal their offers, in that order.
fn open_with_three_offers(cast: Cast) -> Text {
  cedar = sign_up("cedar")
  path = cast.open(DraftBody { terms: format_terms(), publishers: ["ash", "birch", "cedar"] })
  for (client, offer) in [
    (cast.ash, usual_offer()),
    (cast.birch, narrow_offer()),
    (cedar, cedar_offer()),
  ] {
    expect seal_as(client, path, offer).status() == 200
  }

  path
}

test "offers with formats are ranked, and the lead is shown, whenever the server restarts" {
  (restarts_before, restarts_after) = (each(false, true), each(false, true))
  with_server(() => {
    cast = sign_up_cast()
    path = open_with_three_offers(cast)
    if restarts_before { restart() }
    go_to_closing()
    if restarts_after { restart() }

    comparison = cast.agent.get("{path}/comparison")
    for at, name in ["cedar", "ash", "birch"] {
      expect comparison.text_at("offers.{at}.publisher") == name
    }

    expect comparison.json_at("offers.0.appraisal.value") == "117300.00"
    expect comparison.text_at("lead_by_scenario.0.publisher") == "birch"
    expect comparison.text_at("lead_by_scenario.1.publisher") == "cedar"
    expect comparison.json_at("lead_by_sales")
      == `[{"from_copies":0,"through_copies":24444,"publisher":"birch"},`
        + `{"from_copies":24445,"through_copies":50000,"publisher":"ash"},`
        + `{"from_copies":50001,"through_copies":100000,"publisher":"cedar"}]`
  })
}

test "a top may take other formats than the leader's, and has to meet the margin" {
  (advance, value, answer) =
    each((Money(64_328.58), "129030.00", "succeeded"), (Money(64_328.57), "129029.99", "failed"))
  with_server(() => {
    cast = sign_up_cast()
    path = open_with_three_offers(cast)
    go_to_closing()
    waiting = cast.prior.get("{path}/topping")
    expect waiting.json_at("leading.offer") == json.encode(cedar_offer())
    expect waiting.json_at("value_needed") == "129030.00" and not waiting.contains("cedar")

    expect refusal(top_as(cast.prior, path, cautious_offer())) == "400 formats_required"
    _ = top_as(cast.prior, path, without_audio(usual_offer(advance)))
    restart()
    round = cast.prior.get("{path}/topping")
    expect (round.json_at("topping.appraisal.value"), round.text_at("answer")) == (value, answer)
  })
}

test "an appraisal shows what each format that's taken earns, in the order of the terms" {
  with_server(() => {
    cast = sign_up_cast()
    path = cast.open(DraftBody { terms: format_terms() })
    offer = Offer { ..narrow_offer(), formats: formats_of(narrow_offer()).reversed() }
    expect appraise_as(cast.ash, path, offer).json_at("scenarios.1.formats")
      == `[{"format":"hardcover","royalties_earned":115500.00},`
        + `{"format":"paperback","royalties_earned":30375.00},`
        + `{"format":"ebook","royalties_earned":31500.00}]`
    expect appraise_as(cast.ash, path, cautious_offer()).text_at("error") == "formats_required"
  })
}

test "an offer with bad formats is refused, and leaves the sealed one as it was" {
  with_server(() => {
    cast = sign_up_cast()
    path = "{cast.open(DraftBody { terms: format_terms() })}/offer"
    usual = json.encode(usual_offer())
    sealed = cast.ash.put(path, usual)
    formats = usual.cut_text(`"formats":`).1 else panic("it has them")
    for bad in [
      usual.replace(formats, "[]}"),
      usual.replace(`,"formats":` + formats, "}"),
      usual.replace("audio", "ebook"),
      usual.replace(`"net"`, `"gross"`),
      usual.replace("15.00", "11"),
      usual.replace(`"formats"`, `"royalties":[{"above":0,"percent":10}],"formats"`),
    ] {
      expect cast.ash.put(path, bad).status() == 400
    }

    expect refusal(cast.ash.put(path, usual.replace("audio", "vinyl"))) == "400 unknown_format"
    expect sealed.status() == 200 and cast.ash.get(path).body == sealed.body
  })
}

test "an auction without formats refuses them, and no reply of it has that field" {
  with_server(() => {
    cast = sign_up_cast()
    path = cast.open(DraftBody { terms: Terms { ..format_terms(), list_price: 28, formats: none } })
    usual = usual_offer()
    one_scale = Offer {
      ..usual_offer(),
      royalties: formats_of(usual_offer())[0].royalties,
      formats: none,
    }

    expect seal_as(cast.ash, path, usual).text_at("error") == "unknown_format"
    expect seal_as(cast.ash, path, one_scale).json_at("appraisal.value") == "157850.00"

    go_to_closing()
    expect top_as(cast.prior, path, usual).text_at("error") == "unknown_format"
    for reply in [
      cast.ash.get(path),
      cast.ash.get("{path}/offer"),
      appraise_as(cast.ash, path, one_scale),
      cast.agent.get("{path}/comparison"),
      top_as(cast.prior, path, one_scale),
    ] {
      expect reply.status() == 200 and not reply.contains("formats")
    }
  })
}

// ## Fields that are null

const draft_with_null_formats = """
  \{
    "terms": \{
      "title": "Tides",
      "closes_at": "2027-03-02T12:00:00Z",
      "currency": "USD",
      "list_price": 20,
      "formats": null,
      "discount_percent": 0,
      "territories": [\{"name": "US", "sales_percent": 100, "unsold_value": 0}],
      "statements": [\{"date": "2028-03-01", "sales_percent": 100}],
      "scenarios": [\{"name": "only", "copies": 1000, "chance_percent": 100}]
    },
    "publishers": ["ash", "birch"],
    "topping": \{"publisher": "prior", "margin_percent": 10, "hours": 48}
  }
  """

const flat_rate = `[{"above": 0, "percent": 10}]`

// An offer of 30,000. `royalties` and `formats` are JSON.
fn offer_json(territory: Str, on_day: Int, royalties: Str, formats: Str) -> Text {
  """
    \{
      "advance": 30000,
      "installments": [\{"date": "{day(on_day)}", "amount": 30000}],
      "territories": ["{territory}"],
      "royalties": {royalties},
      "formats": {formats}
    }
    """
}

test "a null counts as left out, and an offer's territories and dates are checked before formats" {
  ebook = `[{"name": "ebook", "basis": "list", "royalties": ` + flat_rate + "}]"
  with_server(() => {
    cast = sign_up_cast()
    path = path_of(cast.agent.post("/auctions", draft_with_null_formats))
    expect cast.agent.post("{path}/open", "").status() == 200

    plain = offer_json("US", on_day: 0, royalties: flat_rate, formats: "null")
    expect cast.ash.put("{path}/offer", plain).json_at("appraisal.value") == "30000.00"
    for (territory, on_day, expected) in [
      ("Mars", 3651, "400 unknown_territory"),
      ("US", 3651, "400 installment_out_of_range"),
      ("US", 0, "400 unknown_format"),
    ] {
      offer = offer_json(territory, on_day, royalties: "null", formats: ebook)
      expect refusal(cast.ash.put("{path}/offer", offer)) == expected
    }
  })
}
