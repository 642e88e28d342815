import server/scenarios
import ./samples { hopeful_offer, paying, plain_terms }
import ./scenes {
  DraftBody, decline_as, go_to_closing, seal_as, sign_up, sign_up_cast, with_server,
}

with scenarios

test "the comparison ranks the offers, and shows where the lead changes" {
  with_server(() => {
    cast = sign_up_cast()
    path = cast.open_with_offers()
    go_to_closing()
    comparison = cast.agent.get("{path}/comparison")
    expect comparison.text_at("offers.0.publisher") == "birch"
    expect comparison.json_at("offers.0.appraisal.value") == "84240.00"
    expect comparison.json_at("offers.1.appraisal.scenarios.1.income") == "150000.00"
    expect comparison.json_at("lead_by_scenario") == json.encode([
      ScenarioLead { scenario: "quiet", copies: 10_000, publisher: "ash" },
      ScenarioLead { scenario: "hit", copies: 100_000, publisher: "birch" },
    ])

    expect comparison.json_at("lead_by_sales") == json.encode([
      SalesLead { from_copies: 0, through_copies: 28_314, publisher: "ash" },
      SalesLead { from_copies: 28_315, through_copies: 100_000, publisher: "birch" },
    ])
  })
}

test "only the agent sees the comparison, and only after closing" {
  with_server(() => {
    cast = sign_up_cast()
    path = "{cast.open_with_offers()}/comparison"
    expect cast.agent.get(path).text_at("error") == "sealed"

    go_to_closing()
    for client in [cast.ash, cast.birch, cast.prior] { expect client.get(path).status() == 403 }
    expect sign_up("stranger").get(path).status() == 404
  })
}

test "a tie is shown for the earlier offer, and an auction without offers has no leads" {
  with_server(() => {
    cast = sign_up_cast()
    (tied, empty) = (cast.open(), cast.open())
    for client in [cast.birch, cast.ash] { _ = seal_as(client, tied, hopeful_offer()) }
    go_to_closing()
    comparison = cast.agent.get("{tied}/comparison")
    for list in ["offers", "lead_by_scenario", "lead_by_sales"] {
      expect comparison.text_at("{list}.0.publisher") == "birch"
      expect cast.agent.get("{empty}/comparison").json_at(list) == "[]"
    }
  })
}

test "of two offers that are worth the same on different days, the earlier leads" {
  ash_is_first = each(true, false)
  with_server(() => {
    cast = sign_up_cast()
    path = cast.open(DraftBody { terms: plain_terms(), topping: none })
    var bids = [(cast.ash, paying(105_000, on_day: 365)), (cast.birch, paying(100_000, on_day: 0))]
    if not ash_is_first { bids.reverse() }
    for (client, offer) in bids {
      expect seal_as(client, path, offer).json_at("appraisal.value") == "100000.00"
    }

    go_to_closing()
    (first, comparison) = (bids[0].0.name, cast.agent.get("{path}/comparison"))
    expect cast.agent.get(path).text_at("winner") == first
    expect comparison.text_at("offers.0.publisher") == first
    expect comparison.text_at("lead_by_scenario.0.publisher") == first
    expect comparison.json_at("lead_by_sales")
      == json.encode([SalesLead { from_copies: 0, through_copies: 1000, publisher: first }])
  })
}

test "of two offers that are under a cent apart, the earlier wins though the later leads by sales" {
  with_server(() => {
    cast = sign_up_cast()
    path = cast.open(DraftBody { terms: plain_terms() })
    for (client, offer) in [
      (cast.ash, paying(100_000, on_day: 0)),
      (cast.birch, paying(105_000.01, on_day: 365)),
    ] {
      expect seal_as(client, path, offer).json_at("appraisal.value") == "100000.00"
    }

    go_to_closing()
    comparison = cast.agent.get("{path}/comparison")
    expect comparison.text_at("offers.0.publisher") == "ash"
    expect comparison.text_at("lead_by_scenario.0.publisher") == "birch"
    expect comparison.json_at("lead_by_sales")
      == json.encode([SalesLead { from_copies: 0, through_copies: 1000, publisher: "birch" }])

    expect decline_as(cast.prior, path).status() == 200
    expect cast.agent.get(path).text_at("winner") == "ash"
  })
}
