import json
import server/scenarios { start, wait }
import ./samples { cautious_offer, closing_time, format_terms, sample_terms }
import ./scenes {
  DraftBody, create_as, replace_as, restart, seal_as, sign_up, sign_up_cast, with_server,
}

with scenarios

test "a draft is saved once for each idempotency key, and survives a crash" {
  with_server(() => {
    agent = sign_up_cast().agent.with_header("idempotency-key", "k")
    for _ in 0..2 { expect create_as(agent).status() == 201 }

    restart()
    listing = agent.get("/auctions")
    expect listing.int_at("auctions.size") == 1
    draft = agent.get("/auctions/{listing.text_at("auctions.0.id")}")
    expect draft.text_at("terms.scenarios.1.name") == "hit"
    expect draft.json_at("publishers") == `["ash","birch"]`
    expect draft.text_at("topping.publisher") == "prior"
  })
}

test "only its agent can see or change a draft" {
  with_server(() => {
    cast = sign_up_cast()
    path = cast.draft()
    for client in [cast.ash, cast.prior, sign_up("stranger")] {
      expect replace_as(client, path, DraftBody {}.replacing(client.name, by: "birch")).status()
        == 404
      expect client.delete(path).status() == 404 and client.post("{path}/open", "").status() == 404
      expect client.get(path).status() == 404
      expect client.get("/auctions").int_at("auctions.size") == 0
    }
  })
}

test "a draft names other people's accounts, and each counts once" {
  with_server(() => {
    agent = sign_up_cast().agent
    for name in ["birch", "prior"] {
      expect create_as(agent, DraftBody {}.replacing(name, by: "nobody")).status() == 400
      expect create_as(agent, DraftBody {}.replacing(name, by: "agent")).text_at("error")
        == "own_auction"
    }

    expect create_as(agent, DraftBody { publishers: ["ash", "ASH"] }).json_at("publishers")
      == `["ash"]`
  })
}

test "an agent can't choose the discounting, and it isn't shown" {
  with_server(() => {
    cast = sign_up_cast()
    chosen = json.encode(DraftBody {}).replace(`"title"`, `"discounting": "nine_places", "title"`)
    expect cast.agent.post("/auctions", chosen).status() == 400
    expect not cast.agent.get(cast.open()).contains("discounting")
  })
}

test "auctions are listed in pages, with the latest closing first" {
  with_server(() => {
    cast = sign_up_cast()
    for days_later in [1, 3, 2] {
      _ = cast.draft(DraftBody { terms: sample_terms(closes_at: closing_time + 24h * days_later) })
    }

    first = cast.agent.get("/auctions?limit=2")
    second = cast.agent.get("/auctions?limit=2&from={first.text_at("next")}")
    expect first.text_at("auctions.0.closes_at").starts_with("2027-03-05")
    expect second.int_at("auctions.size") == 1
    expect second.text_at("auctions.0.closes_at").starts_with("2027-03-03")
  })
}

test "a page has 50 auctions, unless the caller asks for 1 to 200" {
  with_server(() => {
    cast = sign_up_cast()
    for _ in 0..51 { _ = cast.draft() }
    first = cast.agent.get("/auctions")
    last = cast.agent.get("/auctions?from={first.text_at("next")}")
    expect first.int_at("auctions.size") == 50
    expect last.int_at("auctions.size") == 1 and not last.body.contains(`"next"`)

    expect cast.agent.get("/auctions?limit=200").int_at("auctions.size") == 51
    for limit in [0, 201] {
      expect cast.agent.get("/auctions?limit={limit}").status() == 400
    }
  })
}

test "a draft can be replaced or removed until it opens, and is then frozen" {
  with_server(() => {
    cast = sign_up_cast()
    (path, spare) = (cast.draft(), cast.draft())
    expect cast.agent.delete(spare).status() == 204 and cast.agent.get(spare).status() == 404
    expect replace_as(cast.agent, path, DraftBody {}.with_hit_named("smash")).status() == 200
    expect cast.agent.post("{path}/open", "").text_at("stage") == "open"

    expect replace_as(cast.agent, path).text_at("error") == "frozen"
    expect cast.agent.delete(path).text_at("error") == "frozen"
    expect cast.agent.post("{path}/open", "").text_at("error") == "frozen"
    expect cast.ash.delete(path).status() == 403
    expect cast.ash.get(path).text_at("terms.scenarios.1.name") == "smash"
  })
}

test "a draft can be replaced by one of either kind, and its formats are frozen and shown" {
  with_server(() => {
    cast = sign_up_cast()
    (path, with_formats) = (cast.draft(), DraftBody { terms: format_terms() })
    expect not replace_as(cast.agent, path, with_formats).contains(`"USD","list_price"`)
    expect replace_as(cast.agent, path).json_at("terms.list_price") == "20.00"
    expect not cast.agent.get(path).contains("formats")
    expect replace_as(cast.agent, path, with_formats).status() == 200
    expect cast.agent.post("{path}/open", "").status() == 200

    start([])
    var formats = format_terms().formats else panic("they have formats")
    formats[3].name = "vinyl"
    with_vinyl = DraftBody { terms: Terms { ..format_terms(), formats } }
    expect replace_as(cast.agent, path, with_vinyl).text_at("error") == "frozen"
    expect cast.ash.get(path).json_at("terms") == json.encode(format_terms())
    expect seal_as(cast.ash, path, cautious_offer()).text_at("error") == "formats_required"
  })
}

test "publishers see an open auction, but not each other" {
  with_server(() => {
    cast = sign_up_cast()
    path = cast.open()
    expect cast.ash.get(path).json_at("publishers") == `["ash"]`
    expect cast.ash.get(path).json_at("topping") == `{"margin_percent":10.00,"hours":48}`
    expect cast.prior.get(path).json_at("publishers") == "[]"
    expect cast.prior.get(path).text_at("topping.publisher") == "prior"
    for client in [cast.agent, cast.ash, cast.prior] {
      expect client.get("/auctions").text_at("auctions.0.stage") == "open"
    }

    expect sign_up("stranger").get(path).status() == 404
  })
}

test "a draft can't open after its closing time" {
  with_server(() => {
    cast = sign_up_cast()
    path = cast.draft()
    wait(27h)
    expect cast.agent.post("{path}/open", "").text_at("error") == "too_late"
  })
}
