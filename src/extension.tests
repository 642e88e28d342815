// Extending an auction's closing time, through the server.
import json
import tasks
import server/scenarios { Reply, TestClient, becomes_true, kill, move_clock, start, wait }
import ./amounts { Money }
import ./offer { Offer, TakenFormat }
import ./old_data { expect_replies, fixed_closing_data, fixed_closing_replies, with_old_data }
import ./royalty { Tier }
import ./samples {
  cautious_offer, closing_time, day, format, hopeful_offer, paying, plain_terms, sample_terms,
  undiscounted_terms,
}
import ./scenes {
  Cast, DraftBody, appraise_as, closing_plus, create_as, decline_as, extension, go_to_closing,
  log_in, refusal, restart, seal_as, sign_up, sign_up_cast, top_as, with_server,
}
import ./terms { Statement, Terms }

with scenarios

fn extend(client: TestClient, path: Str, by: Duration) -> Reply {
  client.post("{path}/extend", extension(by))
}

fn with_auction(terms: Terms = undiscounted_terms(), scene: fn(Cast, Str)) {
  with_server(() => {
    cast = sign_up_cast()
    _ = sign_up("cedar")
    scene(cast, cast.open(DraftBody { terms, publishers: ["ash", "birch", "cedar"] }))
  })
}

// Ash has sealed 30,000. The server restarts at one of four points, or never.
fn extend_and_close(cast: Cast, path: Str, restart_at: Int?, offer_of: fn(Money) -> Offer) {
  cedar = log_in("cedar")
  if restart_at == 0 { restart() }
  extended = extend(cast.agent, path, 3h)
  if restart_at == 1 { restart() }
  for reply in [extended, cast.ash.get(path), cedar.get(path), cast.prior.get(path)] {
    expect reply.status() == 200 and reply.text_at("stage") == "open"
    expect reply.text_at("terms.closes_at") == "2027-03-02T15:00:00.000Z"
    expect reply.text_at("extended_from") == "2027-03-02T12:00:00.000Z"
  }

  go_to_closing(1h)
  if restart_at == 2 { restart() }
  expect refusal(cast.agent.get("{path}/comparison")) == "409 sealed"
  expect seal_as(cast.birch, path, offer_of(35_000)).status() == 200
  if restart_at == 3 { restart() }

  go_to_closing(3h - 6s)
  wait(3s)
  expect refusal(seal_as(cedar, path, offer_of(40_000))) == "409 closed"
  wait(1s)
  comparison = cast.agent.get("{path}/comparison")
  expect comparison.int_at("offers.size") == 2
  for at, (publisher, value) in [("birch", "35000.00"), ("ash", "30000.00")] {
    expect comparison.text_at("offers.{at}.publisher") == publisher
    expect comparison.json_at("offers.{at}.appraisal.value") == value
  }

  round = cast.prior.get("{path}/topping")
  expect round.json_at("value_needed") == "38500.00"

  // The 48 hours run from when the server closes it, which takes a few milliseconds.
  expect round.text_at("until").starts_with("2027-03-04T15:00:00.0")
  expect cast.ash.get(path).text_at("extended_from") == closing_plus(0h)
}

test "an extended auction takes offers until the new time, and then closes as usual" {
  restart_at: Int? = each(none, some(0), some(1), some(2), some(3))
  with_auction((cast, path) => {
    expect seal_as(cast.ash, path, paying(30_000, on_day: 60)).status() == 200
    extend_and_close(cast, path, restart_at, advance => paying(advance, on_day: 60))
  })
}

fn print_offer(advance: Money) -> Offer {
  print = TakenFormat { name: "print", basis: :list, royalties: [Tier { above: 0, percent: 10 }] }
  Offer { ..paying(advance, on_day: 60), royalties: none, formats: [print] }
}

test "an auction with formats can be extended" {
  print = format("print", 20, net_percent: 50, sales_percent: 100, unsold_value: 0)
  with_auction(
    Terms { ..undiscounted_terms(), list_price: none, formats: [print] },
    (cast, path) => {
      expect seal_as(cast.ash, path, print_offer(30_000)).status() == 200
      extend_and_close(cast, path, restart_at: none, print_offer)
    },
  )
}

test "a sealed offer keeps its place in a tie, and can be replaced or withdrawn in the extra time" {
  (step, ranking) = each(("keep", "ash birch"), ("replace", "birch ash"), ("withdraw", "birch"))

  with_auction((cast, path) => {
    expect seal_as(cast.ash, path, paying(30_000, on_day: 60)).status() == 200
    expect extend(cast.agent, path, 48h).status() == 200
    go_to_closing(24h)
    expect seal_as(cast.birch, path, paying(30_000, on_day: 60)).status() == 200
    if step == "replace" {
      expect seal_as(cast.ash, path, paying(30_000, on_day: 60)).status() == 200
    }

    if step == "withdraw" { expect cast.ash.delete("{path}/offer").status() == 204 }

    go_to_closing(48h)
    comparison = cast.agent.get("{path}/comparison")
    count = comparison.int_at("offers.size")
    expect List.filled_by(count, at => comparison.text_at("offers.{at}.publisher")).join(" ")
      == ranking
  })
}

test "the agent may extend again, to a later time that's within 30 days of the first" {
  with_auction((cast, path) => {
    for by in [-1h, 0h] {
      expect refusal(extend(cast.agent, path, by)) == "400 bad_extension"
    }

    expect extend(cast.agent, path, 1h).status() == 200
    go_to_closing(30m)
    extended = extend(cast.agent, path, 5h)
    expect extended.text_at("extended_from") == closing_plus(0h)

    for by in [5h, 4h, 720h + 1s] {
      expect refusal(extend(cast.agent, path, by)) == "400 bad_extension"
    }

    expect cast.agent.get(path).body == extended.body
    expect extend(cast.agent, path, 720h).text_at("terms.closes_at") == "2027-04-01T12:00:00.000Z"
  })
}

test "an auction can't be extended from its closing time on, or as a draft" {
  with_auction((cast, path) => {
    (draft, unsold) = (cast.draft(), cast.open())
    expect seal_as(cast.ash, path, paying(30_000, on_day: 60)).status() == 200

    // The stage is looked at before the new time.
    for by in [1h, -1h] {
      expect refusal(extend(cast.agent, draft, by)) == "409 not_open"
    }

    go_to_closing(-3s)
    for by in [1h, -1h] { expect refusal(extend(cast.agent, path, by)) == "409 closed" }

    wait(3s)
    expect refusal(extend(cast.agent, path, 1h)) == "409 closed"
    expect cast.agent.get(path).text_at("stage") == "topping"
    expect decline_as(cast.prior, path).status() == 200
    for (ended, stage) in [(copy path, "sold"), (unsold, "unsold")] {
      expect refusal(extend(cast.agent, ended, 1h)) == "409 closed"
      expect cast.agent.get(ended).text_at("stage") == stage
    }

    expect refusal(extend(cast.agent, draft, 1h)) == "409 not_open"
  })
}

test "an auction can't be extended just after an outage that lasted past its closing time" {
  with_auction((cast, path) => {
    kill()
    go_to_closing(10m)
    start([])
    expect refusal(extend(cast.agent, path, 1h)) == "409 closed"
  })
}

test "only the agent may extend, with a body that has just the new time" {
  with_auction((cast, path) => {
    (stranger, draft, before) = (sign_up("stranger"), cast.draft(), cast.agent.get(path).body)
    for by in [1h, -1h] {
      for client in [cast.ash, cast.prior] {
        expect refusal(extend(client, path, by)) == "403 not_agent"
        expect extend(client, draft, by).status() == 404
      }

      expect extend(stranger, path, by).status() == 404
    }

    // The body is looked at before the caller.
    with_title = extension(1h).replace("}", `,"title":"Ebb"}`)
    for client in [cast.agent, cast.ash, stranger] {
      expect refusal(client.post("{path}/extend", with_title)) == "400 unknown_name"
      for body in [`{}`, `{"closes_at":null}`, `{"closes_at":"soon"}`] {
        expect refusal(client.post("{path}/extend", body)) == "400 bad_request"
      }
    }

    expect cast.agent.get(path).body == before
    go_to_closing()
    expect cast.agent.get(path).text_at("stage") == "unsold"
    expect refusal(extend(cast.ash, path, 1h)) == "403 not_agent"
  })
}

test "an agent who has lost approval can extend" {
  with_auction((cast, path) => {
    start(["AGENTS=ash"])
    expect refusal(create_as(cast.agent)) == "403 not_an_agent"
    expect extend(cast.agent, path, 1h).status() == 200
  })
}

test "the list of auctions shows the new time, and is ordered by it" {
  with_auction((cast, first) => {
    second = cast.open(DraftBody { terms: sample_terms(closes_at: closing_time + 1h) })
    expect "/auctions/{cast.agent.get("/auctions").text_at("auctions.0.id")}" == second
    expect extend(cast.agent, first, 2h).status() == 200
    if each(false, true) { restart() }

    for client in [cast.agent, cast.ash] {
      listing = client.get("/auctions")
      expect listing.int_at("auctions.size") == 2
      expect "/auctions/{listing.text_at("auctions.0.id")}" == first
      expect listing.text_at("auctions.0.closes_at") == closing_plus(2h)
      expect listing.text_at("auctions.1.closes_at") == closing_plus(1h)
      expect not client.get(second).contains("extended_from")
    }
  })
}

// ## The valuation stays as it was

test "an extension over several days changes no offer's value, and not which one leads" {
  with_auction(plain_terms(), (cast, path) => {
    // At 5%, both are worth 100,000. Discounted to a later day, Birch's would be worth more.
    expect seal_as(cast.ash, path, paying(100_000, on_day: 0)).status() == 200
    sealed = seal_as(cast.birch, path, paying(105_000, on_day: 365))
    expect extend(cast.agent, path, 720h).status() == 200
    expect cast.birch.get("{path}/offer").body == sealed.body

    go_to_closing(720h)
    agent = log_in("agent")  // The first session has run out.
    expect agent.get("{path}/comparison").text_at("offers.0.publisher") == "ash"
    round = top_as(log_in("prior"), path, paying(115_500, on_day: 365))
    expect round.json_at("value_needed") == "110000.00"
    expect round.json_at("topping.appraisal.value") == "110000.00"
    expect round.text_at("answer") == "succeeded"
  })
}

test "an extension past a statement and an installment gives the figures of one that's not made" {
  var terms = sample_terms()
  terms.statements[0] = Statement { date: day(1), sales_percent: 60 }
  with_auction(terms, (cast, extended) => {
    fixed = cast.open_with_offers(DraftBody { terms })
    expect seal_as(cast.ash, extended, cautious_offer()).status() == 200
    expect extend(cast.agent, extended, 120h).status() == 200
    go_to_closing(72h)
    restart()

    // `Terms` can't hold a statement that's before its closing time.
    expect cast.ash.get(extended).json_at("terms")
      == json.encode(terms).replace(closing_plus(0h), closing_plus(120h))

    // A late offer may use the same days as an early one.
    expect seal_as(cast.birch, extended, hopeful_offer()).body
      == cast.birch.get("{fixed}/offer").body
    for (on_day, status) in [(-1, 400), (0, 200), (3650, 200), (3651, 400), (36_526, 400)] {
      offer = paying(1000, on_day)
      appraisal = appraise_as(cast.ash, extended, offer)
      expect appraisal.status() == status
      if status == 200 {
        expect appraisal.body == appraise_as(cast.ash, fixed, offer).body
      }
    }

    go_to_closing(120h)
    comparison = cast.agent.get("{extended}/comparison")
    expect comparison.status() == 200
      and comparison.body == cast.agent.get("{fixed}/comparison").body
  })
}

// ## Races, faults and odd clocks

test "of several extensions at the same time, the latest time stands" {
  with_auction((cast, path) => {
    times = [2h, 3h, 3h, 1h]
    replies = simulate(only: [], () => tasks.map_index(4, i => extend(cast.agent, path, times[i])))
    expect replies.all(reply => reply.status() == 200 or refusal(reply) == "400 bad_extension")
    expect [replies[1].status(), replies[2].status()].sorted() == [200, 400]
    expect cast.ash.get(path).text_at("terms.closes_at") == closing_plus(3h)
  })
}

test "an extension that races with closing and an offer either holds or is refused" {
  with_auction((cast, path) => {
    go_to_closing(each(-3010ms, -3002ms, -3s))
    (extended, sealed) = simulate(
      only: [],
      () => tasks.all(
        () => extend(cast.agent, path, 1h).status(),
        () => seal_as(cast.ash, path, paying(30_000, on_day: 60)).status(),
      ),
    )

    wait(3s)
    expect (extended, sealed, cast.agent.get(path).text_at("stage")) is (200, 200, "open")
      | (409, 200, "topping")
      | (409, 409, "unsold")
  })
}

test "whatever fails, an acknowledged extension is kept, and a retried one gets its answer" {
  with_auction((cast, path) => {
    agent = cast.agent.with_header("idempotency-key", "k")
    reply = simulate(() => extend(agent, path, 1h))
    if reply.end is :status(200) { expect cast.agent.get(path).body == reply.body }
    expect becomes_true(2m, () => extend(agent, path, 1h).status() == 200)
    go_to_closing()
    expect seal_as(cast.ash, path, paying(30_000, on_day: 60)).status() == 200
  })
}

test "setting the clock back lets nobody extend an auction that has closed, or offer in it" {
  with_auction((cast, path) => {
    expect extend(cast.agent, path, 1h).status() == 200
    go_to_closing(1h)
    move_clock(-2h)
    expect refusal(extend(cast.agent, path, 2h)) == "409 closed"
    expect refusal(seal_as(cast.ash, path, paying(30_000, on_day: 60))) == "409 closed"
  })
}

// ## Data from before extensions

// That build opened this auction with no discount, and saved Ash's offer of 30,000.
const old_path = "/auctions/6dcef0fd164d99e37d75c01ed0281f48"

test "an auction from before extensions keeps its replies, byte for byte, and closes on time" {
  with_old_data(fixed_closing_data, cast => {
    expect_replies(fixed_closing_replies, count: 6)
    go_to_closing()
    expect seal_as(cast.birch, old_path, paying(35_000, on_day: 60)).text_at("error") == "closed"
    expect cast.prior.get("{old_path}/topping").json_at("value_needed") == "33000.00"
  })
}

test "an auction that was open before extensions can be extended" {
  restart_at: Int? = each(none, some(1))
  with_old_data(fixed_closing_data, cast => {
    extend_and_close(cast, old_path, restart_at, advance => paying(advance, on_day: 60))
  })
}
