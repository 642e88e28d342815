import tasks
import server/scenarios { TestClient, becomes_true, wait }
import ./amounts { Money }
import ./samples { hopeful_offer, paying, plain_terms, undiscounted_terms }
import ./scenes {
  DraftBody, Right, decline_as, go_to_closing, refusal, restart, seal_as, sign_up_cast, top_as,
  with_server,
}

with scenarios

// The leader is worth 84,240, and this is worth 92,664, which is just 10% more. Each extra dollar
// of advance adds 70 cents in the quiet scenario, and 6 in the hit, where it's earned back.
fn enough() -> Offer { hopeful_offer(advance: 41_084.22) }
fn too_little() -> Offer { hopeful_offer(advance: 41_084.21) }

test "the previous publisher sees what to beat, and wins by meeting the margin" {
  with_server(() => {
    cast = sign_up_cast()
    path = cast.open_with_offers()
    expect cast.prior.get("{path}/topping").text_at("error") == "nothing_to_top"
    expect top_as(cast.prior, path, enough()).text_at("error") == "nothing_to_top"

    go_to_closing()
    round = cast.prior.get("{path}/topping")
    expect round.json_at("value_needed") == "92664.00"
    expect round.json_at("leading.offer.advance") == "30000.00" and not round.contains("birch")
    expect cast.agent.get(path).text_at("stage") == "topping"
    expect not cast.agent.get(path).contains("winner")

    expect top_as(cast.prior, path, enough()).text_at("answer") == "succeeded"
    expect cast.agent.get("{path}/topping").json_at("topping.appraisal.value") == "92664.00"
    for client in [cast.agent, cast.prior] { expect client.get(path).text_at("winner") == "prior" }
    expect cast.birch.get(path).text_at("stage") == "sold"
    expect not cast.birch.get(path).contains("winner")
  })
}

test "a top that's paid later succeeds if it meets the margin exactly, and not a cent below" {
  (advance, value, answer) =
    each((Money(115_500), "110000.00", "succeeded"), (Money(115_499.99), "109999.99", "failed"))

  with_server(() => {
    cast = sign_up_cast()
    path = cast.open(DraftBody { terms: plain_terms() })
    expect seal_as(cast.ash, path, paying(100_000, on_day: 0)).status() == 200
    go_to_closing()
    expect cast.prior.get("{path}/topping").json_at("value_needed") == "110000.00"
    round = top_as(cast.prior, path, paying(advance, on_day: 365))
    expect (round.json_at("topping.appraisal.value"), round.text_at("answer")) == (value, answer)
  })
}

test "the leader wins if the top falls short, is declined or never comes, and that's final" {
  ending = each("failed", "declined", "lapsed")
  with_server(() => {
    cast = sign_up_cast()
    path = cast.open_with_offers()
    go_to_closing()
    match ending {
      "failed" => _ = top_as(cast.prior, path, too_little())
      "declined" => _ = decline_as(cast.prior, path)
      else => go_to_closing(48h + 3s)
    }

    expect cast.agent.get("{path}/topping").text_at("answer") == ending
    restart()
    go_to_closing(1h)
    expect top_as(cast.prior, path, enough()).status() == 409
    expect cast.birch.get(path).text_at("winner") == "birch"
  })
}

test "a further answer is told whether the chance was used or the time ran out" {
  with_server(() => {
    cast = sign_up_cast()
    paths = List.filled_by(3, _ => cast.open(DraftBody { terms: undiscounted_terms() }))
    for path in paths {
      expect seal_as(cast.ash, path, paying(30_000, on_day: 0)).status() == 200
    }

    (declined, failed, lapsed) = (paths[0], paths[1], paths[2])

    go_to_closing()
    expect decline_as(cast.prior, declined).text_at("answer") == "declined"
    expect top_as(cast.prior, failed, paying(32_999.99, on_day: 0)).text_at("answer") == "failed"
    for path in [declined, failed] { expect_no_chance(cast.prior, path, "409 already_answered") }

    go_to_closing(48h + 3s)
    expect_no_chance(cast.prior, lapsed, "409 too_late")
  })
}

fn expect_no_chance(prior: TestClient, path: Str, expected: Str) {
  expect refusal(top_as(prior, path, paying(33_000, on_day: 0))) == expected
  expect refusal(decline_as(prior, path)) == expected
}

test "nobody else can top or decline, and an offer that can't be valued doesn't use the chance" {
  with_server(() => {
    cast = sign_up_cast()
    path = cast.open_with_offers()
    go_to_closing(47h)
    for client in [cast.agent, cast.ash, cast.birch] {
      expect refusal(top_as(client, path, enough())) == "403 no_right"
      expect decline_as(client, path).status() == 403
    }

    for client in [cast.ash, cast.birch] { expect client.get("{path}/topping").status() == 403 }
    for_mars = Offer { ..enough(), territories: ["US", "Mars"] }
    expect top_as(cast.prior, path, for_mars).status() == 400
    expect top_as(cast.prior, path, enough()).text_at("answer") == "succeeded"
  })
}

test "a previous publisher who already leads wins at once, and one who doesn't may still top" {
  with_server(() => {
    cast = sign_up_cast()
    led = cast.open_with_offers(DraftBody { topping: Right { publisher: "birch" } })
    trailed = cast.open_with_offers(DraftBody { topping: Right { publisher: "ash" } })
    go_to_closing()
    expect cast.birch.get(led).text_at("winner") == "birch"
    expect cast.birch.get("{led}/topping").text_at("error") == "nothing_to_top"
    expect top_as(cast.ash, trailed, enough()).text_at("answer") == "succeeded"
  })
}

test "of several answers at the same time, only one counts" {
  with_server(() => {
    cast = sign_up_cast()
    path = cast.open_with_offers()
    go_to_closing()
    (won, lost, declined) = simulate(
      only: [],
      () => tasks.all(
        () => top_as(cast.prior, path, enough()),
        () => top_as(cast.prior, path, too_little()),
        () => decline_as(cast.prior, path),
      ),
    )

    replies = [won, lost, declined]
    expect replies.map(reply => reply.status()).sorted() == [200, 409, 409]
    expect replies.any(reply => reply.body == cast.agent.get("{path}/topping").body)
  })
}

test "whatever fails, an auction closes, and a retried top gets its answer" {
  with_server(() => {
    cast = sign_up_cast()
    path = cast.open_with_offers()
    prior = cast.prior.with_header("idempotency-key", "k")
    go_to_closing(-4s)
    simulate(() => {
      wait(2s)
      _ = top_as(prior, path, enough())
    })

    expect becomes_true(2m, () => cast.agent.get(path).text_at("stage") != "open")
    expect top_as(prior, path, enough()).text_at("answer") == "succeeded"
    expect cast.agent.get(path).text_at("winner") == "prior"
  })
}
