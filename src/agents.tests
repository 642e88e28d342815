import server/scenarios { run_command, send_sigterm, start }
import ./samples { cautious_offer, hopeful_offer }
import ./scenes {
  DraftBody, Right, create_as, decline_as, go_to_closing, log_in, path_of, refusal, replace_as,
  seal_as, sign_up, sign_up_cast, top_as, try_join, try_login, with_server,
}

with scenarios

const not_approved = "403 not_an_agent"

test "only the listed accounts can start an auction" {
  with_server(() => {
    (cast, mallory) = (sign_up_cast(), sign_up("mallory"))
    start(["AGENTS= Agent , ash"])
    _ = cast.open()
    path = path_of(create_as(cast.ash, DraftBody { publishers: ["agent", "birch"] }))
    expect cast.ash.post("{path}/open", "").status() == 200

    // Whom the draft names makes no difference.
    draft = cast.draft()
    for name in ["ash", "mallory", "nobody"] {
      body = DraftBody { publishers: [name, "birch"] }
      expect refusal(create_as(mallory, body)) == not_approved
      expect replace_as(mallory, draft, body).status() == 404
    }

    expect mallory.post("{draft}/open", "").status() == 404
    expect mallory.get("/auctions").int_at("auctions.size") == 0
  })
}

test "anyone may join, be invited, offer and top" {
  with_server(() => {
    cast = sign_up_cast()
    start(["AGENTS=agent"])
    mallory = sign_up("mallory")
    path = cast.open_with_offers(DraftBody { topping: Right { publisher: "mallory" } })
    expect refusal(replace_as(cast.ash, path)) == not_approved
    expect refusal(cast.ash.post("{path}/open", "")) == not_approved
    go_to_closing()
    expect top_as(mallory, path, hopeful_offer(advance: 50_000)).text_at("answer") == "succeeded"
  })
}

test "an agent who's taken off the list keeps their drafts, and their auctions run to the end" {
  with_server(() => {
    cast = sign_up_cast()
    (draft, open) = (cast.draft(), cast.open())
    start(["AGENTS=ash"])
    expect refusal(create_as(cast.agent)) == not_approved
    expect refusal(replace_as(cast.agent, draft, DraftBody {}.with_hit_named("smash")))
      == not_approved
    expect refusal(cast.agent.post("{draft}/open", "")) == not_approved
    expect cast.agent.get("/auctions").int_at("auctions.size") == 2
    expect cast.agent.get(draft).text_at("stage") == "draft"
    expect cast.agent.get(draft).text_at("terms.scenarios.1.name") == "hit"
    expect cast.agent.delete(draft).status() == 204

    expect seal_as(cast.ash, open, cautious_offer()).status() == 200
    expect seal_as(cast.birch, open, hopeful_offer()).status() == 200
    go_to_closing()
    expect cast.agent.get("{open}/comparison").text_at("offers.0.publisher") == "birch"
    expect decline_as(cast.prior, open).status() == 200
    expect cast.agent.get("{open}/topping").text_at("answer") == "declined"
    expect cast.agent.get(open).text_at("winner") == "birch"
  })
}

test "an agent who's taken off the list still gets the first reply to a write that they repeat" {
  with_server(() => {
    agent = sign_up_cast().agent
    first = create_as(agent.with_header("idempotency-key", "k"))
    expect first.status() == 201

    start(["AGENTS=ash"])
    repeat = create_as(agent.with_header("idempotency-key", "k"))
    expect repeat.status() == 201 and repeat.body == first.body
    expect refusal(create_as(agent.with_header("idempotency-key", "another"))) == not_approved
  })
}

test "the server doesn't start if a listed name has no account, and loses nothing" {
  with_server(() => {
    cast = sign_up_cast()
    path = cast.open_with_offers()
    send_sigterm()
    run = run_command("AGENTS=agent,ghost")
    expect run.exit_code == 2 and run.stderr.contains("ghost")

    start(["AGENTS=agent"])
    expect cast.ash.get("{path}/offer").json_at("offer.advance") == "50000.00"
    expect create_as(cast.agent).status() == 201
  })
}

// A scene takes "AGENTS=" to unset it, so test/run.stet tries that one.
test "without a list, everyone is approved only on loopback with no HOSTS" {
  (setting, is_approved) = each(
    ("HOST=127.0.0.1", true),
    ("HOST=localhost", true),
    ("HOSTS=books.example", false),
    ("HOSTS=*", false),
    ("AGENTS= , ", false),
  )

  with_server(() => {
    _ = sign_up_cast()
    start([setting])
    reply = create_as(log_in("agent"))
    expect if is_approved { reply.status() == 201 } else { refusal(reply) == not_approved }
  })
}

test "without a list, nobody is approved on an address that other machines can reach" {
  with_server(() => {
    _ = sign_up_cast()
    start(["HOST=0.0.0.0"])
    expect refusal(create_as(log_in("agent"))) == not_approved
  })
}

test "a listed name finds an account just when logging in under it does" {
  name = each(
    "Éditions Straße",
    "éDITIONS sTRAßE",
    "E\u{301}ditions Straße",
    "Editions Straße",
    "Éditions Strasse",
    "Éditions  Straße",
    "\u{a0}Éditions Straße",
  )
  with_server(() => {
    expect try_join("Éditions Straße", "a long password").status() == 200
    logs_in = try_login(name, "a long password").status() == 200
    send_sigterm()
    server = scenarios.start_command("'AGENTS={name}'")
    expect (server.wait_for_exit(5s) is none) == logs_in
  })
}
