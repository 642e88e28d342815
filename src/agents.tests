import json
import server/scenarios { anonymous, run_command, send_sigterm, start }
import ./samples { cautious_offer, hopeful_offer }
import ./scenes {
  DraftBody, Right, create_as, decline_as, go_to_closing, log_in, path_of, replace_as, seal_as,
  sign_up, sign_up_cast, top_as, with_server,
}

with scenarios

fn is_refused(reply: scenarios.Reply) -> Bool {
  reply.status() == 403 and reply.text_at("error") == "not_an_agent"
}

test "only the listed accounts can start an auction" {
  with_server(() => {
    (cast, mallory) = (sign_up_cast(), sign_up("mallory"))
    start(["AGENTS= Agent , ash"])
    _ = cast.open()
    path = path_of(create_as(cast.ash, DraftBody { publishers: ["agent", "birch"] }))
    expect cast.ash.post("{path}/open", "").status() == 200

    // Whom the draft names makes no difference.
    draft = cast.draft()
    for name in ["ash", "mallory", "nobody"] {
      body = DraftBody { publishers: [name, "birch"] }
      expect is_refused(create_as(mallory, body))
      expect replace_as(mallory, draft, body).status() == 404
    }

    expect mallory.post("{draft}/open", "").status() == 404
    expect mallory.get("/auctions").int_at("auctions.size") == 0
  })
}

test "anyone may join, be invited, offer and top" {
  with_server(() => {
    cast = sign_up_cast()
    start(["AGENTS=agent"])
    mallory = sign_up("mallory")
    path = cast.open_with_offers(DraftBody { topping: Right { publisher: "mallory" } })
    expect is_refused(replace_as(cast.ash, path)) and is_refused(cast.ash.post("{path}/open", ""))
    go_to_closing()
    expect top_as(mallory, path, hopeful_offer(advance: 50_000)).text_at("answer") == "succeeded"
  })
}

test "an agent who's taken off the list keeps their drafts, and their auctions run to the end" {
  with_server(() => {
    cast = sign_up_cast()
    (draft, open) = (cast.draft(), cast.open())
    start(["AGENTS=ash"])
    expect is_refused(create_as(cast.agent))
    expect is_refused(replace_as(cast.agent, draft, DraftBody {}.with_hit_named("smash")))
    expect is_refused(cast.agent.post("{draft}/open", ""))
    expect cast.agent.get("/auctions").int_at("auctions.size") == 2
    expect cast.agent.get(draft).text_at("stage") == "draft"
    expect cast.agent.get(draft).text_at("terms.scenarios.1.name") == "hit"
    expect cast.agent.delete(draft).status() == 204

    expect seal_as(cast.ash, open, cautious_offer()).status() == 200
    expect seal_as(cast.birch, open, hopeful_offer()).status() == 200
    go_to_closing()
    expect cast.agent.get("{open}/comparison").text_at("offers.0.publisher") == "birch"
    expect decline_as(cast.prior, open).status() == 200
    expect cast.agent.get("{open}/topping").text_at("answer") == "declined"
    expect cast.agent.get(open).text_at("winner") == "birch"
  })
}

test "the server doesn't start if a listed name has no account, and loses nothing" {
  with_server(() => {
    cast = sign_up_cast()
    path = cast.open_with_offers()
    send_sigterm()
    refusal = run_command("AGENTS=agent,ghost")
    expect refusal.exit_code == 2 and refusal.stderr.contains("ghost")

    start(["AGENTS=agent"])
    expect cast.ash.get("{path}/offer").json_at("offer.advance") == "50000.00"
    expect create_as(cast.agent).status() == 201
  })
}

// A scene takes "AGENTS=" to unset it, so test/run.stet tries that one.
test "without a list, everyone is approved only on loopback with no HOSTS" {
  (setting, is_approved) = each(
    ("HOST=127.0.0.1", true),
    ("HOST=localhost", true),
    ("HOSTS=books.example", false),
    ("HOSTS=*", false),
    ("AGENTS= , ", false),
  )

  with_server(() => {
    _ = sign_up_cast()
    start([setting])
    reply = create_as(log_in("agent"))
    expect if is_approved { reply.status() == 201 } else { is_refused(reply) }
  })
}

test "without a list, nobody is approved on an address that other machines can reach" {
  with_server(() => {
    _ = sign_up_cast()
    start(["HOST=0.0.0.0"])
    expect is_refused(create_as(log_in("agent")))
  })
}

test "a listed name finds an account just when logging in under it does" {
  name = each(
    "Éditions Straße",
    "éDITIONS sTRAßE",
    "E\u{301}ditions Straße",
    "Editions Straße",
    "Éditions Strasse",
    "Éditions  Straße",
    "\u{a0}Éditions Straße",
  )
  with_server(() => {
    login = json.object().put("name", "Éditions Straße").put("password", "a long password").finish()
    expect anonymous().post("/join", login).status() == 200
    logs_in = anonymous().post("/login", login.replace("Éditions Straße", name)).status() == 200
    send_sigterm()
    server = scenarios.start_command("'AGENTS={name}'")
    expect (server.wait_for_exit(5s) is none) == logs_in
  })
}
