import tasks
import server/scenarios { TestClient, anonymous, wait }
import server/two_worlds
import ./samples { cautious_json, hopeful_json }
import ./scenes {
  draft_json, extension, go_to_closing, guess_password, sign_up, sign_up_cast, with_server,
}

with scenarios

test "a publisher can replace or withdraw an offer until closing, and not after" {
  with_server(() => {
    cast = sign_up_cast()
    path = "{cast.open()}/offer"
    expect cast.ash.put(path, cautious_json).json_at("appraisal.value") == "74120.00"
    expect cast.ash.delete(path).status() == 204
    expect cast.ash.get(path).status() == 404 and cast.ash.delete(path).status() == 404
    for offer in [cautious_json, hopeful_json] { expect cast.ash.put(path, offer).status() == 200 }

    wait(27h)
    expect cast.ash.put(path, cautious_json).text_at("error") == "closed"
    expect cast.ash.delete(path).text_at("error") == "closed"
    expect cast.birch.put(path, cautious_json).text_at("error") == "closed"
    expect cast.ash.get(path).json_at("offer.advance") == "30000.00"
  })
}

test "only an invited publisher can make an offer, and only one that fits" {
  with_server(() => {
    cast = sign_up_cast()
    path = "{cast.open()}/offer"
    expect cast.ash.put("{cast.draft()}/offer", cautious_json).status() == 404
    expect sign_up("stranger").put(path, cautious_json).status() == 404
    for client in [cast.agent, cast.prior] {
      expect client.put(path, cautious_json).status() == 403
    }

    expect cast.ash.put(path, cautious_json.replace("US", "Mars")).text_at("error")
      == "unknown_territory"
    expect cast.ash.put(path, cautious_json.replace("50000", "60000")).status() == 400
    expect cast.ash.get(path).status() == 404
  })
}

test "an appraisal values an offer without making it" {
  with_server(() => {
    cast = sign_up_cast()
    path = cast.open()
    expect cast.ash.post("{path}/appraisal", hopeful_json).json_at("value") == "84240.00"
    expect cast.ash.post("{path}/appraisal", hopeful_json.replace("2027", "2026")).status() == 400
    expect cast.ash.get("{path}/offer").status() == 404
  })
}

// Of these two auctions, the first has closed when the secret is looked for, and the second hasn't.
// With the draft, they give every route something to work on.
fn keep_offer_secret(closed: Bool) {
  two_worlds.run(with_server, worlds => {
    cast = sign_up_cast()
    (early, late) = (cast.open_with_offers(), cast.open(draft_json().replace("T12", "T18")))
    _ = cast.birch.put("{late}/offer", hopeful_json)
    _ = cast.agent.post("{late}/extend", extension(7h))
    _ = cast.agent.put(cast.draft(), draft_json())
    outsiders: List<TestClient> = [cast.birch, cast.prior, anonymous()]
      + if closed { [] } else { [cast.agent] }
    _ = worlds.secretly(
      owner: cast.ash,
      outsiders,
      () => cast.ash.put(
        "{if closed { early } else { late }}/offer",
        cautious_json.replace("10}", "9}"),
      ),
    )

    go_to_closing()
    for client in outsiders { guess_password(client) }
  })
}

test "before closing, nobody else can even tell that an offer was made" {
  set_time_limit(3m)
  keep_offer_secret(closed: false)
}

test "after closing, no other publisher learns what a losing offer was" {
  set_time_limit(3m)
  keep_offer_secret(closed: true)
}

test "whatever fails, an acknowledged offer is kept" {
  with_server(() => {
    cast = sign_up_cast()
    path = "{cast.open()}/offer"
    (clients, offers) = ([cast.ash, cast.birch], [cautious_json, hopeful_json])
    replies = simulate(() => tasks.map_index(2, i => clients[i].put(path, offers[i])))
    for i, reply in replies {
      if reply.end is :status(200) { expect clients[i].get(path).body == reply.body }
    }
  })
}
