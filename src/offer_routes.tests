import json
import tasks
import server/scenarios { TestClient, anonymous, wait }
import server/two_worlds
import ./samples { cautious_offer, closing_time, hopeful_offer, sample_terms }
import ./scenes {
  DraftBody, appraise_as, extension, go_to_closing, guess_password, refusal, replace_as, seal_as,
  sign_up, sign_up_cast, with_server,
}

with scenarios

test "a publisher can replace or withdraw an offer until closing, and not after" {
  with_server(() => {
    cast = sign_up_cast()
    path = cast.open()
    expect seal_as(cast.ash, path, cautious_offer()).json_at("appraisal.value") == "74120.00"
    expect cast.ash.delete("{path}/offer").status() == 204
    expect cast.ash.get("{path}/offer").status() == 404
      and cast.ash.delete("{path}/offer").status() == 404
    for offer in [cautious_offer(), hopeful_offer()] {
      expect seal_as(cast.ash, path, offer).status() == 200
    }

    wait(27h)
    expect seal_as(cast.ash, path, cautious_offer()).text_at("error") == "closed"
    expect cast.ash.delete("{path}/offer").text_at("error") == "closed"
    expect seal_as(cast.birch, path, cautious_offer()).text_at("error") == "closed"
    expect cast.ash.get("{path}/offer").json_at("offer.advance") == "30000.00"
  })
}

test "only an invited publisher can make an offer, and only one that fits" {
  with_server(() => {
    cast = sign_up_cast()
    path = cast.open()
    expect seal_as(cast.ash, cast.draft(), cautious_offer()).status() == 404
    expect seal_as(sign_up("stranger"), path, cautious_offer()).status() == 404
    for client in [cast.agent, cast.prior] {
      expect refusal(seal_as(client, path, cautious_offer())) == "403 not_invited"
    }

    for_mars = Offer { ..cautious_offer(), territories: ["Mars"] }
    expect seal_as(cast.ash, path, for_mars).text_at("error") == "unknown_territory"

    // An `Offer` can't hold an advance that its installments don't add up to.
    unpaid = json.encode(cautious_offer()).replace(`"advance":50000`, `"advance":60000`)
    expect cast.ash.put("{path}/offer", unpaid).status() == 400
    expect cast.ash.get("{path}/offer").status() == 404
  })
}

test "an appraisal values an offer without making it" {
  with_server(() => {
    cast = sign_up_cast()
    path = cast.open()
    expect appraise_as(cast.ash, path, hopeful_offer()).json_at("value") == "84240.00"
    expect appraise_as(cast.ash, path, hopeful_offer(on_day: -365)).status() == 400
    expect cast.ash.get("{path}/offer").status() == 404
  })
}

// Of these two auctions, the first has closed when the secret is looked for, and the second hasn't.
// With the draft, they give every route something to work on.
fn keep_offer_secret(closed: Bool) {
  two_worlds.run(with_server, worlds => {
    cast = sign_up_cast()
    early = cast.open_with_offers()
    late = cast.open(DraftBody { terms: sample_terms(closes_at: closing_time + 6h) })
    _ = seal_as(cast.birch, late, hopeful_offer())
    _ = cast.agent.post("{late}/extend", extension(7h))
    _ = replace_as(cast.agent, cast.draft())
    outsiders: List<TestClient> = [cast.birch, cast.prior, anonymous()]
      + if closed { [] } else { [cast.agent] }
    _ = worlds.secretly(
      owner: cast.ash,
      outsiders,
      () => seal_as(cast.ash, if closed { early } else { late }, cautious_offer(percent: 9)),
    )

    go_to_closing()
    for client in outsiders { guess_password(client) }
  })
}

test "before closing, nobody else can even tell that an offer was made" {
  set_time_limit(3m)
  keep_offer_secret(closed: false)
}

test "after closing, no other publisher learns what a losing offer was" {
  set_time_limit(3m)
  keep_offer_secret(closed: true)
}

test "whatever fails, an acknowledged offer is kept" {
  with_server(() => {
    cast = sign_up_cast()
    path = cast.open()
    (clients, offers) = ([cast.ash, cast.birch], [cautious_offer(), hopeful_offer()])
    replies = simulate(() => tasks.map_index(2, i => seal_as(clients[i], path, offers[i])))
    for i, reply in replies {
      if reply.end is :status(200) { expect clients[i].get("{path}/offer").body == reply.body }
    }
  })
}
