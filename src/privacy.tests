// Each test plays two worlds that differ in one secret, which have to look the same to everyone who
// mustn't know it. offer_routes.tests does this for one sealed offer among others.
import server/scenarios { Reply, anonymous }
import server/two_worlds
import ./amounts { Money }
import ./samples { cautious_offer, hopeful_offer }
import ./scenes {
  Cast, DraftBody, Right, decline_as, go_to_closing, pry, replace_as, seal_as, sign_up,
  sign_up_cast, top_as, with_server,
}

with scenarios

// The draft shows `two_worlds` how one is replaced, so that the outsiders can try it.
fn new_cast() -> Cast {
  cast = sign_up_cast()
  _ = replace_as(cast.agent, cast.draft())
  cast
}

// The sample's leader is topped by an advance of 41,084.22.
fn top(cast: Cast, path: Str, advance: Money) -> Reply {
  reply = top_as(cast.prior, path, hopeful_offer(advance))
  expect reply.status() == 200
  reply
}

test "before closing, nobody can tell that the first offer has come in" {
  set_time_limit(5m)
  two_worlds.run(with_server, worlds => {
    cast = new_cast()
    (path, outsiders) = (cast.open(), [cast.agent, cast.prior, cast.birch])
    _ = worlds.secretly(owner: cast.ash, outsiders, () => seal_as(cast.ash, path, hopeful_offer()))
    pry(outsiders, path)
  })
}

test "no other publisher learns what a topping offer was, whether it wins or fails" {
  set_time_limit(5m)
  (first, second) = each((Money(50_000), Money(60_000)), (Money(31_000), Money(32_000)))
  two_worlds.run(with_server, worlds => {
    cast = new_cast()
    (path, outsiders) = (cast.open_with_offers(), [cast.ash, cast.birch, anonymous()])
    go_to_closing()
    _ = worlds.secretly_either(
      owner: cast.prior,
      outsiders,
      () => top(cast, path, first),
      () => top(cast, path, second),
    )
    pry(outsiders, path)
  })
}

test "no other publisher can tell a topping offer that failed from a refusal to make one" {
  set_time_limit(5m)
  two_worlds.run(with_server, worlds => {
    cast = new_cast()
    (path, outsiders) = (cast.open_with_offers(), [cast.ash, cast.birch])
    go_to_closing()
    _ = worlds.secretly_either(
      owner: cast.prior,
      outsiders,
      () => top(cast, path, 31_000),
      () => decline_as(cast.prior, path),
    )

    pry(outsiders, path)
  })
}

test "a publisher who lost can't tell whether the leader was topped" {
  set_time_limit(5m)
  two_worlds.run(with_server, worlds => {
    cast = new_cast()
    (path, outsiders) = (cast.open_with_offers(), [cast.ash, sign_up("stranger")])
    go_to_closing()
    _ = worlds.secretly_either(
      owner: cast.agent,
      outsiders,
      () => top(cast, path, 50_000),
      () => top(cast, path, 31_000),
    )
    pry(outsiders, path)
  })
}

test "neither a loser nor the previous publisher can tell whose offer led, or who won" {
  set_time_limit(5m)
  topping = each(DraftBody {}.topping, none)
  body = DraftBody { publishers: ["ash", "birch", "cedar"], topping }
  two_worlds.run(with_server, worlds => {
    (cast, cedar) = (new_cast(), sign_up("cedar"))
    (path, outsiders) = (cast.open(body), [cast.ash, cast.prior])
    _ = worlds.secretly_either(
      owner: cast.agent,
      outsiders,
      () => seal_as(cast.birch, path, hopeful_offer()),
      () => seal_as(cedar, path, hopeful_offer()),
    )

    pry(outsiders, path)
    go_to_closing()
    pry(outsiders, path)  // Prior's top falls short.
  })
}

test "a publisher can't tell who else is invited, how many are, or who may top" {
  set_time_limit(5m)
  (is_prior, holder) = each((true, "prior"), (false, "birch"))
  other_draft = DraftBody {
    publishers: ["cedar", "elm", "ash"],
    topping: Right { publisher: holder },
  }

  two_worlds.run(with_server, worlds => {
    cast = new_cast()
    for name in ["cedar", "elm"] { _ = sign_up(name) }
    (path, outsiders) = (cast.draft(), [if is_prior { cast.prior } else { cast.ash }])
    _ = worlds.secretly_either(
      owner: cast.agent,
      outsiders,
      () => replace_as(cast.agent, path),
      () => replace_as(cast.agent, path, other_draft),
    )

    pry(outsiders, path)
    expect cast.agent.post("{path}/open", "").status() == 200
    pry(outsiders, path)
    expect seal_as(cast.ash, path, cautious_offer()).status() == 200
    go_to_closing()
    pry(outsiders, path)
  })
}
