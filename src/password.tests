// Changing a password, through the server.
import json
import tasks
import server/scenarios {
  Reply, TestClient, anonymous, as_user, checkpoint, count_writes_containing, power_loss,
  served_routes, start, wait,
}
import ./samples { paying, undiscounted_terms }
import ./scenes {
  Cast, DraftBody, create_as, extension, go_to_closing, log_in, password_change, refusal, restart,
  seal_as, sign_up_cast, try_join, try_login, with_server,
}

with scenarios

const old_password = "ash password"
const new_password = "fresh as a daisy"

fn change(client: TestClient, from: Str = old_password, to: Str = new_password) -> Reply {
  client.post("/password", password_change(from, to))
}

// Ash has sealed 30,000, and then Birch the same. The scene also gets a second session of Ash's,
// and the auction's path.
fn with_editor(scene: fn(Cast, TestClient, Str)) {
  with_server(() => {
    cast = sign_up_cast()
    (editor, path) = (log_in("ash"), cast.open(DraftBody { terms: undiscounted_terms() }))
    for client in [cast.ash, cast.birch] {
      expect seal_as(client, path, paying(30_000, on_day: 60)).status() == 200
    }

    scene(cast, editor, path)
  })
}

test "a new password shuts out the old one and every earlier token, and the account goes on" {
  is_killed = each(false, true)
  with_editor((cast, editor, path) => {
    changed = change(cast.ash)
    expect changed.status() == 200
    if is_killed { restart() }

    for earlier in [cast.ash, editor] {
      expect earlier.get("{path}/offer").status() == 401
      expect earlier.delete("{path}/offer").status() == 401
      for known in [old_password, new_password] {
        expect change(earlier, known, to: "the editor's own").status() == 401
      }
    }

    expect try_login("ash", old_password).status() == 401
    login = try_login("ash", new_password)
    expect login.status() == 200
    expect changed.body == login.body.replace(login.text_at("token"), changed.text_at("token"))

    for client in [as_user("ash").with_login(changed), cast.birch] {
      expect client.get("{path}/offer").json_at("offer.advance") == "30000.00"
    }

    go_to_closing()
    expect cast.agent.get("{path}/comparison").text_at("offers.0.publisher") == "ash"
  })
}

test "a change that's refused leaves the password and the tokens as they were" {
  with_editor((cast, editor, path) => {
    expect refusal(change(cast.ash, from: "birch password")) == "403 bad_password"
    expect change(cast.ash, to: "short").status() == 400
    for body in [`{"old_password":"ash password"}`, `{"new_password":"fresh as a daisy"}`] {
      expect cast.ash.post("/password", body).status() == 400
    }

    expect change(anonymous()).status() == 401

    for client in [cast.ash, editor] { expect client.get("{path}/offer").status() == 200 }
    expect try_login("ash", old_password).status() == 200
    expect try_login("ash", new_password).status() == 401
  })
}

test "a listed agent who changes their password keeps their approval and their auctions" {
  with_editor((cast, _, path) => {
    start(["AGENTS=agent"])
    changed = change(cast.agent, from: "agent password")
    expect changed.status() == 200
    agent = as_user("agent").with_login(changed)
    expect create_as(agent).status() == 201
    expect agent.get(path).text_at("agent") == "agent"

    start(["AGENTS=agent"])
    expect create_as(agent).status() == 201
  })
}

test "a new password is refused just when joining would refuse it" {
  password = each(
    "",
    "seven 7",
    "eight 88",
    "password",
    "12345678",
    "        ",
    "ééééééé",
    "éééééééé",
    "long ".repeat(819) + "a",
    "long ".repeat(819) + "ab",
  )
  with_editor((cast, _, _) => {
    status = try_join("cedar", password).status()
    expect status is 200 | 400 and change(cast.ash, to: password).status() == status
    expect try_login("ash", if status == 200 { password } else { old_password }).status() == 200
  })
}

test "keeping the same password still ends the earlier sessions" {
  with_editor((cast, editor, path) => {
    expect change(cast.ash, to: old_password).status() == 200
    for earlier in [cast.ash, editor] { expect earlier.get(path).status() == 401 }
  })
}

test "guesses at the old password are slowed, and the right one works after a wait" {
  with_editor((cast, editor, _) => {
    began = Clock.monotonic()
    for guess in 0..10 { expect change(editor, from: "guess {guess}").status() == 403 }
    expect Clock.monotonic() - began > 7s
    expect refusal(change(editor, from: "one more guess")) == "429 too_many"

    wait(30s)
    expect change(cast.ash).status() == 200
  })
}

test "neither password is logged or saved" {
  with_editor((cast, _, _) => {
    since = checkpoint()
    expect change(cast.ash.with_header("idempotency-key", "k")).status() == 200
    wait(10s)
    for password in [old_password, new_password] {
      expect since.places_reached(password).is_empty() and count_writes_containing(password) == 0
    }
  })
}

// ## Ways back in

test "repeating an earlier request under its idempotency key doesn't get back in" {
  with_editor((cast, editor, path) => {
    guest = anonymous().with_header("idempotency-key", "login")
    sealer = editor.with_header("idempotency-key", "offer")
    changer = cast.ash.with_header("idempotency-key", "change")
    expect try_login("ash", old_password, from: guest).status() == 200
    expect seal_as(sealer, path, paying(31_000, on_day: 60)).status() == 200
    expect change(changer).status() == 200

    expect try_login("ash", old_password, from: guest).status() == 401
    expect seal_as(sealer, path, paying(31_000, on_day: 60)).status() == 401
    expect change(changer).status() == 401
  })
}

// The library itself turns such a request away once its body has taken three seconds.
test "no route lets in a request that began before the change, and held back its body" {
  with_editor((cast, editor, path) => {
    routes = served_routes().filter(((_, route)) => route.starts_with("/auctions"))
    expect routes.size == 15
    (held, _) = tasks.all(
      () => tasks.map(routes, ((method, route)) => {
        body = body_for(method, route)
        editor.with_slow_body(2s).call(method, route.replace("/auctions/:id", path), body)
      }),
      () => {
        wait(500ms)
        ash = as_user("ash").with_login(change(cast.ash))
        expect seal_as(ash, path, paying(45_000, on_day: 60)).status() == 200
      },
    )

    for reply in held { expect not reply.contains("45000") }
    for reply in held { expect reply.status() == 401 }
  })
}

// A body that the route can read. Those that need none ignore it.
table body_for(method: Str, route: Str) -> Text {
  "POST" | "/auctions"            => json.encode(DraftBody {})
  "PUT"  | "/auctions/:id"        => json.encode(DraftBody {})
  "POST" | "/auctions/:id/extend" => extension(1h)
  _      | _                      => json.encode(paying(1, on_day: 60))
}

test "a login that races with the change doesn't outlast it" {
  with_editor((cast, _, path) => {
    (changed, logins) = simulate(
      only: [],
      () => tasks.all(
        () => change(cast.ash),
        () => tasks.map_index(3, _ => try_login("ash", old_password)),
      ),
    )

    expect changed.status() == 200
    for login in logins {
      expect login.status() == 401 or as_user("ash").with_login(login).get(path).status() == 401
    }
  })
}

test "of two changes at the same time, just one is made" {
  with_editor((cast, editor, path) => {
    (clients, passwords) = ([cast.ash, editor], [new_password, "the editor's own"])
    replies =
      simulate(only: [], () => tasks.map_index(2, i => change(clients[i], to: passwords[i])))
    expect replies.count(reply => reply.status() == 200) == 1
    for i, reply in replies {
      is_made = reply.status() == 200
      expect clients[i].get(path).status() == 401
      expect try_login("ash", passwords[i]).status() == if is_made { 200 } else { 401 }
      if is_made {
        expect as_user("ash").with_login(reply).get(path).status() == 200
      }
    }
  })
}

test "whatever fails, an acknowledged change is kept, and the password and tokens change together" {
  with_editor((cast, editor, path) => {
    reply = simulate(() => change(cast.ash))
    power_loss()
    start([])
    statuses = (
      try_login("ash", new_password).status(),
      try_login("ash", old_password).status(),
      editor.get(path).status(),
    )

    expect statuses == (200, 401, 401)
      or (statuses == (401, 200, 200) and reply.end is not :status(200))
  })
}
