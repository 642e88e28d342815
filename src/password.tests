// Changing a password, through the server.
import server/scenarios { Reply, TestClient, anonymous, as_user, kill, start }
import ./scenes {
  Cast, draft_json, go_to_closing, log_in, password_change, paying, refusal, sign_up_cast,
  try_login, undiscounted_draft, with_server,
}

with scenarios

const old_password = "ash password"
const new_password = "a new password"

fn change(client: TestClient, from: Str = old_password, to: Str = new_password) -> Reply {
  client.post("/password", password_change(from, to))
}

// Ash has sealed 30,000, and then Birch the same. The scene also gets a second session of Ash's,
// and the auction's path.
fn with_editor(scene: fn(Cast, TestClient, Str)) {
  with_server(() => {
    cast = sign_up_cast()
    (editor, path) = (log_in("ash"), cast.open(undiscounted_draft()))
    for client in [cast.ash, cast.birch] {
      expect client.put("{path}/offer", paying(30_000, on_day: 60)).status() == 200
    }

    scene(cast, editor, path)
  })
}

test "a new password shuts out the old one and every earlier token, and the account goes on" {
  is_killed = each(false, true)
  with_editor((cast, editor, path) => {
    changed = change(cast.ash)
    expect changed.status() == 200
    if is_killed {
      kill()
      start([])
    }

    for earlier in [cast.ash, editor] {
      expect earlier.get("{path}/offer").status() == 401
      expect earlier.delete("{path}/offer").status() == 401
      for known in [old_password, new_password] {
        expect change(earlier, known, to: "the editor's own").status() == 401
      }
    }

    expect try_login("ash", old_password).status() == 401
    login = try_login("ash", new_password)
    expect login.status() == 200
    expect changed.body == login.body.replace(login.text_at("token"), changed.text_at("token"))

    for client in [as_user("ash").with_login(changed), cast.birch] {
      expect client.get("{path}/offer").json_at("offer.advance") == "30000.00"
    }

    go_to_closing()
    expect cast.agent.get("{path}/comparison").text_at("offers.0.publisher") == "ash"
  })
}

test "a change that's refused leaves the password and the tokens as they were" {
  with_editor((cast, editor, path) => {
    expect refusal(change(cast.ash, from: "birch password")) == "403 bad_password"
    expect change(cast.ash, to: "short").status() == 400
    for body in [`{"old_password":"ash password"}`, `{"new_password":"a new password"}`] {
      expect cast.ash.post("/password", body).status() == 400
    }

    expect change(anonymous()).status() == 401

    for client in [cast.ash, editor] { expect client.get("{path}/offer").status() == 200 }
    expect try_login("ash", old_password).status() == 200
    expect try_login("ash", new_password).status() == 401
  })
}

test "a listed agent who changes their password keeps their approval and their auctions" {
  with_editor((cast, _, path) => {
    start(["AGENTS=agent"])
    changed = change(cast.agent, from: "agent password")
    expect changed.status() == 200
    agent = as_user("agent").with_login(changed)
    expect agent.post("/auctions", draft_json()).status() == 201
    expect agent.get(path).text_at("agent") == "agent"

    start(["AGENTS=agent"])
    expect agent.post("/auctions", draft_json()).status() == 201
  })
}
