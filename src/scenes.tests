// Helpers for the tests that run the real server, on a simulated network, disk and clock.
import json { Json }
import time
import server/scenarios {
  Reply, TestClient, anonymous, as_user, checkpoint, kill, move_clock, start, wait,
}
import ./main
import ./offer { Offer }
import ./samples { cautious_offer, closing_time, hopeful_offer, sample_terms }
import ./terms { Terms }

pub fn with_server(scene: fn()) { scenarios.run(main.main, scene) }

// Crashes the server, and starts it again.
pub fn restart() {
  kill()
  start([])
}

pub fn sign_up(name: Str) -> TestClient {
  as_user(name).with_login(anonymous().post("/join", "name={name}&password={name}+password", :form))
}

data Login is Json { name: Text, password: Text }

pub fn try_join(name: Str, password: Str) -> Reply {
  anonymous().post("/join", json.encode(Login { name, password }))
}

pub fn try_login(name: Str, password: Str, from: TestClient = anonymous()) -> Reply {
  from.post("/login", json.encode(Login { name, password }))
}

pub fn log_in(name: Str) -> TestClient {
  as_user(name).with_login(try_login(name, "{name} password"))
}

// The body that changes a password.
pub fn password_change(from: Str, to: Str) -> Text {
  json.object().put("old_password", from).put("new_password", to).finish()
}

pub fn refusal(reply: Reply) -> Text { "{reply.status()} {reply.text_at("error")}" }

// A draft as an agent sends it. Unless a test says otherwise, Ash and Birch are invited, and Prior
// may top.
pub data DraftBody is Json {
  terms: Terms = sample_terms(),
  publishers: List<Text> = ["ash", "birch"],
  topping: Right? = Right { publisher: "prior" },
}

pub data Right { publisher: Text, margin_percent: Int = 10, hours: Int = 48 }

// The same draft, with its second scenario renamed.
pub fn DraftBody.with_hit_named(self, name: Str) -> DraftBody {
  var draft = copy self
  draft.terms.scenarios[1].name = name
  draft
}

// The same draft, with another account wherever it names `name`.
pub fn DraftBody.replacing(self, name: Str, by: Str) -> DraftBody {
  DraftBody {
    ..self,
    publishers: @publishers.map(each => if each == name { copy by } else { copy each }),
    topping: @topping.map(right => Right {
      ..right,
      publisher: if right.publisher == name { by } else { right.publisher },
    }),
  }
}

// Its JSON, for a closing time that's written in a way that `json.encode` wouldn't write it.
pub fn DraftBody.json_closing_at(self, written: Str) -> Text {
  (text, usual) = (json.encode(self), json.encode(@terms.closes_at))
  expect text.contains(usual)
  text.replace(usual, json.quote(written))
}

pub fn create_as(client: TestClient, draft: DraftBody = DraftBody {}) -> Reply {
  client.post("/auctions", json.encode(draft))
}

pub fn path_of(auction: Reply) -> Text { "/auctions/{auction.text_at("id")}" }

// In these, `path` is the auction's.
pub fn replace_as(client: TestClient, path: Str, draft: DraftBody = DraftBody {}) -> Reply {
  client.put(path, json.encode(draft))
}

pub fn seal_as(client: TestClient, path: Str, offer: Offer) -> Reply {
  client.put("{path}/offer", json.encode(offer))
}

pub fn appraise_as(client: TestClient, path: Str, offer: Offer) -> Reply {
  client.post("{path}/appraisal", json.encode(offer))
}

pub fn top_as(client: TestClient, path: Str, offer: Offer) -> Reply {
  client.post("{path}/topping", json.encode(offer))
}

pub fn decline_as(client: TestClient, path: Str) -> Reply {
  client.post("{path}/topping/decline", "")
}

pub data Cast { agent: TestClient, ash: TestClient, birch: TestClient, prior: TestClient }

pub fn sign_up_cast(prefix: Str = "") -> Cast {
  Cast {
    agent: sign_up("{prefix}agent"),
    ash: sign_up("{prefix}ash"),
    birch: sign_up("{prefix}birch"),
    prior: sign_up("{prefix}prior"),
  }
}

pub fn log_in_cast() -> Cast {
  Cast {
    agent: log_in("agent"),
    ash: log_in("ash"),
    birch: log_in("birch"),
    prior: log_in("prior"),
  }
}

// Returns the new auction's path.
pub fn Cast.draft(self, body: DraftBody = DraftBody {}) -> Text { path_of(create_as(@agent, body)) }

pub fn Cast.open(self, body: DraftBody = DraftBody {}) -> Text {
  path = @draft(body)
  expect @agent.post("{path}/open", "").status() == 200
  path
}

// Ash makes the cautious offer, and Birch the hopeful one, which leads.
pub fn Cast.open_with_offers(self, body: DraftBody = DraftBody {}) -> Text {
  path = @open(body)
  expect seal_as(@ash, path, cautious_offer()).status() == 200
  expect seal_as(@birch, path, hopeful_offer()).status() == 200
  path
}

// The time that's `after` the sample's closing time, as a reply shows it.
pub fn closing_plus(after: Duration) -> Text { time.format(closing_time + after) }

// The body that extends an auction to that time.
pub fn extension(after: Duration) -> Text {
  json.object().put("closes_at", closing_plus(after)).finish()
}

// Sets the clock to `after` the sample's closing time, and lets the server notice.
pub fn go_to_closing(after: Duration = 0s) {
  move_clock(closing_time + after - Moment.from_ms(checkpoint().at))
  wait(3s)
}

// Has each client try every route on this auction, so that `two_worlds` compares the replies at
// this stage too, and not only when the scene ends. An invited publisher is left with the cautious
// offer.
pub fn pry(clients: [TestClient], path: Str) {
  for client in clients {
    _ = client.get("/auctions")
    for tail in ["", "/offer", "/comparison", "/topping"] { _ = client.get("{path}{tail}") }
    for tail in ["", "/offer"] { _ = client.delete("{path}{tail}") }
    _ = appraise_as(client, path, cautious_offer())
    _ = top_as(client, path, cautious_offer())
    for tail in ["/open", "/topping/decline"] { _ = client.post("{path}{tail}", "") }
    _ = client.post("{path}/extend", extension(1s))
    guess_password(client)

    // Nobody may invite themselves.
    _ = replace_as(client, path, DraftBody {}.replacing(client.name, by: "agent"))
    _ = seal_as(client, path, cautious_offer())
  }
}

// A right guess would end the client's session.
pub fn guess_password(client: TestClient) {
  _ = client.post("/password", password_change("a wrong guess", "a new password"))
}
