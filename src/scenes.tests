// Helpers for the tests that run the real server, on a simulated network, disk and clock.
import json
import time
import server/scenarios { Reply, TestClient, anonymous, as_user, checkpoint, move_clock, wait }
import ./main
import ./offer { Offer }
import ./samples { cautious_offer, hopeful_offer, plain_terms, sample_terms, terms_json }
import ./terms { Terms }

pub fn with_server(scene: fn()) { scenarios.run(main.main, scene) }

pub fn sign_up(name: Str) -> TestClient {
  as_user(name).with_login(anonymous().post("/join", "name={name}&password={name}+password", :form))
}

pub fn try_login(name: Str, password: Str, from: TestClient = anonymous()) -> Reply {
  from.post("/login", json.object().put("name", name).put("password", password).finish())
}

pub fn log_in(name: Str) -> TestClient {
  as_user(name).with_login(try_login(name, "{name} password"))
}

// The body that changes a password.
pub fn password_change(from: Str, to: Str) -> Text {
  json.object().put("old_password", from).put("new_password", to).finish()
}

pub fn refusal(reply: Reply) -> Text { "{reply.status()} {reply.text_at("error")}" }

// Puts `prefix` before the title and a territory's, a format's and a scenario's names, so that a
// leak is noticed.
pub fn marked(body: Str, prefix: Str) -> Text {
  body
    .replace("Tides", "{prefix}Tides")
    .replace("UK", "{prefix}UK")
    .replace("audio", "{prefix}audio")
    .replace("quiet", "{prefix}quiet")
}

pub fn marked_offer(offer: Offer, prefix: Str) -> Offer {
  json.try_decode<Offer>(marked(json.encode(offer), prefix)) else panic("it's still valid")
}

// Ash and Birch are invited, and Prior may top. Every name begins with `prefix`.
pub fn draft_json(prefix: Str = "") -> Text {
  """
    \{
      "terms": {marked(terms_json, prefix)},
      "publishers": ["{prefix}ash", "{prefix}birch"],
      "topping": \{"publisher": "{prefix}prior", "margin_percent": 10, "hours": 48}
    }
    """
}

pub fn without_topping() -> Text {
  draft_json().replace(`{"publisher": "prior", "margin_percent": 10, "hours": 48}`, "null")
}

pub fn with_plain_terms(draft: Str = draft_json()) -> Text { with_terms(plain_terms(), draft) }

// With no discount, an advance of 2,000 or more is worth just itself.
pub fn undiscounted_draft() -> Text { with_terms(Terms { ..plain_terms(), discount_percent: 0 }) }

pub fn with_terms(terms: Terms, draft: Str = draft_json()) -> Text {
  draft.replace(terms_json, json.encode(terms))
}

// In these, `path` is the auction's.
pub fn seal_as(client: TestClient, path: Str, offer: Offer) -> Reply {
  client.put("{path}/offer", json.encode(offer))
}

pub fn appraise_as(client: TestClient, path: Str, offer: Offer) -> Reply {
  client.post("{path}/appraisal", json.encode(offer))
}

pub fn top_as(client: TestClient, path: Str, offer: Offer) -> Reply {
  client.post("{path}/topping", json.encode(offer))
}

pub fn decline_as(client: TestClient, path: Str) -> Reply {
  client.post("{path}/topping/decline", "")
}

pub data Cast { agent: TestClient, ash: TestClient, birch: TestClient, prior: TestClient }

pub fn sign_up_cast(prefix: Str = "") -> Cast {
  Cast {
    agent: sign_up("{prefix}agent"),
    ash: sign_up("{prefix}ash"),
    birch: sign_up("{prefix}birch"),
    prior: sign_up("{prefix}prior"),
  }
}

// Returns the new auction's path.
pub fn Cast.draft(self, body: Str = draft_json()) -> Text {
  "/auctions/{@agent.post("/auctions", body).text_at("id")}"
}

pub fn Cast.open(self, body: Str = draft_json()) -> Text {
  path = @draft(body)
  expect @agent.post("{path}/open", "").status() == 200
  path
}

// Ash makes the cautious offer, and Birch the hopeful one, which leads.
pub fn Cast.open_with_offers(self, body: Str = draft_json()) -> Text {
  path = @open(body)
  expect seal_as(@ash, path, cautious_offer()).status() == 200
  expect seal_as(@birch, path, hopeful_offer()).status() == 200
  path
}

// The time that's `after` the sample's closing time, as a reply shows it.
pub fn closing_plus(after: Duration) -> Text { time.format(sample_terms().closes_at + after) }

// The body that extends an auction to that time.
pub fn extension(after: Duration) -> Text {
  json.object().put("closes_at", closing_plus(after)).finish()
}

// Sets the clock to `after` the sample's closing time, and lets the server notice.
pub fn go_to_closing(after: Duration = 0s) {
  move_clock(sample_terms().closes_at + after - Moment.from_ms(checkpoint().at))
  wait(3s)
}

// Has each client try every route on this auction, so that `two_worlds` compares the replies at
// this stage too, and not only when the scene ends. An invited publisher is left with the cautious
// offer.
pub fn pry(clients: [TestClient], path: Str) {
  for client in clients {
    _ = client.get("/auctions")
    for tail in ["", "/offer", "/comparison", "/topping"] { _ = client.get("{path}{tail}") }
    for tail in ["", "/offer"] { _ = client.delete("{path}{tail}") }
    _ = appraise_as(client, path, cautious_offer())
    _ = top_as(client, path, cautious_offer())
    for tail in ["/open", "/topping/decline"] { _ = client.post("{path}{tail}", "") }
    _ = client.post("{path}/extend", extension(1s))
    guess_password(client)

    // Nobody may invite themselves.
    _ = client.put(path, draft_json().replace(client.name, "agent"))
    _ = seal_as(client, path, cautious_offer())
  }
}

// A right guess would end the client's session.
pub fn guess_password(client: TestClient) {
  _ = client.post("/password", password_change("a wrong guess", "a new password"))
}
