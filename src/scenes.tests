// Helpers for the tests that run the real server, on a simulated network, disk and clock.
import server/scenarios { TestClient, anonymous, as_user }
import ./main
import ./samples { terms_json }

pub fn with_server(scene: fn()) { scenarios.run(main.main, scene) }

pub fn sign_up(name: Str) -> TestClient {
  as_user(name).with_login(anonymous().post("/join", "name={name}&password={name}+password", :form))
}

// Puts `prefix` before the title and a territory's and a scenario's names, so that a leak is
// noticed.
pub fn marked(body: Str, prefix: Str) -> Text {
  body
    .replace("Tides", "{prefix}Tides")
    .replace("UK", "{prefix}UK")
    .replace("quiet", "{prefix}quiet")
}

// Ash and Birch are invited, and Prior may top. Every name begins with `prefix`.
pub fn draft_json(prefix: Str = "") -> Text {
  """
    \{
      "terms": {marked(terms_json, prefix)},
      "publishers": ["{prefix}ash", "{prefix}birch"],
      "topping": \{"publisher": "{prefix}prior", "margin_percent": 10, "hours": 48}
    }
    """
}

pub data Cast { agent: TestClient, ash: TestClient, birch: TestClient, prior: TestClient }

pub fn sign_up_cast(prefix: Str = "") -> Cast {
  Cast {
    agent: sign_up("{prefix}agent"),
    ash: sign_up("{prefix}ash"),
    birch: sign_up("{prefix}birch"),
    prior: sign_up("{prefix}prior"),
  }
}

// Returns the new auction's path.
pub fn Cast.draft(self, body: Str = draft_json()) -> Text {
  "/auctions/{@agent.post("/auctions", body).text_at("id")}"
}

pub fn Cast.open(self, body: Str = draft_json()) -> Text {
  path = @draft(body)
  expect @agent.post("{path}/open", "").status() == 200
  path
}
