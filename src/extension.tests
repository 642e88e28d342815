// Extending an auction's closing time, through the server.
import json
import server/scenarios { TestClient, start, write_file }
import ./amounts { Money }
import ./main
import ./offer { Offer }
import ./samples { plain_offer, plain_terms }
import ./scenes { Cast, go_to_closing, log_in }
import ./terms { Scenario, Terms, Territory }

with scenarios

// Royalties come to 20,000, so an offer with a larger advance is worth just that advance.
fn us_terms() -> Terms {
  Terms {
    ..plain_terms(),
    discount_percent: 0,
    territories: [Territory { name: "US", sales_percent: 100, unsold_value: 0 }],
    scenarios: [Scenario { name: "only", copies: 10_000, chance_percent: 100 }],
  }
}

fn us_offer(advance: Money) -> Offer {
  Offer { ..plain_offer([(advance, 60)]), territories: ["US"] }
}

fn seal(client: TestClient, path: Str, offer: Offer) -> scenarios.Reply {
  client.put("{path}/offer", json.encode(offer))
}

// ## Data from before extensions

// That build opened this auction under the US terms, and saved Ash's offer of 30,000.
const old_files = embed "../test/fixed_closing_data/"
const old_path = "/auctions/6dcef0fd164d99e37d75c01ed0281f48"

// Each line has an account, a path and that build's reply.
const old_replies: [u8] = embed "../test/fixed_closing_replies.txt"

fn with_old_data(scene: fn(Cast)) {
  scenarios.run(main.main, autostart: false, () => {
    for (name, bytes) in old_files { write_file("data/{name}", bytes) }
    start([])
    scene(Cast {
      agent: log_in("agent"),
      ash: log_in("ash"),
      birch: log_in("birch"),
      prior: log_in("prior"),
    })
  })
}

test "an auction from before extensions keeps its replies, byte for byte, and closes on time" {
  with_old_data(cast => {
    replies = old_replies.utf8_lossy()
    expect replies.lines().size == 6
    for line in replies.lines() {
      words = line.split(' ').list()
      expect log_in(words[0]).get(words[1]).body == words[2]
    }

    go_to_closing()
    expect seal(cast.birch, old_path, us_offer(35_000)).text_at("error") == "closed"
    expect cast.prior.get("{old_path}/topping").json_at("value_needed") == "33000.00"
  })
}
