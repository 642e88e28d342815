// Runs the largest auction that the limits allow through the built server, on real sockets and
// files, with a crash in the middle. PROGRAM is the server's path, and URL is its address.
import exec
import json { Json }
import settings
import tasks
import time
import web
import /src/amounts { Money, Percent, max_copies }
import /src/offer { Installment, Offer }
import /src/royalty { Tier }
import /src/terms { Scenario, Statement, Terms, Territory }

data Login is Json { name: Text, password: Text }
data Right { publisher: Text, margin_percent: Int, hours: Int }
data Draft is Json { terms: Terms, publishers: List<Text>, topping: Right }

fn long_name(number: Int) -> Text { "{number}".pad_start(200, 'x') }

fn days_on(closes_at: Moment, days: Int) -> time.Date {
  time.date(closes_at).plus_days(days) else panic("that's within a century")
}

fn largest_terms(closes_at: Moment) -> Terms {
  Terms {
    title: long_name(0),
    closes_at,
    currency: "USD",
    list_price: 1_000_000,
    discount_percent: 0.01,
    territories: List.filled_by(100, i => Territory {
      name: long_name(i),
      sales_percent: 1,
      unsold_value: 10_000_000_000,
    }),
    statements: List.filled_by(40, i => Statement {
      date: days_on(closes_at, 36_525 - 39 + i),
      sales_percent: 2 + i % 2,
    }),
    scenarios: List.filled_by(20, i => Scenario {
      name: long_name(i),
      copies: max_copies - i,
      chance_percent: 5,
    }),
  }
}

// Each offer has a smaller advance and higher rates than the one before, so the lead often changes.
fn largest_offer(closes_at: Moment, number: Int) -> Offer {
  part = Money(400_000_000 - number * 1_000_000)
  Offer {
    advance: part * 24,
    installments: List.filled_by(24, i => Installment {
      date: days_on(closes_at, 36_525 - i),
      amount: part,
    }),
    territories: List.filled_by(100, i => long_name(i)),
    royalties: List.filled_by(10, i => Tier {
      above: i * (1_000_000 + number * number * 800),
      percent: Percent.units(1000 + i * 500 + number * 60),
    }),
  }
}

// Starts the server, and waits until it says that it's ready.
fn start() -> exec.Child {
  program = settings.program("PROGRAM") else panic("PROGRAM isn't set")
  options = exec.Start { output: :pipe, error: :inherit, overrides: exec.any_environment() }
  :started(server) = exec.start(program, options) else panic("the server didn't start")
  if Exec.stream(server, :output)?.next() is none { panic("the server didn't start") }
  server
}

fn call(client: web.Client, method: Literal, path: Url, body: Str = "") -> json.Doc {
  request = if body.is_empty() {
    web.Request { method }
  } else {
    web.Request { method, body: :json(body) }
  }

  json.parse(client.request(path, request).body)
}

fn join(url: Url, name: Str) -> web.Client {
  guest = web.Client { site: web.site(url) }
  joined = call(guest, "POST", "/join", json.encode(Login { name, password: "a long password" }))
  web.Client { ..guest, auth: web.bearer_from_secret(joined.at("token").text(), url) }
}

fn main() {
  url = settings.url("URL") else panic("URL isn't set")
  var server = start()
  (agent, prior) = (join(url, "agent"), join(url, "prior"))
  names = List.filled_by(50, i => "publisher{i}")
  publishers = names.map(name => join(url, name))

  closes_at = Clock.now() + 15s
  topping = Right { publisher: "prior", margin_percent: 1, hours: 1 }
  draft = json.encode(Draft { terms: largest_terms(closes_at), publishers: names, topping })
  id = call(agent, "POST", "/auctions", draft).at("id").text()
  _ = call(agent, "PUT", "/auctions/{id}", draft)
  _ = call(agent, "POST", "/auctions/{id}/open")
  _ = tasks.map_index(50, i => {
    _ = call(publishers[i], "PUT", "/auctions/{id}/offer", json.encode(largest_offer(closes_at, i)))
  })

  // The offers are really on the disk.
  _ = exec.stop(server, :kill, 0s)
  server = start()
  while call(agent, "GET", "/auctions/{id}").at("stage").text() == "open" {
    if Clock.now() > closes_at + 30s { panic("the auction didn't close") }
    _ = tasks.sleep(200ms)
  }

  asked_at = Clock.monotonic()
  comparison = call(agent, "GET", "/auctions/{id}/comparison")
  leads = comparison.at("lead_by_sales").items().count()
  Log.line("compared the offers in {Clock.monotonic() - asked_at}, and found {leads} leads")
  if comparison.at("offers").items().count() != 50 { panic("an offer is lost") }
  if leads < 2 { panic("the lead should change") }

  best = json.encode(Offer {
    ..largest_offer(closes_at, 0),
    royalties: [Tier { above: 0, percent: 100 }],
  })

  _ = call(prior, "POST", "/auctions/{id}/appraisal", best)
  _ = call(prior, "POST", "/auctions/{id}/topping", best)
  if call(agent, "GET", "/auctions/{id}").at("winner").text() != "prior" { panic("the top failed") }
  if exec.stop(server, :term, 10s) is not :exited(0) { panic("the server didn't stop cleanly") }
}
