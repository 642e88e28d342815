// Runs the largest auctions that the limits allow through the built server, on real sockets and
// files, with a crash in the middle. URL is its address.
import exec
import json { Json }
import settings
import tasks
import web
import /src/amounts { Money, Percent }
import /src/offer { Offer }
import /src/royalty { Scale, Tier }
import ./built { call, join, start }
import ./largest { Draft, Right, largest_format_terms, largest_offer, largest_terms, with_formats }

data Extension is Json { closes_at: Moment }

// Each has a smaller advance and higher rates than the one before, so the lead often changes.
fn varied_offer(closes_at: Moment, number: Int) -> Offer {
  installment = Money(400_000_000 - number * 1_000_000)
  largest_offer(closes_at, installment, 1_000_000 + number * number * 800, 1000 + number * 60)
}

// The first has the largest advance, and leads until that's earned out. From there each is just
// ahead of the one before, since its royalties come sooner than the installments do. So no rival is
// ever far behind.
fn close_offer(closes_at: Moment, number: Int) -> Offer {
  largest_offer(closes_at, Money(4_000_000 - number * 1000), 1_000_003, 1000)
}

// These scales all follow one curve, and each touches it at eight points of its own. So every offer
// leads eight times for each format and statement, which is the slowest kind to compare.
fn weaving_offer(closes_at: Moment, number: Int) -> Offer {
  with_formats(largest_offer(closes_at, 0, 1, 0), format => {
    turn = (number * 37 + format * 7) % 50 + 1
    points: List<Int> = [0] + List.filled_by(8, i => i * 50 + turn) + [401]
    List.filled_by(10, i => Tier {
      above: if i == 0 { 0 } else { 7_000_000 + format * 1500 + points[i - 1] + points[i] },
      percent: Percent.units(1000 + points[i] * 20),
    })
  })
}

// Returns how many stretches of sales the comparison has.
fn compare_in_time(agent: web.Client, id: Str, limit: Duration) -> Int {
  asked_at = Clock.monotonic()
  comparison = call(agent, "GET", "/auctions/{id}/comparison")
  (taken, leads) = (Clock.monotonic() - asked_at, comparison.at("lead_by_sales").items().count())
  Log.line("compared the offers in {taken}, and found {leads} leads")
  if comparison.at("offers").items().count() != 50 { panic("an offer is lost") }
  if taken > limit { panic("the comparison took over {limit}") }
  leads
}

fn main() {
  url = settings.url("URL") else panic("URL isn't set")
  var server = start()
  (agent, prior) = (join(url, "agent"), join(url, "prior"))
  names = List.filled_by(50, i => "publisher{i}")
  publishers = names.map(name => join(url, name))

  closes_at = Clock.now() + 15s
  topping = Right { publisher: "prior", margin_percent: 1, hours: 1 }
  draft = json.encode(Draft { terms: largest_terms(closes_at), publishers: names, topping })
  format_draft =
    json.encode(Draft { terms: largest_format_terms(closes_at), publishers: names, topping })
  close_terms = largest_terms(closes_at, last_day: 3650)
  close_draft = json.encode(Draft { terms: close_terms, publishers: names, topping })
  drafts = [draft, close_draft, format_draft]
  ids = drafts.map(body => call(agent, "POST", "/auctions", body).at("id").text())
  for at, id in ids {
    _ = call(agent, "PUT", "/auctions/{id}", drafts[at])
    _ = call(agent, "POST", "/auctions/{id}/open")
  }

  (varied, close, weaving) = (ids[0], ids[1], ids[2])
  _ = tasks.map_index(50, i => {
    _ = call(
      publishers[i],
      "PUT",
      "/auctions/{varied}/offer",
      json.encode(varied_offer(closes_at, i)),
    )
    _ = call(
      publishers[i],
      "PUT",
      "/auctions/{close}/offer",
      json.encode(close_offer(closes_at, i)),
    )
    _ = call(
      publishers[i],
      "PUT",
      "/auctions/{weaving}/offer",
      json.encode(weaving_offer(closes_at, i)),
    )
  })

  extension = json.encode(Extension { closes_at: closes_at + 2s })
  extended = ids.map(id => call(agent, "POST", "/auctions/{id}/extend", extension))

  // The offers are really on the disk. An empty list approves nobody, and the auctions go on.
  _ = exec.stop(server, :kill, 0s)
  server = start([exec.EnvVar { name: "AGENTS", value: "" }])
  refusal = agent.send("/auctions", web.Request { method: "POST", body: :json(draft) })
  if refusal is not :response(web.Response { status: 403, .. }) {
    panic("an empty list approved the agent")
  }

  for at, id in ids {
    shown = call(prior, "GET", "/auctions/{id}")
    if shown.at("terms").json() != extended[at].at("terms").json() { panic("an extension is lost") }
  }

  while ids.any(id => call(agent, "GET", "/auctions/{id}").at("stage").text() == "open") {
    if Clock.now() > closes_at + 30s { panic("an auction didn't close") }
    _ = tasks.sleep(200ms)
  }

  if Clock.now() < closes_at + 2s { panic("the auctions closed early") }
  if compare_in_time(agent, varied, 2s) < 2 { panic("the lead should change") }
  if compare_in_time(agent, close, 2s) != 2 { panic("the lead should change once") }
  if compare_in_time(agent, weaving, 5s) < 100_000 { panic("the lead should keep changing") }

  whole: Scale = [Tier { above: 0, percent: 100 }]
  best = Offer { ..varied_offer(closes_at, 0), royalties: whole }
  for (id, offer) in [(varied, best), (weaving, with_formats(best, _ => whole))] {
    _ = call(prior, "POST", "/auctions/{id}/appraisal", json.encode(offer))
    _ = call(prior, "POST", "/auctions/{id}/topping", json.encode(offer))
    if call(agent, "GET", "/auctions/{id}").at("winner").text() != "prior" {
      panic("the top failed")
    }
  }

  if exec.stop(server, :term, 10s) is not :exited(0) { panic("the server didn't stop cleanly") }
}
