// Runs the largest auctions that the limits allow through the built server, on real sockets and
// files, with a crash in the middle. URL is its address.
import exec
import json { Json }
import settings
import tasks
import web
import /src/amounts { Money, Percent }
import /src/offer { Offer }
import /src/royalty { Scale, Tier }
import /src/terms { Terms }
import ./built { call, join, start }
import ./largest { Draft, Right, largest_format_terms, largest_offer, largest_terms, with_formats }

fn main() {
  url = settings.url("URL") else panic("URL isn't set")
  var server = start()
  cast = Cast(url)
  auctions = open_auctions(cast, closes_at: Clock.now() + 15s)
  seal_offers(cast, auctions)
  extended_to = auctions.closes_at + 2s
  extended = extend(cast, auctions, extended_to)

  // All of that is really on the disk, and the auctions go on though nobody is approved.
  _ = exec.stop(server, :kill, 0s)
  server = start([exec.EnvVar { name: "AGENTS", value: "" }])
  check_agent_is_not_approved(cast, auctions.closes_at)
  check_terms_are_kept(cast, extended)

  wait_for_closing(cast, auctions, extended_to)
  check_comparisons(cast, auctions)
  check_tops_win(cast, auctions)
  if exec.stop(server, :term, 10s) is not :exited(0) { panic("the server didn't stop cleanly") }
}

// ## Setting up

data Cast { agent: web.Client, prior: web.Client, names: List<Text>, publishers: List<web.Client> }

fn Cast.new(url: Url) -> Cast {
  (agent, prior) = (join(url, "agent"), join(url, "prior"))
  names = List.filled_by(50, i => "publisher{i}")
  Cast { agent, prior, names, publishers: names.map(name => join(url, name)) }
}

fn Cast.draft_json(self, terms: Terms) -> Text {
  topping = Right { publisher: "prior", margin_percent: 1, hours: 1 }
  json.encode(Draft { terms, publishers: @names, topping })
}

// Three auctions' ids, each named for the kind of offer that it gets, and the closing time that
// they opened with.
data Auctions { varied: Text, tight: Text, weaving: Text, closes_at: Moment }

fn Auctions.ids(self) -> List<Text> { [@varied, @tight, @weaving] }

fn open_auctions(cast: Cast, closes_at: Moment) -> Auctions {
  Auctions {
    varied: open_auction(cast, largest_terms(closes_at)),
    tight: open_auction(cast, largest_terms(closes_at, last_day: 3650)),
    weaving: open_auction(cast, largest_format_terms(closes_at)),
    closes_at,
  }
}

fn open_auction(cast: Cast, terms: Terms) -> Text {
  draft = cast.draft_json(terms)
  id = call(cast.agent, "POST", "/auctions", draft).at("id").text()
  _ = call(cast.agent, "PUT", "/auctions/{id}", draft)
  _ = call(cast.agent, "POST", "/auctions/{id}/open")
  id
}

// All of the publishers do this at once.
fn seal_offers(cast: Cast, auctions: Auctions) {
  Auctions { varied, tight, weaving, closes_at } = auctions
  _ = tasks.map_index(cast.publishers.size, number => {
    for (id, offer) in [
      (varied, varied_offer(closes_at, number)),
      (tight, tight_offer(closes_at, number)),
      (weaving, weaving_offer(closes_at, number)),
    ] {
      _ = call(cast.publishers[number], "PUT", "/auctions/{id}/offer", json.encode(offer))
    }
  })
}

// Each has a smaller advance and higher rates than the one before, so the lead often changes.
fn varied_offer(closes_at: Moment, number: Int) -> Offer {
  installment = Money(400_000_000 - number * 1_000_000)
  largest_offer(closes_at, installment, 1_000_000 + number * number * 800, 1000 + number * 60)
}

// The first has the largest advance, and leads until that's earned out. From there each is just
// ahead of the one before, since its royalties come sooner than the installments do. So no rival is
// ever far behind.
fn tight_offer(closes_at: Moment, number: Int) -> Offer {
  largest_offer(closes_at, Money(4_000_000 - number * 1000), 1_000_003, 1000)
}

// These scales all follow one curve, and each touches it at eight points of its own. So every offer
// leads eight times for each format and statement, which is the slowest kind to compare.
fn weaving_offer(closes_at: Moment, number: Int) -> Offer {
  with_formats(largest_offer(closes_at, 0, 1, 0), format => {
    turn = (number * 37 + format * 7) % 50 + 1
    points: List<Int> = [0] + List.filled_by(8, i => i * 50 + turn) + [401]
    List.filled_by(10, i => Tier {
      above: if i == 0 { 0 } else { 7_000_000 + format * 1500 + points[i - 1] + points[i] },
      percent: Percent.units(1000 + points[i] * 20),
    })
  })
}

data Extension is Json { closes_at: Moment }

// Returns each auction as its reply shows it.
fn extend(cast: Cast, auctions: Auctions, closes_at: Moment) -> List<json.Doc> {
  extension = json.encode(Extension { closes_at })
  auctions.ids().map(id => call(cast.agent, "POST", "/auctions/{id}/extend", extension))
}

// ## After the crash

fn check_agent_is_not_approved(cast: Cast, closes_at: Moment) {
  draft = cast.draft_json(largest_terms(closes_at))
  refusal = cast.agent.send("/auctions", web.Request { method: "POST", body: :json(draft) })
  if refusal is not :response(web.Response { status: 403, .. }) {
    panic("an empty list approved the agent")
  }
}

fn check_terms_are_kept(cast: Cast, extended: [json.Doc]) {
  for auction in extended {
    shown = call(cast.prior, "GET", "/auctions/{auction.at("id").text()}")
    if shown.at("terms").json() != auction.at("terms").json() { panic("an extension is lost") }
  }
}

fn wait_for_closing(cast: Cast, auctions: Auctions, extended_to: Moment) {
  ids = auctions.ids()
  while ids.any(id => call(cast.agent, "GET", "/auctions/{id}").at("stage").text() == "open") {
    if Clock.now() > auctions.closes_at + 30s { panic("an auction didn't close") }
    _ = tasks.sleep(200ms)
  }

  if Clock.now() < extended_to { panic("the auctions closed early") }
}

fn check_comparisons(cast: Cast, auctions: Auctions) {
  Auctions { varied, tight, weaving, .. } = auctions
  if compare_in_time(cast.agent, varied, 2s) < 2 { panic("the lead should change") }
  if compare_in_time(cast.agent, tight, 2s) != 2 { panic("the lead should change once") }
  if compare_in_time(cast.agent, weaving, 5s) < 100_000 { panic("the lead should keep changing") }
}

// Returns how many stretches of sales the comparison has.
fn compare_in_time(agent: web.Client, id: Str, limit: Duration) -> Int {
  asked_at = Clock.monotonic()
  comparison = call(agent, "GET", "/auctions/{id}/comparison")
  (taken, leads) = (Clock.monotonic() - asked_at, comparison.at("lead_by_sales").items().count())
  Log.line("compared the offers in {taken}, and found {leads} leads")
  if comparison.at("offers").items().count() != 50 { panic("an offer is lost") }
  if taken > limit { panic("the comparison took over {limit}") }
  leads
}

fn check_tops_win(cast: Cast, auctions: Auctions) {
  whole: Scale = [Tier { above: 0, percent: 100 }]
  best = Offer { ..varied_offer(auctions.closes_at, 0), royalties: whole }
  for (id, offer) in [(auctions.varied, best), (auctions.weaving, with_formats(best, _ => whole))] {
    _ = call(cast.prior, "POST", "/auctions/{id}/appraisal", json.encode(offer))
    _ = call(cast.prior, "POST", "/auctions/{id}/topping", json.encode(offer))
    if call(cast.agent, "GET", "/auctions/{id}").at("winner").text() != "prior" {
      panic("the top failed")
    }
  }
}
