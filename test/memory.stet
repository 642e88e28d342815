// Fills one agent's quota with the largest drafts, on the built server with the memory that
// README.md gives it, and then seals an offer. URL is the server's address.
import exec
import json
import settings
import tasks
import ./built { call, join, start }
import ./largest { Draft, Right, largest_format_terms, largest_offer, with_formats }

const readme: [u8] = embed "../README.md"

fn longest_name(number: Int) -> Text { "{number}".pad_start(64, 'x') }

fn main() {
  url = settings.url("URL") else panic("URL isn't set")
  memory = exec.EnvVar { name: "STET_MEMORY", value: "1G" }
  if not readme.contains("STET_MEMORY={memory.value} ") {
    panic("README.md doesn't advise that memory")
  }

  var server = start([memory])
  agent = join(url, longest_name(51))
  names = List.filled_by(51, i => longest_name(i))
  publishers = names.map(name => join(url, name))

  closes_at = Clock.now() + 24h
  draft = json.encode(Draft {
    terms: largest_format_terms(closes_at),
    publishers: names[..50],
    topping: Right { publisher: names[50], margin_percent: 1, hours: 1 },
  })

  // A call that's refused fails the script.
  ids = tasks.map_index(10_000, max_tasks: 4, _ => {
    call(agent, "POST", "/auctions", draft).at("id").text()
  })

  _ = call(agent, "POST", "/auctions/{ids[0]}/open")
  plain = largest_offer(closes_at, 1000, 1000, 1000)
  offer = json.encode(with_formats(plain, _ => plain.royalties else panic("it has them")))
  _ = call(publishers[0], "PUT", "/auctions/{ids[0]}/offer", offer)

  // It can also read all of that back in the same memory.
  _ = exec.stop(server, :kill, 0s)
  server = start([memory])
  _ = call(publishers[1], "PUT", "/auctions/{ids[0]}/offer", offer)
  _ = join(url, "newcomer")
  if exec.stop(server, :term, 10s) is not :exited(0) { panic("the server didn't stop cleanly") }
}
