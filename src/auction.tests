// An auction's course, from closing to its result, on the running server.
import tasks
import time
import server/scenarios { kill, move_clock, start, wait }
import ./samples { cautious_offer, day, hopeful_offer, paying, plain_terms, sample_terms }
import ./scenes {
  DraftBody, appraise_as, go_to_closing, path_of, refusal, restart, seal_as, sign_up_cast,
  with_server,
}
import ./terms { Statement, Terms }

with scenarios

test "the best offer wins at closing, and only its publisher and the agent are told whose it is" {
  with_server(() => {
    cast = sign_up_cast()
    path = cast.open_with_offers(DraftBody { topping: none })
    go_to_closing(-10s)
    expect cast.agent.get(path).text_at("stage") == "open"

    wait(10s)
    for client in [cast.agent, cast.birch] { expect client.get(path).text_at("winner") == "birch" }
    expect cast.ash.get(path).text_at("stage") == "sold"
    expect not cast.ash.get(path).contains("birch")
  })
}

test "a book with no offers is unsold" {
  with_server(() => {
    cast = sign_up_cast()
    path = cast.open()
    go_to_closing()
    expect cast.agent.get(path).text_at("stage") == "unsold"
  })
}

test "a tie goes to the offer that has stood longest" {
  with_server(() => {
    cast = sign_up_cast()
    path = cast.open(DraftBody { topping: none })
    for client in [cast.ash, cast.birch, cast.ash] { _ = seal_as(client, path, hopeful_offer()) }
    go_to_closing()
    expect cast.agent.get(path).text_at("winner") == "birch"
  })
}

test "a tie goes to the earlier offer, even if the server restarts with its clock set back" {
  ash_is_first = each(true, false)
  with_server(() => {
    cast = sign_up_cast()
    path = cast.open(DraftBody { topping: none })
    (first, second) = if ash_is_first { (cast.ash, cast.birch) } else { (cast.birch, cast.ash) }
    expect seal_as(first, path, hopeful_offer()).status() == 200
    kill()
    move_clock(-1h)
    start([])
    expect seal_as(second, path, hopeful_offer()).status() == 200
    go_to_closing()
    expect cast.agent.get(path).text_at("winner") == first.name
    expect cast.agent.get("{path}/comparison").text_at("offers.0.publisher") == first.name
  })
}

test "a server that was down at closing catches up, and setting its clock back reopens nothing" {
  with_server(() => {
    cast = sign_up_cast()
    path = cast.open_with_offers(DraftBody { topping: none })
    kill()
    wait(30h)
    start([])
    wait(3s)
    move_clock(-20h)
    expect seal_as(cast.ash, path, hopeful_offer()).text_at("error") == "closed"
    expect cast.agent.get(path).text_at("winner") == "birch"
  })
}

test "an offer that races with closing either counts or is refused" {
  with_server(() => {
    cast = sign_up_cast()
    path = cast.open(DraftBody { topping: none })
    _ = seal_as(cast.ash, path, cautious_offer())
    go_to_closing(each(-3010ms, -3002ms, -3s))
    status = simulate(only: [], () => seal_as(cast.birch, path, hopeful_offer()).status())
    wait(3s)
    expect (status, cast.agent.get(path).text_at("winner")) is (200, "birch") | (409, "ash")
  })
}

test "an auction closes promptly at a time that isn't a whole millisecond" {
  with_server(() => {
    cast = sign_up_cast()
    body = DraftBody {}.json_closing_at("2027-03-02T12:00:00.0005Z")
    path = path_of(cast.agent.post("/auctions", body))
    expect cast.agent.post("{path}/open", "").status() == 200
    go_to_closing(-2900ms)
    expect cast.agent.get(path).text_at("stage") == "unsold"
  })
}

test "the closing day is the one in UTC, whatever offset the agent wrote" {
  // The sample's day 0 is March 2, and its day 366 is that date in 2028.
  terms = Terms { ..plain_terms(), statements: [Statement { date: day(366), sales_percent: 100 }] }
  with_server(() => {
    cast = sign_up_cast()
    body = DraftBody { terms }.json_closing_at("2027-03-02T20:00:00-05:00")
    path = path_of(cast.agent.post("/auctions", body))
    expect cast.agent.post("{path}/open", "").text_at("terms.closes_at")
      == "2027-03-03T01:00:00.000Z"
    expect refusal(appraise_as(cast.ash, path, paying(100_000, on_day: 0)))
      == "400 installment_out_of_range"
    expect appraise_as(cast.ash, path, paying(100_000, on_day: 1)).json_at("value") == "100000.00"
  })
}

// upgrade.tests has such auctions that are open.
test "a draft's closing time at the end of the calendar survives a restart" {
  closes_at = each("9999-12-31T23:59:59Z", "9999-12-31T23:59:59-23:00")
  last = time.parse("9999-12-31T23:59:59Z") else panic("it's valid")
  statements = [Statement { date: time.date(last), sales_percent: 100 }]
  terms = Terms { ..sample_terms(), closes_at: last, statements }
  with_server(() => {
    cast = sign_up_cast()
    path = path_of(cast.agent.post("/auctions", DraftBody { terms }.json_closing_at(closes_at)))
    saved = cast.agent.get(path)
    restart()
    expect saved.status() == 200 and cast.agent.get(path).body == saved.body
    expect cast.agent.post("{path}/open", "").text_at("error") == "too_early"
  })
}
