import time
import ./offer { Installment }
import ./samples { cautious_json, hopeful_json, party, read_offer, sample_terms }
import ./royalty

expect value_needed(100_000, 10) == 110_000
expect value_needed(100.01, 10) == 110.02  // 110.01 is a tenth of a cent short.
expect value_needed(100, 0) == 100.01
expect value_needed(0, 10) == 0.01
expect value_needed(100_000_000_000_000, 100) == 200_000_000_000_000

const until = sample_terms().closes_at + 48h

// The leader is worth 84,240, so it takes 92,664 to top it.
fn new_round() -> Round {
  Round {
    right: ToppingRight { holder: party("prior"), margin_percent: 10, hours: 48 },
    leader: Bid { publisher: party("birch"), offer: read_offer(hopeful_json) },
    until,
  }
}

// An offer for the world, with no royalties, which is worth its advance if that's paid at once.
fn outright(advance: amounts.Amount, years_later: Int = 0) -> Offer {
  date = time.date(sample_terms().closes_at).plus_days(365 * years_later) else panic("it's soon")
  Offer {
    advance,
    installments: [Installment { date, amount: advance }],
    territories: ["US", "UK"],
    royalties: [royalty.Tier { above: 0, percent: 0 }],
  }
}

fn winner_after(offer: Offer) -> Text? {
  var round = new_round()
  round.top(sample_terms(), offer, until - 1ms)
  round.winner()?.name
}

test "a topping offer wins at the margin, and not a cent below it" {
  expect winner_after(outright(92_664)) == "prior"
  expect winner_after(outright(92_663.99)) == "birch"
}

test "a topping offer is discounted like any other" {
  expect winner_after(outright(115_830, years_later: 1)) == "prior"
  expect winner_after(outright(115_829.99, years_later: 1)) == "birch"
}

test "there's one chance, and it ends on time" {
  var round = new_round()
  expect round.top(sample_terms(), outright(99_000), until) fails _
  expect round.top(
    sample_terms(),
    read_offer(cautious_json.replace("US", "Mars")),
    until - 1h,
  ) fails _
  expect round.winner() is none

  if each(true, false) {
    round.decline(until - 1h)
  } else {
    round.top(sample_terms(), outright(1), until - 1h)
  }

  expect round.top(sample_terms(), outright(99_000), until - 1h) fails _
  expect round.decline(until - 1h) fails _
  expect round.winner()?.name == "birch"
}
