import ./samples { cautious_offer, closing_time, hopeful_offer, party, plain_offer, sample_terms }

expect value_needed(100_000, 10) == 110_000
expect value_needed(100.01, 10) == 110.02  // 110.01 is a tenth of a cent short.
expect value_needed(100, 0) == 100.01
expect value_needed(0, 10) == 0.01
expect value_needed(100_000_000_000_000, 100) == 200_000_000_000_000

const until = closing_time + 48h

// The leader is worth 84,240, so it takes 92,664 to top it.
fn new_round() -> Round {
  Round {
    right: ToppingRight { holder: party("prior"), margin_percent: 10, hours: 48 },
    leader: Bid { publisher: party("birch"), offer: hopeful_offer() },
    until,
  }
}

// With no royalties and nothing unsold, an advance that's paid at once is worth just itself.
fn outright(advance: Money, on_day: Int = 0) -> Offer {
  plain_offer([(advance, on_day)], percent: 0, territories: ["US", "UK"])
}

fn winner_after(offer: Offer) -> Text? {
  var round = new_round()
  round.top(sample_terms(), offer, until - 1ms)
  round.winner()?.name
}

test "a topping offer wins at the margin, and not a cent below it" {
  expect winner_after(outright(92_664)) == "prior"
  expect winner_after(outright(92_663.99)) == "birch"
}

test "a topping offer is discounted like any other" {
  expect winner_after(outright(115_830, on_day: 365)) == "prior"
  expect winner_after(outright(115_829.99, on_day: 365)) == "birch"
}

test "there's one chance, and it ends on time" {
  var round = new_round()
  expect round.top(sample_terms(), outright(99_000), until) fails _
  expect round.top(
    sample_terms(),
    Offer { ..cautious_offer(), territories: ["Mars"] },
    until - 1h,
  ) fails _
  expect round.winner() is none

  if each(true, false) {
    round.decline(until - 1h)
  } else {
    round.top(sample_terms(), outright(1), until - 1h)
  }

  expect round.top(sample_terms(), outright(99_000), until - 1h) fails _
  expect round.decline(until - 1h) fails _
  expect round.winner()?.name == "birch"
}
