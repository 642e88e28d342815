import big { Nat }

const billion = 1_000_000_000

test "an exact discount is the true fraction" {
  (rate, days, top, bottom) = each(
    (Percent(5), 0, 1, 1),
    (Percent(5), 73, 100, 101),
    (Percent(5), 365, 20, 21),
    (Percent(5), 366, 20 * 7300, 21 * 7301),
    (Percent(25), 803, 64, 105),
    (Percent(100), 365 * 40, 1, 1 << 40),
    (Percent(0), 36_525, 1, 1),
  )

  discounts = Discounts(:exact, rate)
  expect discounts.worth_after(days).mul_int(bottom) == discounts.full_worth.mul_int(top)
}

// ## Nine-place discounts, which older auctions keep

test "interest compounds by the year, and is simple within one" {
  expect billionths_after(25, 0) == billion
  expect billionths_after(25, 73) == 952_380_952  // 1 / 1.05
  expect billionths_after(25, 365) == 800_000_000
  expect billionths_after(25, 730) == 640_000_000
  expect billionths_after(25, 803) == 609_523_809  // 0.64 / 1.05
  expect billionths_after(100, 36_525) == 0
}

test "at 0% the date makes no difference" (discounting: Discounting, days: Days) {
  discounts = Discounts(discounting, 0)
  expect discounts.worth_after(days) == discounts.full_worth
}

fn nat(number: Int) -> Nat { Nat.from_u64(u64(number)) }

test "a discount is never above the true one, and loses under a billionth for each year begun" (
  rate: Percent,
  days: Days,
) {
  // The true worth is `top / bottom` billionths.
  (years, rest) = (days / 365, days % 365)
  top = nat(billion).mul(nat(10_000).pow(years)).mul(nat(10_000 * 365))
  bottom = nat(10_000 + rate.units).pow(years).mul(nat(10_000 * 365 + rate.units * rest))

  worth = billionths_after(rate, days)
  expect nat(worth).mul(bottom).compare(top) <= 0
  expect nat(worth + max(days.ceil_div(365), 1)).mul(bottom).compare(top) > 0
}
