import big { Nat }

test "interest compounds by the year, and is simple within one" {
  expect worth_after(25, 0) == full_worth
  expect worth_after(25, 73) == 952_380_952  // 1 / 1.05
  expect worth_after(25, 365) == 800_000_000
  expect worth_after(25, 730) == 640_000_000
  expect worth_after(25, 803) == 609_523_809  // 0.64 / 1.05
  expect worth_after(100, 36_525) == 0
}

test "at 0% the date makes no difference" (days: Days) { expect worth_after(0, days) == full_worth }

fn nat(number: Int) -> Nat { Nat.from_u64(u64(number)) }

test "a discount is never above the true one, and loses under a billionth for each year begun" (
  rate: Percent,
  days: Days,
) {
  // The true worth is `top / bottom` billionths.
  (years, rest) = (days / 365, days % 365)
  top = nat(full_worth).mul(nat(10_000).pow(years)).mul(nat(10_000 * 365))
  bottom = nat(10_000 + rate.units).pow(years).mul(nat(10_000 * 365 + rate.units * rest))

  worth = worth_after(rate, days)
  expect nat(worth).mul(bottom).compare(top) <= 0
  expect nat(worth + max(days.ceil_div(365), 1)).mul(bottom).compare(top) > 0
}
