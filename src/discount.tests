test "interest compounds by the year, and is simple within one" {
  expect worth_after(25, 0) == full_worth
  expect worth_after(25, 73) == 952_380_952  // 1 / 1.05
  expect worth_after(25, 365) == 800_000_000
  expect worth_after(25, 730) == 640_000_000
  expect worth_after(25, 803) == 609_523_809  // 0.64 / 1.05
  expect worth_after(100, 36_525) == 0
}

test "at 0% the date makes no difference" (days: Days) { expect worth_after(0, days) == full_worth }
