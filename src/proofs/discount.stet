// Why an exact discount needs no rounding.
part of discount

proof fn grows_by_years(rate: Int, days: Int) {
  require rate >= 0, days >= 0

  spec years = max(days - 1, 0) / 365
  claim grown(rate, days)
    == big.power(10_000 + rate, years) * (3_650_000 + rate * (days - years * 365))

  if days > 365 { grows_by_years(rate, days - 365) }
}

// `simple_growths`, with one day's left out.
spec fn other_growths(rate: Int, count: Int, day: Int) -> Int {
  require rate >= 0, 0 <= day < count
  claim result > 0
  claim result * (3_650_000 + rate * day) == simple_growths(rate, count)

  if day == count - 1 { return simple_growths(rate, day) }
  other_growths(rate, count - 1, day) * (3_650_000 + rate * (count - 1))
}

proof fn multiple_of_growth_loses_nothing(multiple: Int, rate: Int, days: Int) {
  require multiple >= 0, rate >= 0, days >= 0
  claim discounted(multiple * grown(rate, days), rate, days) == multiple * grown(0, days)
  decreases days

  if days > 365 {
    spec rest = grown(rate, days - 365)
    divides_back(multiple * 10_000 * rest, 10_000 + rate)
    multiple_of_growth_loses_nothing(multiple * 10_000, rate, days - 365)
  } else {
    divides_back(multiple * 3_650_000, 3_650_000 + rate * days)
  }
}

proof fn divides_back(quotient: Int, divisor: Int) {
  require quotient >= 0, divisor > 0
  claim quotient * divisor / divisor == quotient
}

proof fn growth_divides_full_worth(rate: Int, days: Int) {
  require rate >= 0, 0 <= days <= 36_525

  spec full = full_worth(:exact, rate)
  claim full / grown(rate, days) * grown(rate, days) == full

  spec years = max(days - 1, 0) / 365
  spec day = days - years * 365
  spec multiple = big.power(10_000 + rate, 100 - years) * other_growths(rate, 366, day)
  grows_by_years(rate, days)
  big.exponents_add(10_000 + rate, years, 100 - years)
  prove full == multiple * grown(rate, days)
}
