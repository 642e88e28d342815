const hardback: Scale = [
  Tier { above: 0, percent: 10 },
  Tier { above: 5000, percent: 12.5 },
  Tier { above: 10_000, percent: 15 },
]

// The rate that one copy earns, counting copies from 1.
fn rate_of(number: Int) -> Int {
  before = rates_earned(hardback, (number - 1) * millionths_per_copy)
  (rates_earned(hardback, number * millionths_per_copy) - before) / millionths_per_copy
}

test "a tier starts with the copy after its threshold" {
  expect rate_of(1) == 1000 and rate_of(5000) == 1000
  expect rate_of(5001) == 1250 and rate_of(10_000) == 1250
  expect rate_of(10_001) == 1500 and rate_of(amounts.max_copies) == 1500
}

test "a higher rate doesn't reach back to earlier copies" {
  expect rates_earned(hardback, 12_000 * millionths_per_copy)
    == (5000 * 1000 + 5000 * 1250 + 2000 * 1500) * millionths_per_copy
}

test "a scale with a gap, an overlap or a falling rate is refused" {
  scale = each(
    `[]`,
    `[{"above":1,"percent":10}]`,
    `[{"above":0,"percent":10},{"above":0,"percent":12}]`,
    `[{"above":0,"percent":10},{"above":9,"percent":11},{"above":5,"percent":12}]`,
    `[{"above":0,"percent":10},{"above":5,"percent":9}]`,
    `[{"above":0,"percent":100.01}]`,
    `[{"above":0,"percent":10.125}]`,
  )

  expect json.try_decode<Scale>(scale) is none
  expect json.try_decode<Scale>(json.encode(hardback)) == hardback
}
