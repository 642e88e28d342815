// Values that can be worked out by hand. exact_model.tests and copy_model.tests compare drawn ones
// with models.
import random
import ./amounts { Percent }
import ./drawn { draw_number }
import ./offer { TakenFormat }
import ./royalty { Tier }
import ./samples {
  by_format, cautious_offer, day, format, format_terms, formats_of, hopeful_offer, narrow_offer,
  plain_offer, plain_terms, sample_terms, usual_offer,
}

test "an appraisal shows the income in each scenario" {
  expect appraise(sample_terms(), cautious_offer()) == Appraisal {
    value: 74_120,  // 70% of 53,000, and 30% of 123,400
    unsold_value: 8000,
    scenarios: [
      Outcome {
        scenario: "quiet",
        royalties_earned: 15_000,
        first_royalty_on: none,
        income: 50_000,
        income_at_closing: 45_000,
        value: 53_000,
      },
      // The statements pay 40,000 and 60,000.
      Outcome {
        scenario: "hit",
        royalties_earned: 150_000,
        first_royalty_on: Date.of(2028, 3, 1),
        income: 150_000,
        income_at_closing: 115_400,
        value: 123_400,
      },
    ],
  }
}

test "the best value leads, and not the largest advance" {
  (cautious, hopeful) = (cautious_offer(), hopeful_offer())
  expect value_of(sample_terms(), hopeful) == 84_240
  expect find_leader(sample_terms(), [cautious, hopeful, hopeful]) == 1
  expect find_leader(sample_terms(), []) is none
}

test "the largest amounts don't overflow" {
  terms = Terms {
    ..sample_terms(),
    list_price: 1_000_000,
    discount_percent: 0,
    scenarios: [Scenario { name: "all", copies: amounts.max_copies, chance_percent: 100 }],
  }

  offer = Offer { ..hopeful_offer(), royalties: [Tier { above: 0, percent: 100 }] }
  expect appraise(terms, offer).value == 100_000_000_000_000

  only = format("only", 1_000_000, net_percent: 100, sales_percent: 100, unsold_value: 0)
  taken = TakenFormat { name: "only", basis: :net, royalties: [Tier { above: 0, percent: 100 }] }
  expect value_of(
    Terms { ..terms, list_price: none, formats: [only] },
    Offer { ..offer, royalties: none, formats: [taken] },
  ) == 100_000_000_000_000
}

test "a value is rounded down once, and not for each scenario, statement or copy" {
  // The publisher sells three quarters of each copy, so it earns 0.675 of a cent.
  var terms = Terms { ..sample_terms(), list_price: 0.09, discount_percent: 0 }
  offer = Offer { ..cautious_offer(), advance: 0, installments: [] }
  terms.scenarios[0].copies = 1

  // 70% of 0.675, and 30% of 1.35 or of 2.025, come to 0.8775 or to 1.08.
  (copies, value) = each((2, Money(8000)), (3, Money(8000.01)))
  terms.scenarios[1].copies = copies
  expect value_of(terms, offer) == value
}

test "an advance is worth just what a calculator says" {
  (offer, value) = each(
    (plain_offer([(105_000, 365)]), Money(100_000)),
    (plain_offer([(110_250, 730)]), Money(100_000)),
    (plain_offer([(101_000, 73)]), Money(100_000)),
    (plain_offer([(50_000, 365), (57_750, 730)]), Money(100_000)),
    (plain_offer([(10_000_000_000, 3650)]), Money(6_139_132_535.40)),
  )

  expect appraise(plain_terms(), offer).value == value
}

test "royalties are worth just what a calculator says" {
  appraisal = appraise(plain_terms(), plain_offer([], percent: 10.5))
  expect appraisal.scenarios[0]
    is Outcome { income: 2100, income_at_closing: 2000, value: 2000, .. }
  expect appraisal.value == 2000
}

test "in an older auction, a discount's ninth place can still cost a cent" {
  // 10,500 in a year would be worth just 10,000 at 5%, but it's multiplied by 0.952380952.
  terms = Terms {
    ..sample_terms(),
    list_price: 0.01,
    discount_percent: 5,
    discounting: :nine_places,
  }

  expect value_of(terms, hopeful_offer(advance: 10_500, on_day: 365)) == 9999.99
}

// A value that's a whole number of cents is where the smallest error shows, and drawn offers seldom
// have one.
test "putting off a payment, with its interest, leaves its value just as it was" (
  rate: Percent,
  seed: u64,
) {
  var rng = random.new(seed)
  (years, days) = (rng.below(2), rng.below(365))
  (base, grown) = (Int(10_000).pow(years), (10_000 + rate.units).pow(years))
  lots = draw_number(edit rng, 1, 60_000 / base)
  now = Money.units(lots * base * 3_650_000)
  later = Money.units(lots * grown * (3_650_000 + rate.units * days))

  terms = Terms { ..plain_terms(), discount_percent: rate }
  expect value_of(terms, plain_offer([(later, years * 365 + days)])) == now
}

// ## Formats

test "each format earns on its own scale and basis" {
  appraisal = appraise(format_terms(), usual_offer())
  expect appraisal is Appraisal { value: 114_500, unsold_value: 0, .. }
  expect by_format(appraisal.scenarios[0]) == [11_200, 4050, 4200, 2500]
  expect by_format(appraisal.scenarios[1]) == [157_500, 40_500, 42_000, 25_000]
  expect appraisal.scenarios[0]
    is Outcome { royalties_earned: 21_950, income: 50_000, first_royalty_on: none, .. }
  expect appraisal.scenarios[1].income == 265_000
    and appraisal.scenarios[1].first_royalty_on == day(365)

  var formats = formats_of(usual_offer())
  expect appraise(format_terms(), Offer { ..usual_offer(), formats: formats.reversed() })
    == appraisal
  formats[2].basis = :list
  expect value_of(format_terms(), Offer { ..usual_offer(), formats }) == 119_900
  expect value_of(Terms { ..format_terms(), discount_percent: 5 }, usual_offer()) == 109_929.25
}

test "formats pay off the advance together, though none would alone" {
  appraisal = appraise(format_terms(), usual_offer(advance: 200_000))
  expect appraisal.scenarios[1].income == 265_000
    and appraisal.scenarios[1].first_royalty_on == day(730)
  expect appraisal.value == 219_500
}

test "a format that's left out is valued as unsold, in the offer's territories alone" {
  appraisal = appraise(format_terms(), narrow_offer())
  expect appraisal is Appraisal { value: 98_212.50, unsold_value: 17_000, .. }
  expect appraisal.scenarios.map(outcome => outcome.value) == [57_000, 194_375]
  expect by_format(appraisal.scenarios[1]) == [115_500, 30_375, 31_500]
}

test "each figure is rounded down by itself, so the parts may come to less than the total" {
  terms = Terms {
    ..format_terms(),
    formats: [
      format("hardcover", 27.99, net_percent: 50, sales_percent: 40, unsold_value: 10_000),
      format("paperback", 18, net_percent: 50, sales_percent: 30, unsold_value: 5000),
      format("ebook", 12.99, net_percent: 52.5, sales_percent: 20, unsold_value: 4000),
      format("audio", 25, net_percent: 40, sales_percent: 10, unsold_value: 100.01),
    ],
    scenarios: [Scenario { name: "one", copies: 1, chance_percent: 100 }],
  }

  appraisal = appraise(terms, narrow_offer(advance: 0))
  expect appraisal is Appraisal { value: 8076.40, unsold_value: 8075, .. }
  expect by_format(appraisal.scenarios[0]) == [0.83, 0.30, 0.25]
  expect appraisal.scenarios[0]
    is Outcome { royalties_earned: 1.39, income: 1.39, income_at_closing: 1.39, value: 8076.40, .. }
}

test "one format with all of the sales is worth what one list price is" {
  hardcover = formats_of(usual_offer())[0]
  one_price = Terms { ..format_terms(), list_price: 28, formats: none }
  one_scale = Offer { ..usual_offer(), royalties: hardcover.royalties, formats: none }
  expect value_of(one_price, one_scale) == 157_850

  only = format("hardcover", 28, net_percent: 50, sales_percent: 100, unsold_value: 10_000)
  expect value_of(
    Terms { ..format_terms(), formats: [only] },
    Offer { ..usual_offer(), formats: [hardcover] },
  ) == 157_850
}
