import ./amounts { Amount, Percent, Price }
import ./offer { Installment }
import ./royalty { Tier }
import ./samples { cautious_json, hopeful_json, read_offer, sample_terms }
import ./terms { Statement, Territory }

test "an appraisal shows the income in each scenario" {
  expect appraise(sample_terms(), read_offer(cautious_json)) == Appraisal {
    value: 74_120,  // 70% of 53,000, and 30% of 123,400
    unsold_value: 8000,
    scenarios: [
      Outcome {
        scenario: "quiet",
        royalties_earned: 15_000,
        first_royalty_on: none,
        income: 50_000,
        income_at_closing: 45_000,
        value: 53_000,
      },
      // The statements pay 40,000 and 60,000.
      Outcome {
        scenario: "hit",
        royalties_earned: 150_000,
        first_royalty_on: Date.of(2028, 3, 1),
        income: 150_000,
        income_at_closing: 115_400,
        value: 123_400,
      },
    ],
  }
}

test "the best value leads, and not the largest advance" {
  (cautious, hopeful) = (read_offer(cautious_json), read_offer(hopeful_json))
  expect value_of(sample_terms(), hopeful) == 84_240
  expect find_leader(sample_terms(), [cautious, hopeful, hopeful]) == 1
  expect find_leader(sample_terms(), []) is none
}

test "the largest amounts don't overflow" {
  terms = Terms {
    ..sample_terms(),
    list_price: 1_000_000,
    discount_percent: 0,
    scenarios: [Scenario { name: "all", copies: amounts.max_copies, chance_percent: 100 }],
  }

  offer = Offer { ..read_offer(hopeful_json), royalties: [Tier { above: 0, percent: 100 }] }
  expect appraise(terms, offer).value == 100_000_000_000_000
}

// ## A model, which sells one copy at a time and keeps the publisher's account in floats

fn model_worth(terms: Terms, date: Date) -> F64 {
  days = time.days_between(time.date(terms.closes_at), date)
  rate = F64(terms.discount_percent) / 100.0
  1.0 / (1.0 + rate).powi(days / 365) / (1.0 + rate * F64(days % 365) / 365.0)
}

// The scenario has to come to a whole number of copies on each statement.
fn model_value(terms: Terms, offer: Offer, copies: Int) -> F64 {
  var value = 0.0, market = 0, sold = 0, unearned = F64(offer.advance)
  for part in offer.installments { value += F64(part.amount) * model_worth(terms, part.date) }
  for territory in terms.territories {
    if offer.territories.has(territory.name) {
      market += copies * territory.sales_percent / 100
    } else {
      value += F64(territory.unsold_value)
    }
  }

  for statement in terms.statements {
    worth = model_worth(terms, statement.date)
    for _ in 0..market * statement.sales_percent / 100 {
      sold += 1
      tier = offer.royalties.last_where(tier => tier.above < sold) else panic("one starts at 0")
      royalty = F64(terms.list_price) * F64(tier.percent) / 100.0
      recouped = min(royalty, unearned)
      unearned -= recouped
      value += (royalty - recouped) * worth
    }
  }

  value
}

type Tenths = Int where 0 <= it <= 10
type Small = Int where 1 <= it <= 1500

data Deal {
  us_tenths: Tenths,
  early_tenths: Tenths,
  quiet_tenths: Tenths,
  hundreds: (u8, u8),
  days: (Small, Small, Small),
  installments: (Small, Small),
  tier_sizes: (Small, Small),
  rates: (Small, Small, Small),
  price_cents: Small,
  discount: Percent,
  takes_uk: Bool,
}

fn day(days_after_closing: Int) -> Date {
  time.date(sample_terms().closes_at).plus_days(days_after_closing) else panic("it's soon")
}

test "a value agrees with selling one copy at a time" (deal: Deal) {
  terms = Terms {
    ..sample_terms(),
    list_price: Money.units(deal.price_cents),
    discount_percent: deal.discount,
    territories: [
      Territory { name: "US", sales_percent: deal.us_tenths * 10, unsold_value: 900 },
      Territory { name: "UK", sales_percent: 100 - deal.us_tenths * 10, unsold_value: 70.05 },
    ],
    statements: [
      Statement { date: day(deal.days.0), sales_percent: deal.early_tenths * 10 },
      Statement {
        date: day(deal.days.0 + deal.days.1),
        sales_percent: 100 - deal.early_tenths * 10,
      },
    ],
    scenarios: [
      Scenario {
        name: "a",
        copies: Int(deal.hundreds.0) * 100,
        chance_percent: deal.quiet_tenths * 10,
      },
      Scenario {
        name: "b",
        copies: Int(deal.hundreds.1) * 100,
        chance_percent: 100 - deal.quiet_tenths * 10,
      },
    ],
  }

  (first, second) = (Money(deal.installments.0), Money(deal.installments.1))
  offer = Offer {
    advance: first + second,
    installments: [
      Installment { date: day(deal.days.2), amount: first },
      Installment { date: day(0), amount: second },
    ],
    territories: if deal.takes_uk { ["UK", "US"] } else { ["US"] },
    royalties: [
      Tier { above: 0, percent: Percent.units(deal.rates.0) },
      Tier { above: deal.tier_sizes.0, percent: Percent.units(deal.rates.0 + deal.rates.1) },
      Tier {
        above: deal.tier_sizes.0 + deal.tier_sizes.1,
        percent: Percent.units(deal.rates.0 + deal.rates.1 + deal.rates.2),
      },
    ],
  }

  var expected = 0.0
  for scenario in terms.scenarios {
    expected += model_value(terms, offer, scenario.copies) * F64(scenario.chance_percent) / 100.0
  }

  // The value is rounded down to a cent. Its discounts have nine places, which is worth up to a
  // fifth of a cent at these sizes.
  expect -0.0001 < expected - F64(value_of(terms, offer)) < 0.012
}
