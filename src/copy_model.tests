// A model of the valuation that sells one copy at a time, and keeps the publisher's account in
// floats.
import time { Date }
import ./amounts { Money, Percent }
import ./model_inputs { days_until, editions, formats_left_out }
import ./offer { Installment, Offer, TakenFormat }
import ./royalty { Scale, Tier }
import ./samples { day, format, sample_terms }
import ./terms { Scenario, Statement, Terms, Territory }
import ./valuation { value_of }

fn model_worth(terms: Terms, date: Date) -> F64 {
  days = days_until(terms, date)
  rate = F64(terms.discount_percent) / 100.0
  1.0 / (1.0 + rate).powi(days / 365) / (1.0 + rate * F64(days % 365) / 365.0)
}

// The scenario has to come to a whole number of copies of each format on each statement.
fn model_value(terms: Terms, offer: Offer, copies: Int) -> F64 {
  taken = editions(terms, offer)
  var value = 0.0, market_percent = 0, sold = taken.map(_ => 0), unearned = F64(offer.advance)
  for installment in offer.installments {
    value += F64(installment.amount) * model_worth(terms, installment.date)
  }

  for territory in terms.territories {
    if offer.territories.has(territory.name) {
      market_percent += territory.sales_percent
    } else {
      value += F64(territory.unsold_value)
    }
  }

  for format in formats_left_out(terms, offer) {
    value += F64(format.unsold_value) * F64(market_percent) / 100.0
  }

  for statement in terms.statements {
    worth = model_worth(terms, statement.date)
    for at, edition in taken {
      price = F64(edition.price_cents) / 100.0 * F64(edition.basis_percent) / 100.0
      shares = market_percent * statement.sales_percent * edition.sales_percent
      for _ in 0..copies * shares / 1_000_000 {
        sold[at] += 1
        tier = edition.tiers.last_where(tier => tier.above < sold[at]) else panic("one starts at 0")
        royalty = price * F64(tier.percent) / 100.0
        recouped = min(royalty, unearned)
        unearned -= recouped
        value += (royalty - recouped) * worth
      }
    }
  }

  value
}

fn expect_near_model(terms: Terms, offer: Offer) {
  var expected = 0.0
  for scenario in terms.scenarios {
    expected += model_value(terms, offer, scenario.copies) * F64(scenario.chance_percent) / 100.0
  }

  // The value is rounded down to a cent. Floats may be a little off, and the exact model allows
  // no error.
  expect -0.0001 < expected - F64(value_of(terms, offer)) < 0.0101
}

type Tenths = Int where 0 <= it <= 10
type Small = Int where 1 <= it <= 1500

// A drawn auction and offer, small enough to sell a copy at a time.
data Sketch {
  us_tenths: Tenths,
  early_tenths: Tenths,
  quiet_tenths: Tenths,
  hundreds: (u8, u8),
  days: (Small, Small, Small),
  installments: (Small, Small),
  tier_sizes: (Small, Small),
  rates: (Small, Small, Small),
  price_cents: Small,
  discount: Percent,
  takes_uk: Bool,
}

fn Sketch.terms(self) -> Terms {
  Terms {
    ..sample_terms(),
    list_price: Money.units(@price_cents),
    discount_percent: @discount,
    territories: [
      Territory { name: "US", sales_percent: @us_tenths * 10, unsold_value: 900 },
      Territory { name: "UK", sales_percent: 100 - @us_tenths * 10, unsold_value: 70.05 },
    ],
    statements: [
      Statement { date: day(@days.0), sales_percent: @early_tenths * 10 },
      Statement { date: day(@days.0 + @days.1), sales_percent: 100 - @early_tenths * 10 },
    ],
    scenarios: [
      Scenario { name: "a", copies: Int(@hundreds.0) * 100, chance_percent: @quiet_tenths * 10 },
      Scenario {
        name: "b",
        copies: Int(@hundreds.1) * 100,
        chance_percent: 100 - @quiet_tenths * 10,
      },
    ],
  }
}

fn Sketch.offer(self) -> Offer {
  (first, second) = (Money(@installments.0), Money(@installments.1))
  Offer {
    advance: first + second,
    installments: [
      Installment { date: day(@days.2), amount: first },
      Installment { date: day(0), amount: second },
    ],
    territories: if @takes_uk { ["UK", "US"] } else { ["US"] },
    royalties: @scale(),
  }
}

fn Sketch.scale(self) -> Scale {
  [
    Tier { above: 0, percent: Percent.units(@rates.0) },
    Tier { above: @tier_sizes.0, percent: Percent.units(@rates.0 + @rates.1) },
    Tier {
      above: @tier_sizes.0 + @tier_sizes.1,
      percent: Percent.units(@rates.0 + @rates.1 + @rates.2),
    },
  ]
}

test "a value agrees with selling one copy at a time" (sketch: Sketch) {
  expect_near_model(sketch.terms(), sketch.offer())
}

// Two formats each sell the sketch's copies, and climb its scale separately.
test "with formats, a value agrees with selling one copy at a time" (
  sketch: Sketch,
  takes_ebook: Bool,
  ebook_net: Percent,
) {
  (one_price, price) = (sketch.terms(), Money.units(sketch.price_cents))
  terms = Terms {
    ..one_price,
    list_price: none,
    formats: [
      format("print", price, net_percent: 50, sales_percent: 50, unsold_value: 40),
      format("ebook", 9.99, net_percent: ebook_net, sales_percent: 50, unsold_value: 33.33),
    ],
    scenarios: one_price.scenarios.map(each => Scenario { ..each, copies: each.copies * 2 }),
  }

  both = [
    TakenFormat { name: "print", basis: :list, royalties: sketch.scale() },
    TakenFormat { name: "ebook", basis: :net, royalties: sketch.scale() },
  ]
  formats = both.first_items(if takes_ebook { 2 } else { 1 })
  expect_near_model(terms, Offer { ..sketch.offer(), royalties: none, formats })
}
