import big { Nat }
import random
import ./amounts { Amount, Percent, Price }
import ./discount
import ./drawn { draw_number, draw_offer, draw_terms }
import ./offer { Installment, TakenFormat }
import ./royalty { Scale, Tier }
import ./samples {
  cautious_offer, day, format, format_terms, formats_of, hopeful_offer, narrow_offer, plain_offer,
  plain_terms, sample_terms, usual_offer,
}
import ./terms { Statement, Territory }

test "an appraisal shows the income in each scenario" {
  expect appraise(sample_terms(), cautious_offer()) == Appraisal {
    value: 74_120,  // 70% of 53,000, and 30% of 123,400
    unsold_value: 8000,
    scenarios: [
      Outcome {
        scenario: "quiet",
        royalties_earned: 15_000,
        first_royalty_on: none,
        income: 50_000,
        income_at_closing: 45_000,
        value: 53_000,
      },
      // The statements pay 40,000 and 60,000.
      Outcome {
        scenario: "hit",
        royalties_earned: 150_000,
        first_royalty_on: Date.of(2028, 3, 1),
        income: 150_000,
        income_at_closing: 115_400,
        value: 123_400,
      },
    ],
  }
}

test "the best value leads, and not the largest advance" {
  (cautious, hopeful) = (cautious_offer(), hopeful_offer())
  expect value_of(sample_terms(), hopeful) == 84_240
  expect find_leader(sample_terms(), [cautious, hopeful, hopeful]) == 1
  expect find_leader(sample_terms(), []) is none
}

test "the largest amounts don't overflow" {
  terms = Terms {
    ..sample_terms(),
    list_price: 1_000_000,
    discount_percent: 0,
    scenarios: [Scenario { name: "all", copies: amounts.max_copies, chance_percent: 100 }],
  }

  offer = Offer { ..hopeful_offer(), royalties: [Tier { above: 0, percent: 100 }] }
  expect appraise(terms, offer).value == 100_000_000_000_000

  only = format("only", 1_000_000, net_percent: 100, sales_percent: 100, unsold_value: 0)
  taken = TakenFormat { name: "only", basis: :net, royalties: [Tier { above: 0, percent: 100 }] }
  expect value_of(
    Terms { ..terms, list_price: none, formats: [only] },
    Offer { ..offer, royalties: none, formats: [taken] },
  ) == 100_000_000_000_000
}

test "a value is rounded down once, and not for each scenario, statement or copy" {
  // The publisher sells three quarters of each copy, so it earns 0.675 of a cent.
  var terms = Terms { ..sample_terms(), list_price: 0.09, discount_percent: 0 }
  offer = Offer { ..cautious_offer(), advance: 0, installments: [] }
  terms.scenarios[0].copies = 1

  // 70% of 0.675, and 30% of 1.35 or of 2.025, come to 0.8775 or to 1.08.
  (copies, value) = each((2, Money(8000)), (3, Money(8000.01)))
  terms.scenarios[1].copies = copies
  expect value_of(terms, offer) == value
}

test "an advance is worth just what a calculator says" {
  (offer, value) = each(
    (plain_offer([(105_000, 365)]), Money(100_000)),
    (plain_offer([(110_250, 730)]), Money(100_000)),
    (plain_offer([(101_000, 73)]), Money(100_000)),
    (plain_offer([(50_000, 365), (57_750, 730)]), Money(100_000)),
    (plain_offer([(10_000_000_000, 3650)]), Money(6_139_132_535.40)),
  )

  expect appraise(plain_terms(), offer).value == value
}

test "royalties are worth just what a calculator says" {
  appraisal = appraise(plain_terms(), plain_offer([], percent: 10.5))
  expect appraisal.scenarios[0]
    is Outcome { income: 2100, income_at_closing: 2000, value: 2000, .. }
  expect appraisal.value == 2000
}

test "in an older auction, a discount's ninth place can still cost a cent" {
  // 10,500 in a year would be worth just 10,000 at 5%, but it's multiplied by 0.952380952.
  terms = Terms {
    ..sample_terms(),
    list_price: 0.01,
    discount_percent: 5,
    discounting: :nine_places,
  }

  expect value_of(terms, hopeful_offer(advance: 10_500, on_day: 365)) == 9999.99
}

// A value that's a whole number of cents is where the smallest error shows, and drawn offers seldom
// have one.
test "putting off a payment, with its interest, leaves its value just as it was" (
  rate: Percent,
  seed: u64,
) {
  var rng = random.new(seed)
  (years, days) = (rng.below(2), rng.below(365))
  (base, grown) = (Int(10_000).pow(years), (10_000 + rate.units).pow(years))
  lots = draw_number(edit rng, 1, 60_000 / base)
  now = Money.units(lots * base * 3_650_000)
  later = Money.units(lots * grown * (3_650_000 + rate.units * days))

  terms = Terms { ..plain_terms(), discount_percent: rate }
  expect value_of(terms, plain_offer([(later, years * 365 + days)])) == now
}

// ## Formats

fn by_format(outcome: Outcome) -> List<Money> {
  some(some(formats)) = outcome.formats else panic("the auction has formats")
  formats.map(each => each.royalties_earned)
}

test "each format earns on its own scale and basis" {
  appraisal = appraise(format_terms(), usual_offer())
  expect appraisal is Appraisal { value: 114_500, unsold_value: 0, .. }
  expect by_format(appraisal.scenarios[0]) == [11_200, 4050, 4200, 2500]
  expect by_format(appraisal.scenarios[1]) == [157_500, 40_500, 42_000, 25_000]
  expect appraisal.scenarios[0]
    is Outcome { royalties_earned: 21_950, income: 50_000, first_royalty_on: none, .. }
  expect appraisal.scenarios[1].income == 265_000
    and appraisal.scenarios[1].first_royalty_on == day(365)

  var formats = formats_of(usual_offer())
  expect appraise(format_terms(), Offer { ..usual_offer(), formats: formats.reversed() })
    == appraisal
  formats[2].basis = :list
  expect value_of(format_terms(), Offer { ..usual_offer(), formats }) == 119_900
  expect value_of(Terms { ..format_terms(), discount_percent: 5 }, usual_offer()) == 109_929.25
}

test "formats pay off the advance together, though none would alone" {
  appraisal = appraise(format_terms(), usual_offer(advance: 200_000))
  expect appraisal.scenarios[1].income == 265_000
    and appraisal.scenarios[1].first_royalty_on == day(730)
  expect appraisal.value == 219_500
}

test "a format that's left out is valued as unsold, in the offer's territories alone" {
  appraisal = appraise(format_terms(), narrow_offer())
  expect appraisal is Appraisal { value: 98_212.50, unsold_value: 17_000, .. }
  expect appraisal.scenarios.map(outcome => outcome.value) == [57_000, 194_375]
  expect by_format(appraisal.scenarios[1]) == [115_500, 30_375, 31_500]
}

test "each figure is rounded down by itself, so the parts may come to less than the total" {
  terms = Terms {
    ..format_terms(),
    formats: [
      format("hardcover", 27.99, net_percent: 50, sales_percent: 40, unsold_value: 10_000),
      format("paperback", 18, net_percent: 50, sales_percent: 30, unsold_value: 5000),
      format("ebook", 12.99, net_percent: 52.5, sales_percent: 20, unsold_value: 4000),
      format("audio", 25, net_percent: 40, sales_percent: 10, unsold_value: 100.01),
    ],
    scenarios: [Scenario { name: "one", copies: 1, chance_percent: 100 }],
  }

  appraisal = appraise(terms, narrow_offer(advance: 0))
  expect appraisal is Appraisal { value: 8076.40, unsold_value: 8075, .. }
  expect by_format(appraisal.scenarios[0]) == [0.83, 0.30, 0.25]
  expect appraisal.scenarios[0]
    is Outcome { royalties_earned: 1.39, income: 1.39, income_at_closing: 1.39, value: 8076.40, .. }
}

test "one format with all of the sales is worth what one list price is" {
  hardcover = formats_of(usual_offer())[0]
  one_price = Terms { ..format_terms(), list_price: 28, formats: none }
  one_scale = Offer { ..usual_offer(), royalties: hardcover.royalties, formats: none }
  expect value_of(one_price, one_scale) == 157_850

  only = format("hardcover", 28, net_percent: 50, sales_percent: 100, unsold_value: 10_000)
  expect value_of(
    Terms { ..format_terms(), formats: [only] },
    Offer { ..usual_offer(), formats: [hardcover] },
  ) == 157_850
}

// ## An exact model, which keeps the publisher's account in parts of a cent, and never rounds

fn nat(number: Int) -> Nat { Nat.from_u64(u64(number)) }
fn times(amount: Nat, factor: Int) -> Nat { amount.mul(nat(factor)) }

// Panics if anything would be rounded.
fn divided(amount: Nat, divisor: Nat) -> Nat {
  if amount.div_rem(divisor) is some(exact) and exact.remainder.is_zero() { return exact.quotient }
  panic("the model has too few parts")
}

fn share(amount: Nat, numerator: Int, denominator: Int) -> Nat {
  divided(times(amount, numerator), nat(denominator))
}

fn excess(amount: Nat, over: Nat) -> Nat { amount.checked_sub(over) else Nat.zero() }

fn days_until(terms: Terms, date: Date) -> Int {
  time.days_between(time.date(terms.closes_at), date)
}

// Enough parts to the cent for every share and every discount of this offer.
fn one_cent(terms: Terms, offer: Offer) -> Nat {
  rate = terms.discount_percent.units
  var parts = nat(10).pow(30).mul(nat(10_000 + rate).pow(100))
  for date in terms.statements.map(each => each.date) + offer.installments.map(each => each.date) {
    parts = times(parts, 3_650_000 + rate * (days_until(terms, date) % 365))
  }

  parts
}

fn at_closing(terms: Terms, amount: Nat, date: Date) -> Nat {
  (days, rate) = (days_until(terms, date), terms.discount_percent.units)
  if terms.discounting is :nine_places {
    // discount.tests checks these discounts themselves.
    billionths = discount.Discounts(:nine_places, terms.discount_percent).worth_after(days).to_int()
    return share(amount, billionths else panic("it's at most a billion"), 1_000_000_000)
  }

  compounded = divided(amount.mul(nat(10_000).pow(days / 365)), nat(10_000 + rate).pow(days / 365))
  share(compounded, 3_650_000, 3_650_000 + rate * (days % 365))
}

// One format's part of the account. Without formats, there's one for all of the copies.
data Ledger {
  sales_percent: Int,
  price_cents: Int,
  basis_percent: Percent,
  tiers: Scale,
  sold: Nat = Nat.zero(),
  earned: Nat = Nat.zero(),
}

// Returns what these further copies earn. A copy has `one` parts, as a cent does.
fn Ledger.sell(edit self, copies: Nat, one: Nat) -> Nat {
  var unpriced = copies, royalty = Nat.zero()
  for at, tier in @tiers {
    room = @tiers.get(at + 1).map(next => excess(times(one, next.above), @sold))
    left = if room is some(limit) { excess(unpriced, limit) } else { Nat.zero() }
    in_tier = excess(unpriced, left)
    royalty = royalty.add(
      share(share(in_tier, @price_cents * tier.percent.units, 10_000), @basis_percent.units, 10_000)
    )
    @sold = @sold.add(in_tier)
    unpriced = left
  }

  @earned = @earned.add(royalty)
  royalty
}

fn deal_for(offer: Offer, name: Str) -> TakenFormat? {
  formats_of(offer).last_where(taken => taken.name == name)
}

fn open_ledgers(terms: Terms, offer: Offer) -> List<Ledger> {
  if terms.list_price is some(price) and offer.royalties is some(tiers) {
    return [Ledger { sales_percent: 100, price_cents: price.units, basis_percent: 100, tiers }]
  }

  formats = terms.formats else panic("the offer fits the terms")
  formats.filter_map(format => deal_for(offer, format.name).map(deal => Ledger {
    sales_percent: format.sales_percent,
    price_cents: format.list_price.units,
    basis_percent: if deal.basis is :net { format.net_percent } else { 100 },
    tiers: deal.royalties,
  }))
}

data Account { income: Nat, unsold: Nat, ledgers: List<Ledger> }

fn exact_account(terms: Terms, offer: Offer, copies: Int, one: Nat) -> Account {
  var income = Nat.zero(), unsold = Nat.zero(), market = Nat.zero()
  var unearned = times(one, offer.advance.units), ledgers = open_ledgers(terms, offer)
  for installment in offer.installments {
    income = income.add(at_closing(terms, times(one, installment.amount.units), installment.date))
  }

  for territory in terms.territories {
    if not offer.territories.has(territory.name) {
      unsold = unsold.add(times(one, territory.unsold_value.units))
      continue
    }

    market = market.add(share(times(one, copies), territory.sales_percent, 100))
    formats = terms.formats else continue
    for format in formats.filter(format => deal_for(offer, format.name) is none) {
      unsold =
        unsold.add(share(times(one, format.unsold_value.units), territory.sales_percent, 100))
    }
  }

  for statement in terms.statements {
    var royalty = Nat.zero()
    sales = share(market, statement.sales_percent, 100)
    for edit ledger in ledgers {
      royalty = royalty.add(ledger.sell(share(sales, ledger.sales_percent, 100), one))
    }

    income = income.add(at_closing(terms, excess(royalty, unearned), statement.date))
    unearned = excess(unearned, royalty)
  }

  Account { income, unsold, ledgers }
}

fn cents_down(amount: Nat, one: Nat) -> Money {
  Money.units(Int(amount.div_rem(one)?.quotient.to_u64() else panic("the limits keep it small")))
}

test "a value is the exact one, rounded down to a cent, at every size" (seed: u64) {
  var rng = random.new(seed)
  terms = draw_terms(edit rng, has_formats: each(false, true))
  offer = draw_offer(edit rng, terms)
  (appraisal, one) = (appraise(terms, offer), one_cent(terms, offer))

  var average = Nat.zero()
  for at, scenario in terms.scenarios {
    (outcome, account) =
      (appraisal.scenarios[at], exact_account(terms, offer, scenario.copies, one))
    exact = account.income.add(account.unsold)
    expect outcome.value == cents_down(exact, one)
    expect outcome.income_at_closing == cents_down(account.income, one)
    expect appraisal.unsold_value == cents_down(account.unsold, one)
    if terms.formats is not none {
      expect by_format(outcome) == account.ledgers.map(ledger => cents_down(ledger.earned, one))
    }

    average = average.add(share(exact, scenario.chance_percent, 100))
  }

  expect value_of(terms, offer) == cents_down(average, one)
}

// ## A model, which sells one copy at a time and keeps the publisher's account in floats

fn model_worth(terms: Terms, date: Date) -> F64 {
  days = days_until(terms, date)
  rate = F64(terms.discount_percent) / 100.0
  1.0 / (1.0 + rate).powi(days / 365) / (1.0 + rate * F64(days % 365) / 365.0)
}

// The scenario has to come to a whole number of copies of each format on each statement.
fn model_value(terms: Terms, offer: Offer, copies: Int) -> F64 {
  ledgers = open_ledgers(terms, offer)
  var value = 0.0, market_percent = 0, sold = ledgers.map(_ => 0), unearned = F64(offer.advance)
  for installment in offer.installments {
    value += F64(installment.amount) * model_worth(terms, installment.date)
  }

  for territory in terms.territories {
    if offer.territories.has(territory.name) {
      market_percent += territory.sales_percent
    } else {
      value += F64(territory.unsold_value)
    }
  }

  if terms.formats is some(formats) {
    for format in formats.filter(format => deal_for(offer, format.name) is none) {
      value += F64(format.unsold_value) * F64(market_percent) / 100.0
    }
  }

  for statement in terms.statements {
    worth = model_worth(terms, statement.date)
    for at, ledger in ledgers {
      price = F64(ledger.price_cents) / 100.0 * F64(ledger.basis_percent) / 100.0
      for _ in 0
          ..copies * market_percent * statement.sales_percent * ledger.sales_percent / 1_000_000 {
        sold[at] += 1
        tier = ledger.tiers.last_where(tier => tier.above < sold[at]) else panic("one starts at 0")
        royalty = price * F64(tier.percent) / 100.0
        recouped = min(royalty, unearned)
        unearned -= recouped
        value += (royalty - recouped) * worth
      }
    }
  }

  value
}

type Tenths = Int where 0 <= it <= 10
type Small = Int where 1 <= it <= 1500

data Deal {
  us_tenths: Tenths,
  early_tenths: Tenths,
  quiet_tenths: Tenths,
  hundreds: (u8, u8),
  days: (Small, Small, Small),
  installments: (Small, Small),
  tier_sizes: (Small, Small),
  rates: (Small, Small, Small),
  price_cents: Small,
  discount: Percent,
  takes_uk: Bool,
  takes_ebook: Bool,
  ebook_net: Percent,
}

test "a value agrees with selling one copy at a time" (deal: Deal) {
  var terms = Terms {
    ..sample_terms(),
    list_price: Money.units(deal.price_cents),
    discount_percent: deal.discount,
    territories: [
      Territory { name: "US", sales_percent: deal.us_tenths * 10, unsold_value: 900 },
      Territory { name: "UK", sales_percent: 100 - deal.us_tenths * 10, unsold_value: 70.05 },
    ],
    statements: [
      Statement { date: day(deal.days.0), sales_percent: deal.early_tenths * 10 },
      Statement {
        date: day(deal.days.0 + deal.days.1),
        sales_percent: 100 - deal.early_tenths * 10,
      },
    ],
    scenarios: [
      Scenario {
        name: "a",
        copies: Int(deal.hundreds.0) * 100,
        chance_percent: deal.quiet_tenths * 10,
      },
      Scenario {
        name: "b",
        copies: Int(deal.hundreds.1) * 100,
        chance_percent: 100 - deal.quiet_tenths * 10,
      },
    ],
  }

  (first, second) = (Money(deal.installments.0), Money(deal.installments.1))
  var offer = Offer {
    advance: first + second,
    installments: [
      Installment { date: day(deal.days.2), amount: first },
      Installment { date: day(0), amount: second },
    ],
    territories: if deal.takes_uk { ["UK", "US"] } else { ["US"] },
    royalties: [
      Tier { above: 0, percent: Percent.units(deal.rates.0) },
      Tier { above: deal.tier_sizes.0, percent: Percent.units(deal.rates.0 + deal.rates.1) },
      Tier {
        above: deal.tier_sizes.0 + deal.tier_sizes.1,
        percent: Percent.units(deal.rates.0 + deal.rates.1 + deal.rates.2),
      },
    ],
  }

  expect_near_model(terms, offer)

  // Two formats each sell that many copies, and climb that scale separately.
  price = Money.units(deal.price_cents)
  terms = Terms {
    ..terms,
    list_price: none,
    formats: [
      format("print", price, net_percent: 50, sales_percent: 50, unsold_value: 40),
      format("ebook", 9.99, net_percent: deal.ebook_net, sales_percent: 50, unsold_value: 33.33),
    ],
    scenarios: terms.scenarios.map(each => Scenario { ..each, copies: each.copies * 2 }),
  }

  royalties = offer.royalties else panic("it has one scale")
  formats = [
    TakenFormat { name: "print", basis: :list, royalties },
    TakenFormat { name: "ebook", basis: :net, royalties },
  ]
  offer = Offer {
    ..offer,
    royalties: none,
    formats: formats.first_items(if deal.takes_ebook { 2 } else { 1 }),
  }

  expect_near_model(terms, offer)
}

fn expect_near_model(terms: Terms, offer: Offer) {
  var expected = 0.0
  for scenario in terms.scenarios {
    expected += model_value(terms, offer, scenario.copies) * F64(scenario.chance_percent) / 100.0
  }

  // The value is rounded down to a cent. Floats may be a little off, and the exact model above
  // allows no error.
  expect -0.0001 < expected - F64(value_of(terms, offer)) < 0.0101
}
