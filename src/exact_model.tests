// A model of the valuation that keeps the publisher's account in fractions of a cent, and never
// rounds.
import big { Nat }
import random
import time { Date }
import ./amounts { Money }
import ./discount
import ./drawn { draw_offer, draw_terms }
import ./model_inputs { Edition, days_until, editions, formats_left_out }
import ./offer { Offer }
import ./samples { by_format }
import ./terms { Terms }
import ./valuation { appraise, value_of }

fn nat(number: Int) -> Nat { Nat.from_u64(u64(number)) }
fn times(amount: Nat, factor: Int) -> Nat { amount.mul(nat(factor)) }

// Panics if anything would be rounded.
fn divided(amount: Nat, divisor: Nat) -> Nat {
  if amount.div_rem(divisor) is some(exact) and exact.remainder.is_zero() { return exact.quotient }
  panic("the model's unit is too large")
}

fn share(amount: Nat, numerator: Int, denominator: Int) -> Nat {
  divided(times(amount, numerator), nat(denominator))
}

fn excess(amount: Nat, over: Nat) -> Nat { amount.checked_sub(over) else Nat.zero() }

// A cent in the model's unit, which is small enough for every share and every discount of this
// offer.
fn one_cent(terms: Terms, offer: Offer) -> Nat {
  rate = terms.discount_percent.units
  var cent = nat(10).pow(30).mul(nat(10_000 + rate).pow(100))
  for date in terms.statements.map(each => each.date) + offer.installments.map(each => each.date) {
    cent = times(cent, 3_650_000 + rate * (days_until(terms, date) % 365))
  }

  cent
}

fn at_closing(terms: Terms, amount: Nat, date: Date) -> Nat {
  (days, rate) = (days_until(terms, date), terms.discount_percent.units)
  if terms.discounting is :nine_places {
    // discount.tests checks these discounts themselves.
    billionths = discount.Discounts(:nine_places, terms.discount_percent).worth_after(days).to_int()
    return share(amount, billionths else panic("it's at most a billion"), 1_000_000_000)
  }

  compounded = divided(amount.mul(nat(10_000).pow(days / 365)), nat(10_000 + rate).pow(days / 365))
  share(compounded, 3_650_000, 3_650_000 + rate * (days % 365))
}

// What one edition has sold and earned so far.
data Ledger { edition: Edition, sold: Nat = Nat.zero(), earned: Nat = Nat.zero() }

// Returns what these further copies earn. `one` is a whole copy, and a whole cent too.
fn Ledger.sell(edit self, copies: Nat, one: Nat) -> Nat {
  Edition { price_cents, basis_percent, tiers, .. } = @edition
  var unpriced = copies, royalty = Nat.zero()
  for at, tier in tiers {
    room = tiers.get(at + 1).map(next => excess(times(one, next.above), @sold))
    left = if room is some(limit) { excess(unpriced, limit) } else { Nat.zero() }
    in_tier = excess(unpriced, left)
    royalty = royalty.add(
      share(share(in_tier, price_cents * tier.percent.units, 10_000), basis_percent.units, 10_000)
    )
    @sold = @sold.add(in_tier)
    unpriced = left
  }

  @earned = @earned.add(royalty)
  royalty
}

data Account { income: Nat, unsold: Nat, ledgers: List<Ledger> }

fn exact_account(terms: Terms, offer: Offer, copies: Int, one: Nat) -> Account {
  var income = Nat.zero(), unsold = Nat.zero(), market = Nat.zero()
  var unearned = times(one, offer.advance.units)
  var ledgers = editions(terms, offer).map(edition => Ledger { edition })
  for installment in offer.installments {
    income = income.add(at_closing(terms, times(one, installment.amount.units), installment.date))
  }

  for territory in terms.territories {
    if not offer.territories.has(territory.name) {
      unsold = unsold.add(times(one, territory.unsold_value.units))
      continue
    }

    market = market.add(share(times(one, copies), territory.sales_percent, 100))
    for format in formats_left_out(terms, offer) {
      unsold =
        unsold.add(share(times(one, format.unsold_value.units), territory.sales_percent, 100))
    }
  }

  for statement in terms.statements {
    var royalty = Nat.zero()
    sales = share(market, statement.sales_percent, 100)
    for edit ledger in ledgers {
      royalty = royalty.add(ledger.sell(share(sales, ledger.edition.sales_percent, 100), one))
    }

    income = income.add(at_closing(terms, excess(royalty, unearned), statement.date))
    unearned = excess(unearned, royalty)
  }

  Account { income, unsold, ledgers }
}

fn cents_down(amount: Nat, one: Nat) -> Money {
  Money.units(Int(amount.div_rem(one)?.quotient.to_u64() else panic("the limits keep it small")))
}

test "a value is the exact one, rounded down to a cent, at every size" (seed: u64) {
  var rng = random.new(seed)
  terms = draw_terms(edit rng, has_formats: each(false, true))
  offer = draw_offer(edit rng, terms)
  (appraisal, one) = (appraise(terms, offer), one_cent(terms, offer))

  var average = Nat.zero()
  for at, scenario in terms.scenarios {
    (outcome, account) =
      (appraisal.scenarios[at], exact_account(terms, offer, scenario.copies, one))
    exact = account.income.add(account.unsold)
    expect outcome.value == cents_down(exact, one)
    expect outcome.income_at_closing == cents_down(account.income, one)
    expect appraisal.unsold_value == cents_down(account.unsold, one)
    if terms.formats is not none {
      expect by_format(outcome) == account.ledgers.map(ledger => cents_down(ledger.earned, one))
    }

    average = average.add(share(exact, scenario.chance_percent, 100))
  }

  expect value_of(terms, offer) == cents_down(average, one)
}
