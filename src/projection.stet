// The author's income from one offer, at any level of sales. Amounts here are fractions of a cent,
// so that only the discount is ever rounded.
import time { Date }
import ./amounts { Amount, Copies, Money, Parts, Price, Share, parts_per_copy }
import ./discount { Worth, full_worth }
import ./formula
import ./offer { Offer }
import ./royalty { Scale }
import ./terms { Statements, Terms, days_after }

// A part of a copy, at a hundredth of a percent, earns one grain for each cent of the price.
pub const grains_per_cent = parts_per_copy * 10_000

// Money as of closing is counted in grains times their Worth.
pub const discounted_per_cent = grains_per_cent * full_worth

// An offer laid against the terms, with all that doesn't depend on sales worked out.
pub type Projection {
  pub readonly advance: Amount,
  pub readonly market_percent: Share,  // of the book's sales, in the territories that it takes
  pub readonly unsold_value: Money,    // of the other territories
  discounted_advance: i128,
  list_price: Price,
  royalties: Scale,
  statements: Statements,
  worths: List<Worth>,  // one for each statement
  pub readonly terms: ProofOnly<Terms>,
  pub readonly offer: ProofOnly<Offer>,
}
  claim @advance == @offer.advance and @royalties == @offer.royalties
  claim @list_price == @terms.list_price and @statements == @terms.statements
  claim @market_percent == formula.market_percent(@terms, @offer)
  claim @unsold_value.units == formula.unsold_cents(@terms, @offer)
  claim @discounted_advance == formula.installments(@terms, @offer)
  claim @worths.size == @statements.size
    and every at, worth in @worths { worth == formula.worth_on(@terms, @statements[at].date) }

// The offer has to fit the terms.
pub fn Projection.new(terms: Terms, offer: Offer) -> Projection {
  claim result.advance == offer.advance and result.royalties == offer.royalties
  claim result.list_price == terms.list_price and result.statements == terms.statements
  claim result.terms == terms and result.offer == offer

  sold = terms.territories.filter(territory => offer.territories.has(territory.name))
  unsold = terms.territories.filter(territory => not offer.territories.has(territory.name))
  Projection {
    advance: offer.advance,
    market_percent: sold.sum(territory => territory.sales_percent),
    unsold_value: unsold.sum(territory => territory.unsold_value),
    discounted_advance: offer.installments.sum(
      part => grains(part.amount) * worth_on(terms, part.date)
    ),
    list_price: terms.list_price,
    royalties: offer.royalties,
    statements: terms.statements,
    worths: terms.statements.map(statement => worth_on(terms, statement.date)),
    terms: proof_only(terms),
    offer: proof_only(offer),
  }
}

fn worth_on(terms: Terms, date: Date) -> Worth {
  claim result == formula.worth_on(terms, date)

  days = days_after(terms.closes_at, date) else panic("dates are checked as they come in")
  discount.worth_after(terms.discount_percent, days)
}

fn grains(amount: Money) -> i128 { i128(amount.units) * grains_per_cent }

// The grains of royalty that are earned once this share of the book's sales has been made. The
// publisher's copies count toward one scale, across its territories and over the years.
pub fn Projection.earned(self, copies: Copies, sales_percent: Share) -> i128 {
  claim result == @earned_by(copies, sales_percent)

  sold = Parts(copies * @market_percent * sales_percent)
  i128(royalty.rates_earned(@royalties, sold)) * @list_price.units
}

pub spec fn Projection.earned_by(self, copies: Int, sales_percent: Int) -> Int {
  royalty.earned_by_tier(@royalties, copies * @market_percent * sales_percent) * @list_price.units
}

// The grains that each statement pays the author, on top of the advance.
pub fn Projection.payments(self, copies: Copies) -> List<i128> {
  claim result.size == @statements.size

  // By each statement, the author has had just what's been earned beyond the whole advance.
  claim every done in 0..=result.size {
    result[..done].sum() == @earned_beyond_advance(copies, done)
  }

  // The author never pays anything back.
  claim every payment in result { payment >= 0 }

  var payments = List<i128>(), paid: i128 = 0, sales_percent = 0
  for at, statement in @statements {
    invariant payments.size == at and every payment in payments { payment >= 0 }
    invariant sales_percent == @statements[..at].sum(each => each.sales_percent)
    invariant paid == payments.sum() and paid == @earned_beyond_advance(copies, at)
    invariant every done in 0..=at {
      payments[..done].sum() == @earned_beyond_advance(copies, done)
    }

    proof royalty.more_sales_never_earn_less(
      @royalties,
      copies * @market_percent * sales_percent,
      copies * @market_percent * (sales_percent + statement.sales_percent),
    )
    sales_percent += statement.sales_percent
    due = max(@earned(copies, sales_percent) - grains(@advance), 0)
    payments.push(due - paid)
    paid = due
  }

  payments
}

pub spec fn Projection.earned_beyond_advance(self, copies: Int, statements_done: Int) -> Int {
  require 0 <= statements_done <= @statements.size

  sales_percent = @statements[..statements_done].sum(statement => statement.sales_percent)
  max(@earned_by(copies, sales_percent) - @advance.units * grains_per_cent, 0)
}

pub proof fn Projection.owes_what_is_due(self, copies: Int, done: Int) {
  require 0 <= done <= @terms.statements.size
  claim @earned_beyond_advance(copies, done) == formula.due(@terms, @offer, copies, done)
}

// The author's income and the unsold territories together, as of closing.
pub fn Projection.discounted_value(self, copies: Copies) -> i128 {
  claim result == formula.value_at(@terms, @offer, copies)

  var value = @discounted_advance + grains(@unsold_value) * full_worth
  for at, payment in @payments(copies) {
    invariant value
      == @discounted_advance
        + @unsold_value.units * discounted_per_cent
        + formula.royalties(@terms, @offer, copies, at)

    prove @earned_beyond_advance(copies, at) == formula.due(@terms, @offer, copies, at)
    prove @earned_beyond_advance(copies, at + 1) == formula.due(@terms, @offer, copies, at + 1)
    prove payment == @earned_beyond_advance(copies, at + 1) - @earned_beyond_advance(copies, at)
    value += payment * @worths[at]
  }

  value
}
