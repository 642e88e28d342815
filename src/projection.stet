// The author's income from one offer, at any level of sales. Amounts here are in grains, or once
// they're discounted, in grains times worth. units.stet explains both.
part proofs/projection

import big { Integer }
import time { Date }
import ./amounts { Amount, Copies, Share, max_copies }
import ./discount { Discounts }
import ./earner { Earner, are_earners, earners_of }
import ./formula
import ./offer { Offer }
import ./terms { Statements, Terms, Territory, days_after }
import ./units { Sold, grains, grains_per_cent }
import ./worths

// An offer laid against the terms, with all that doesn't depend on sales worked out.
pub type Projection {
  pub readonly advance: Amount,
  pub readonly market_percent: Share,  // of the book's sales, in the territories that it takes
  pub readonly unsold_grains: i128,    // for the other territories, and formats that are left out
  pub readonly full_worth: Integer,    // the worth of the closing day
  pub readonly fixed_value: Integer,   // of the installments and what's unsold, discounted
  earners: List<Earner>,
  pub readonly statements: Statements,
  pub readonly worths: List<Integer>,  // one for each statement
  pub readonly terms: ProofOnly<Terms>,
  pub readonly offer: ProofOnly<Offer>,
}
  claim @advance == @offer.advance and @statements == @terms.statements
  claim are_earners(@earners, @terms, @offer)
  claim @market_percent == formula.market_percent(@terms, @offer)
  claim @unsold_grains == formula.unsold(@terms, @offer)
  claim @full_worth.value() == formula.full_worth(@terms)
  claim @fixed_value.value()
    == formula.installments(@terms, @offer) + @unsold_grains * @full_worth.value()
  claim @worths.size == @statements.size and every at, worth in @worths {
    worth.value() == formula.worth_on(@terms, @statements[at].date)
  }

// The offer has to fit the terms.
pub fn Projection.new(terms: Terms, offer: Offer) -> Projection {
  claim result.advance == offer.advance and result.statements == terms.statements
  claim result.terms == terms and result.offer == offer

  sold = terms.territories.filter(territory => offer.territories.has(territory.name))
  market_percent = sold.sum(territory => territory.sales_percent)
  unsold_grains = unsold_grains_of(terms, offer, market_percent)
  discounts = Discounts(terms.discounting, terms.discount_percent)

  var fixed_value = discounts.full_worth.mul(Integer.from_i128(unsold_grains))
  for installment in offer.installments {
    worth = worth_on(terms, discounts, installment.date)
    fixed_value = fixed_value.add(worth.mul(Integer.from_i128(grains(installment.amount))))
  }

  Projection {
    advance: offer.advance,
    market_percent,
    unsold_grains,
    full_worth: discounts.full_worth,
    fixed_value,
    earners: earners_of(terms, offer),
    statements: terms.statements,
    worths: terms.statements.map(statement => worth_on(terms, discounts, statement.date)),
    terms: proof_only(terms),
    offer: proof_only(offer),
  }
}

fn unsold_grains_of(terms: Terms, offer: Offer, market_percent: Share) -> i128 {
  proved require market_percent == formula.market_percent(terms, offer)
  claim result == formula.unsold(terms, offer)

  proof unsold_adds_up(terms, offer, terms.territories)
  unsold = terms.territories.filter(territory => not offer.territories.has(territory.name))
  var total = grains(unsold.sum(territory => territory.unsold_value))
  if terms.formats is some(formats) {
    left_out = formats.filter(format => offer.taken(format) is none)
    prove every format in formats {
      (offer.taken(format) is none) == (formula.taken(offer, format) is none)
    }

    prove left_out.sum(format => format.unsold_value).units == formula.left_out_cents(terms, offer)
    total += grains(left_out.sum(format => format.unsold_value)) / 100 * market_percent
  }

  total
}

fn worth_on(terms: Terms, discounts: Discounts, date: Date) -> Integer {
  proved require discounts.discounting == terms.discounting
    and discounts.rate == terms.discount_percent
  claim result.value() == formula.worth_on(terms, date)

  days = days_after(terms.closes_at, date) else panic("dates are checked as they come in")
  discounts.worth_after(days)
}

// The publisher's sales once this share of the book's has been made. They count together, across
// its territories and over the years.
pub fn Projection.sold(self, copies: Copies, sales_percent: Share) -> Sold {
  copies * @market_percent * sales_percent
}

// The grains of royalty that all of the formats have earned by then.
pub fn Projection.earned(self, copies: Copies, sales_percent: Share) -> i128 {
  claim result == formula.earned(@terms, @offer, copies, sales_percent)

  sold = @sold(copies, sales_percent)
  @earners.sum(earner => earner.earned(sold))
}

// The grains that have been earned beyond the whole advance by then.
pub fn Projection.due(self, copies: Copies, sales_percent: Share) -> i128 {
  claim result == formula.beyond_advance(@terms, @offer, copies, sales_percent)

  max(@earned(copies, sales_percent) - grains(@advance), 0)
}

// The most that the book can sell before this share of its sales reaches a tier that `copies`
// doesn't.
pub fn Projection.tiers_end(self, copies: Copies, sales_percent: Share) -> Copies {
  var end = max_copies
  for earner in @earners {
    if earner.tier_ends(copies, @market_percent * sales_percent) is some(last) {
      end = min(end, last)
    }
  }

  end
}

// The grains that each statement pays the author, on top of the advance.
pub fn Projection.payments(self, copies: Copies) -> List<i128> {
  claim result.size == @statements.size

  // By each statement, the author has had just what's been earned beyond the whole advance.
  claim every done in 0..=result.size {
    result[..done].sum() == @earned_beyond_advance(copies, done)
  }

  // The author never pays anything back.
  claim every payment in result { payment >= 0 }

  claim @value_with(result) == formula.value_at(@terms, @offer, copies)

  // Nothing is due before the first statement, since nothing has been sold.
  proof formula.earnings_rise_with_time(@terms, @offer, copies, 0, 0)
  var payments = List<i128>(), paid: i128 = 0, sales_percent = 0
  for at, statement in @statements {
    invariant payments.size == at and every payment in payments { payment >= 0 }
    invariant sales_percent == @statements[..at].sum(each => each.sales_percent)
    invariant paid == payments.sum() and paid == @earned_beyond_advance(copies, at)

    // Each statement so far has paid just what came due.
    invariant every done in 0..=at {
      payments[..done].sum() == @earned_beyond_advance(copies, done)
    }

    proof formula.earnings_rise_with_time(
      @terms,
      @offer,
      copies,
      sales_percent,
      sales_percent + statement.sales_percent,
    )
    sales_percent += statement.sales_percent
    due = @due(copies, sales_percent)
    payments.push(due - paid)
    paid = due
  }

  proof @payments_are_royalties(copies, payments, payments.size)
  payments
}

pub spec fn Projection.earned_beyond_advance(self, copies: Int, statements_done: Int) -> Int {
  require 0 <= statements_done <= @statements.size

  sales_percent = @statements[..statements_done].sum(statement => statement.sales_percent)
  max(formula.earned(@terms, @offer, copies, sales_percent) - @advance.units * grains_per_cent, 0)
}

pub proof fn Projection.owes_what_is_due(self, copies: Int, done: Int) {
  require 0 <= done <= @terms.statements.size
  claim @earned_beyond_advance(copies, done) == formula.due(@terms, @offer, copies, done)
}

// The author's income and what's unsold together, in grains times worth.
pub fn Projection.discounted_value(self, copies: Copies) -> Integer {
  claim result.value() == formula.value_at(@terms, @offer, copies)
  claim result.value() >= 0

  proof formula.never_worth_more_than_is_paid(@terms, @offer, copies)
  worths.add_weighed(@fixed_value, @worths, @payments(copies))
}

// What the offer would be worth if its statements paid these.
pub spec fn Projection.value_with(self, payments: [i128]) -> Int {
  require payments.size == @terms.statements.size

  @fixed_value.value() + worths.weighed(@worths, payments, payments.size)
}
