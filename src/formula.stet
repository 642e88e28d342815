// What an offer is worth, as README.md describes it, in exact arithmetic on the terms and the offer
// alone. None of this runs. The valuation is proved to agree with it, so it mustn't share that
// code's helpers or its constants.
part proofs/formula

import time { Date }
import ./discount
import ./offer { Basis, Offer, TakenFormat }
import ./royalty
import ./terms { Format, Formats, Terms, Territory }

// In grains. units.stet says why a grain is that size, and what a worth is.
pub const cent = 100_000_000_000_000

// ## The formula

// The value in cents: the average over the scenarios, by their chances, rounded down just here.
pub spec fn value(terms: Terms, offer: Offer) -> Int {
  weighted = terms.scenarios.sum(
    scenario => value_at(terms, offer, scenario.copies) * scenario.chance_percent
  )
  weighted / (100 * cent * full_worth(terms))
}

// The value if the book sells this many copies, in grains times worth.
pub spec fn value_at(terms: Terms, offer: Offer, copies: Int) -> Int {
  income_at(terms, offer, copies) + unsold(terms, offer) * full_worth(terms)
}

pub spec fn income_at(terms: Terms, offer: Offer, copies: Int) -> Int {
  installments(terms, offer) + royalties(terms, offer, copies, terms.statements.size)
}

pub spec fn installments(terms: Terms, offer: Offer) -> Int {
  offer.installments.sum(each => each.amount.units * cent * worth_on(terms, each.date))
}

// In grains. A territory that's left out has one value for all of its formats. One that's taken has
// its share of each format that's left out.
pub spec fn unsold(terms: Terms, offer: Offer) -> Int {
  terms.territories.sum(territory => if offer.territories.has(territory.name) {
    territory.sales_percent * left_out_cents(terms, offer) * (cent / 100)
  } else {
    territory.unsold_value.units * cent
  })
}

pub spec fn left_out_cents(terms: Terms, offer: Offer) -> Int {
  formats = terms.formats else return 0
  formats.sum(format => if taken(offer, format) is none { format.unsold_value.units } else { 0 })
}

pub spec fn taken(offer: Offer, format: Format) -> TakenFormat? {
  formats = offer.formats else return none
  formats.first_where(each => each.name == format.name)
}

pub spec fn market_percent(terms: Terms, offer: Offer) -> Int {
  terms.territories.sum(territory => if offer.territories.has(territory.name) {
    territory.sales_percent
  } else {
    0
  })
}

// What the first `done` statements pay, as of closing. Each pays what has newly come due.
pub spec fn royalties(terms: Terms, offer: Offer, copies: Int, done: Int) -> Int {
  require 0 <= done <= terms.statements.size

  if done == 0 { return 0 }
  payment = due(terms, offer, copies, done) - due(terms, offer, copies, done - 1)
  royalties(terms, offer, copies, done - 1)
    + payment * worth_on(terms, terms.statements[done - 1].date)
}

// The grains that have been earned beyond the whole advance, by the first `done` statements.
pub spec fn due(terms: Terms, offer: Offer, copies: Int, done: Int) -> Int {
  require 0 <= done <= terms.statements.size

  sales_percent = terms.statements[..done].sum(statement => statement.sales_percent)
  beyond_advance(terms, offer, copies, sales_percent)
}

pub spec fn beyond_advance(terms: Terms, offer: Offer, copies: Int, sales_percent: Int) -> Int {
  max(earned(terms, offer, copies, sales_percent) - offer.advance.units * cent, 0)
}

// Whether this is the date of the first statement that pays anything, or none if none does.
pub spec fn earns_out_on(terms: Terms, offer: Offer, copies: Int, date: Date?) -> Bool {
  if date is none { return due(terms, offer, copies, terms.statements.size) == 0 }
  any at, statement in terms.statements {
    date == statement.date
      and due(terms, offer, copies, at) == 0
      and 0 < due(terms, offer, copies, at + 1)
  }
}

// The grains of royalty that are earned by this share of the sales.
pub spec fn earned(terms: Terms, offer: Offer, copies: Int, sales_percent: Int) -> Int {
  earned_on(terms, offer, copies * market_percent(terms, offer) * sales_percent)
}

// What the publisher's sales earn, where `sold` is in ten-thousandths of a copy. An offer of the
// wrong kind for the terms is refused as it comes in.
pub spec fn earned_on(terms: Terms, offer: Offer, sold: Int) -> Int {
  if terms.formats is some(formats) {
    return formats.sum(format => format_earned(format, offer, sold))
  }

  list_price = terms.list_price else return 0
  royalties = offer.royalties else return 0
  royalty.earned_by_tier(royalties, sold * 100) * (list_price.units * 10_000)
}

// What one format's share of those sales earns.
pub spec fn format_earned(format: Format, offer: Offer, sold: Int) -> Int {
  deal = taken(offer, format) else return 0
  royalty.earned_by_tier(deal.royalties, sold * format.sales_percent) * price_on(deal.basis, format)
}

// What a rate is a percentage of, in ten-thousandths of a cent.
pub spec fn price_on(basis: Basis, format: Format) -> Int {
  match basis {
    :list => format.list_price.units * 10_000
    :net => format.list_price.units * format.net_percent.units
  }
}

// The worth of the closing day, which every other day's is a fraction of.
pub spec fn full_worth(terms: Terms) -> Int {
  claim result > 0

  discount.full_worth(terms.discounting, terms.discount_percent.units)
}

// A payment on this date counts for `result / full_worth` of itself at closing. A date before the
// closing day is refused as it comes in.
pub spec fn worth_on(terms: Terms, date: Date) -> Int {
  claim 0 <= result <= full_worth(terms)

  days = time.epoch_day(date) - time.epoch_day(time.date(terms.closes_at))
  discount.discounted(full_worth(terms), terms.discount_percent.units, max(days, 0))
}

// ## The facts that README.md cites
// The steps toward them are in proofs/formula.stet.

// No money is counted twice or made up. The author gets the greater of the advance and the
// royalties, and waiting for it can only lower its worth.
pub proof fn never_worth_more_than_is_paid(terms: Terms, offer: Offer, copies: Int) {
  require copies >= 0

  spec income = max(offer.advance.units * cent, earned(terms, offer, copies, 100))
  spec in_full = (income + unsold(terms, offer)) * full_worth(terms)
  claim 0 <= value_at(terms, offer, copies) <= in_full
  claim if terms.discount_percent == 0 { value_at(terms, offer, copies) == in_full }

  installments_are_within_advance(terms, offer)
  royalties_are_within_due(terms, offer, copies, terms.statements.size)
}

// No format is counted twice or lost, in any territory. Say that each copy is worth `price` cents
// to the author, whether it earns royalties or is valued as unsold. Then the whole comes to just
// that for each copy, whichever formats and territories the offer takes.
pub proof fn each_sale_counts_once(
  terms: Terms,
  offer: Offer,
  formats: Formats,
  copies: Int,
  price: Int,
) {
  require terms.formats == formats, copies >= 0
  require every format in formats { is_worth_price(format, offer, copies, price) }
  require every territory in terms.territories {
    territory.unsold_value.units * 100 == copies * price * territory.sales_percent
  }

  claim earned(terms, offer, copies, 100) + unsold(terms, offer) == copies * price * cent

  formats_count_once(formats, offer, copies, price, market_percent(terms, offer))
  territories_count_once(terms.territories, offer, copies * price, left_out_cents(terms, offer))
}

pub spec fn is_worth_price(format: Format, offer: Offer, copies: Int, price: Int) -> Bool {
  deal = taken(offer, format)
    else return format.unsold_value.units * 100 == copies * price * format.sales_percent
  format.list_price.units == price
    and deal.basis is :list
    and deal.royalties.size == 1
    and deal.royalties[0].percent == 100
}

// Once a format has sold `before` whole copies, its next earns the rate that its own scale has
// there. What the other formats sell, and on what terms, doesn't come into it.
pub proof fn format_climbs_alone(
  format: Format,
  offer: Offer,
  deal: TakenFormat,
  before: Int,
  fewer: Int,
  more: Int,
) {
  require taken(offer, format) == deal, before >= 0
  require before * 1_000_000
    <= fewer * format.sales_percent
    <= more * format.sales_percent
    <= (before + 1) * 1_000_000
  claim format_earned(format, offer, more) - format_earned(format, offer, fewer)
    == (more - fewer) * format.sales_percent * royalty.rate_after(deal.royalties, before)
      * price_on(deal.basis, format)

  royalty.each_copy_earns_one_rate(
    deal.royalties,
    before,
    fewer * format.sales_percent - before * 1_000_000,
  )
  royalty.each_copy_earns_one_rate(
    deal.royalties,
    before,
    more * format.sales_percent - before * 1_000_000,
  )
}

// The statements pay nothing until all of the formats together have earned more than the advance.
pub proof fn formats_earn_out_together(
  terms: Terms,
  offer: Offer,
  formats: Formats,
  copies: Int,
  done: Int,
) {
  require terms.formats == formats, copies >= 0, 0 <= done <= terms.statements.size

  spec sales_percent = terms.statements[..done].sum(statement => statement.sales_percent)
  spec sold = copies * market_percent(terms, offer) * sales_percent
  claim if formats.sum(format => format_earned(format, offer, sold)) <= offer.advance.units * cent {
    royalties(terms, offer, copies, done) == 0
  }

  royalties_are_within_due(terms, offer, copies, done)
}

// What the next copy adds to the value.
pub spec fn gain_at(terms: Terms, offer: Offer, copies: Int) -> Int {
  value_at(terms, offer, copies + 1) - value_at(terms, offer, copies)
}

// Each copy adds at least as much as the one before it did.
pub proof fn gain_never_falls(terms: Terms, offer: Offer, sooner: Int, later: Int) {
  require 0 <= sooner <= later
  claim gain_at(terms, offer, sooner) <= gain_at(terms, offer, later)
  decreases later

  if sooner < later {
    gain_never_falls(terms, offer, sooner, later - 1)
    royalties_bend_up(terms, offer, later - 1, terms.statements.size)
  }
}
