// Steps toward the facts in formula.stet. The `pub` ones are also steps in the proofs that the code
// agrees with the formula.
part of formula

proof fn installments_are_within_advance(terms: Terms, offer: Offer) {
  spec in_full = offer.advance.units * cent * full_worth(terms)
  claim 0 <= installments(terms, offer) <= in_full
  claim if terms.discount_percent == 0 { installments(terms, offer) == in_full }

  prove every installment in offer.installments {
    if terms.discount_percent == 0 { worth_on(terms, installment.date) == full_worth(terms) }
  } by {
    is_undiscounted(terms, installment.date)
  }

  sum_scaled(
    offer.installments,
    cent * full_worth(terms),
    installment => installment.amount.units,
    installment => installment.amount.units * cent * full_worth(terms),
  )
}

proof fn is_undiscounted(terms: Terms, date: Date) {
  claim if terms.discount_percent == 0 { worth_on(terms, date) == full_worth(terms) }

  discount.zero_rate_keeps_worth(
    full_worth(terms),
    max(time.epoch_day(date) - time.epoch_day(time.date(terms.closes_at)), 0),
  )
}

proof fn formats_count_once(formats: [Format], offer: Offer, copies: Int, price: Int, market: Int) {
  require copies >= 0,
    market >= 0,
    every format in formats { is_worth_price(format, offer, copies, price) }

  spec left_out =
    formats.sum(format => if taken(offer, format) is none { format.unsold_value.units } else { 0 })
  claim formats.sum(format => format_earned(format, offer, copies * market * 100))
      + market * left_out * (cent / 100)
    == copies * price * market * formats.sum(format => format.sales_percent) * (cent / 10_000)

  if formats.last() is some(last) {
    formats_count_once(formats[..formats.size - 1], offer, copies, price, market)
    if taken(offer, last) is some(deal) {
      whole_price_is_earned(deal.royalties, copies * market * 100 * last.sales_percent)
    }
  }
}

proof fn whole_price_is_earned(tiers: royalty.Scale, sold: Int) {
  require sold >= 0, tiers.size == 1, tiers[0].percent == 100
  claim royalty.earned_by_tier(tiers, sold) == sold * 10_000
}

proof fn territories_count_once(territories: [Territory], offer: Offer, whole: Int, left_out: Int) {
  require every territory in territories {
    territory.unsold_value.units * 100 == whole * territory.sales_percent
  }

  spec market = territories.sum(territory => if offer.territories.has(territory.name) {
    territory.sales_percent
  } else {
    0
  })

  claim territories.sum(territory => if offer.territories.has(territory.name) {
    territory.sales_percent * left_out * (cent / 100)
  } else {
    territory.unsold_value.units * cent
  })
    == (
      market * left_out + whole * (territories.sum(territory => territory.sales_percent) - market)
    ) * (cent / 100)

  if territories.size > 0 {
    territories_count_once(territories[..territories.size - 1], offer, whole, left_out)
  }
}

proof fn earnings_start_at_nothing(terms: Terms, offer: Offer) {
  claim earned_on(terms, offer, 0) == 0

  if terms.formats is some(formats) {
    prove every format in formats { format_earned(format, offer, 0) == 0 } by {
      if taken(offer, format) is some(deal) {
        royalty.each_copy_earns_one_rate(deal.royalties, 0, 0)
      }
    }
  }
}

proof fn earnings_never_fall(terms: Terms, offer: Offer, fewer: Int, more: Int) {
  require 0 <= fewer <= more
  claim earned_on(terms, offer, fewer) <= earned_on(terms, offer, more)

  if terms.formats is some(formats) {
    prove every format in formats {
      format_earned(format, offer, fewer) <= format_earned(format, offer, more)
    } by {
      format_never_falls(format, offer, fewer, more)
    }
  } else if offer.royalties is some(royalties) {
    royalty.more_sales_never_earn_less(royalties, fewer * 100, more * 100)
  }
}

proof fn format_never_falls(format: Format, offer: Offer, fewer: Int, more: Int) {
  require 0 <= fewer <= more
  claim format_earned(format, offer, fewer) <= format_earned(format, offer, more)

  if taken(offer, format) is some(deal) {
    royalty.more_sales_never_earn_less(
      deal.royalties,
      fewer * format.sales_percent,
      more * format.sales_percent,
    )
  }
}

proof fn earnings_bend_up(terms: Terms, offer: Offer, sooner: Int, later: Int, more: Int) {
  require 0 <= sooner <= later, more >= 0
  claim earned_on(terms, offer, sooner + more) - earned_on(terms, offer, sooner)
    <= earned_on(terms, offer, later + more) - earned_on(terms, offer, later)

  if terms.formats is some(formats) {
    formats_bend_up(formats, offer, sooner, later, more)
  } else if terms.list_price is some(price) and offer.royalties is some(royalties) {
    scale_bends_up(royalties, 100, price.units * 10_000, sooner, later, more)
  }
}

proof fn formats_bend_up(formats: [Format], offer: Offer, sooner: Int, later: Int, more: Int) {
  require 0 <= sooner <= later, more >= 0
  claim formats.sum(format => format_earned(format, offer, sooner + more))
      - formats.sum(format => format_earned(format, offer, sooner))
    <= formats.sum(format => format_earned(format, offer, later + more))
      - formats.sum(format => format_earned(format, offer, later))

  if formats.last() is some(last) {
    formats_bend_up(formats[..formats.size - 1], offer, sooner, later, more)
    if taken(offer, last) is some(deal) {
      scale_bends_up(
        deal.royalties,
        last.sales_percent,
        price_on(deal.basis, last),
        sooner,
        later,
        more,
      )
    }
  }
}

proof fn scale_bends_up(
  tiers: royalty.Scale,
  share: Int,
  price: Int,
  sooner: Int,
  later: Int,
  more: Int,
) {
  require share >= 0, price >= 0, 0 <= sooner <= later, more >= 0
  claim royalty.earned_by_tier(tiers, (sooner + more) * share) * price
      - royalty.earned_by_tier(tiers, sooner * share) * price
    <= royalty.earned_by_tier(tiers, (later + more) * share) * price
      - royalty.earned_by_tier(tiers, later * share) * price

  royalty.later_sales_never_earn_less(tiers, sooner * share, later * share, more * share)
}

pub proof fn earnings_rise_with_time(
  terms: Terms,
  offer: Offer,
  copies: Int,
  sooner: Int,
  later: Int,
) {
  require copies >= 0, 0 <= sooner <= later
  claim earned(terms, offer, copies, 0) == 0
  claim earned(terms, offer, copies, sooner) <= earned(terms, offer, copies, later)

  spec market = copies * market_percent(terms, offer)
  earnings_start_at_nothing(terms, offer)
  earnings_never_fall(terms, offer, market * sooner, market * later)
}

proof fn due_rises_with_time(terms: Terms, offer: Offer, copies: Int, done: Int) {
  require copies >= 0, 0 < done <= terms.statements.size
  claim due(terms, offer, copies, done - 1) <= due(terms, offer, copies, done)

  spec sooner = terms.statements[..done - 1].sum(statement => statement.sales_percent)
  spec later = terms.statements[..done].sum(statement => statement.sales_percent)
  earnings_rise_with_time(terms, offer, copies, sooner, later)
}

proof fn royalties_are_within_due(terms: Terms, offer: Offer, copies: Int, done: Int) {
  require copies >= 0, 0 <= done <= terms.statements.size

  spec in_full = due(terms, offer, copies, done) * full_worth(terms)
  claim 0 <= royalties(terms, offer, copies, done) <= in_full
  claim if terms.discount_percent == 0 { royalties(terms, offer, copies, done) == in_full }

  if done == 0 {
    earnings_start_at_nothing(terms, offer)
  } else {
    royalties_are_within_due(terms, offer, copies, done - 1)
    due_rises_with_time(terms, offer, copies, done)
    is_undiscounted(terms, terms.statements[done - 1].date)
  }
}

pub proof fn income_is_never_negative(terms: Terms, offer: Offer, copies: Int) {
  require copies >= 0
  claim income_at(terms, offer, copies) >= 0

  royalties_are_within_due(terms, offer, copies, terms.statements.size)
}

pub proof fn value_is_never_negative(terms: Terms, offer: Offer) {
  claim value(terms, offer) >= 0

  prove every scenario in terms.scenarios {
    value_at(terms, offer, scenario.copies) * scenario.chance_percent >= 0
  } by {
    never_worth_more_than_is_paid(terms, offer, scenario.copies)
  }
}

// What the next copy adds to what's due, once this share of the sales has been made.
pub spec fn due_gain(terms: Terms, offer: Offer, copies: Int, sales_percent: Int) -> Int {
  beyond_advance(terms, offer, copies + 1, sales_percent)
    - beyond_advance(terms, offer, copies, sales_percent)
}

pub proof fn due_gain_never_falls(
  terms: Terms,
  offer: Offer,
  sales_percent: Int,
  sooner: Int,
  later: Int,
) {
  require sales_percent >= 0, 0 <= sooner <= later
  claim due_gain(terms, offer, sooner, sales_percent)
    <= due_gain(terms, offer, later, sales_percent)
  decreases later

  if sooner < later {
    due_gain_never_falls(terms, offer, sales_percent, sooner, later - 1)
    spec step = market_percent(terms, offer) * sales_percent
    earnings_bend_up(terms, offer, (later - 1) * step, later * step, step)
  }
}

// How much more the second of the next two copies adds to what's due than the first does.
spec fn due_bend(terms: Terms, offer: Offer, copies: Int, done: Int) -> Int {
  require 0 <= done <= terms.statements.size

  due(terms, offer, copies + 2, done)
    - 2 * due(terms, offer, copies + 1, done)
    + due(terms, offer, copies, done)
}

proof fn due_bends_up(terms: Terms, offer: Offer, copies: Int, done: Int) {
  require copies >= 0, 0 <= done <= terms.statements.size
  claim due_bend(terms, offer, copies, done) >= 0

  spec percent = terms.statements[..done].sum(statement => statement.sales_percent)
  due_gain_never_falls(terms, offer, percent, copies, copies + 1)
}

proof fn later_statement_is_worth_no_more(terms: Terms, at: Int) {
  require 0 < at < terms.statements.size

  spec sooner = terms.statements[at - 1].date
  spec later = terms.statements[at].date
  claim worth_on(terms, later) <= worth_on(terms, sooner)

  spec closing = time.epoch_day(time.date(terms.closes_at))
  discount.later_is_never_worth_more(
    full_worth(terms),
    terms.discount_percent.units,
    max(time.epoch_day(sooner) - closing, 0),
    max(time.epoch_day(later) - closing, 0),
  )
}

// One statement's payment can bend down, as sales move it to the statement before. But that one is
// worth at least as much, so the total bends up.
proof fn royalties_bend_up(terms: Terms, offer: Offer, copies: Int, done: Int) {
  require copies >= 0, 0 <= done <= terms.statements.size

  spec bend = royalties(terms, offer, copies + 2, done)
    - 2 * royalties(terms, offer, copies + 1, done)
    + royalties(terms, offer, copies, done)
  claim if done > 0 {
    bend >= due_bend(terms, offer, copies, done) * worth_on(terms, terms.statements[done - 1].date)
  }

  claim bend >= 0

  if done > 0 {
    royalties_bend_up(terms, offer, copies, done - 1)
    due_bends_up(terms, offer, copies, done - 1)
    due_bends_up(terms, offer, copies, done)  // This makes the first claim give the second.
    if done > 1 { later_statement_is_worth_no_more(terms, done - 1) }
  }
}
