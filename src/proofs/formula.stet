// Steps toward the facts in formula.stet.
part of formula

proof fn installments_are_within_advance(terms: Terms, offer: Offer) {
  spec in_full = offer.advance.units * 100_000_000 * 1_000_000_000
  claim 0 <= installments(terms, offer) <= in_full
  claim if terms.discount_percent == 0 { installments(terms, offer) == in_full }

  prove every part in offer.installments {
    if terms.discount_percent == 0 { worth_on(terms, part.date) == 1_000_000_000 }
  } by {
    is_undiscounted(terms, part.date)
  }

  sum_scaled(
    offer.installments,
    100_000_000 * 1_000_000_000,
    part => part.amount.units,
    part => part.amount.units * 100_000_000 * 1_000_000_000,
  )
  sum_le(
    offer.installments,
    part => part.amount.units * 100_000_000 * worth_on(terms, part.date),
    part => part.amount.units * 100_000_000 * 1_000_000_000,
  )
  if terms.discount_percent == 0 {
    sum_same(
      offer.installments,
      part => part.amount.units * 100_000_000 * worth_on(terms, part.date),
      part => part.amount.units * 100_000_000 * 1_000_000_000,
    )
  }
}

proof fn is_undiscounted(terms: Terms, date: Date) {
  claim if terms.discount_percent == 0 { worth_on(terms, date) == 1_000_000_000 }

  discount.zero_rate_keeps_worth(
    1_000_000_000,
    max(time.epoch_day(date) - time.epoch_day(time.date(terms.closes_at)), 0),
  )
}

proof fn due_rises_with_time(terms: Terms, offer: Offer, copies: Int, done: Int) {
  require copies >= 0, 0 < done <= terms.statements.size
  claim due(terms, offer, copies, done - 1) <= due(terms, offer, copies, done)

  spec market = copies * market_percent(terms, offer)
  spec sooner = terms.statements[..done - 1].sum(statement => statement.sales_percent)
  spec later = terms.statements[..done].sum(statement => statement.sales_percent)
  prove market >= 0 and 0 <= sooner <= later
  royalty.more_sales_never_earn_less(offer.royalties, market * sooner, market * later)
}

proof fn royalties_are_within_due(terms: Terms, offer: Offer, copies: Int, done: Int) {
  require copies >= 0, 0 <= done <= terms.statements.size

  spec in_full = due(terms, offer, copies, done) * 1_000_000_000
  claim 0 <= royalties(terms, offer, copies, done) <= in_full
  claim if terms.discount_percent == 0 { royalties(terms, offer, copies, done) == in_full }

  if done == 0 {
    royalty.each_copy_earns_one_rate(offer.royalties, 0, 0)
  } else {
    royalties_are_within_due(terms, offer, copies, done - 1)
    due_rises_with_time(terms, offer, copies, done)
    is_undiscounted(terms, terms.statements[done - 1].date)
  }
}
