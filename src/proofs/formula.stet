// Steps toward the facts in formula.stet.
part of formula

proof fn installments_are_within_advance(terms: Terms, offer: Offer) {
  spec in_full = offer.advance.units * cent * full_worth(terms)
  claim 0 <= installments(terms, offer) <= in_full
  claim if terms.discount_percent == 0 { installments(terms, offer) == in_full }

  prove every part in offer.installments {
    if terms.discount_percent == 0 { worth_on(terms, part.date) == full_worth(terms) }
  } by {
    is_undiscounted(terms, part.date)
  }

  sum_scaled(
    offer.installments,
    cent * full_worth(terms),
    part => part.amount.units,
    part => part.amount.units * cent * full_worth(terms),
  )
}

proof fn is_undiscounted(terms: Terms, date: Date) {
  claim if terms.discount_percent == 0 { worth_on(terms, date) == full_worth(terms) }

  discount.zero_rate_keeps_worth(
    full_worth(terms),
    max(time.epoch_day(date) - time.epoch_day(time.date(terms.closes_at)), 0),
  )
}

proof fn due_rises_with_time(terms: Terms, offer: Offer, copies: Int, done: Int) {
  require copies >= 0, 0 < done <= terms.statements.size
  claim due(terms, offer, copies, done - 1) <= due(terms, offer, copies, done)
}

proof fn royalties_are_within_due(terms: Terms, offer: Offer, copies: Int, done: Int) {
  require copies >= 0, 0 <= done <= terms.statements.size

  spec in_full = due(terms, offer, copies, done) * full_worth(terms)
  claim 0 <= royalties(terms, offer, copies, done) <= in_full
  claim if terms.discount_percent == 0 { royalties(terms, offer, copies, done) == in_full }

  if done > 0 {
    royalties_are_within_due(terms, offer, copies, done - 1)
    due_rises_with_time(terms, offer, copies, done)
    is_undiscounted(terms, terms.statements[done - 1].date)
  }
}

// How much more the second of the next two copies adds to what's due than the first does.
spec fn due_bend(terms: Terms, offer: Offer, copies: Int, done: Int) -> Int {
  require 0 <= done <= terms.statements.size

  due(terms, offer, copies + 2, done)
    - 2 * due(terms, offer, copies + 1, done)
    + due(terms, offer, copies, done)
}

proof fn due_bends_up(terms: Terms, offer: Offer, copies: Int, done: Int) {
  require copies >= 0, 0 <= done <= terms.statements.size
  claim due_bend(terms, offer, copies, done) >= 0
}

proof fn later_statement_is_worth_no_more(terms: Terms, at: Int) {
  require 0 < at < terms.statements.size

  spec sooner = terms.statements[at - 1].date
  spec later = terms.statements[at].date
  claim worth_on(terms, later) <= worth_on(terms, sooner)

  spec closing = time.epoch_day(time.date(terms.closes_at))
  discount.later_is_never_worth_more(
    full_worth(terms),
    terms.discount_percent.units,
    max(time.epoch_day(sooner) - closing, 0),
    max(time.epoch_day(later) - closing, 0),
  )
}

// One statement's payment can bend down, as sales move it to the statement before. But that one is
// worth at least as much, so the total bends up.
proof fn royalties_bend_up(terms: Terms, offer: Offer, copies: Int, done: Int) {
  require copies >= 0, 0 <= done <= terms.statements.size

  spec bend = royalties(terms, offer, copies + 2, done)
    - 2 * royalties(terms, offer, copies + 1, done)
    + royalties(terms, offer, copies, done)
  claim if done > 0 {
    bend >= due_bend(terms, offer, copies, done) * worth_on(terms, terms.statements[done - 1].date)
  }

  claim bend >= 0

  if done > 0 {
    royalties_bend_up(terms, offer, copies, done - 1)
    due_bends_up(terms, offer, copies, done - 1)
    due_bends_up(terms, offer, copies, done)  // This makes the first claim give the second.
    if done > 1 { later_statement_is_worth_no_more(terms, done - 1) }
  }
}
