// Steps toward the facts in projection.stet.
part of projection

proof fn Projection.payments_are_royalties(self, copies: Int, payments: [i128], done: Int) {
  require payments.size == @statements.size, 0 <= done <= payments.size
  require every count in 0..=payments.size {
    payments[..count].sum() == @earned_beyond_advance(copies, count)
  }

  claim worths.weighed(@worths, payments, done) == formula.royalties(@terms, @offer, copies, done)

  if done > 0 {
    @payments_are_royalties(copies, payments, done - 1)
    @owes_what_is_due(copies, done - 1)
    @owes_what_is_due(copies, done)
  }
}

proof fn unsold_adds_up(terms: Terms, offer: Offer, territories: [Territory]) {
  spec per_percent = formula.left_out_cents(terms, offer) * (formula.cent / 100)
  claim territories.sum(territory => if offer.territories.has(territory.name) {
    territory.sales_percent * formula.left_out_cents(terms, offer) * (formula.cent / 100)
  } else {
    territory.unsold_value.units * formula.cent
  })
    == territories.sum(territory => if offer.territories.has(territory.name) {
      territory.sales_percent
    } else {
      0
    }) * per_percent
      + territories.sum(territory => if offer.territories.has(territory.name) {
        0
      } else {
        territory.unsold_value.units
      }) * formula.cent

  if territories.size > 0 {
    unsold_adds_up(terms, offer, territories[..territories.size - 1])
  }
}
