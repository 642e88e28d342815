// Steps toward the facts in projection.stet.
part of projection

proof fn Projection.payments_are_royalties(self, copies: Int, payments: [i128], done: Int) {
  require payments.size == @statements.size, 0 <= done <= payments.size
  require every count in 0..=payments.size {
    payments[..count].sum() == @earned_beyond_advance(copies, count)
  }

  claim worths.weighed(@worths, payments, done) == formula.royalties(@terms, @offer, copies, done)

  if done > 0 {
    @payments_are_royalties(copies, payments, done - 1)
    @owes_what_is_due(copies, done - 1)
    @owes_what_is_due(copies, done)
  }
}
