// Steps toward the facts in projection.stet.
part of projection

proof fn Projection.payments_are_royalties(self, copies: Int, payments: [i128], done: Int) {
  require payments.size == @statements.size, 0 <= done <= payments.size
  require every count in 0..=payments.size {
    payments[..count].sum() == @earned_beyond_advance(copies, count)
  }

  claim worths.weighed(@worths.exact, payments, done)
    == formula.royalties(@terms, @offer, copies, done)

  if done > 0 {
    @payments_are_royalties(copies, payments, done - 1)
    @owes_what_is_due(copies, done - 1)
    @owes_what_is_due(copies, done)
  }
}

proof fn Projection.gaps_weigh_the_difference(
  self,
  payments: [i128],
  rival: Projection,
  rival_payments: [i128],
  gaps: [i128],
  done: Int,
) {
  require rival.terms == @terms, 0 <= done <= gaps.size, gaps.size == @statements.size
  require payments.size == gaps.size, rival_payments.size == gaps.size
  require every at, gap in gaps { gap == payments[at] - rival_payments[at] }
  claim worths.weighed(@worths.exact, gaps, done)
    == worths.weighed(@worths.exact, payments, done)
      - worths.weighed(rival.worths.exact, rival_payments, done)

  if done > 0 {
    @gaps_weigh_the_difference(payments, rival, rival_payments, gaps, done - 1)
    prove @worths.exact[done - 1].value() == rival.worths.exact[done - 1].value()
  }
}

proof fn line_weighs_in_step(
  exact: [Integer],
  start: [i128],
  next: [i128],
  steps: Int,
  line: [i128],
  done: Int,
) {
  require 0 <= done <= line.size, exact.size == line.size
  require start.size == line.size, next.size == line.size
  require every at, payment in line { payment == start[at] + (next[at] - start[at]) * steps }

  spec first = worths.weighed(exact, start, done)
  claim worths.weighed(exact, line, done)
    == first + (worths.weighed(exact, next, done) - first) * steps

  if done > 0 {
    line_weighs_in_step(exact, start, next, steps, line, done - 1)
  }
}
