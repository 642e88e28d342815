// Steps toward the facts in worths.stet.
part of worths

// Each worth has lost under one unit, so each payment is off by under as many units as its size.
proof fn Worths.estimate_is_close(self, payments: [i128], done: Int) {
  require payments.size == @exact.size, 0 <= done <= payments.size

  spec unit = big.power(2, @dropped_bits)
  spec error = payments[..done].sum(payment => max(payment, -payment))
  claim (weighed(@rough, payments, done) - error) * unit <= weighed(@exact, payments, done)
  claim weighed(@exact, payments, done) <= (weighed(@rough, payments, done) + error) * unit

  if done > 0 {
    @estimate_is_close(payments, done - 1)
    product_is_close(payments[done - 1], @rough[done - 1].value(), @exact[done - 1].value(), unit)
  }
}

proof fn product_is_close(payment: Int, rough: Int, exact: Int, unit: Int) {
  require rough * unit <= exact < (rough + 1) * unit
  claim (payment * rough - max(payment, -payment)) * unit <= payment * exact
  claim payment * exact <= (payment * rough + max(payment, -payment)) * unit
}
