// Adds up payments that each have their own worth.
import big { Integer }

// The total of the first `done` payments.
pub spec fn weighed(worths: [Integer], payments: [i128], done: Int) -> Int {
  require 0 <= done <= worths.size, done <= payments.size

  if done == 0 { return 0 }
  weighed(worths, payments, done - 1) + payments[done - 1] * worths[done - 1].value()
}

pub fn add_weighed(take start: Integer, worths: [Integer], payments: [i128]) -> Integer {
  proved require payments.size == worths.size
  claim result.value() == (old start).value() + weighed(worths, payments, payments.size)

  var total = start
  for at, payment in payments {
    if payment != 0 {
      total = total.add(worths[at].mul(Integer.from_i128(payment)))
    }
  }

  total
}
