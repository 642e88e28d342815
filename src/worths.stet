// Adds up payments that each have their own worth. An exact worth has thousands of bits, so telling
// whether a total is positive starts with just their leading ones, which nearly always settle it.
part proofs/worths

import big { Integer }

// The deepest discount takes up 101 of these.
const rough_bits = 192

pub type Worths { pub readonly exact: List<Integer>, dropped_bits: Size, rough: List<Integer> }
  claim @rough.size == @exact.size
    and every at, worth in @exact { is_rough(@rough[at], worth, @dropped_bits) }

spec fn is_rough(rough: Integer, exact: Integer, dropped_bits: Int) -> Bool {
  unit = big.power(2, dropped_bits)
  rough.value() * unit <= exact.value() < (rough.value() + 1) * unit
}

pub fn Worths.new(take exact: List<Integer>, full_worth: Integer) -> Worths {
  claim result.exact == old exact

  dropped_bits = max(full_worth.magnitude.bit_length() - rough_bits, 0)
  Worths { rough: exact.map(worth => worth.shr(dropped_bits)), exact, dropped_bits }
}

// The total of the first `done` payments.
pub spec fn weighed(worths: [Integer], payments: [i128], done: Int) -> Int {
  require 0 <= done <= worths.size, done <= payments.size

  if done == 0 { return 0 }
  weighed(worths, payments, done - 1) + payments[done - 1] * worths[done - 1].value()
}

pub fn Worths.total(self, start: Integer, payments: [i128]) -> Integer {
  proved require payments.size == @exact.size
  claim result.value() == start.value() + weighed(@exact, payments, payments.size)

  add_weighed(start, @exact, payments)
}

// Returns -1, 0 or 1. A payment may be negative.
pub fn Worths.sign_of_total(self, start: Integer, payments: [i128]) -> Int {
  proved require payments.size == @exact.size
  claim result == (start.value() + weighed(@exact, payments, payments.size)).sign()

  proof @estimate_is_close(payments, payments.size)
  estimate = add_weighed(start.shr(@dropped_bits), @rough, payments)
  most_error = Integer.from_i128(payments.sum(payment => max(payment, -payment)))
  if estimate.abs().compare(most_error) > 0 { return estimate.sign() }
  @total(start, payments).sign()
}

fn add_weighed(take start: Integer, worths: [Integer], payments: [i128]) -> Integer {
  proved require payments.size == worths.size
  claim result.value() == (old start).value() + weighed(worths, payments, payments.size)

  var total = start
  for at, payment in payments {
    if payment != 0 {
      total = total.add(worths[at].mul(Integer.from_i128(payment)))
    }
  }

  total
}
