// Arithmetic on integers of any size.
import big { Integer }

pub fn divide_down(amount: Integer, divisor: Integer) -> Integer {
  proved require amount.value() >= 0 and divisor.value() > 0
  claim result.value() == amount.value() / divisor.value()

  division = amount.div_rem_floor(divisor) else panic("the divisor isn't 0")
  division.quotient
}
