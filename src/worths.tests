import random
import ./amounts
import ./discount { Discounts }
import ./drawn { draw_number }

test "a total's sign is right, however near to 0 it is" (seed: u64) {
  var rng = random.new(seed)
  discounts = Discounts(:exact, amounts.Percent.units(draw_number(edit rng, 0, 10_000)))
  count = draw_number(edit rng, 1, 40)
  exact = List.filled_by(count, _ => discounts.worth_after(draw_number(edit rng, 0, 36_525)))
  payments = List.filled_by(count, _ => i128(rng.below(3) - 1) * draw_number(edit rng, 0, 1 << 50))
  worths = Worths(exact, discounts.full_worth)

  // The total comes to 0, or to a power of two on either side of what the estimate can tell.
  balance = worths.total(Integer.from_int(0), payments).neg()
  for sign in [-1, 0, 1] {
    for bits in [0, worths.dropped_bits + rng.below(80)] {
      expect worths.sign_of_total(balance.add(Integer.from_int(sign).shl(bits)), payments) == sign
    }
  }
}
