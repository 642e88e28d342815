import ./amounts { Money }
import ./samples { cautious_offer, hopeful_offer, sample_terms }

fn project(offer: Offer) -> Projection { Projection(sample_terms(), offer) }
fn dollars(amount: Int) -> i128 { grains(Money(amount)) }

fn is_worth(projection: Projection, copies: Copies, amount: Int) -> Bool {
  projection.discounted_value(copies)
    == projection.full_worth.mul(Integer.from_i128(dollars(amount)))
}

test "an advance that isn't earned out is all that the author gets" {
  cautious = project(cautious_offer())
  expect cautious.earned(10_000, 100) == dollars(15_000)
  expect cautious.payments(10_000) == [0, 0]

  // 25,000 at once, 80% of 25,000, and 8,000 for the UK.
  expect is_worth(cautious, 0, 53_000)
  expect is_worth(cautious, 10_000, 53_000)
}

test "royalties start with the first cent beyond the advance" {
  hopeful = project(hopeful_offer())
  expect hopeful.payments(15_000) == [0, 0]
  expect hopeful.payments(15_001) == [0, dollars(2)]
}

test "a scale carries on from one statement to the next" {
  // 20,000 copies earn $2 each, and the rest $3. The first statement has 60,000 of them.
  hopeful = project(hopeful_offer())
  expect hopeful.payments(100_000) == [dollars(130_000), dollars(120_000)]
  expect is_worth(hopeful, 100_000, 30_000 + 104_000 + 76_800)
}

test "royalties also pay off an installment that's still to come" {
  late = project(cautious_offer(second_half_on_day: 1095))
  expect late.payments(50_000) == [0, dollars(25_000)]
}
