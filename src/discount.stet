// What money that's paid later is worth at closing.
import ./amounts { Percent }

// What's paid on the closing day is worth all of its amount, which is this many parts.
pub const full_worth = 1_000_000_000
pub type Worth = Int where 0 <= it <= full_worth

pub type Days = Int where 0 <= it <= 36_525  // a hundred years

// Auctions that opened while each discount was cut to nine places keep that valuation for good,
// since their publishers bid on its figures.
pub type Discounting = exact | nine_places

// Interest compounds every 365 days, and is simple in between.
pub fn worth_after(rate: Percent, days: Days) -> Worth {
  claim result == discounted(full_worth, rate.units, days)

  // Nothing is lost: with its interest, the worth comes back to the whole amount.
  claim result * grown(rate.units, days) == full_worth * grown(0, days)

  var worth = full_worth, left = days
  while left > 365 {
    invariant discounted(worth, rate.units, left) == discounted(full_worth, rate.units, days)

    worth = worth * 10_000 / (10_000 + rate.units)
    left -= 365
  }

  worth * 3_650_000 / (3_650_000 + rate.units * left)
}

// With interest, `grown(0, days)` comes to this much. The rate is in hundredths of a percent.
pub spec fn grown(rate: Int, days: Int) -> Int {
  require rate >= 0, days >= 0
  claim result > 0

  if days <= 365 { return 3_650_000 + rate * days }
  (10_000 + rate) * grown(rate, days - 365)
}

pub spec fn discounted(amount: Int, rate: Int, days: Int) -> Int {
  require amount >= 0, rate >= 0, days >= 0
  claim 0 <= result <= amount

  if days <= 365 { return amount * 3_650_000 / (3_650_000 + rate * days) }
  discounted(amount * 10_000 / (10_000 + rate), rate, days - 365)
}

// No publisher can improve an offer by putting off an installment.
pub proof fn later_is_never_worth_more(amount: Int, rate: Int, sooner: Int, later: Int) {
  require amount >= 0, rate >= 0, 0 <= sooner <= later
  claim discounted(amount, rate, later) <= discounted(amount, rate, sooner)
}

pub proof fn zero_rate_keeps_worth(amount: Int, days: Int) {
  require amount >= 0, days >= 0
  claim discounted(amount, 0, days) == amount
}
