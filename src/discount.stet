// What money that's paid later is worth at closing. Interest compounds every 365 days, and is
// simple in between. A rate in a claim is in hundredths of a percent.
part proofs/discount

import big { Integer }
import ./amounts { Percent }
import ./integers { divide_down }

pub type Days = Int where 0 <= it <= 36_525  // a hundred years

// Auctions that opened while each discount was cut to nine places keep that valuation for good,
// since their publishers bid on its figures.
pub type Discounting = exact | nine_places

// One auction's discounts. Money that's paid after some days counts for the fraction
// `worth_after(days) / full_worth` of itself.
pub type Discounts {
  pub readonly discounting: Discounting,
  pub readonly rate: Percent,
  pub readonly full_worth: Integer,
}
  claim @full_worth.value() == full_worth(@discounting, @rate.units)

pub fn Discounts.new(discounting: Discounting, rate: Percent) -> Discounts {
  claim result.discounting == discounting and result.rate == rate

  full_worth = match discounting {
    :exact => common_denominator(rate)
    :nine_places => Integer.from_int(1_000_000_000)
  }

  Discounts { discounting, rate, full_worth }
}

pub fn Discounts.worth_after(self, days: Days) -> Integer {
  claim result.value() == discounted(@full_worth.value(), @rate.units, days)

  // Nothing is lost: with its interest, the worth comes back to the whole amount.
  claim if @discounting is :exact {
    result.value() * grown(@rate.units, days) == @full_worth.value() * grown(0, days)
  }

  match @discounting {
    :exact => {
      multiple = divide_down(@full_worth, growth(@rate, days))
      proof growth_divides_full_worth(@rate.units, days)
      proof multiple_of_growth_loses_nothing(multiple.value(), @rate.units, days)
      multiple.mul(growth(0, days))
    }
    :nine_places => Integer.from_int(billionths_after(@rate, days))
  }
}

// A number that every day's growth divides, so that no discount needs rounding. It has up to 9,600
// bits.
fn common_denominator(rate: Percent) -> Integer {
  claim result.value() == full_worth(:exact, rate.units)

  var product = Integer.from_int(10_000 + rate.units).pow(100)
  for days in 0..366 { product = product.mul_int(3_650_000 + rate.units * days) }
  product
}

fn growth(rate: Percent, days: Days) -> Integer {
  claim result.value() == grown(rate.units, days)

  proof grows_by_years(rate.units, days)
  years = max(days - 1, 0) / 365
  Integer.from_int(10_000 + rate.units)
    .pow(years)
    .mul_int(3_650_000 + rate.units * (days - years * 365))
}

fn billionths_after(rate: Percent, days: Days) -> Int {
  claim result == discounted(1_000_000_000, rate.units, days)

  var worth = 1_000_000_000, left = days
  while left > 365 {
    invariant discounted(worth, rate.units, left) == discounted(1_000_000_000, rate.units, days)

    worth = worth * 10_000 / (10_000 + rate.units)
    left -= 365
  }

  worth * 3_650_000 / (3_650_000 + rate.units * left)
}

pub spec fn full_worth(discounting: Discounting, rate: Int) -> Int {
  require rate >= 0
  claim result > 0

  match discounting {
    :exact => big.power(10_000 + rate, 100) * simple_growths(rate, 366)
    :nine_places => 1_000_000_000
  }
}

// The product of the growths on the first `count` days of a year.
spec fn simple_growths(rate: Int, count: Int) -> Int {
  require rate >= 0
  claim result > 0

  if count <= 0 {
    1
  } else {
    simple_growths(rate, count - 1) * (3_650_000 + rate * (count - 1))
  }
}

// With interest, `grown(0, days)` comes to this much.
pub spec fn grown(rate: Int, days: Int) -> Int {
  require rate >= 0, days >= 0
  claim result > 0

  if days <= 365 { return 3_650_000 + rate * days }
  (10_000 + rate) * grown(rate, days - 365)
}

pub spec fn discounted(amount: Int, rate: Int, days: Int) -> Int {
  require amount >= 0, rate >= 0, days >= 0
  claim 0 <= result <= amount

  if days <= 365 { return amount * 3_650_000 / (3_650_000 + rate * days) }
  discounted(amount * 10_000 / (10_000 + rate), rate, days - 365)
}

// No publisher can improve an offer by putting off an installment.
pub proof fn later_is_never_worth_more(amount: Int, rate: Int, sooner: Int, later: Int) {
  require amount >= 0, rate >= 0, 0 <= sooner <= later
  claim discounted(amount, rate, later) <= discounted(amount, rate, sooner)
}

pub proof fn zero_rate_keeps_worth(amount: Int, days: Int) {
  require amount >= 0, days >= 0
  claim discounted(amount, 0, days) == amount
}
