// Royalty rates that rise with sales.
part proofs/royalty

import json { Json }
import ./amounts { Copies, Percent }
import ./units { Millionths, millionths_per_copy }

// The copies after the first `above` earn this percentage of the price, until the next tier.
pub data Tier is Json { above: Copies, percent: Percent }

pub type Scale = List<Tier>
  where is_scale(it),
    "must have 1 to 10 tiers, with `above` starting at 0, and both it and `percent` rising"

fn is_scale(tiers: [Tier]) -> Bool {
  1 <= tiers.size <= 10 and tiers[0].above == 0 and every i in 1..tiers.size {
    tiers[i - 1].above < tiers[i].above and tiers[i - 1].percent < tiers[i].percent
  }
}

// The rate of the copy that's sold after `sold` others, in hundredths of a percent.
pub spec fn rate_after(tiers: [Tier], sold: Int) -> Int {
  last = tiers.last() else return 0
  if last.above <= sold { last.percent.units } else { rate_after(tiers[..tiers.size - 1], sold) }
}

// Adds up the rate of each millionth of a copy that's sold, in hundredths of a percent.
pub fn rates_earned(tiers: [Tier], sold: Millionths) -> Int {
  claim result == earned_by_tier(tiers, sold)
  claim 0 <= result <= sold * 10_000

  var total = 0, left = sold
  for at, tier in reverse tiers {
    invariant total + earned_by_tier(tiers[..at], left) == earned_by_tier(tiers, sold)
    invariant left <= sold and 0 <= total <= (sold - left) * 10_000

    start = tier.above * millionths_per_copy
    if left > start {
      total += (left - start) * tier.percent.units
      left = start
    }
  }

  total
}

pub spec fn earned_by_tier(tiers: [Tier], sold: Int) -> Int {
  last = tiers.last() else return 0
  (start, lower) = (last.above * millionths_per_copy, tiers[..tiers.size - 1])
  if sold <= start { return earned_by_tier(lower, sold) }
  earned_by_tier(lower, start) + (sold - start) * last.percent.units
}

// Selling any fraction of one more copy adds that copy's rate, and changes nothing that the earlier
// copies earned. So a higher rate never reaches back, and no copy is skipped or counted twice.
pub proof fn each_copy_earns_one_rate(tiers: [Tier], sold: Int, millionths: Int) {
  require 0 <= sold, 0 <= millionths <= millionths_per_copy
  claim earned_by_tier(tiers, 0) == 0
  claim earned_by_tier(tiers, sold * millionths_per_copy + millionths)
    == earned_by_tier(tiers, sold * millionths_per_copy) + millionths * rate_after(tiers, sold)
}

pub proof fn more_sales_never_earn_less(tiers: [Tier], fewer: Int, more: Int) {
  require 0 <= fewer <= more
  claim earned_by_tier(tiers, fewer) <= earned_by_tier(tiers, more)
}

// Rates only rise, so the same number of further sales earns at least as much later as sooner.
pub proof fn later_sales_never_earn_less(tiers: Scale, sooner: Int, later: Int, more: Int) {
  require 0 <= sooner <= later, more >= 0
  claim earned_by_tier(tiers, sooner + more) - earned_by_tier(tiers, sooner)
    <= earned_by_tier(tiers, later + more) - earned_by_tier(tiers, later)
  decreases more

  if more > 0 {
    later_sales_never_earn_less(tiers, sooner, later, more - 1)
    next_millionth_earns_its_rate(tiers, sooner + more - 1)
    next_millionth_earns_its_rate(tiers, later + more - 1)  // The two rates are compared next.
    rate_never_falls(
      tiers,
      (sooner + more - 1) / millionths_per_copy,
      (later + more - 1) / millionths_per_copy,
    )
  }
}
