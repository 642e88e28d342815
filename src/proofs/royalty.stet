// Steps toward the facts in royalty.stet.
part of royalty

proof fn next_millionth_earns_its_rate(tiers: [Tier], sold: Int) {
  require sold >= 0
  claim earned_by_tier(tiers, sold + 1)
    == earned_by_tier(tiers, sold) + rate_after(tiers, sold / millionths_per_copy)
}

proof fn rate_never_falls(tiers: [Tier], sooner: Int, later: Int) {
  require sooner <= later, every i in 1..tiers.size { tiers[i - 1].percent < tiers[i].percent }
  claim rate_after(tiers, sooner) <= rate_after(tiers, later)
  claim if tiers.last() is some(last) { rate_after(tiers, later) <= last.percent.units }

  if tiers.size > 0 { rate_never_falls(tiers[..tiers.size - 1], sooner, later) }
}
