// Why a track's line is the offer's value.
part of track

spec fn due_at(offer: Projection, copies: Int, sales_percent: Int) -> Int {
  formula.beyond_advance(offer.terms, offer.offer, copies, sales_percent)
}

spec fn fits(segment: Segment, offer: Projection, sales_percent: Int) -> Bool {
  every copies in segment.from..=segment.through {
    due_at(offer, copies, sales_percent) == segment.base + segment.gain * copies
  }
}

// What a statement's payment is worth. There are none after the last.
spec fn worth(offer: Projection, at: Int) -> Int {
  if 0 <= at < offer.worths.size { offer.worths[at].value() } else { 0 }
}

spec fn is_contribution(contribution: Contribution, offer: Projection, at: Int) -> Bool {
  0 <= at < offer.statements.size
    and contribution.sales_percent
      == offer.statements[..at + 1].sum(statement => statement.sales_percent)
    and contribution.weight.value() == worth(offer, at) - worth(offer, at + 1)
    and fits(contribution.segment, offer, contribution.sales_percent)
}

spec fn weighed_bases(contributions: [Contribution]) -> Int {
  contributions.sum(contribution => contribution.weight.value() * contribution.segment.base)
}

spec fn weighed_gains(contributions: [Contribution]) -> Int {
  contributions.sum(contribution => contribution.weight.value() * contribution.segment.gain)
}

// From `sooner` to `later`, each copy adds at least what the one at `from` did.
proof fn keeps_its_gain(offer: Projection, sales_percent: Int, from: Int, sooner: Int, later: Int) {
  require sales_percent >= 0, 0 <= from <= sooner <= later
  claim due_at(offer, later, sales_percent) - due_at(offer, sooner, sales_percent)
    >= formula.due_gain(offer.terms, offer.offer, from, sales_percent) * (later - sooner)
  decreases later

  if sooner < later {
    keeps_its_gain(offer, sales_percent, from, sooner, later - 1)
    formula.due_gain_never_falls(offer.terms, offer.offer, sales_percent, from, later - 1)
  }
}

proof fn is_straight_between(
  offer: Projection,
  sales_percent: Int,
  from: Int,
  through: Int,
  base: Int,
  gain: Int,
) {
  require sales_percent >= 0, 0 <= from <= through
  require gain == formula.due_gain(offer.terms, offer.offer, from, sales_percent)
  require due_at(offer, from, sales_percent) == base + gain * from
  require due_at(offer, through, sales_percent) == base + gain * through
  claim every copies in from..=through {
    due_at(offer, copies, sales_percent) == base + gain * copies
  }

  prove every copies in from..=through {
    due_at(offer, copies, sales_percent) == base + gain * copies
  } by {
    keeps_its_gain(offer, sales_percent, from, from, copies)
    keeps_its_gain(offer, sales_percent, from, copies, through)
  }
}

// Weighing what's due by each statement comes to the same as discounting each payment.
proof fn contributions_add_up(
  contributions: [Contribution],
  offer: Projection,
  copies: Int,
  done: Int,
) {
  require copies >= 0, 0 <= done <= contributions.size, contributions.size == offer.statements.size
  require every at, contribution in contributions {
    is_contribution(contribution, offer, at)
      and contribution.segment.from <= copies <= contribution.segment.through
  }

  claim weighed_bases(contributions[..done]) + weighed_gains(contributions[..done]) * copies
    == formula.royalties(offer.terms, offer.offer, copies, done)
      - formula.due(offer.terms, offer.offer, copies, done) * worth(offer, done)

  if done == 0 {
    formula.earnings_rise_with_time(offer.terms, offer.offer, copies, 0, 0)
  } else {
    contributions_add_up(contributions, offer, copies, done - 1)
    spec contribution = contributions[done - 1]
    prove formula.due(offer.terms, offer.offer, copies, done)
      == contribution.segment.base + contribution.segment.gain * copies
  }
}
