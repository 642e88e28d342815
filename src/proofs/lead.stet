// Why looking at the two ends of a stretch is enough.
part of lead

spec fn gain(projection: Projection, copies: Int) -> Int {
  formula.gain_at(projection.terms, projection.offer, copies)
}

spec fn pays(projection: Projection, payments: [i128], worth: Int) -> Bool {
  payments.size == projection.terms.statements.size and projection.value_with(payments) == worth
}

// A value never falls below the straight line that it's on at `at`, in either direction.
proof fn stays_above_line(projection: Projection, at: Int, copies: Int) {
  require at >= 0, copies >= 0
  claim value(projection, copies) >= value(projection, at) + gain(projection, at) * (copies - at)
  decreases max(copies - at, at - copies)

  if copies > at {
    stays_above_line(projection, at, copies - 1)
    formula.gain_never_falls(projection.terms, projection.offer, at, copies - 1)
  } else if copies < at {
    stays_above_line(projection, at, copies + 1)
    formula.gain_never_falls(projection.terms, projection.offer, copies, at)
  }
}

// A rival that's `gap` below the leader's line at both ends is that far below the leader
// between.
proof fn stays_ahead(leader: Projection, rival: Projection, from: Int, through: Int, gap: Int) {
  require 0 <= from <= through
  require value(rival, from) + gap <= value(leader, from)
  require value(rival, through) + gap <= value(leader, from) + gain(leader, from) * (through - from)
  claim every copies in from..=through { value(rival, copies) + gap <= value(leader, copies) }

  prove every copies in from..=through { value(rival, copies) + gap <= value(leader, copies) } by {
    stays_above_line(leader, from, copies)
    stays_above_line(rival, copies, from)
    stays_above_line(rival, copies, through)
  }
}
