// Follows one offer's value as sales grow. It's a straight line until a statement reaches a new
// tier, or earns out. Only that statement's contribution then has to be worked out again.
part proofs/track

import big { Integer }
import ./amounts { Copies, Share, max_copies }
import ./formula
import ./projection { Projection }

// Over these sales, what's due by a statement is `base + gain * copies` grains.
data Segment { from: Copies, through: Copies, base: i128, gain: i128 }

fn Segment.covers(self, copies: Copies) -> Bool { @from <= copies <= @through }

const no_segment = Segment { from: 1, through: 0, base: 0, gain: 0 }

// The segment that starts at `from`. What's due only ever bends up, so once it has left a line
// it stays above it, and halving finds the place.
fn Segment.new(offer: Projection, sales_percent: Share, from: Copies) -> Segment {
  claim result.covers(from) and fits(result, offer, sales_percent)

  due = offer.due(from, sales_percent)
  if from == max_copies { return Segment { from, through: from, base: due, gain: 0 } }
  gain = offer.due(from + 1, sales_percent) - due
  base = due - gain * from

  // It usually lasts until the next tier, so that's tried first. Earning out can end it sooner.
  var low = from + 1, high = offer.tiers_end(from, sales_percent) + 1, tried = high - 1
  while high - low > 1 {
    invariant from < low <= max_copies
      and high <= max_copies + 1
      and (high - low <= 1 or low < tried < high)

    // What's due at `low` is still on the line.
    invariant due_at(offer, low, sales_percent) == base + gain * low

    if offer.due(tried, sales_percent) == base + gain * tried { low = tried } else { high = tried }
    tried = (low + high) / 2
  }

  proof is_straight_between(offer, sales_percent, from, low, base, gain)
  Segment { from, through: low, base, gain }
}

// What one statement contributes to the value. A grain that's due by this statement, and not just
// by the next, adds `weight` to it.
data Contribution { sales_percent: Share, weight: Integer, segment: Segment }

// The value is `base + gain * copies`, in grains times worth, wherever all of the segments cover
// the sales.
pub type Track {
  pub readonly base: Integer,
  pub readonly gain: Integer,
  contributions: List<Contribution>,
  pub readonly offer: ProofOnly<Projection>,
}
  claim @contributions.size == @offer.statements.size
    and every at, contribution in @contributions { is_contribution(contribution, @offer, at) }
  claim @base.value() == @offer.fixed_value.value() + weighed_bases(@contributions)
  claim @gain.value() == weighed_gains(@contributions)

pub fn Track.new(offer: Projection) -> Track {
  claim result.offer == offer

  var contributions = List<Contribution>(), sales_percent = 0
  for at, statement in offer.statements {
    invariant sales_percent == offer.statements[..at].sum(each => each.sales_percent)
    invariant contributions.size == at
      and every i, contribution in contributions { is_contribution(contribution, offer, i) }

    sales_percent += statement.sales_percent
    worth = offer.worths[at]
    weight = if offer.worths.get(at + 1) is some(next) { worth.sub(next) } else { worth }
    contributions.push(Contribution { sales_percent, weight, segment: no_segment })
  }

  Track {
    base: offer.fixed_value,
    gain: Integer.from_int(0),
    contributions,
    offer: proof_only(offer),
  }
}

// Moves to the line that the offer's value is on at these sales, and returns how far that holds.
pub fn Track.move_to(edit self, offer: Projection, copies: Copies) -> Copies {
  proved require @offer == offer
  claim @offer == offer and result >= copies
  claim every sales in copies..=result {
    @base.value() + @gain.value() * sales == formula.value_at(offer.terms, offer.offer, sales)
  }

  var through = max_copies
  for at in 0..@contributions.size {
    invariant @contributions.size == offer.statements.size
      and every i, each in @contributions { is_contribution(each, offer, i) }
    invariant @base.value() == offer.fixed_value.value() + weighed_bases(@contributions)
    invariant @gain.value() == weighed_gains(@contributions)
    invariant copies <= through and every i in 0..at {
      @contributions[i].segment.from <= copies and through <= @contributions[i].segment.through
    }

    edit contribution = @contributions[at]
    if not contribution.segment.covers(copies) {
      segment = Segment(offer, contribution.sales_percent, copies)
      @base = @base.add(
        contribution.weight.mul(Integer.from_i128(segment.base - contribution.segment.base))
      )
      @gain = @gain.add(
        contribution.weight.mul(Integer.from_i128(segment.gain - contribution.segment.gain))
      )
      contribution.segment = segment
    }

    through = min(through, contribution.segment.through)
  }

  prove every sales in copies..=through {
    @base.value() + @gain.value() * sales == formula.value_at(offer.terms, offer.offer, sales)
  } by {
    contributions_add_up(@contributions, offer, sales, @contributions.size)
  }

  through
}
