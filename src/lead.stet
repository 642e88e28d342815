// Where the leading offer changes as sales grow.
//
// Rates only rise, and later money is never worth more, so each copy adds at least as much to an
// offer's value as the copy before it did. The search relies on that in two ways. The leader never
// falls below the straight line that it's on now. And a rival that has passed that line stays past
// it, so halving finds the place. `formula.gain_never_falls` proves the fact that both rest on.
part proofs/lead

import ./amounts { Copies }
import ./formula
import ./projection { Projection }

// The offer at position `leader` is worth the most if the book sells this many copies.
pub data Stretch { from: Copies, through: Copies, leader: Size }

pub spec fn value(projection: Projection, copies: Int) -> Int {
  formula.value_at(projection.terms, projection.offer, copies)
}

// No offer is worth more at these sales, and no earlier one is worth as much.
pub spec fn leads(offers: [Projection], leader: Int, copies: Int) -> Bool {
  0 <= leader < offers.size and every at, rival in offers {
    value(rival, copies) + (if at < leader { 1 } else { 0 }) <= value(offers[leader], copies)
  }
}

// Divides all sales from 0 to `most` among the offers that lead there. A tie goes to the earlier
// offer.
pub fn stretches(offers: [Projection], most: Copies) -> List<Stretch> {
  claim terminates
  claim result.is_empty() == offers.is_empty()
  claim if result.last() is some(last) { result[0].from == 0 and last.through == most }
  claim every i in 1..result.size {
    result[i].from == result[i - 1].through + 1 and result[i].leader != result[i - 1].leader
  }

  claim every stretch in result {
    stretch.from <= stretch.through
      and every copies in stretch.from..=stretch.through { leads(offers, stretch.leader, copies) }
  }

  var found = List<Stretch>(), from = 0
  while from <= most {
    invariant if found.last() is some(last) {
      found[0].from == 0 and last.through == from - 1 and offers.size > 0
    } else {
      from == 0
    }

    decreases most + 1 - from

    leader = leader_at(offers, from) else return []
    through = surely_leads_through(offers, leader, from, most)
    if found.last()?.leader == leader {
      found[found.size - 1].through = through
    } else {
      found.push(Stretch { from, through, leader })
    }

    from = through + 1
  }

  found
}

fn leader_at(offers: [Projection], copies: Copies) -> Size? {
  claim if result is some(leader) { leads(offers, leader, copies) } else { offers.is_empty() }

  first = offers.first() else return none
  var leader = 0, leading = first.payments(copies)
  for at in 1..offers.size {
    if not is_ahead(offers, leader, leading, at, copies) {
      leader = at
      leading = offers[at].payments(copies)
    }
  }

  leader
}

// Whether the leader would beat the rival at these sales, if its own statements paid `payments`.
fn is_ahead(
  offers: [Projection],
  leader: Size,
  payments: [i128],
  rival: Size,
  copies: Copies,
) -> Bool {
  gap = offers[leader].compare(payments, offers[rival], offers[rival].payments(copies))
  gap > 0 or (gap == 0 and leader < rival)
}

// How far the offer that leads at `from` would keep the lead, if its value went on in a straight
// line.
fn surely_leads_through(offers: [Projection], leader: Size, from: Copies, most: Copies) -> Copies {
  proved require from <= most and leads(offers, leader, from)
  claim from <= result <= most
  claim every copies in from..=result { leads(offers, leader, copies) }

  if from == most { return most }
  line = Line(offers[leader], from)

  var through = most
  for at in 0..offers.size {
    invariant from <= through <= most

    // No rival so far takes the lead anywhere in the stretch.
    invariant every copies in from..=through {
      every i in 0..at {
        value(offers[i], copies) + (if i < leader { 1 } else { 0 }) <= value(offers[leader], copies)
      }
    }

    if at == leader { continue }
    through = last_where(
      from,
      through,
      copies => is_ahead(offers, leader, line.payments(copies), at, copies),
    )
    proof stays_ahead(offers[leader], offers[at], from, through, if at < leader { 1 } else { 0 })
  }

  through
}

// An offer's payments, if they went on as they do from one copy to the next.
type Line { from: Copies, start: List<i128>, next: List<i128> }

fn Line.new(offer: Projection, from: Copies) -> Line {
  Line { from, start: offer.payments(from), next: offer.payments(from + 1) }
}

fn Line.payments(self, copies: Copies) -> List<i128> {
  List.filled_by(@start.size, at => @start[at] + (@next[at] - @start[at]) * (copies - @from))
}

// `holds` has to be true of `from`, and stay false once it's false.
fn last_where(from: Copies, through: Copies, holds: fn(Copies) -> Bool) -> Copies {
  proved require from <= through
  claim from <= result <= through and (result == from or holds(result))

  if holds(through) { return through }
  var low = from, high = through
  while high - low > 1 {
    middle = (low + high) / 2
    if holds(middle) { low = middle } else { high = middle }
  }

  low
}
