// Where the leading offer changes as sales grow.
//
// Rates only rise, and later money is never worth more, so each copy adds at least as much to an
// offer's value as the copy before it did. The search relies on that in two ways. The leader never
// falls below the straight line that it's on now. And a rival that has passed that line stays past
// it, so halving finds the place.
import ./amounts { Copies }
import ./projection { Projection }

// The offer at position `leader` is worth the most if the book sells this many copies.
pub data Stretch { from: Copies, through: Copies, leader: Size }

// Divides all sales from 0 to `most` among the offers that lead there. A tie goes to the earlier
// offer.
pub fn stretches(offers: [Projection], most: Copies) -> List<Stretch> {
  var found = List<Stretch>(), from = 0
  while from <= most {
    leader = offers.find_max_by(offer => offer.discounted_value(from)) else return []
    through = surely_leads_through(offers, leader, from, most)
    if found.last()?.leader == leader {
      found[found.size - 1].through = through
    } else {
      found.push(Stretch { from, through, leader })
    }

    from = through + 1
  }

  found
}

// How far the offer that leads at `from` would keep the lead, if its value went on in a straight
// line.
fn surely_leads_through(offers: [Projection], leader: Size, from: Copies, most: Copies) -> Copies {
  if from == most { return most }
  start = offers[leader].discounted_value(from)
  slope = offers[leader].discounted_value(from + 1) - start

  var through = most
  for at, rival in offers {
    if at == leader { continue }
    through = last_where(from, through, copies => {
      gap = start + slope * (copies - from) - rival.discounted_value(copies)
      gap > 0 or (gap == 0 and leader < at)
    })
  }

  through
}

// `holds` has to be true of `from`, and stay false once it's false.
fn last_where(from: Copies, through: Copies, holds: fn(Copies) -> Bool) -> Copies {
  if holds(through) { return through }
  var low = from, high = through
  while high - low > 1 {
    middle = (low + high) / 2
    if holds(middle) { low = middle } else { high = middle }
  }

  low
}
