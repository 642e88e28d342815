// Where the leading offer changes as sales grow.
//
// Rates only rise, and later money is never worth more, so each copy adds at least as much to an
// offer's value as the copy before it did. The search relies on that in two ways. The leader never
// falls below the straight line that it's on now. And a rival that has passed that line stays past
// it, so halving finds the place. `formula.gain_never_falls` proves the fact that both rest on.
part proofs/lead

import ./amounts { Copies, max_copies }
import ./formula
import ./projection { Projection }

// The offer at position `leader` is worth the most if the book sells this many copies.
pub data Stretch { from: Copies, through: Copies, leader: Size }

pub spec fn value(projection: Projection, copies: Int) -> Int {
  formula.value_at(projection.terms, projection.offer, copies)
}

// No offer is worth more at these sales, and no earlier one is worth as much.
pub spec fn leads(offers: [Projection], leader: Int, copies: Int) -> Bool {
  0 <= leader < offers.size
    and every rival in 0..offers.size { beats(offers, leader, rival, copies) }
}

pub spec fn beats(offers: [Projection], leader: Int, rival: Int, copies: Int) -> Bool {
  0 <= leader < offers.size
    and 0 <= rival < offers.size
    and value(offers[rival], copies) + margin(leader, rival) <= value(offers[leader], copies)
}

// An earlier offer has to be beaten outright.
pub spec fn margin(leader: Int, rival: Int) -> Int {
  if rival < leader { 1 } else { 0 }
}

pub spec fn share_terms(offers: [Projection]) -> Bool {
  every offer in offers { offer.terms == offers[0].terms }
}

// Divides all sales from 0 to `most` among the offers that lead there. A tie goes to the earlier
// offer.
pub fn stretches(offers: [Projection], most: Copies) -> List<Stretch> {
  proved require share_terms(offers)
  claim terminates
  claim result.is_empty() == offers.is_empty()
  claim if result.last() is some(last) { result[0].from == 0 and last.through == most }
  claim every i in 1..result.size {
    result[i].from == result[i - 1].through + 1 and result[i].leader != result[i - 1].leader
  }

  claim every stretch in result {
    stretch.from <= stretch.through
      and every copies in stretch.from..=stretch.through { leads(offers, stretch.leader, copies) }
  }

  var found = List<Stretch>(), from = 0
  while from <= most {
    invariant if found.last() is some(last) {
      found[0].from == 0 and last.through == from - 1 and offers.size > 0
    } else {
      from == 0
    }

    decreases most + 1 - from

    leader = leader_at(offers, from) else return []

    // Few rivals can catch up over a short way, and only those have to be watched along it.
    through = leads_through(offers, leader, from, horizon: min(from + from / 8 + 1000, most))
    if found.last()?.leader == leader {
      found[found.size - 1].through = through
    } else {
      found.push(Stretch { from, through, leader })
    }

    from = through + 1
  }

  found
}

fn leader_at(offers: [Projection], copies: Copies) -> Size? {
  proved require share_terms(offers)
  claim if result is some(leader) { leads(offers, leader, copies) } else { offers.is_empty() }

  first = offers.first() else return none
  var leader = 0, leading = first.payments(copies)
  for at in 1..offers.size {
    invariant 0 <= leader < at and pays(offers[leader], leading, value(offers[leader], copies))

    // It's the best of the offers so far.
    invariant every rival in 0..at { beats(offers, leader, rival, copies) }

    if not is_ahead(offers, leader, leading, at, copies) {
      leader = at
      leading = offers[at].payments(copies)
    }
  }

  leader
}

// Whether the leader would beat the rival at these sales, if its own statements paid `payments`.
fn is_ahead(
  offers: [Projection],
  leader: Size,
  payments: [i128],
  rival: Size,
  copies: Copies,
) -> Bool {
  proved require share_terms(offers) and leader < offers.size and rival < offers.size
  proved require payments.size == offers[leader].terms.statements.size
  claim result
    == (value(offers[rival], copies) + margin(leader, rival) <= offers[leader].value_with(payments))

  gap = offers[leader].compare(payments, offers[rival], offers[rival].payments(copies))
  gap > 0 or (gap == 0 and leader <= rival)
}

// How far the offer that leads at `from` keeps the lead, up to `horizon`.
fn leads_through(offers: [Projection], leader: Size, from: Copies, horizon: Copies) -> Copies {
  proved require share_terms(offers) and from <= horizon and leads(offers, leader, from)
  claim from <= result <= horizon
  claim every copies in from..=result { leads(offers, leader, copies) }

  if from == horizon { return horizon }
  threats = find_threats(offers, leader, from, horizon)
  var through = surely_ahead_through(offers, leader, threats, from, horizon)
  while through < horizon {
    invariant every copies in from..=through {
      every rival in threats { beats(offers, leader, rival, copies) }
    }

    decreases horizon - through

    payments = offers[leader].payments(through + 1)
    if not threats.all(rival => is_ahead(offers, leader, payments, rival, through + 1)) { break }
    through = surely_ahead_through(offers, leader, threats, through + 1, horizon)
  }

  through
}

// The rivals that have passed the leader's straight line by `horizon`. The strongest comes first,
// so that the others seldom need a search of their own.
fn find_threats(offers: [Projection], leader: Size, from: Copies, horizon: Copies) -> List<Size> {
  proved require share_terms(offers) and from < horizon and leads(offers, leader, from)
  claim every threat in result { threat < offers.size }
  claim every rival in 0..offers.size {
    result.has(rival) or every copies in from..=horizon { beats(offers, leader, rival, copies) }
  }

  line = Line(offers[leader], from).payments(horizon)
  var threats = List<Size>()
  for rival in 0..offers.size {
    invariant every other in 0..rival {
      threats.has(other) or every copies in from..=horizon { beats(offers, leader, other, copies) }
    }

    if rival == leader { continue }
    if is_ahead(offers, leader, line, rival, horizon) {
      proof stays_ahead(offers[leader], offers[rival], from, horizon, margin(leader, rival))
    } else if threats.first() is some(first)
        and is_ahead(offers, first, offers[first].payments(horizon), rival, horizon) {
      threats.push(rival)
    } else {
      threats.insert(0, rival)
    }
  }

  threats
}

// How far the leader would stay ahead of these rivals, if its value went on in a straight line.
fn surely_ahead_through(
  offers: [Projection],
  leader: Size,
  rivals: [Size],
  from: Copies,
  most: Copies,
) -> Copies {
  proved require share_terms(offers) and leader < offers.size and from <= most
  proved require every rival in rivals { beats(offers, leader, rival, from) }
  claim from <= result <= most
  claim every copies in from..=result {
    every rival in rivals { beats(offers, leader, rival, copies) }
  }

  if from == most { return most }
  line = Line(offers[leader], from)
  var through = most
  for at, rival in rivals {
    // No rival so far takes the lead anywhere in the stretch.
    invariant every copies in from..=through {
      every i in 0..at { beats(offers, leader, rivals[i], copies) }
    }

    through = last_ahead(offers, leader, line, rival, through)
    proof stays_ahead(offers[leader], offers[rival], from, through, margin(leader, rival))
  }

  through
}

// The last sales, up to `most`, at which the leader's line is ahead of this rival.
fn last_ahead(offers: [Projection], leader: Size, line: Line, rival: Size, most: Copies) -> Copies {
  proved require share_terms(offers) and beats(offers, leader, rival, line.from)
  proved require line.offer == offers[leader] and line.from <= most
  claim line.from <= result <= most
  claim value(offers[rival], result) + margin(leader, rival) <= line.value(result)

  if is_ahead(offers, leader, line.payments(most), rival, most) { return most }
  var low = line.from, high = most
  while high - low > 1 {
    middle = (low + high) / 2
    if is_ahead(offers, leader, line.payments(middle), rival, middle) {
      low = middle
    } else {
      high = middle
    }
  }

  low
}

// An offer's payments, if they went on as they do from one copy to the next.
type Line { from: Copies, start: List<i128>, next: List<i128>, offer: ProofOnly<Projection> }
  claim pays(@offer, @start, value(@offer, @from)) and pays(@offer, @next, value(@offer, @from + 1))

fn Line.new(offer: Projection, from: Copies) -> Line {
  require from < max_copies
  claim result.from == from and result.offer == offer

  Line {
    from,
    start: offer.payments(from),
    next: offer.payments(from + 1),
    offer: proof_only(offer),
  }
}

spec fn Line.value(self, copies: Int) -> Int {
  value(@offer, @from) + gain(@offer, @from) * (copies - @from)
}

fn Line.payments(self, copies: Copies) -> List<i128> {
  claim pays(@offer, result, @value(copies))

  line = List.filled_by(@start.size, at => @start[at] + (@next[at] - @start[at]) * (copies - @from))
  proof @offer.value_follows_line(@start, @next, copies - @from, line)
  line
}
