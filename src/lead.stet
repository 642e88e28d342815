// Where the leading offer changes as sales grow.
//
// The offers play a knockout. Each duel holds until its two offers cross or one's value bends, and
// only the duels that have run out, or have a new entrant, are played again. So a change of lead
// costs a few duels, however many offers are close behind.
part proofs/lead

import big { Integer }
import ./amounts { Copies, max_copies }
import ./formula
import ./integers { divide_down }
import ./projection { Projection }
import ./track { Track }

// The offer at position `leader` is worth the most if the book sells this many copies.
pub data Stretch { from: Copies, through: Copies, leader: Size }

pub spec fn value(projection: Projection, copies: Int) -> Int {
  formula.value_at(projection.terms, projection.offer, copies)
}

// No offer is worth more at these sales, and no earlier one is worth as much.
pub spec fn leads(offers: [Projection], leader: Int, copies: Int) -> Bool {
  0 <= leader < offers.size
    and every rival in 0..offers.size { beats(offers, leader, rival, copies) }
}

pub spec fn beats(offers: [Projection], leader: Int, rival: Int, copies: Int) -> Bool {
  0 <= leader < offers.size
    and 0 <= rival < offers.size
    and value(offers[rival], copies) + margin(leader, rival) <= value(offers[leader], copies)
}

// An earlier offer has to be beaten outright.
pub spec fn margin(leader: Int, rival: Int) -> Int {
  if rival < leader { 1 } else { 0 }
}

// Divides all sales from 0 to `most` among the offers that lead there. A tie goes to the earlier
// offer.
pub fn stretches(offers: [Projection], most: Copies) -> List<Stretch> {
  claim terminates
  claim result.is_empty() == offers.is_empty()
  claim if result.last() is some(last) { result[0].from == 0 and last.through == most }
  claim every i in 1..result.size {
    result[i].from == result[i - 1].through + 1 and result[i].leader != result[i - 1].leader
  }

  claim every stretch in result {
    stretch.from <= stretch.through
      and every copies in stretch.from..=stretch.through { leads(offers, stretch.leader, copies) }
  }

  if offers.is_empty() { return [] }
  var knockout = Knockout(offers), found = List<Stretch>(), from = 0
  while from <= most {
    invariant if found.last() is some(last) {
      found[0].from == 0 and last.through == from - 1 and offers.size > 0
    } else {
      from == 0
    }

    decreases most + 1 - from

    (leader, last) = knockout.play(offers, from)
    through = min(last, most)
    if found.last()?.leader == leader {
      found[found.size - 1].through = through
    } else {
      found.push(Stretch { from, through, leader })
    }

    from = through + 1
  }

  found
}

// The winner beats the loser at all of these sales.
data Duel { winner: Size, loser: Size, from: Copies, through: Copies }

fn Duel.settles(self, one: Size, other: Size, copies: Copies) -> Bool {
  @from <= copies <= @through
    and ((@winner == one and @loser == other) or (@winner == other and @loser == one))
}

// There's a track for each offer, and one duel fewer.
type Knockout { tracks: List<Track>, duels: List<Duel> }

fn Knockout.new(offers: [Projection]) -> Knockout {
  require not offers.is_empty()
  claim is_for(result, offers)

  unplayed = Duel { winner: 0, loser: 0, from: 1, through: 0 }
  Knockout {
    tracks: offers.map(offer => Track(offer)),
    duels: List.filled(offers.size - 1, unplayed),
  }
}

// Returns the offer that leads at `from`, and sales through which it surely goes on leading.
fn Knockout.play(edit self, offers: [Projection], from: Copies) -> (Size, Copies) {
  proved require is_for(self, offers)
  claim is_for(self, offers)
  claim from <= result.1 and every copies in from..=result.1 { leads(offers, result.0, copies) }

  // Entrants pair off from the front, and each winner joins the back.
  var entrants = List.filled_by(offers.size, at => at), through = max_copies
  for at in 0..@duels.size {
    invariant is_for(self, offers) and from <= through and entrants.size == offers.size + at
    invariant every place, entrant in entrants {
      0 <= entrant < offers.size and (place >= offers.size or entrant == place)
    }

    invariant every copies in from..=through { are_beaten(offers, entrants, 2 * at, copies) }

    (one, other) = (entrants[2 * at], entrants[2 * at + 1])
    if not @duels[at].settles(one, other, from) {
      @duels[at] = duel(edit @tracks, offers, one, other, from)
    }

    entrants.push(@duels[at].winner)
    through = min(through, @duels[at].through)
  }

  prove every copies in from..=through { leads(offers, entrants[entrants.size - 1], copies) } by {
    last_entrant_leads(offers, entrants, copies)
  }

  (entrants[entrants.size - 1], through)
}

fn duel(edit tracks: [Track], offers: [Projection], one: Size, other: Size, from: Copies) -> Duel {
  proved require follow(tracks, offers) and one < offers.size and other < offers.size
  claim follow(tracks, offers)
  claim result.settles(one, other, from) and holds(result, offers)

  straight = min(tracks[one].move_to(offers[one], from), tracks[other].move_to(offers[other], from))
  (slower, faster) = if tracks[one].gain.compare(tracks[other].gain) <= 0 {
    (one, other)
  } else {
    (other, one)
  }

  last = last_ahead(
    head_start: tracks[slower].base.sub(tracks[faster].base)
      .sub_int(if faster < slower { 1 } else { 0 }),
    loss: tracks[faster].gain.sub(tracks[slower].gain),
    most: straight,
  )

  if last >= from {
    Duel { winner: slower, loser: faster, from, through: last }
  } else {
    Duel { winner: faster, loser: slower, from, through: straight }
  }
}

// The last sales, up to `most`, at which a head start that loses this much with each copy isn't yet
// negative. It's -1 if there are none.
fn last_ahead(head_start: Integer, loss: Integer, most: Copies) -> Int {
  proved require loss.value() >= 0
  claim -1 <= result <= most
  claim every copies in 0..=most {
    (copies <= result) == (loss.value() * copies <= head_start.value())
  }

  prove every copies in 0..=most { 0 <= loss.value() * copies <= loss.value() * most }
  if head_start.sign() < 0 { return -1 }
  if head_start.compare(loss.mul_int(most)) >= 0 { return most }
  divide_down(head_start, loss).to_int() else panic("it's under `most`")
}
