// Why the winner of the knockout beats every offer.
part of lead

spec fn follow(tracks: [Track], offers: [Projection]) -> Bool {
  tracks.size == offers.size and every at, track in tracks { track.offer == offers[at] }
}

spec fn holds(duel: Duel, offers: [Projection]) -> Bool {
  every copies in duel.from..=duel.through { beats(offers, duel.winner, duel.loser, copies) }
}

spec fn is_for(knockout: Knockout, offers: [Projection]) -> Bool {
  follow(knockout.tracks, offers)
    and knockout.duels.size == offers.size - 1
    and every duel in knockout.duels { holds(duel, offers) }
}

// Each of the first `count` entrants has won its duel, or is beaten by the one that did.
spec fn are_beaten(offers: [Projection], entrants: [Int], count: Int, copies: Int) -> Bool {
  every place in 0..count {
    offers.size + place / 2 < entrants.size
      and place < entrants.size
      and beats(offers, entrants[offers.size + place / 2], entrants[place], copies)
  }
}

proof fn last_entrant_leads(offers: [Projection], entrants: [Int], copies: Int) {
  require entrants.size == 2 * offers.size - 1,
    are_beaten(offers, entrants, entrants.size - 1, copies)
  require every place, entrant in entrants {
    0 <= entrant < offers.size and (place >= offers.size or entrant == place)
  }

  claim leads(offers, entrants[entrants.size - 1], copies)

  prove every rival in 0..offers.size {
    beats(offers, entrants[entrants.size - 1], rival, copies)
  } by {
    last_entrant_beats(offers, entrants, copies, rival)
  }
}

proof fn last_entrant_beats(offers: [Projection], entrants: [Int], copies: Int, place: Int) {
  require entrants.size == 2 * offers.size - 1,
    are_beaten(offers, entrants, entrants.size - 1, copies)
  require 0 <= place < entrants.size, 0 <= entrants[entrants.size - 1] < offers.size
  claim beats(offers, entrants[entrants.size - 1], entrants[place], copies)
  decreases entrants.size - place

  if place < entrants.size - 1 {
    last_entrant_beats(offers, entrants, copies, offers.size + place / 2)
  }
}
