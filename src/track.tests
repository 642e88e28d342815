import random
import ./drawn { draw_number, draw_offer, draw_terms }
import ./samples { hopeful_offer, sample_terms }

test "a line lasts until a statement reaches a tier or earns out" {
  // The advance is earned out at 15,000 copies, and the rate rises at 20,000. The first statement
  // has 60% of the sales.
  offer = Projection(sample_terms(), hopeful_offer())
  var track = Track(offer), from = 0
  for through in [15_000, 20_000, 25_000, 33_333, max_copies] {
    expect track.move_to(offer, from) == through
    from = through + 1
  }
}

test "a track is on the offer's value, wherever it's moved to" (seed: u64) {
  var rng = random.new(seed)
  terms = draw_terms(edit rng, has_formats: each(false, true))
  offer = Projection(terms, draw_offer(edit rng, terms))
  var track = Track(offer)
  for _ in 0..5 {
    from = draw_number(edit rng, 0, max_copies)
    through = track.move_to(offer, from)
    for copies in [from, draw_number(edit rng, from, through), through] {
      expect track.base.add(track.gain.mul_int(copies)) == offer.discounted_value(copies)
    }
  }
}
