import random
import ./amounts { Money, Percent }
import ./discount { Discounting }
import ./drawn { draw_number, draw_offer, draw_terms }
import ./offer { Installment, Offer, TakenFormat }
import ./royalty { Scale, Tier }
import ./samples { cautious_offer, format, hopeful_offer, plain_offer, plain_terms, sample_terms }
import ./terms { Terms }

fn project(offer: Offer) -> Projection { Projection(sample_terms(), offer) }

test "the lead changes at the exact copy" {
  // At n copies, the hopeful offer is worth 30,000 + 0.8 (1.2n - 30,000) + 0.64 (1.8n - 20,000),
  // once its first statement pays. Until 25,000 it's 30,000 + 0.64 (3n - 50,000), which is only
  // 46,000 there. The first of those passes the cautious offer's 53,000 at 28,314.4.
  expect stretches([project(cautious_offer()), project(hopeful_offer())], amounts.max_copies) == [
    Stretch { from: 0, through: 28_314, leader: 0 },
    Stretch { from: 28_315, through: amounts.max_copies, leader: 1 },
  ]
}

test "the earlier of two equal offers leads throughout, and nobody leads without offers" {
  hopeful = project(hopeful_offer())
  most = each(0, 1, amounts.max_copies)
  expect stretches([hopeful, hopeful], most) == [Stretch { from: 0, through: most, leader: 0 }]
  expect stretches([], most) == []
}

test "the smallest gap decides the lead, and none leaves it with the earlier offer" {
  // A cent in a hundred years, at 100%, is worth about 2^-100 of one.
  terms = Terms { ..plain_terms(), discount_percent: 100 }
  (cents, leader) = each((Money(0), 0), (Money(0.01), 0), (Money(0.02), 1))
  offers = [Money(0.01), cents].map(
    late => Projection(terms, plain_offer([(9_000_000_000, 0), (late, 36_525)], percent: 0))
  )
  expect stretches(offers, 1000) == [Stretch { from: 0, through: 1000, leader }]
}

// Each scale touches the same curve at a point of its own, where it leads.
test "any number of offers can each take the lead in turn" {
  count = each(1, 2, 3, 7, 50)
  offers = List.filled_by(count, i => {
    turn = i * 11 % count + 1
    Projection(plain_terms(), Offer {
      ..plain_offer([]),
      royalties: [Tier { above: 0, percent: 0 }, Tier { above: 2 * turn, percent: Percent(turn) }],
    })
  })

  found = stretches(offers, 300)
  expect found == tried_in_turn(offers, 300) and found.size == count
}

// The first of the offers that are worth the most.
fn best_at(offers: [Projection], copies: Copies) -> Size {
  values = offers.map(offer => offer.discounted_value(copies))
  values.find_where(value => values.all(other => value.compare(other) >= 0)) else panic("one is")
}

// With so few values, offers often tie and often cross within a few hundred copies.
type Few = Int where 0 <= it <= 5
data Sketch { advance: Few, rate: Few, tier_start: Few, rise: Few, takes_uk: Bool }

fn Sketch.offer(self) -> Offer {
  advance = Money(@advance * 60)
  Offer {
    advance,
    installments: [Installment { date: sample_terms().statements[0].date, amount: advance }],
    territories: if @takes_uk { ["US", "UK"] } else { ["US"] },
    royalties: @scale(),
  }
}

fn Sketch.scale(self) -> Scale {
  [
    Tier { above: 0, percent: Percent(@rate * 3) },
    Tier { above: 1 + @tier_start * 37, percent: Percent(@rate * 3 + 1 + @rise * 4) },
  ]
}

test "the stretches agree with trying every number of copies" (
  first: Sketch,
  second: Sketch,
  others: List<Sketch>,
  uk_value: Few,
  discount: Percent,
  discounting: Discounting,
) {
  var terms = sample_terms()
  terms.territories[1].unsold_value = Money(uk_value * 24)
  terms.discount_percent = discount
  terms.discounting = discounting
  var offers = [first, second].map(sketch => Projection(terms, sketch.offer()))
  for sketch in others.first_items(4) { offers.push(Projection(terms, sketch.offer())) }
  expect stretches(offers, 400) == tried_in_turn(offers, 400)
}

// Each sketch has the scale for print, and perhaps another for ebooks.
test "with formats, the stretches agree with trying every number of copies" (
  first: (Sketch, Sketch?),
  second: (Sketch, Sketch?),
  others: List<(Sketch, Sketch?)>,
  ebook_value: Few,
  discount: Percent,
) {
  var terms = Terms {
    ..sample_terms(),
    list_price: none,
    formats: [
      format("print", 20, net_percent: 50, sales_percent: 63, unsold_value: 0),
      format(
        "ebook",
        19.99,
        net_percent: 70,
        sales_percent: 37,
        unsold_value: Money(ebook_value * 24),
      ),
    ],
    discount_percent: discount,
  }

  terms.territories[1].unsold_value = 24
  offers = ([first, second] + others.first_items(4)).map(((print, ebook)) => {
    var formats: List<TakenFormat> = [
      TakenFormat { name: "print", basis: :list, royalties: print.scale() },
    ]
    if ebook is some(sketch) {
      formats.push(TakenFormat { name: "ebook", basis: :net, royalties: sketch.scale() })
    }

    Projection(terms, Offer { ..print.offer(), royalties: none, formats })
  })

  expect stretches(offers, 400) == tried_in_turn(offers, 400)
}

fn tried_in_turn(offers: [Projection], most: Copies) -> List<Stretch> {
  var expected = List<Stretch>()
  for copies in 0..=most {
    leader = best_at(offers, copies)
    var from = copies
    if expected.last() is some(last) and last.leader == leader {
      from = last.from
      _ = expected.pop()
    }

    expected.push(Stretch { from, through: copies, leader })
  }

  expected
}

test "the right offer leads at both ends of each stretch and inside it, at every size" (seed: u64) {
  var rng = random.new(seed)
  terms = draw_terms(edit rng, has_formats: each(false, true))
  offers =
    List.filled_by(draw_number(edit rng, 2, 8), _ => Projection(terms, draw_offer(edit rng, terms)))

  var next = 0
  for stretch in stretches(offers, amounts.max_copies) {
    expect stretch.from == next
    next = stretch.through + 1
    inside = List.filled_by(5, _ => draw_number(edit rng, stretch.from, stretch.through))
    for copies in [stretch.from, stretch.through] + inside {
      expect best_at(offers, copies) == stretch.leader
    }
  }

  expect next == amounts.max_copies + 1
}
