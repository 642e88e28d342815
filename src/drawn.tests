// Terms and offers that are drawn from all that the limits allow. Generated values would seldom
// have percentages that add up, or a list at its full size.
import random { Rng }
import ./amounts { Money, Percent, max_copies }
import ./offer { Installment, Offer, TakenFormat }
import ./royalty { Scale, Tier }
import ./samples { day, sample_terms }
import ./terms { Format, Scenario, Statement, Terms, Territory }

const max_cents = 1_000_000_000_000

// A number from `low` to `high`, which is often at an end, and is otherwise of any magnitude.
pub fn draw_number(edit rng: Rng, low: Int, high: Int) -> Int {
  match rng.below(8) {
    0 => low
    1 => high
    2 | 3 | 4 => low + rng.below(high - low + 1)
    else => low + rng.below((high - low) / Int(10).pow(rng.below(6)) + 1)
  }
}

// Splits `whole` into `count` numbers, some of which may be 0.
fn split(edit rng: Rng, whole: Int, count: Int) -> List<Int> {
  cuts = [0] + List.filled_by(count - 1, _ => rng.below(whole + 1)).sorted() + [whole]
  List.filled_by(count, i => cuts[i + 1] - cuts[i])
}

// `count` different numbers from `low` to `high`, in order.
fn rising(edit rng: Rng, count: Int, low: Int, high: Int) -> List<Int> {
  top = draw_number(edit rng, low, high - count + 1)
  numbers = List.filled_by(count, _ => low + rng.below(top - low + 1)).sorted()
  List.filled_by(count, i => numbers[i] + i)
}

fn draw_price(edit rng: Rng) -> Money { Money.units(draw_number(edit rng, 1, 100_000_000)) }

fn draw_formats(edit rng: Rng, most_unsold: Int) -> List<Format> {
  shares = split(edit rng, 100, draw_number(edit rng, 1, 8))
  List.filled_by(shares.size, i => Format {
    name: "format {i}",
    list_price: draw_price(edit rng),
    net_percent: Percent.units(draw_number(edit rng, 0, 10_000)),
    sales_percent: shares[i],
    unsold_value: Money.units(draw_number(edit rng, 0, most_unsold)),
  })
}

pub fn draw_terms(edit rng: Rng, has_formats: Bool) -> Terms {
  markets = split(edit rng, 100, draw_number(edit rng, 1, 100))
  sales = split(edit rng, 100, draw_number(edit rng, 1, 40))
  days = rising(edit rng, sales.size, 0, 36_525)
  chances = split(edit rng, 100, draw_number(edit rng, 1, 20))
  most_unsold = draw_number(edit rng, 0, max_cents)
  Terms {
    ..sample_terms(),
    list_price: if has_formats { none } else { draw_price(edit rng) },
    formats: if has_formats { draw_formats(edit rng, most_unsold) } else { none },
    discount_percent: Percent.units(draw_number(edit rng, 0, 10_000)),
    territories: List.filled_by(markets.size, i => Territory {
      name: "land {i}",
      sales_percent: markets[i],
      unsold_value: Money.units(draw_number(edit rng, 0, most_unsold)),
    }),
    statements: List.filled_by(sales.size, i => Statement {
      date: day(days[i]),
      sales_percent: sales[i],
    }),
    scenarios: List.filled_by(chances.size, i => Scenario {
      name: "scenario {i}",
      copies: draw_number(edit rng, 0, max_copies),
      chance_percent: chances[i],
    }),
    discounting: if rng.below(4) == 0 { :nine_places } else { :exact },
  }
}

pub fn draw_offer(edit rng: Rng, terms: Terms) -> Offer {
  advance = draw_number(edit rng, 0, max_cents)
  payments = split(edit rng, advance, draw_number(edit rng, 1, 24))
  names = terms.territories.map(territory => territory.name)
  Offer {
    advance: Money.units(advance),
    installments: payments.map(cents => Installment {
      date: day(draw_number(edit rng, 0, 36_525)),
      amount: Money.units(cents),
    }),
    territories: rng.sample(names, draw_number(edit rng, 1, names.size)),
    royalties: if terms.formats is none { draw_scale(edit rng) } else { none },
    formats: terms.formats.map(formats => draw_taken(edit rng, formats)),
  }
}

fn draw_taken(edit rng: Rng, formats: [Format]) -> List<TakenFormat> {
  rng.sample(formats, draw_number(edit rng, 1, formats.size)).map(format => TakenFormat {
    name: format.name,
    basis: if rng.below(2) == 0 { :list } else { :net },
    royalties: draw_scale(edit rng),
  })
}

fn draw_scale(edit rng: Rng) -> Scale {
  rates = rising(edit rng, draw_number(edit rng, 1, 10), 0, 10_000)
  starts = [0] + rising(edit rng, rates.size - 1, 1, max_copies - 1)
  List.filled_by(rates.size, i => Tier { above: starts[i], percent: Percent.units(rates[i]) })
}
