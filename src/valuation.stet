// The one valuation by which offers are ranked and topped.
import big { Integer }
import json { Json }
import time { Date }
import ./amounts { Copies, Money }
import ./earner
import ./formula
import ./integers { divide_down }
import ./offer { Offer }
import ./projection { Projection }
import ./terms { Format, Scenario, Terms }
import ./units { Sold, grains_per_cent, grains_to_cents }

pub fn value_of(terms: Terms, offer: Offer) -> Money {
  claim result.units == formula.value(terms, offer)

  average_value(terms, Projection(terms, offer))
}

// The average of the offer's values in the scenarios, weighted by their chances, and rounded down.
fn average_value(terms: Terms, projection: Projection) -> Money {
  proved require projection.terms == terms
  claim result.units == formula.value(terms, projection.offer)

  var weighted = Integer.from_int(0)
  for at, scenario in terms.scenarios {
    invariant weighted.value() == terms.scenarios[..at].sum(
      each => formula.value_at(terms, projection.offer, each.copies) * each.chance_percent
    )

    value = projection.discounted_value(scenario.copies)
    weighted = weighted.add(value.mul_int(scenario.chance_percent))
  }

  whole_cents(weighted, per_cent: projection.full_worth.mul_int(100 * grains_per_cent))
}

fn whole_cents(amount: Integer, per_cent: Integer) -> Money {
  proved require amount.value() >= 0 and per_cent.value() > 0
  claim result.units == amount.value() / per_cent.value()

  Money.units(divide_down(amount, per_cent).to_int() else panic("the limits keep it small"))
}

// The position of the leading offer. The offers are in the order that they came in.
pub fn find_leader(terms: Terms, offers: [Offer]) -> Size? {
  claim (result is none) == offers.is_empty()
  claim if result is some(leader) {
    leader < offers.size
      and (every offer in offers { value_of(terms, offer) <= value_of(terms, offers[leader]) })
      and (every at in 0..leader {
        value_of(terms, offers[at]) < value_of(terms, offers[leader])
      })
  }

  offers.find_max_by(offer => value_of(terms, offer))
}

pub data FormatOutcome { format: Text, royalties_earned: Money }

// How an offer does in one scenario.
pub data Outcome {
  scenario: Text,
  royalties_earned: Money,
  first_royalty_on: Date?,  // none if the advance is never earned out
  income: Money,            // the advance, and the royalties beyond it
  income_at_closing: Money,
  value: Money,  // that, and what's unsold
  formats: List<FormatOutcome>?? = none,
}

// A reply has `first_royalty_on` even if it's null, and this option would do the same to a plain
// optional `formats`. But an auction without formats has no such field in its replies. So it's
// optional twice over: none leaves it out, and `some(some(list))` sends the list. The third case,
// `some(none)`, would send a null, and `is_outcome` rules it out.
pub Outcome is Json { writes_null = true }

pub data Appraisal is Json { value: Money, unsold_value: Money, scenarios: List<Outcome> }

pub fn appraise(terms: Terms, offer: Offer) -> Appraisal {
  claim is_appraisal(result, terms, offer)

  appraise_projected(terms, offer, Projection(terms, offer))
}

pub fn appraise_projected(terms: Terms, offer: Offer, projection: Projection) -> Appraisal {
  proved require projection.terms == terms and projection.offer == offer
  claim is_appraisal(result, terms, offer)

  Appraisal {
    value: average_value(terms, projection),
    unsold_value: grains_to_cents(projection.unsold_grains),
    scenarios: terms.scenarios.map(scenario => outcome_in(terms, offer, projection, scenario)),
  }
}

pub spec fn is_appraisal(appraisal: Appraisal, terms: Terms, offer: Offer) -> Bool {
  appraisal.value.units == formula.value(terms, offer)
    and appraisal.unsold_value.units == formula.unsold(terms, offer) / formula.cent
    and appraisal.scenarios.size == terms.scenarios.size
    and every at, outcome in appraisal.scenarios {
      is_outcome(outcome, terms, offer, terms.scenarios[at])
    }
}

spec fn is_outcome(outcome: Outcome, terms: Terms, offer: Offer, scenario: Scenario) -> Bool {
  earned = formula.earned(terms, offer, scenario.copies, 100) / formula.cent
  sold = scenario.copies * formula.market_percent(terms, offer) * 100
  outcome.scenario == scenario.name
    and outcome.royalties_earned.units == earned
    and outcome.income.units == max(offer.advance.units, earned)
    and outcome.value.units
      == formula.value_at(terms, offer, scenario.copies)
        / (formula.cent * formula.full_worth(terms))
    and outcome.income_at_closing.units
      == formula.income_at(terms, offer, scenario.copies)
        / (formula.cent * formula.full_worth(terms))
    and formula.earns_out_on(terms, offer, scenario.copies, outcome.first_royalty_on)
    and if terms.formats is some(formats) {
      outcome.formats is some(some(outcomes))
        and are_format_outcomes(outcomes, formats, offer, sold)
    } else {
      outcome.formats is none
    }
}

// Whether these are the formats that the offer takes, in the order of the terms.
spec fn are_format_outcomes(
  outcomes: [FormatOutcome],
  formats: [Format],
  offer: Offer,
  sold: Int,
) -> Bool {
  taken = formats.filter(format => formula.taken(offer, format) is not none)
  outcomes.size == taken.size and every at, outcome in outcomes {
    outcome.format == taken[at].name
      and outcome.royalties_earned.units
        == formula.format_earned(taken[at], offer, sold) / formula.cent
  }
}

fn outcome_in(terms: Terms, offer: Offer, projection: Projection, scenario: Scenario) -> Outcome {
  proved require projection.terms == terms and projection.offer == offer
  claim is_outcome(result, terms, offer, scenario)

  payments = projection.payments(scenario.copies)
  proof projection.owes_what_is_due(scenario.copies, payments.size)
  prove payments.sum() == max(
    formula.earned(terms, projection.offer, scenario.copies, 100)
      - projection.offer.advance.units * formula.cent,
    0,
  )

  proof formula.income_is_never_negative(terms, offer, scenario.copies)
  per_cent = projection.full_worth.mul_int(grains_per_cent)
  value = projection.discounted_value(scenario.copies)
  unsold = projection.full_worth.mul(Integer.from_i128(projection.unsold_grains))
  Outcome {
    scenario: scenario.name,
    royalties_earned: grains_to_cents(projection.earned(scenario.copies, 100)),
    first_royalty_on: first_royalty_on(terms, projection, scenario.copies),
    income: projection.advance + grains_to_cents(payments.sum()),
    income_at_closing: whole_cents(value.sub(unsold), per_cent),
    value: whole_cents(value, per_cent),
    formats: if terms.formats is some(formats) {
      some(some(format_outcomes(formats, offer, projection.sold(scenario.copies, 100))))
    } else {
      none
    },
  }
}

fn format_outcomes(formats: [Format], offer: Offer, sold: Sold) -> List<FormatOutcome> {
  claim are_format_outcomes(result, formats, offer, sold)

  formats.filter_map(format => {
    earned = (try earner.for_format(format, offer)).earned(sold)
    FormatOutcome { format: format.name, royalties_earned: grains_to_cents(earned) }
  })
}

fn first_royalty_on(terms: Terms, projection: Projection, copies: Copies) -> Date? {
  proved require projection.terms == terms
  claim formula.earns_out_on(terms, projection.offer, copies, result)

  payments = projection.payments(copies)
  prove every done in 0..=payments.size {
    payments[..done].sum() == formula.due(terms, projection.offer, copies, done)
  } by {
    projection.owes_what_is_due(copies, done)
  }

  payments.find_where(payment => payment > 0).map(at => terms.statements[at].date)
}
