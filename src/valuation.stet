// The one valuation by which offers are ranked and topped.
import json { Json }
import time { Date }
import ./amounts { Money }
import ./discount { full_worth }
import ./offer { Offer }
import ./projection { Projection, discounted_per_cent, grains_per_cent }
import ./terms { Scenario, Terms }

// The average of the offer's values in the scenarios, weighted by their chances, and rounded down.
pub fn value_of(terms: Terms, offer: Offer) -> Money {
  projection = Projection(terms, offer)
  weighted = terms.scenarios.sum(
    scenario => projection.discounted_value(scenario.copies) * scenario.chance_percent
  )
  whole_cents(weighted, per_cent: discounted_per_cent * 100)
}

fn whole_cents(amount: i128, per_cent: i128) -> Money { Money.units(Int(amount / per_cent)) }

// The position of the leading offer. The offers are in the order that they came in.
pub fn find_leader(terms: Terms, offers: [Offer]) -> Size? {
  claim (result is none) == offers.is_empty()
  claim if result is some(leader) {
    leader < offers.size
      and (every offer in offers { value_of(terms, offer) <= value_of(terms, offers[leader]) })
      and (every at in 0..leader {
        value_of(terms, offers[at]) < value_of(terms, offers[leader])
      })
  }

  offers.find_max_by(offer => value_of(terms, offer))
}

// How an offer does in one scenario.
pub data Outcome {
  scenario: Text,
  royalties_earned: Money,
  first_royalty_on: Date?,  // none if the advance is never earned out
  income: Money,            // the advance, and the royalties beyond it
  income_at_closing: Money,
  value: Money,  // that, and the unsold territories
}

pub Outcome is Json { writes_null = true }

pub data Appraisal is Json { value: Money, unsold_value: Money, scenarios: List<Outcome> }

pub fn appraise(terms: Terms, offer: Offer) -> Appraisal {
  claim result.value == value_of(terms, offer)

  projection = Projection(terms, offer)
  Appraisal {
    value: value_of(terms, offer),
    unsold_value: projection.unsold_value,
    scenarios: terms.scenarios.map(scenario => outcome_in(terms, projection, scenario)),
  }
}

fn outcome_in(terms: Terms, projection: Projection, scenario: Scenario) -> Outcome {
  payments = projection.payments(scenario.copies)
  value = whole_cents(projection.discounted_value(scenario.copies), discounted_per_cent)
  Outcome {
    scenario: scenario.name,
    royalties_earned: whole_cents(projection.earned(scenario.copies, 100), grains_per_cent),
    first_royalty_on: payments
      .find_where(payment => payment > 0)
      .map(at => terms.statements[at].date),
    income: projection.advance + whole_cents(payments.sum(), grains_per_cent),
    income_at_closing: value - projection.unsold_value,
    value,
  }
}
