// The agent's comparison of the sealed offers, after closing.
import json { Json }
import server/http { Request, SignedIn }
import server/verbs { Verbs }
import ./auction { Bid }
import ./lead
import ./offer { Offer }
import ./projection { Projection }
import ./state { database }
import ./terms { Terms }
import ./valuation { Appraisal }

pub fn add_routes(edit router: http.Router<Text>) {
  router.read("GET /auctions/:id/comparison", show)
}

data Ranked { publisher: Text, offer: Offer, appraisal: Appraisal }
data ScenarioLead is Json { scenario: Text, copies: Int, publisher: Text }
data SalesLead is Json { from_copies: Int, through_copies: Int, publisher: Text }

data Comparison is Json {
  offers: List<Ranked>,  // the leader first
  lead_by_scenario: List<ScenarioLead>,
  lead_by_sales: List<SalesLead>,  // from no sales up to the highest scenario's
}

fn show(caller: SignedIn<Text>, request: Request, id: Str) -> Comparison {
  database.read(request, state => {
    bids = state.opened_bids(caller.id, id)
    compare(state.terms(caller.id, id), bids)
  })
}

// The bids are in the order that they came in, and the sort keeps that order in a tie.
fn compare(terms: Terms, bids: [Bid]) -> Comparison {
  var offers = bids.map(bid => Ranked {
    publisher: bid.publisher.name,
    offer: bid.offer,
    appraisal: valuation.appraise(terms, bid.offer),
  })

  offers.sort_by_int(ranked => -ranked.appraisal.value.units)

  most =
    terms.scenarios.map(scenario => scenario.copies).max() else panic("their chances add up to 100")
  stretches = lead.stretches(bids.map(bid => Projection(terms, bid.offer)), most)
  lead_by_sales = stretches.map(stretch => SalesLead {
    from_copies: stretch.from,
    through_copies: stretch.through,
    publisher: bids[stretch.leader].publisher.name,
  })

  // Nobody leads if there are no offers.
  lead_by_scenario = terms.scenarios.filter_map(scenario => {
    leading = try lead_by_sales.first_where(each => scenario.copies <= each.through_copies)
    ScenarioLead { scenario: scenario.name, copies: scenario.copies, publisher: leading.publisher }
  })

  Comparison { offers, lead_by_scenario, lead_by_sales }
}
