// The agent's comparison of the sealed offers, after closing.
import json { Json }
import server/http { Request, SignedIn }
import server/verbs { Verbs }
import ./accounts { read_for }
import ./auction { Bid }
import ./formula
import ./lead
import ./offer { Offer }
import ./projection { Projection }
import ./terms { Terms }
import ./valuation { Appraisal }

pub fn add_routes(edit router: http.Router<Text>) {
  router.read("GET /auctions/:id/comparison", show)
}

data Ranked { publisher: Text, offer: Offer, appraisal: Appraisal }
data ScenarioLead is Json { scenario: Text, copies: Int, publisher: Text }
data SalesLead is Json { from_copies: Int, through_copies: Int, publisher: Text }

data Comparison is Json {
  offers: List<Ranked>,  // the leader first
  lead_by_scenario: List<ScenarioLead>,
  lead_by_sales: List<SalesLead>,  // from no sales up to the highest scenario's
}

fn show(caller: SignedIn<Text>, request: Request, id: Str) -> Comparison {
  read_for(caller, request, state => {
    bids = state.opened_bids(caller.id, id)
    compare(state.terms(caller.id, id), bids)
  })
}

// The bids are in the order that they came in.
fn compare(terms: Terms, bids: [Bid]) -> Comparison {
  projections = bids.map(bid => Projection(terms, bid.offer))
  lead_by_sales = leads_by_sales(terms, bids, projections)
  lead_by_scenario = leads_by_scenario(terms, bids, lead_by_sales)
  Comparison { offers: rank(terms, bids, projections), lead_by_scenario, lead_by_sales }
}

spec fn are_projected(terms: Terms, bids: [Bid], projections: [Projection]) -> Bool {
  projections.size == bids.size
    and every at, each in projections { each.terms == terms and each.offer == bids[at].offer }
}

fn Ranked.new(terms: Terms, bid: Bid, projection: Projection) -> Ranked {
  proved require projection.terms == terms and projection.offer == bid.offer
  claim result.publisher == bid.publisher.name and result.offer == bid.offer
  claim result.appraisal.value.units == formula.value(terms, bid.offer)
  claim result.appraisal.value >= 0

  proof formula.value_is_never_negative(terms, bid.offer)
  Ranked {
    publisher: bid.publisher.name,
    offer: bid.offer,
    appraisal: valuation.appraise_projected(terms, bid.offer, projection),
  }
}

fn in_order_received(terms: Terms, bids: [Bid], projections: [Projection]) -> List<Ranked> {
  proved require are_projected(terms, bids, projections)
  claim result.size == bids.size and every at, ranked in result {
    ranked.publisher == bids[at].publisher.name
      and ranked.offer == bids[at].offer
      and ranked.appraisal.value.units == formula.value(terms, ranked.offer)
      and ranked.appraisal.value >= 0
  }

  List.filled_by(bids.size, at => Ranked(terms, bids[at], projections[at]))
}

// The best comes first, and a tie keeps the order of the bids.
fn rank(terms: Terms, bids: [Bid], projections: [Projection]) -> List<Ranked> {
  proved require are_projected(terms, bids, projections)
  claim every i in 1..result.size { result[i - 1].appraisal.value >= result[i].appraisal.value }
  claim keeps_ties(
    result,
    in_order_received(terms, bids, projections),
    (a, b) => a.appraisal.value > b.appraisal.value,
  )

  var offers = in_order_received(terms, bids, projections)
  offers.sort_by_int(ranked => -ranked.appraisal.value.units)
  offers
}

// At these sales, no bid is worth more than this publisher's, and no earlier one is worth as much.
spec fn leads_at(terms: Terms, bids: [Bid], publisher: Str, copies: Int) -> Bool {
  any leader, bid in bids {
    bid.publisher.name == publisher and every at, rival in bids {
      formula.value_at(terms, rival.offer, copies) + (if at < leader { 1 } else { 0 })
        <= formula.value_at(terms, bid.offer, copies)
    }
  }
}

// Whether these give the leader for all sales, from none up to the highest scenario's.
spec fn are_leads(terms: Terms, bids: [Bid], leads: [SalesLead]) -> Bool {
  last = leads.last() else return bids.is_empty()
  leads[0].from_copies == 0
    and (every i in 1..leads.size { leads[i].from_copies == leads[i - 1].through_copies + 1 })
    and (every scenario in terms.scenarios { scenario.copies <= last.through_copies })
    and (any scenario in terms.scenarios { scenario.copies == last.through_copies })
    and every each in leads {
      each.from_copies <= each.through_copies
        and every copies in each.from_copies..=each.through_copies {
          leads_at(terms, bids, each.publisher, copies)
        }
    }
}

fn leads_by_sales(terms: Terms, bids: [Bid], projections: [Projection]) -> List<SalesLead> {
  proved require are_projected(terms, bids, projections)
  claim are_leads(terms, bids, result)

  most =
    terms.scenarios.map(scenario => scenario.copies).max() else panic("their chances add up to 100")
  stretches = lead.stretches(projections, most)
  prove every stretch in stretches {
    every copies in stretch.from..=stretch.through {
      leads_at(terms, bids, bids[stretch.leader].publisher.name, copies)
    }
  }

  stretches.map(stretch => SalesLead {
    from_copies: stretch.from,
    through_copies: stretch.through,
    publisher: bids[stretch.leader].publisher.name,
  })
}

// Nobody leads if there are no offers.
fn leads_by_scenario(terms: Terms, bids: [Bid], by_sales: [SalesLead]) -> List<ScenarioLead> {
  proved require are_leads(terms, bids, by_sales)
  claim result.size == if bids.is_empty() { 0 } else { terms.scenarios.size }
  claim every at, each in result {
    each.scenario == terms.scenarios[at].name
      and each.copies == terms.scenarios[at].copies
      and leads_at(terms, bids, each.publisher, each.copies)
  }

  if bids.is_empty() { return [] }
  terms.scenarios.map(scenario => {
    leading = by_sales.first_where(each => scenario.copies <= each.through_copies)
      else panic("they reach the highest scenario")
    ScenarioLead { scenario: scenario.name, copies: scenario.copies, publisher: leading.publisher }
  })
}
