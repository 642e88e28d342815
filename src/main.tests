// Tests of the whole server, which find each route by themselves.
import server/access_test { Customer }
import server/request_search
import server/scenarios { as_user, checkpoint, wait }
import ./offer { Offer, TakenFormat }
import ./samples { format_terms, hopeful_offer, sample_terms, usual_offer }
import ./scenes {
  DraftBody, Right, appraise_as, decline_as, extension, log_in, password_change, replace_as,
  seal_as, sign_up_cast, top_as, with_server,
}
import ./terms { Format, Scenario, Terms, Territory }

// Every name in a customer's drafts and offers begins with the customer's, so that a leak is
// noticed.
fn marked_draft(terms: Terms, mark: Str) -> DraftBody {
  DraftBody {
    terms: Terms {
      ..terms,
      title: mark + terms.title,
      formats: terms.formats.map(all => all.map(each => Format { ..each, name: mark + each.name })),
      territories: terms.territories.map(each => Territory { ..each, name: mark + each.name }),
      scenarios: terms.scenarios.map(each => Scenario { ..each, name: mark + each.name }),
    },
    publishers: ["{mark}ash", "{mark}birch"],
    topping: Right { publisher: "{mark}prior" },
  }
}

fn marked_offer(offer: Offer, mark: Str) -> Offer {
  Offer {
    ..offer,
    territories: offer.territories.map(name => mark + name),
    formats: offer.formats.map(all => all.map(each => TakenFormat {
      ..each,
      name: mark + each.name,
    })),
  }
}

// A customer is an agent, together with the publishers that they deal with.
fn set_up_customer(name: Str) -> Customer {
  cast = sign_up_cast(name)
  (draft, offer) = (marked_draft(sample_terms(), name), marked_offer(hopeful_offer(), name))
  _ = replace_as(cast.agent, cast.draft(draft), draft.with_hit_named("smash"))
  open = cast.open(draft)
  _ = seal_as(cast.ash, open, offer)
  _ = appraise_as(cast.ash, open, offer)
  _ = cast.agent.post("{open}/extend", extension(1h))

  format_draft = marked_draft(format_terms(), name)
  format_offer = marked_offer(usual_offer(), name)
  _ = replace_as(cast.agent, cast.draft(format_draft), format_draft.with_hit_named("smash"))
  with_formats = cast.open(format_draft)
  _ = seal_as(cast.ash, with_formats, format_offer)
  _ = appraise_as(cast.ash, with_formats, format_offer)

  // These close within the set-up, which answers two of their topping rounds.
  closing_soon = marked_draft(sample_terms(closes_at: Moment.from_ms(checkpoint().at) + 5s), name)
  closed = List.filled_by(3, _ => cast.open(closing_soon))
  for path in closed { _ = seal_as(cast.ash, path, offer) }
  wait(8s)
  _ = top_as(cast.prior, closed[0], offer)
  _ = decline_as(cast.prior, closed[1])

  // Birch changes its password, and later does so again to shut out an editor.
  password = "{name}birch password"
  renewal = password_change(password, password)
  birch = as_user("{name}birch").with_login(cast.birch.post("/password", renewal))
  editor = log_in("{name}birch")

  spare = log_in("{name}agent")
  Customer {
    people: [cast.agent, cast.ash, cast.prior],
    leavers: [
      (spare, spare.new_request("POST", "/logout", "")),
      (editor, birch.new_request("POST", "/password", renewal)),
    ],
  }
}

test "each route keeps customers apart" with scenarios {
  set_time_limit(5m)

  // Any agent may invite any account, by its name. auction_routes.tests tries a stranger's PUT.
  access_test.run(with_server, set_up_customer, [
    :shared("POST /auctions"),
    :shared("PUT /auctions/:id"),
  ])
}

// This sends thousands of generated requests, and fails if one breaks a rule in state.stet, causes
// a panic or gets a 500.
test "no sequence of requests breaks a rule" (seed: request_search.Seed) with scenarios {
  set_time_limit(8m)
  request_search.run(with_server, seed, set_up_customer)
}
