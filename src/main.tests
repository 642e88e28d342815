// Tests of the whole server, which find each route by themselves.
import json
import time
import server/access_test { Customer }
import server/request_search
import server/scenarios { as_user, checkpoint, wait }
import ./samples { format_terms, hopeful_offer, terms_json, usual_offer }
import ./scenes {
  appraise_as, decline_as, draft_json, extension, log_in, marked, marked_offer, password_change,
  seal_as, sign_up_cast, top_as, with_server,
}

// A customer is an agent, together with the publishers that they deal with.
fn set_up_customer(name: Str) -> Customer {
  (cast, offer) = (sign_up_cast(name), marked_offer(hopeful_offer(), name))
  _ = cast.agent.put(cast.draft(draft_json(name)), draft_json(name).replace("hit", "smash"))
  open = cast.open(draft_json(name))
  _ = seal_as(cast.ash, open, offer)
  _ = appraise_as(cast.ash, open, offer)
  _ = cast.agent.post("{open}/extend", extension(1h))

  format_draft =
    draft_json(name).replace(marked(terms_json, name), marked(json.encode(format_terms()), name))
  format_offer = marked_offer(usual_offer(), name)
  _ = cast.agent.put(cast.draft(format_draft), format_draft.replace("hit", "smash"))
  with_formats = cast.open(format_draft)
  _ = seal_as(cast.ash, with_formats, format_offer)
  _ = appraise_as(cast.ash, with_formats, format_offer)

  // These close within the set-up, which answers two of their topping rounds.
  closes_at = time.format(Moment.from_ms(checkpoint().at) + 5s)
  closed =
    List.filled_by(3, _ => cast.open(draft_json(name).replace("2027-03-02T12:00:00Z", closes_at)))
  for path in closed { _ = seal_as(cast.ash, path, offer) }
  wait(8s)
  _ = top_as(cast.prior, closed[0], offer)
  _ = decline_as(cast.prior, closed[1])

  // Birch changes its password, and later does so again to shut out an editor.
  password = "{name}birch password"
  renewal = password_change(password, password)
  birch = as_user("{name}birch").with_login(cast.birch.post("/password", renewal))
  editor = log_in("{name}birch")

  spare = log_in("{name}agent")
  Customer {
    people: [cast.agent, cast.ash, cast.prior],
    leavers: [
      (spare, spare.new_request("POST", "/logout", "")),
      (editor, birch.new_request("POST", "/password", renewal)),
    ],
  }
}

test "each route keeps customers apart" with scenarios {
  set_time_limit(5m)

  // Any agent may invite any account, by its name. auction_routes.tests tries a stranger's PUT.
  access_test.run(with_server, set_up_customer, [
    :shared("POST /auctions"),
    :shared("PUT /auctions/:id"),
  ])
}

// This sends thousands of generated requests, and fails if one breaks a rule in state.stet, causes
// a panic or gets a 500.
test "no sequence of requests breaks a rule" (seed: request_search.Seed) with scenarios {
  set_time_limit(8m)
  request_search.run(with_server, seed, set_up_customer)
}
