// These tests break each rule in `State.rules` on purpose. The routes never do, so nothing else
// would notice if a rule were weakened or removed.
import ./auction { Stage }
import ./royalty { Tier }
import ./topping { Answer }
import ./samples { cautious_offer, hopeful_offer, party, sample_auction }

const draft = sample_auction()
const closing = draft.setup.terms.closes_at

fn at_stage(stage: Stage) -> Auction { Auction { ..draft, stage } }

const cautious = Bid { publisher: party("ash"), offer: cautious_offer() }
const hopeful = Bid { publisher: party("birch"), offer: hopeful_offer() }

// Starts from a State in which `auction` has the id "a", and those two offers.
fn is_allowed(auction: Auction, user_id: Str, now: Moment, make_edit: fn(edit State)) -> Bool {
  var before = State {}
  before.auctions.put("a", auction)
  for bid in [cautious, hopeful] {
    before.offers.put(("a", bid.publisher.id), Sealed { offer: bid.offer, sequence: "0" })
  }

  keeps_rules(before, user_id, now, make_edit)
}

fn keeps_rules(
  before: State,
  user_id: Str,
  now: Moment,
  approved: Agents = :everyone,
  make_edit: fn(edit State),
) -> Bool {
  var after = copy before, tx = saved_state.fake_tx(user_id, now)
  make_edit(edit after)
  with settings.Given = settings.give(approved) { saved_state.run_rules(before, after, edit tx) }
  tx.broken_rule is none
}

fn may_become(was: Auction, user_id: Str, now: Moment, changed: Auction) -> Bool {
  is_allowed(was, user_id, now, state => state.auctions.put("a", changed))
}

test "only its agent can write or open a draft" {
  user = each("agent", "ash", "")
  now = closing - 1h
  expect is_allowed(draft, user, now, state => state.auctions.put("b", draft)) == (user == "agent")
  expect is_allowed(draft, user, now, state => state.auctions.remove("a")) == (user == "agent")
  expect may_become(draft, user, now, at_stage(:open)) == (user == "agent")
  expect not may_become(draft, user, now, Auction { ..draft, agent: party("ash") })
}

test "only an approved agent can write or open a draft, but any agent can remove one" {
  (listed, now) = (each("agent", "ash"), closing - 1h)
  approved = Agents.only(Set.of([copy listed]))
  var before = State {}
  before.auctions.put("a", draft)
  var changed = copy draft
  changed.setup.terms.scenarios[0].copies += 1

  (id, auction) = each(("b", draft), ("b", at_stage(:open)), ("a", changed), ("a", at_stage(:open)))
  expect keeps_rules(before, "agent", now, approved, state => state.auctions.put(id, auction))
    == (listed == "agent")
  expect keeps_rules(before, "agent", now, approved, state => state.auctions.remove("a"))
}

test "no auction opens over 180 days before its closing time" {
  (id, early_by) = (each("a", "b"), each(4320h, 4320h + 1ms, 24h * 372))
  now = closing - early_by
  expect is_allowed(draft, "agent", now, state => state.auctions.put(id, at_stage(:open)))
    == (early_by == 4320h)
  expect is_allowed(draft, "agent", now, state => state.auctions.put("b", draft))
  expect may_become(at_stage(:open), "agent", now, extended(720h))
}

test "the terms never change once offers are open" {
  (open, now) = (at_stage(:open), closing - 1h)
  var changed = copy open
  changed.setup.terms.scenarios[0].copies += 1
  expect may_become(draft, "agent", now, changed)
  expect not may_become(open, "agent", now, changed)
  expect not may_become(open, "agent", now, draft)
  expect not is_allowed(open, "agent", now, state => state.auctions.remove("a"))
}

test "an auction's discounting never changes once it has opened" {
  exact = at_stage(:open)
  var cut_short = copy exact
  cut_short.setup.terms.discounting = :nine_places
  (was, changed) = each((exact, cut_short), (cut_short, exact))
  expect not may_become(was, "agent", closing - 1h, changed)
}

test "only its invited publisher can change an offer, and only before closing" {
  sealed = Sealed { offer: cautious_offer(), sequence: "1" }
  (user, owner) = (each("ash", "birch", "agent", "prior"), each("ash", "prior"))
  (stage, now) = (each(Stage.draft, Stage.open), each(closing - 1ms, closing))
  expect is_allowed(at_stage(stage), user, now, state => state.offers.put(("a", owner), sealed))
    == (user == "ash" and owner == "ash" and stage is :open and now < closing)
}

fn extended(by: Duration, stage: Stage = :open) -> Auction {
  Auction { ..at_stage(stage), extended_to: closing + by }
}

test "only its agent moves a closing time, later, by up to 30 days" {
  (user, now) = (each("agent", "ash", "prior", ""), closing - 1h)
  (was, was_by) = each((at_stage(:open), 0h), (extended(2h), 2h))
  by = each(-1ms, 1h, 2h + 1ms, 720h, 720h + 1ms)
  expect may_become(was, user, now, extended(by)) == (user == "agent" and was_by < by <= 720h)
  expect not may_become(extended(2h), user, now, at_stage(:open))
}

test "an auction can't open already extended" {
  id = each("a", "b")
  expect not is_allowed(draft, "agent", closing - 1h, state => state.auctions.put(id, extended(1h)))
}

test "an auction that has reached closing stays closed" {
  (was, closes_at) = each((at_stage(:open), closing), (extended(2h), closing + 2h))
  now = closes_at + each(-1ms, 0ms, 1ms)
  expect may_become(was, "agent", now, extended(5h)) == (now < closes_at)

  // Even if the clock is set back.
  for stage in [Stage.unsold, Stage.sold(hopeful), led_by(hopeful).stage] {
    expect not may_become(at_stage(stage), "agent", now, extended(5h, stage))
    expect not may_become(at_stage(stage), "agent", now, extended(5h))
  }
}

test "an extended auction takes offers until its new closing time, and closes no sooner" {
  (now, closes_at) = (closing + each(0h, 2h - 1ms, 2h), closing + 2h)
  expect is_allowed(extended(2h), "ash", now, state => state.offers.remove(("a", "ash")))
    == (now < closes_at)

  round = Round { ..round_led_by(hopeful), until: now + 48h }
  expect may_become(extended(2h), "", now, extended(2h, :topping(round))) == (now == closes_at)
}

const until = closing + 48h

fn round_led_by(leader: Bid) -> Round {
  Round { right: draft.setup.topping else panic("the sample has one"), leader, until }
}

fn led_by(leader: Bid, answer: Answer = :waiting) -> Auction {
  at_stage(:topping(Round { ..round_led_by(leader), answer }))
}

test "offers are opened on time, and the best one leads" {
  open = at_stage(:open)
  expect may_become(open, "", closing, led_by(hopeful))
  expect not may_become(open, "agent", closing - 1ms, at_stage(:topping(Round {
    ..round_led_by(hopeful),
    until: until - 1ms,
  })))

  expect not may_become(open, "", closing, led_by(cautious))
  expect not may_become(open, "", closing, led_by(Bid { ..hopeful, publisher: party("ash") }))
  expect not may_become(open, "", closing, at_stage(:unsold))

  renamed = Bid { ..hopeful, publisher: Party { id: "birch", name: "ash" } }
  expect not may_become(open, "", closing, led_by(renamed))
}

test "of two offers with the same value, the earlier one leads" {
  (earlier, later) = each(("ash", "birch"), ("birch", "ash"))
  var before = State {}
  before.auctions.put("a", at_stage(:open))
  before.offers.put(("a", earlier), Sealed { offer: hopeful.offer, sequence: "1" })
  before.offers.put(("a", later), Sealed { offer: hopeful.offer, sequence: "2" })

  leader = each(earlier, later)
  closed = led_by(Bid { ..hopeful, publisher: party(leader) })
  expect keeps_rules(before, "", closing, state => state.auctions.put("a", closed))
    == (leader == earlier)
}

test "the previous publisher gets their chance to top" {
  var harder = round_led_by(hopeful)
  harder.right.margin_percent = 11
  closed = each(
    Stage.sold(hopeful),
    Stage.topping(harder),
    Stage.topping(Round { ..round_led_by(hopeful), until: until - 1ms }),
    Stage.topping(Round { ..round_led_by(hopeful), answer: :declined }),
  )

  expect not may_become(at_stage(:open), "", closing, at_stage(closed))
}

test "a previous publisher who leads has nothing to top" {
  var open = at_stage(:open), round = round_led_by(hopeful)
  round.right.holder = hopeful.publisher
  open.setup.topping = round.right
  expect may_become(open, "", closing, Auction { ..open, stage: :sold(hopeful) })
  expect not may_become(open, "", closing, Auction { ..open, stage: :topping(round) })
}

test "a topping offer wins only in time, and by the margin" {
  // These are worth 13.7% more than the cautious offer, and 3.5% more.
  (enough, too_little) = (hopeful.offer, cautious_offer(percent: 10.8))
  (user, now) = (each("prior", "ash", "agent", ""), each(until - 1ms, until))
  may_answer = user == "prior" and now < until
  (answer, is_fair) = each(
    (Answer.succeeded(enough), may_answer),
    (Answer.failed(too_little), may_answer),
    (Answer.declined, may_answer),
    (Answer.lapsed, now == until),
    (Answer.succeeded(too_little), false),
    (Answer.failed(enough), false),
  )

  expect may_become(led_by(cautious), user, now, led_by(cautious, answer)) == is_fair
  expect not may_become(led_by(hopeful), user, now, led_by(cautious, answer))
}

test "no offer is taken with an installment over 3,650 days after the closing day" {
  days = each(3650, 3651, 36_525)
  sealed = Sealed { offer: cautious_offer(second_half_on_day: days), sequence: "1" }
  for open in [at_stage(:open), extended(720h)] {
    expect is_allowed(open, "ash", closing - 1h, state => state.offers.put(("a", "ash"), sealed))
      == (days == 3650)
  }

  rich = Offer {
    ..sealed.offer,
    territories: ["US", "UK"],
    royalties: [Tier { above: 0, percent: 100 }],
  }

  for answer in [Answer.failed(sealed.offer), Answer.succeeded(rich)] {
    expect may_become(led_by(cautious), "prior", closing, led_by(cautious, answer))
      == (days == 3650)
  }
}

test "a result is final" {
  ended = at_stage(each(Stage.unsold, Stage.sold(cautious)))
  expect not may_become(ended, "agent", closing, at_stage(each(Stage.open, Stage.sold(hopeful))))
  expect not may_become(
    led_by(cautious, :declined),
    "prior",
    closing,
    led_by(cautious, :succeeded(hopeful.offer)),
  )
}

test "an agent has at most 10,000 auctions" {
  more = each(9999, 10_000)
  expect (more == 9999) == is_allowed(draft, "agent", closing, state => {
    for i in 0..more { state.auctions.put("{i}", draft) }
  })
}
