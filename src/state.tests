// These tests break each rule in `State.rules` on purpose. The routes never do, so nothing else
// would notice if a rule were weakened or removed.
import ./samples { sample_auction }

const sample = sample_auction()

fn is_allowed(user_id: Str, make_edit: fn(edit State)) -> Bool {
  before = State {}
  var after = copy before, tx = saved_state.fake_tx(user_id, Moment.epoch())
  make_edit(edit after)
  saved_state.run_rules(before, after, edit tx)
  tx.broken_rule is none
}

fn add(edit state: State, number: Int) { state.auctions.put("{number}", sample) }

test "an auction belongs to the agent who made it" {
  expect is_allowed("agent", state => add(edit state, 0))
  expect not is_allowed("other", state => add(edit state, 0))
}

test "an agent has at most 10,000 auctions" {
  expect is_allowed("agent", state => for i in 0..10_000 { add(edit state, i) })
  expect not is_allowed("agent", state => for i in 0..10_001 { add(edit state, i) })
}
