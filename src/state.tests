// These tests break each rule in `State.rules` on purpose. The routes never do, so nothing else
// would notice if a rule were weakened or removed.
import ./samples

// Returns whether the rules let `user_id` make this edit, starting from a State in which Ann has
// one plan, and the facility has one instrument and has removed one manager.
fn is_allowed(user_id: Str, make_edit: fn(edit State), role: Int = 0) -> Bool {
  var before = State {}
  add_plan(edit before, "ann", 0)
  before.instruments.put("a", samples.sample_instrument())
  before.removed_managers.put(addresses.fingerprint("old@example.com"), Moment.epoch())
  var after = copy before, tx = saved_state.fake_tx(user_id, Moment.epoch(), role)
  make_edit(edit after)
  saved_state.run_rules(before, after, edit tx)
  tx.broken_rule is none  // It's an Error, whose text() is the rule's message, or else its name.
}

fn sample_plan(name: Name) -> SavedPlan {
  SavedPlan { name, created_at: Moment.epoch(), scan: samples.sample_scan() }
}

fn add_plan(edit state: State, owner: Str, number: Int) {
  state.plans.put((owner, "{number}"), Private(owner, sample_plan("slide")))
}

test "a user can change only their own plans" {
  expect is_allowed("ann", state => state.plans.remove(("ann", "0")))
  expect not is_allowed("bo", state => state.plans.remove(("ann", "0")))
  expect not is_allowed("bo", state => add_plan(edit state, "ann", 1))
}

test "a plan belongs to the user who made it" {
  plan = Private("ann", sample_plan("slide"))
  expect not is_allowed("bo", state => state.plans.insert(("bo", "1"), plan))
}

test "a saved plan is never edited" {
  expect not is_allowed(
    "ann",
    state => state.plans.put(("ann", "0"), Private("ann", sample_plan("other"))),
  )
}

test "only a manager can change instruments" {
  (role, other) = (each(0, 1, 2), Instrument { ..samples.sample_instrument(), name: "other" })
  expect is_allowed("bo", state => state.instruments.put("a", other), role) == (role > 0)
  expect is_allowed("bo", state => state.instruments.put("b", other), role) == (role > 0)
  expect is_allowed("bo", state => state.instruments.remove("a"), role) == (role > 0)
}

test "a removed manager is never forgotten" {
  (earlier, later) =
    (addresses.fingerprint("old@example.com"), addresses.fingerprint("b@example.com"))
  expect is_allowed("bo", state => state.removed_managers.put(later, Moment.epoch()), role: 2)
  expect not is_allowed("bo", state => state.removed_managers.remove(earlier), role: 2)
}

test "a user has at most 10,000 plans" {
  expect is_allowed("ann", state => for i in 1..10_000 { add_plan(edit state, "ann", i) })
  expect not is_allowed("ann", state => for i in 1..10_001 { add_plan(edit state, "ann", i) })
}

test "a removed user's plans are deleted, and nobody else's are" {
  var state = State {}, tx = saved_state.fake_tx("ann", Moment.epoch())
  for owner in ["ann", "bo"] { add_plan(edit state, owner, 0) }
  state.remove_member(edit tx, "ann")
  expect state.plans.size() == 1 and state.plans.has(("bo", "0"))
}
