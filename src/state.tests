// These tests break each rule in `State.rules` on purpose. The mutations never do, so nothing else
// would notice if a rule were weakened or removed.
import calls { CallError }
import ./puzzle { anns_puzzle }

// Returns whether the rules let `user_id` make this edit, starting from a State in which Ann has
// one puzzle.
fn is_allowed(user_id: Str, role: Int = 0, make_edit: fn(edit State) fails CallError) -> Bool {
  var before = State {}
  before.save_puzzle("1", anns_puzzle())
  var after = copy before, tx = saved_state.fake_tx(user_id, Moment.epoch(), role)
  make_edit(edit after)
  saved_state.run_rules(before, after, edit tx)
  tx.broken_rule is none  // It's an Error, whose text() is the rule's message, or else its name.
}

test "only a teacher can set someone else's name" {
  expect is_allowed("ann", current => current.names.put("ann", "Ann"))
  expect not is_allowed("bo", current => current.names.put("ann", "Ann"))
  expect is_allowed("bo", Role.teacher.rank(), current => current.names.put("ann", "Ann"))
}

test "nobody publishes in someone else's name" {
  expect is_allowed("ann", current => current.save_puzzle("2", anns_puzzle()))
  expect not is_allowed("bo", current => current.save_puzzle("2", anns_puzzle()))
}
