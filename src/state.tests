// These tests break each rule in `State.rules` on purpose. The mutations never do, so nothing else
// would notice if a rule were weakened or removed.
import calls { CallError }
import ../share/streets { Street }
import ./puzzle { anns_puzzle }
import ./writing { answer, loose, rival, tight, worded, wrong }

const teacher = Role.teacher.rank()

fn is_allowed(user_id: Str, before: State, after: State, role: Int = 0) -> Bool {
  var tx = saved_state.fake_tx(user_id, Moment.epoch(), role)
  saved_state.run_rules(before, after, edit tx)
  tx.broken_rule is none
}

// A State that has Ann's puzzle, after these events.
fn having(events: fn(edit Puzzle) fails CallError) -> State {
  var sample = State {}, puzzle = anns_puzzle()
  events(edit puzzle)
  sample.save_puzzle("1", puzzle)
  sample
}

fn untested() -> State {
  having(_ => {})
}

fn with_attempt(tester_id: Str, street: Street) -> State {
  var sample = untested()
  attempt = Attempt { street, revision: 1, outcome: :missed, at: Moment.epoch() }
  sample.attempts.put(("1", tester_id, "a"), Private(tester_id, attempt))
  sample
}

test "only a teacher can set someone else's name" {
  var named = State {}
  named.names.put("ann", "Ann")
  expect is_allowed("ann", State {}, named)
  expect not is_allowed("bo", State {}, named)
  expect is_allowed("bo", State {}, named, role: teacher)
}

test "only its author publishes or rewords a puzzle" {
  expect is_allowed("ann", State {}, untested())
  expect not is_allowed("bo", State {}, untested())

  repaired = having(it => it.reword(worded(tight), Moment.epoch()))
  expect is_allowed("ann", untested(), repaired)
  expect not is_allowed("bo", untested(), repaired, role: each(0, teacher))
}

fn solved(clues: [Str], is_accepted: Bool) -> State {
  having(it => {
    _ = it.attempt("bo", answer())
    it.reword(worded(clues), Moment.epoch())
    if is_accepted { it.accept() }
  })
}

test "only a teacher accepts a wording, and never their own" {
  (ready, accepted) = (solved(loose, is_accepted: false), solved(loose, is_accepted: true))
  expect is_allowed("tess", ready, accepted, role: teacher)
  expect not is_allowed("bo", ready, accepted)
  expect not is_allowed("ann", ready, accepted, role: teacher)
  expect not is_allowed("ann", accepted, solved(tight, is_accepted: true))
}

test "a puzzle's answer and history never change" {
  expect not is_allowed("ann", untested(), State {})
  expect not is_allowed("ann", having(it => { _ = it.attempt("bo", rival()) }), untested())
  expect not is_allowed("bo", having(it => it.give_up("bo")), untested())
  expect not is_allowed("ann", having(it => it.reword(worded(tight), Moment.epoch())), untested())

  new_answer = having(it => { it = Puzzle("ann", worded(loose), rival(), Moment.epoch()) })
  expect not is_allowed("ann", untested(), new_answer)
}

test "only pupils test, and each in their own name" {
  street = each(answer(), rival())
  tested = having(it => { _ = it.attempt("bo", street) })
  expect is_allowed("bo", untested(), tested)
  expect not is_allowed("ann", untested(), tested)
  expect not is_allowed("ann", State {}, tested)
  expect not is_allowed("bo", untested(), tested, role: teacher)
}

test "an attempt is a classmate's own, is kept, and is a challenge if it's a second solution" {
  expect is_allowed("bo", untested(), with_attempt("bo", wrong()))
  expect not is_allowed("ann", untested(), with_attempt(each("ann", "bo"), wrong()))
  expect not is_allowed("bo", with_attempt("bo", wrong()), untested())
  expect not is_allowed("bo", untested(), with_attempt("bo", rival()))
}
