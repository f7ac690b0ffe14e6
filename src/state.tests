// These tests break each rule in `State.rules` on purpose. The mutations never do, so nothing else
// would notice if a rule were weakened or removed. Each names the rule that has to object, so that
// another can't cover for it.
import calls { CallError }
import ../share/streets { street, Street }
import ./helpers/puzzles { answer, extended, loose, rival, tight, vague, worded, wrong }
import ./puzzle {
  anns_puzzle, Challenge, Finish, forge_challenges, forge_finish, forge_revisions, forge_send_backs,
  forge_stage, Outcome, SendBack,
}

const teacher = Role.teacher.rank()

// Returns the name of the first rule that the change breaks.
fn broken(user_id: Str, before: State, after: State, role: Int = 0) -> Text? {
  var tx = saved_state.fake_tx(user_id, Moment.epoch(), role)
  saved_state.run_rules(before, after, edit tx)
  tx.broken_rule.map(it => Text(it.text()))
}

// A State that has just Ann's puzzle.
pub fn untested() -> State {
  var sample = State {}
  sample.save_puzzle("1", anns_puzzle())
  sample
}

fn State.changed(self, change: fn(edit Puzzle) fails CallError) -> State {
  var sample = copy self, puzzle = opened(@puzzles.get("1")) else panic("it has Ann's puzzle")
  change(edit puzzle)
  sample.save_puzzle("1", puzzle)
  sample
}

// Saves the attempt as it's given, and leaves the puzzle alone.
fn State.with_row(self, tester: Str, street: Street, outcome: Outcome, revision: Int = 1) -> State {
  var sample = copy self
  attempt = Attempt { street, revision, outcome, at: Moment.epoch() }
  sample.attempts.put(("1", tester, "{@attempts.size()}"), Private(tester, attempt))
  sample
}

// Changes the puzzle as an attempt would, but doesn't save the attempt.
fn State.with_effect(self, tester_id: Str, street: Street) -> State {
  @changed(it => { _ = it.attempt(tester_id, street) })
}

fn State.solved_by(self, tester_id: Str) -> State {
  @with_effect(tester_id, answer()).with_row(tester_id, answer(), :solved)
}

fn State.challenged_by(self, tester_id: Str) -> State {
  @with_effect(tester_id, rival()).with_row(tester_id, rival(), :challenged)
}

fn State.reworded(self, clues: [Str]) -> State {
  @changed(it => it.reword(worded(clues), Moment.epoch()))
}

fn State.sent_back(self, teacher_id: Str = "tess", street: Street? = none) -> State {
  @changed(it => it.send_back(teacher_id, "Look again", street, Moment.epoch()))
}

fn State.accepted(self) -> State { @changed(it => it.accept()) }
fn State.withdrawn(self) -> State { @changed(it => it.withdraw()) }
fn State.reopened(self) -> State { @changed(it => forge_stage(edit it, :open)) }

fn State.with_name(self, name: UserName) -> State {
  var sample = copy self
  sample.names.put("ann", name)
  sample
}

test "setting someone else's name, or changing even your own, as a pupil" {
  rule = "only a teacher changes a name, or sets someone else's"
  named = State {}.with_name("Ann")
  expect broken("ann", State {}, named) is none
  expect broken("bo", State {}, named) == rule
  expect broken("bo", State {}, named, role: teacher) is none

  (user_id, changed) = (each("ann", "bo"), each(named.with_name("Anne"), State {}))
  expect broken(user_id, named, changed) == rule
  expect broken(user_id, named, changed, role: teacher) is none
}

test "changing a puzzle or an attempt along with a name" {
  before = untested().solved_by("bo").accepted().with_name("Ann")
  changed = each(before.sent_back(), before.withdrawn(), before.with_row("cy", wrong(), :missed))
  expect broken("tess", before, changed.with_name("Anne"), role: teacher)
    == "changing a name changes no puzzle or attempt"
}

test "publishing or rewording someone else's puzzle" {
  rule = "only its author publishes or rewords a puzzle"
  expect broken("ann", State {}, untested()) is none
  expect broken("bo", State {}, untested()) == rule

  repaired = untested().reworded(tight)
  expect broken("ann", untested(), repaired) is none
  expect broken("bo", untested(), repaired, role: each(0, teacher)) == rule
}

test "publishing as a teacher, who may still repair what they wrote as a pupil" {
  expect broken("ann", State {}, untested(), role: teacher) == "only pupils publish"
  expect broken("ann", untested(), untested().reworded(tight), role: teacher) is none
}

fn State.with_puzzle(self, id: Str, solution: Street, author_id: Str = "ann") -> State {
  var sample = copy self
  sample.save_puzzle(id, Puzzle(author_id, worded(vague, title: id), solution, Moment.epoch()))
  sample
}

test "publishing an answer again, whatever became of the first puzzle" {
  rule = "no pupil publishes the same answer twice"
  first = each(untested(), untested().solved_by("bo").accepted(), untested().withdrawn())
  expect broken("ann", first, first.with_puzzle("2", answer())) == rule
  expect broken("ann", first, first.with_puzzle("2", rival()).with_puzzle("3", rival())) == rule

  expect broken("bo", first, first.with_puzzle("2", answer(), author_id: "bo")) is none
  for other in [rival(), extended(answer(), 1), street("ben dog, ada fish, cleo rat")] {
    expect broken("ann", first, first.with_puzzle("2", other)) is none
  }
}

test "accepting as a pupil or the author, or rewording what's accepted" {
  rule = "only a teacher accepts a wording, and never their own"
  ready = untested().solved_by("bo")
  expect broken("tess", ready, ready.accepted(), role: teacher) is none
  expect broken("bo", ready, ready.accepted()) == rule
  expect broken("ann", ready, ready.accepted(), role: teacher) == rule
  expect broken("ann", ready.accepted(), ready.reworded(tight).accepted()) == rule
}

test "reopening an accepted puzzle that no challenge fits" {
  rule = "only a challenge that fits, or a send-back, reopens a puzzle"
  unsound = untested().solved_by("bo").accepted()
  expect broken("cy", unsound, unsound.challenged_by("cy")) is none

  sound = untested().challenged_by("bo").solved_by("bo").reworded(tight).accepted()
  expect broken("tess", sound, sound.sent_back(), role: teacher) is none
  expect broken(each("ann", "cy"), sound, sound.reopened(), role: each(0, teacher)) == rule
  expect broken("ann", sound, sound.reopened().reworded(loose)) == rule

  answered = untested().solved_by("bo").sent_back().reworded(tight).accepted()
  expect broken("tess", answered, answered.reopened(), role: teacher) == rule
}

test "withdrawing as a classmate, or as the author of an accepted puzzle" {
  rule = "only a teacher withdraws a puzzle, or its author until it's accepted"
  ready = untested().solved_by("bo")
  expect broken("ann", ready, ready.withdrawn()) is none
  expect broken("ann", ready.accepted(), ready.withdrawn(), role: each(0, teacher)) == rule

  before = each(copy ready, ready.accepted())
  expect broken("tess", before, before.withdrawn(), role: teacher) is none
  expect broken("bo", before, before.withdrawn()) == rule
}

test "bringing back, changing or testing a withdrawn puzzle" {
  rule = "withdrawing is final"
  ready = untested().solved_by("bo")
  gone = ready.withdrawn()
  expect broken("ann", gone, ready) == rule
  expect broken("tess", gone, ready.accepted(), role: teacher) == rule
  expect broken("ann", gone, ready.reworded(tight).withdrawn()) == rule
  expect broken("cy", gone, ready.challenged_by("cy")) == rule
  expect broken("tess", gone, ready.sent_back().withdrawn(), role: teacher) == rule
  expect broken("cy", gone, gone.with_row("cy", wrong(), :missed)) == rule
}

const history_rule = "a puzzle's answer and history never change"

test "changing a puzzle's answer, or forgetting some of its history" {
  expect broken("ann", untested(), State {}) is not none  // Every puzzle rule refuses this.
  expect broken("ann", untested().with_effect("bo", rival()), untested()) == history_rule
  expect broken("bo", untested().changed(it => it.give_up("bo")), untested()) == history_rule
  expect broken("ann", untested().reworded(tight), untested()) == history_rule

  (author, street) = each(("ann", rival()), ("bo", answer()))
  replaced =
    untested().changed(it => { it = Puzzle(author, worded(loose), street, Moment.epoch()) })
  expect broken(author, untested(), replaced) == history_rule
}

test "changing a revision's date" {
  redated = Puzzle("ann", worded(loose), answer(), Moment.epoch() + 1h)
  expect broken("ann", untested(), untested().changed(it => { it = redated })) == history_rule
}

test "moving, repeating or making up a revision" {
  third = untested().reworded(vague).reworded(tight)
  restored = third.changed(it => forge_revisions(edit it, [loose, vague, tight, loose]))
  expect broken("ann", third, restored) is none
  expect broken("ann", State {}, third) == history_rule

  forgeries: List<List<[Str]>> = [
    [vague, loose, tight],
    [tight, vague, loose],
    [tight, loose, vague, loose],
    [loose, loose, vague, tight],
    [loose, vague, tight, tight],
    [loose, vague, tight, vague, loose],
  ]
  for revisions in forgeries {
    expect broken("ann", third, third.changed(it => forge_revisions(edit it, revisions)))
      == history_rule
  }
}

test "reordering challenges, or turning a giving up into a solve" {
  tested = untested().challenged_by("bo").challenged_by("cy").changed(it => it.give_up("cy"))
  forged = each(
    tested.changed(it => forge_challenges(edit it, it.challenges.reversed())),
    tested.changed(it => forge_finish(edit it, "cy", Finish { ending: :solved, revision: 1 })),
  )
  expect broken("cy", tested, forged) == history_rule
}

test "saving a revision with no clues, a repeated clue or nonsense" {
  clues = each<List<Str>>([], ["ada owns fish", "ada owns fish"], ["fish owns ada"])
  forged = untested().changed(it => forge_revisions(edit it, [loose, clues]))
  expect broken("ann", untested(), forged) == "a revision has 1 to 15 different, sensible clues"
}

test "testing as a teacher, or in someone else's name" {
  rule = "only pupils test, and each in their own name"
  tested = each(untested().solved_by("bo"), untested().challenged_by("bo"))
  expect broken("bo", untested(), tested) is none
  expect broken("ann", untested(), tested) == rule
  expect broken("ann", State {}, tested) == rule
  expect broken("bo", untested(), tested, role: teacher) == rule
}

test "an attempt that isn't a classmate's own, or that's changed or lost" {
  rule = "an attempt is a classmate's own, and never changes"
  missed = untested().with_row("bo", wrong(), :missed)
  expect broken("bo", untested(), missed) is none
  expect broken("bo", untested(), missed, role: teacher) == rule
  expect broken("ann", untested(), untested().with_row(each("ann", "bo"), wrong(), :missed)) == rule
  expect broken("bo", State {}, State {}.with_row("bo", wrong(), :missed)) == rule
  expect broken("bo", missed, untested()) == rule

  rewritten = untested().with_row("bo", street("ada cat, ben dog, cleo fish"), :missed)
  expect broken("bo", missed, rewritten) == rule
}

const marking_rule = "an attempt gets the mark and the credit that it earns"

test "saving an attempt with the wrong outcome or revision, or with a pet from elsewhere" {
  tested = untested().challenged_by("bo").solved_by("bo")
  (tried, earned) =
    each<(Street, Outcome)>((wrong(), :missed), (rival(), :challenged), (answer(), :solved))
  for outcome in Outcome.all {
    for revision in 0..=2 {
      found = broken("bo", untested(), tested.with_row("bo", tried, outcome, revision: revision))
      expect if outcome == earned and revision == 1 { found is none } else { found == marking_rule }
    }
  }

  stray = untested().with_row("bo", street("ben dog, ada rat, cleo cat"), :missed)
  expect broken("bo", untested(), stray) == marking_rule
}

test "saving a solve or a challenge that the puzzle doesn't get" {
  expect broken("bo", untested(), untested().with_row("bo", answer(), :solved)) == marking_rule
  uncredited = untested().with_row("bo", rival(), each(:missed, :challenged))
  expect broken("bo", untested(), uncredited) == marking_rule

  anothers = untested().challenged_by("cy")
  expect broken("bo", anothers, anothers.with_row("bo", rival(), :challenged)) == marking_rule
  gave_up = untested().changed(it => it.give_up("bo"))
  expect broken("bo", untested(), gave_up.with_row("bo", answer(), :solved)) == marking_rule
}

test "marking an old challenge as a new one, once it's been ruled out" {
  before = untested().challenged_by("bo").reworded(tight)
  after = before.with_row("bo", rival(), :challenged, revision: 2)
  expect broken("bo", before, after) == marking_rule
}

test "saving a solve by someone who has seen the answer" {
  finished = each(untested().solved_by("bo"), untested().changed(it => it.give_up("bo")))
  expect broken("bo", finished, finished.with_row("bo", answer(), :solved)) == marking_rule
}

const earning_rule = "a solve or a challenge is earned by a saved attempt"

test "adding a solve or a challenge without its tester's attempt at that puzzle" {
  found = each(answer(), rival())
  var before = untested().with_row("bo", wrong(), :missed).challenged_by("cy").solved_by("cy")
  elsewhere = Attempt { street: found, revision: 1, outcome: :solved, at: Moment.epoch() }
  before.attempts.put(("2", "bo", "a"), Private("bo", elsewhere))
  expect broken("bo", before, before.with_effect("bo", found)) == earning_rule
}

test "making a challenge of an old miss that the new clues let through" {
  distant = street("ada fish, ben dog, cleo cat")
  before = untested().with_row("bo", distant, :missed).reworded(vague)
  expect broken("bo", before, before.with_effect("bo", distant)) == earning_rule
}

test "finishing another revision than the latest" {
  before = untested().reworded(tight)
  expect broken("bo", before, before.changed(it => it.give_up("bo"))) is none
  finish = Finish { ending: :gave_up, revision: each(1, 3) }
  forged = before.changed(it => forge_finish(edit it, "bo", finish))
  expect broken("bo", before, forged) == earning_rule
}

fn State.with_challenge(self, tester_id: Str, street: Street, revision: Int = 1) -> State {
  challenge = Challenge { tester_id, street, revision }
  @changed(it => forge_challenges(edit it, it.challenges + [challenge]))
}

test "adding a challenge that missed, that names another revision, or twice" {
  tried = untested().with_row("bo", rival(), :challenged)
  expect broken("bo", untested(), tried.with_challenge("bo", rival())) is none
  forged = each(
    untested().with_row("bo", wrong(), :missed).with_challenge("bo", wrong()),
    tried.with_challenge("bo", rival(), revision: 2),
    tried.with_challenge("bo", rival()).with_challenge("bo", rival()),
  )
  expect broken("bo", untested(), forged) == earning_rule
}

test "adding a challenge that its tester has already made, or been shown" {
  before = untested().challenged_by("bo").changed(it => it.give_up("cy"))
  for id in ["bo", "cy", "di"] {
    after = before.with_row(id, rival(), :challenged).with_challenge(id, rival())
    expect broken(id, before, after) == if id == "di" { none } else { earning_rule }
  }
}

fn State.canceled(self, teacher_id: Str = "tess") -> State {
  @changed(it => it.cancel_send_back(teacher_id, 1))
}

fn with_send_backs(all: [SendBack]) -> State {
  untested().changed(it => forge_send_backs(edit it, all))
}

fn from_tess(street: Street? = none) -> SendBack {
  var puzzle = anns_puzzle()
  puzzle.send_back("tess", "Look again", street, Moment.epoch())
  puzzle.send_backs[0]
}

test "deleting, rewording or moving a send-back, or canceling what can't be" {
  (plain, attached) = (from_tess(), from_tess(street: rival()))
  canceled = SendBack { ..plain, canceled_by: "uma" }
  before = with_send_backs([plain, attached, canceled])
  expect broken("tess", before, before.canceled().sent_back(), role: teacher) is none

  forgeries: List<List<SendBack>> = [
    [plain, attached],
    [attached, plain, canceled],
    [SendBack { ..plain, note: "Never mind" }, attached, canceled],
    [SendBack { ..plain, note: "Never mind", canceled_by: "tess" }, attached, canceled],
    [plain, SendBack { ..attached, canceled_by: "tess" }, canceled],
    [plain, attached, plain],
    [plain, attached, SendBack { ..plain, canceled_by: "tess" }],
  ]
  for all in forgeries {
    expect broken("tess", before, with_send_backs(all), role: teacher)
      == "a send-back never changes, unless one with no street is canceled"
  }
}

test "sending back or canceling as a pupil, as the author, or in someone else's name" {
  rule = "only a teacher sends back or cancels, in their own name, and never their own puzzle"
  before = untested().sent_back()
  is_canceling = each(false, true)
  for (user_id, role, name, is_allowed) in [
    ("uma", teacher, "uma", true),
    ("uma", teacher, "tess", false),
    ("ann", teacher, "ann", false),
    ("bo", 0, "bo", false),
  ] {
    after = if is_canceling {
      before.canceled(teacher_id: name)
    } else {
      before.sent_back(teacher_id: name)
    }

    expect broken(user_id, before, after, role: role) == if is_allowed { none } else { rule }
  }

  expect broken("ann", State {}, before) == rule
}

test "adding a send-back that's about another revision, wording or cast, or that doesn't stand" {
  forged = each(
    SendBack { ..from_tess(), revision: 2 },
    SendBack { ..from_tess(), canceled_by: "tess" },
    SendBack { ..from_tess(), objection: :wording_however_spaced(worded(tight)) },
    SendBack { ..from_tess(), objection: :legacy_exact_wording(worded(loose)) },
    SendBack { ..from_tess(), objection: :street(wrong()) },
    SendBack { ..from_tess(), objection: :street(extended(rival(), 1)) },
  )
  expect broken("tess", untested(), with_send_backs([forged]), role: teacher)
    == "a new send-back is true of the latest revision"
}

test "saving a 21st send-back" {
  (full, over) =
    (with_send_backs(List.filled(20, from_tess())), with_send_backs(List.filled(21, from_tess())))
  expect broken("tess", untested(), full, role: teacher) is none
  expect broken("tess", full, over, role: teacher) == "a puzzle has at most 20 send-backs"
}

test "publishing a 201st puzzle" {
  var full = untested()
  for number in 2..=200 {
    full = full.with_puzzle("{number}", extended(answer(), number))
  }

  expect broken("ann", untested(), full) is none

  over = full.with_puzzle("201", rival())
  expect broken("ann", full, over) == "a pupil has at most 200 puzzles"
  expect broken("ann", over, over.withdrawn()) is none  // An earlier release had no limits.
}

fn with_revisions(count: Size) -> State {
  revisions = List.filled_by(count, i => if i % 2 == 0 { loose } else { tight })
  untested().changed(it => forge_revisions(edit it, revisions))
}

test "saving a 101st revision" {
  (full, over) = (with_revisions(100), with_revisions(101))
  expect broken("ann", with_revisions(99), full) is none
  expect broken("ann", full, over) == "a puzzle has at most 100 revisions"
  expect broken("ann", over, over.withdrawn()) is none
}

test "saving a tester's 201st attempt at a puzzle" {
  var full = untested()
  for _ in 0..200 { full = full.with_row("bo", wrong(), :missed) }
  expect broken("bo", untested(), full) is none

  over = full.with_row("bo", wrong(), :missed)
  expect broken("bo", full, over) == "a tester has at most 200 attempts at a puzzle"
  expect broken("cy", over, over.with_row("cy", wrong(), :missed)) is none
}
