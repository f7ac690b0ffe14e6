import ../share/streets { street }
import ./helpers/puzzles { answer, loose, rival, tight, vague, worded, wrong }

pub fn anns_puzzle() -> Puzzle { Puzzle("ann", worded(loose), answer(), Moment.epoch()) }

// These make the changes that no mutation does, for the tests of `State.rules`.
pub fn forge_revisions(edit puzzle: Puzzle, oldest_first: [[Str]]) {
  puzzle.earlier = oldest_first.map(it => Revision { clues: worded(it).clues, at: Moment.epoch() })
  puzzle.latest = puzzle.earlier.pop() else panic("a puzzle has a revision")
}

pub fn forge_stage(edit puzzle: Puzzle, stage: Stage) { puzzle.stage = stage }
pub fn forge_challenges(edit puzzle: Puzzle, all: [Challenge]) { puzzle.challenges = all }
pub fn forge_send_backs(edit puzzle: Puzzle, all: [SendBack]) { puzzle.send_backs = all }
pub fn forge_finish(edit puzzle: Puzzle, id: Str, finish: Finish) { puzzle.finishes[id] = finish }

test "an attempt misses, challenges or solves, and only solving ends the tester's turn" {
  var puzzle = anns_puzzle()
  expect puzzle.attempt("bo", wrong()) == :missed
  expect puzzle.attempt("bo", rival()) == :challenged
  expect puzzle.finishes.is_empty() and not puzzle.is_solved()
  expect puzzle.attempt("bo", answer()) == :solved
  expect puzzle.is_solved() and puzzle.is_challenged()
}

test "bringing in another pet or another house isn't a challenge, though every clue holds" {
  var puzzle = anns_puzzle()
  cheat = street(each("ben rat, ada fish, cleo cat", "ben dog, ada fish, cleo cat, gus rat"))
  expect fits(cheat, puzzle.latest.clues)
  expect puzzle.attempt("bo", cheat) fails e and e.message.starts_with("Use each of")
}

test "an author can't test their own puzzle" {
  var puzzle = anns_puzzle()
  expect puzzle.attempt("ann", each(answer(), rival(), wrong())) fails e and e.kind is :forbidden
  expect puzzle.give_up("ann") fails e and e.kind is :forbidden
}

test "someone who gave up can challenge, but can't copy the answer" {
  var puzzle = anns_puzzle()
  puzzle.give_up("bo")
  expect puzzle.attempt("bo", answer()) fails e and e.message.contains("already seen")
  expect puzzle.attempt("bo", rival()) == :challenged
  expect not puzzle.is_solved()
}

test "a classmate's challenge counts for you only if you found it without seeing theirs" {
  var puzzle = anns_puzzle()
  _ = puzzle.attempt("bo", rival())
  puzzle.give_up("cy")
  expect puzzle.attempt("cy", rival()) fails e and e.message.contains("already found")
  expect puzzle.attempt("di", rival()) == :challenged
  expect puzzle.challenges.map(it => it.tester_id) == ["bo", "di"]
}

test "a later revision that lets an old challenge back in can't be accepted" {
  var puzzle = anns_puzzle()
  _ = puzzle.attempt("bo", rival())
  _ = puzzle.attempt("bo", answer())
  puzzle.reword(worded(tight), Moment.epoch())
  expect not puzzle.is_challenged()
  puzzle.reword(worded(["ada owns fish"]), Moment.epoch())
  expect puzzle.revision() == 3
  expect puzzle.accept() fails e and e.message.starts_with("A challenge still fits")

  expect puzzle.attempt("bo", rival()) == :challenged
  expect puzzle.challenges.size == 1
}

test "neither giving up nor challenging counts as the solve that acceptance needs" {
  var puzzle = anns_puzzle()
  puzzle.give_up("bo")
  _ = puzzle.attempt("cy", rival())
  puzzle.reword(worded(tight), Moment.epoch())
  expect puzzle.accept() fails e and e.message == "Nobody has solved this puzzle yet."
}

test "an accepted puzzle can't change until a challenge reopens it" {
  var puzzle = anns_puzzle()
  _ = puzzle.attempt("bo", answer())
  puzzle.accept()
  expect puzzle.reword(worded(tight), Moment.epoch()) fails e and e.message.contains("accepted")
  _ = puzzle.attempt("cy", rival())
  puzzle.reword(worded(tight), Moment.epoch())
  expect puzzle.stage == :open
}

test "a new title isn't a new revision" {
  var puzzle = anns_puzzle()
  puzzle.reword(worded(loose, title: "Fish Tale"), Moment.epoch())
  expect puzzle.title == "Fish Tale" and puzzle.revision() == 1
}

test "a send-back with a street stands while that fits, whatever else changes" {
  var puzzle = anns_puzzle()
  puzzle.send_back("tess", "Who has the dog?", rival(), Moment.epoch())
  for (clues, is_sent_back) in [(vague, true), (tight, false), (loose, true)] {
    puzzle.reword(worded(clues, title: "Fish Tale"), Moment.epoch())
    expect puzzle.is_sent_back() == is_sent_back
  }
}

test "a send-back with no street stands while the wording is the same, in any order of clues" {
  var puzzle = anns_puzzle()
  puzzle.send_back("tess", "Be kinder", none, Moment.epoch())
  changed = each(
    worded(loose, title: "Fish Tale"),
    Wording { ..worded(loose), story: "Once." },
    worded(tight),
    worded(vague),
  )
  puzzle.reword(changed, Moment.epoch())
  expect puzzle.status() == :testing
  puzzle.reword(worded(loose.reversed()), Moment.epoch())
  expect puzzle.status() == :sent_back
}

// No two of these differ just in spacing, and none has any to spare.
const different_texts: [Str] = [
  "", "é", "a b", "ab", "A b", "a b.", "b a", "a b c", "a bc", "a\nb", "a\n\nb", "a \nb", "a\n b",
  "a\tb", "a\u{a0}b", "a \u{a0}b",
]

table WhiteSpace | text: Str {
  space          | " "
  tab            | "\t"
  line_feed      | "\n"
  line_return    | "\r"
  no_break       | "\u{a0}"
  ideographic    | "\u{3000}"
}

type Padding = List<WhiteSpace> where it.size <= 5
type RunLength = Int where 1 <= it <= 5
data Spacing { start: Padding, runs: [RunLength; 2], end: Padding }

fn Spacing.spread(self, text: Str) -> Text {
  var spaced = @start.map(it => it.text).join("")
  for i, word in text.split_text(" ") {
    if i > 0 { spaced.add(" ".repeat(@runs[i - 1])) }
    spaced.add(word)
  }

  spaced + @end.map(it => it.text).join("")
}

test "any change to a title or a story answers a send-back, unless it's just spacing" (
  sent_spacing: Spacing,
  saved_spacing: Spacing,
) {
  is_title = each(true, false)
  texts = different_texts.filter(it => not (is_title and it.is_empty()))
  for sent in texts {
    var puzzle = anns_puzzle()
    puzzle.reword(with_text(sent_spacing.spread(sent), is_title), Moment.epoch())
    _ = puzzle.attempt("bo", answer())
    puzzle.send_back("tess", "Be kinder", none, Moment.epoch())
    for saved in texts {
      puzzle.reword(with_text(saved_spacing.spread(saved), is_title), Moment.epoch())
      expect puzzle.status() == if saved == sent { :sent_back } else { :ready }
    }
  }
}

fn with_text(text: Str, is_title: Bool) -> Wording {
  if is_title { worded(loose, title: text) } else { Wording { ..worded(loose), story: text } }
}

test "a teacher's street is no challenge until a classmate finds it, even one who has finished" {
  var puzzle = anns_puzzle()
  _ = puzzle.attempt("bo", answer())
  puzzle.send_back("tess", "Who has the dog?", rival(), Moment.epoch())
  expect not puzzle.is_challenged()
  expect puzzle.attempt("bo", rival()) == :challenged
  expect puzzle.challenges.map(it => it.tester_id) == ["bo"] and puzzle.status() == :sent_back
}
