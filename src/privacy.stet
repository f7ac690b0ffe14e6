// Proves that what a classmate reads doesn't depend on what's hidden from them. Nothing calls this
// code. Each query that reads puzzles or attempts needs a function here.
import server/backend { Tx, User }
import ../share/clues { Clue, fits }
import ../share/streets { cast_of, Street }
import ../share/wording { Wording }
import ./access
import ./board
import ./catalog
import ./puzzle { Challenge, Puzzle }
import ./roles { has_teachers_rank }
import ./state { State }
import ./writing

// ## Each reply is the same, whatever the secrets are

pub fn sheet_hides_secrets(user: User, one: State, other: State, id: Text) -> ProofOnly<Bool>
    fails nothing {
  proved require states_alike(user, one, other)
  claim result

  proof puzzle_agrees(user, one, other, id)
  proof attempts_agree(user, one, other, id)
  first = reply(() => catalog.sheet(user, one, id))
  second = reply(() => catalog.sheet(user, other, id))
  proof_only(identical(first, second))
}

pub fn list_hides_secrets(user: User, one: State, other: State) -> ProofOnly<Bool> fails nothing {
  proved require states_alike(user, one, other)
  claim result

  proof puzzles_agree(user, one, other)
  first = reply(() => catalog.list(user, one))
  second = reply(() => catalog.list(user, other))
  proof_only(identical(first, second))
}

pub fn book_hides_secrets(user: User, one: State, other: State) -> ProofOnly<Bool> fails nothing {
  proved require states_alike(user, one, other)
  claim result

  proof puzzles_agree(user, one, other)
  first = reply(() => catalog.book(user, one))
  second = reply(() => catalog.book(user, other))
  proof_only(identical(first, second))
}

pub fn board_hides_secrets(user: User, one: State, other: State) -> ProofOnly<Bool> fails nothing {
  proved require states_alike(user, one, other)
  claim result

  proof puzzles_agree(user, one, other)
  first = reply(() => board.totals(user, one))
  second = reply(() => board.totals(user, other))
  proof_only(identical(first, second))
}

pub fn used_answers_hide_secrets(user: User, one: State, other: State) -> ProofOnly<Bool>
    fails nothing {
  proved require own_puzzles_alike(user.id, one, other)
  claim result

  (these, those) = (one.puzzle_ids_by(user.id), other.puzzle_ids_by(user.id))
  proof same_members_sorted(these, those, (a, b) => a < b)
  prove every id in these { identical(one.puzzles.row(id), other.puzzles.row(id)) }
  first = reply(() => writing.used_answers(user, one))
  second = reply(() => writing.used_answers(user, other))
  proof_only(identical(first, second))
}

pub fn publish_hides_secrets(
  edit one: State,
  edit other: State,
  edit first_tx: Tx,
  edit second_tx: Tx,
  wording: Wording,
  answer: Street,
) -> ProofOnly<Bool> fails nothing {
  proved require identical(first_tx, second_tx) and own_puzzles_alike(first_tx.user_id, one, other)
  claim result

  proof own_counts_agree(first_tx.user_id, one, other)
  first = reply(() => writing.publish(edit one, edit first_tx, wording, answer))
  second = reply(() => writing.publish(edit other, edit second_tx, wording, answer))
  proof_only(identical(first, second))
}

// A refusal could give a secret away too.
type Reply<T, E> = sent(T) | refused(E)

fn reply<T, E>(ask: fn() -> T fails E) -> Reply<T, E> {
  :sent(ask() catch refusal { return :refused(refusal) })
}

// ## What's secret
// These don't call access.stet, so that they don't share its mistakes.

// Others may have made any attempts at all at the puzzles that the user is kept out of.
spec fn states_alike(user: User, one: State, other: State) -> Bool {
  identical(one.names, other.names)
    and (every id: Text { puzzles_alike(user, one.puzzle_at(id), other.puzzle_at(id)) })
    and every key: (Text, Text, Text) {
      identical(one.all_attempts().row(key), other.all_attempts().row(key))
        or (key.1 != user.id and one.puzzle_at(key.0) is some(it) and is_kept_out(user, it))
    }
}

// Everyone else may have published any puzzles at all.
spec fn own_puzzles_alike(user_id: Str, one: State, other: State) -> Bool {
  every id: Text {
    identical(one.puzzles.row(id), other.puzzles.row(id))
      or (one.puzzle_at(id)?.author_id != user_id and other.puzzle_at(id)?.author_id != user_id)
  }
}

spec fn puzzles_alike(user: User, one: Puzzle?, other: Puzzle?) -> Bool {
  identical(one, other)
    or (one is some(a)
      and other is some(b)
      and (differ_in_secrets(user, a, b) or differ_in_send_backs(user, a, b)))
}

// Even a classmate who has finished only learns whether any send-back stands.
spec fn differ_in_send_backs(user: User, one: Puzzle, other: Puzzle) -> Bool {
  not has_teachers_rank(user.role)
    and user.id != one.author_id
    and look_alike(one, other)
    and identical(one.answer, other.answer)
    and identical(one.challenges, other.challenges)
}

// The answers may be any two that have the same neighbors and pets.
spec fn differ_in_secrets(user: User, one: Puzzle, other: Puzzle) -> Bool {
  is_still_trying(user, one)
    and look_alike(one, other)
    and identical(cast_of(one.answer), cast_of(other.answer))
    and challenges_alike(one.challenges, other.challenges, user.id, one.latest.clues)
}

// This leaves out the answer and the challenges. The send-backs may be any that give one status.
spec fn look_alike(one: Puzzle, other: Puzzle) -> Bool {
  one.author_id == other.author_id
    and one.title == other.title
    and one.story == other.story
    and identical(one.latest, other.latest)
    and identical(one.earlier, other.earlier)
    and identical(one.finishes, other.finishes)
    and one.stage == other.stage
    and one.is_sent_back() == other.is_sent_back()
}

// The club sees who made each challenge and how many still fit, but not their streets.
spec fn challenges_alike(
  these: [Challenge],
  those: [Challenge],
  user_id: Str,
  clues: [Clue],
) -> Bool {
  these.size == those.size and every i in 0..these.size {
    these[i].tester_id == those[i].tester_id
      and fits(these[i].street, clues) == fits(those[i].street, clues)
      and (these[i].tester_id != user_id or identical(these[i], those[i]))
  }
}

spec fn is_still_trying(user: User, puzzle: Puzzle) -> Bool {
  not has_teachers_rank(user.role)
    and user.id != puzzle.author_id
    and not puzzle.finishes.has(user.id)
}

spec fn is_kept_out(user: User, puzzle: Puzzle) -> Bool {
  is_still_trying(user, puzzle)
    or (puzzle.stage == :withdrawn
      and not has_teachers_rank(user.role)
      and user.id != puzzle.author_id)
}

// ## Lemmas

proof fn challenges_agree(these: [Challenge], those: [Challenge], user_id: Str, clues: [Clue]) {
  require challenges_alike(these, those, user_id, clues)
  claim identical(these.map(it => it.tester_id), those.map(it => it.tester_id))
  claim these.count(it => fits(it.street, clues)) == those.count(it => fits(it.street, clues))
  claim identical(
    these.filter(it => it.tester_id == user_id),
    those.filter(it => it.tester_id == user_id),
  )

  if these.size > 0 {
    challenges_agree(these[..these.size - 1], those[..those.size - 1], user_id, clues)
  }
}

proof fn parts_agree(user: User, one: Puzzle, other: Puzzle) {
  require differ_in_secrets(user, one, other) or differ_in_send_backs(user, one, other)
  claim identical(access.visible_part(user, one), access.visible_part(user, other))

  challenges_agree(one.challenges, other.challenges, user.id, one.latest.clues)
  prove one.is_challenged() == other.is_challenged()
}

proof fn puzzle_agrees(user: User, one: State, other: State, id: Text) {
  require states_alike(user, one, other)
  claim identical(access.visible_puzzle(one, user, id), access.visible_puzzle(other, user, id))

  prove puzzles_alike(user, one.puzzle_at(id), other.puzzle_at(id))

  if one.puzzle_at(id) is some(a) and other.puzzle_at(id) is some(b) and not identical(a, b) {
    parts_agree(user, a, b)
  }
}

proof fn puzzles_agree(user: User, one: State, other: State) {
  require states_alike(user, one, other)
  claim identical(access.visible_puzzles(one, user), access.visible_puzzles(other, user))

  (these, those) = (one.puzzles.keys_in(:all), other.puzzles.keys_in(:all))
  prove every id: Text {
    (one.puzzles.row(id) is none) == (other.puzzles.row(id) is none)
  } by {
    prove puzzles_alike(user, one.puzzle_at(id), other.puzzle_at(id))
  }

  same_members_sorted(these, those, (a, b) => a < b)
  prove every id in these {
    identical(access.visible_puzzle(one, user, id), access.visible_puzzle(other, user, id))
  } by {
    puzzle_agrees(user, one, other, id)
  }
}

proof fn own_counts_agree(user_id: Str, one: State, other: State) {
  require own_puzzles_alike(user_id, one, other)
  claim one.puzzles.rows_with(it => it.author, user_id).size()
    == other.puzzles.rows_with(it => it.author, user_id).size()

  these = one.puzzles.rows_with(it => it.author, user_id)
  those = other.puzzles.rows_with(it => it.author, user_id)
  prove every id: Text { identical(these.get(id), those.get(id)) }
  prove these.same_as(those)
}

proof fn attempts_agree(user: User, one: State, other: State, id: Text) {
  require states_alike(user, one, other)
  claim identical(access.visible_attempts(one, user, id), access.visible_attempts(other, user, id))

  prove puzzles_alike(user, one.puzzle_at(id), other.puzzle_at(id))

  these = access.visible_attempt_keys(one, user, id)
  those = access.visible_attempt_keys(other, user, id)
  prove every key in these {
    identical(one.all_attempts().row(key), other.all_attempts().row(key))
  }

  prove every key in those {
    identical(one.all_attempts().row(key), other.all_attempts().row(key))
  }

  keys_are_sorted(one, user, id)
  keys_are_sorted(other, user, id)
  same_members_sorted(these, those, (a, b) => a < b)
}

proof fn keys_are_sorted(db: State, user: User, id: Text) {
  claim access.visible_attempt_keys(db, user, id).strictly_sorted((a, b) => a < b)
}
