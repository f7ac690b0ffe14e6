// What a classmate does with a puzzle.
import calls
import server/backend { Tx }
import ../share/streets { Street }
import ./access
import ./changes
import ./puzzle { Attempt, Outcome }
import ./state { State }

// For one tester at one puzzle. Its page draws every attempt, and none is ever deleted.
const max_attempts = 200

// `revision` is the one whose clues the tester was shown.
export mutation attempt(
  edit db: State,
  edit tx: Tx,
  id: Text,
  revision: Int,
  street: Street,
) -> Outcome {
  var puzzle = access.puzzle_to(db, tx, :test, id)
  if revision != puzzle.revision() {
    fail calls.invalid("The author has just changed the clues. Read them again, and then check.")
  }

  tried = access.own_attempts(db, tx, id)
  if tried.size >= max_attempts {
    fail calls.invalid("You've used all {max_attempts} of your attempts at this puzzle.")
  }

  if tried.any(it => it.revision == revision and it.street == street) {
    fail calls.invalid("You've already tried that with these clues.")
  }

  // The proof steps here are for the rule on an attempt's mark and credit, in `State.rules`.
  spec was = puzzle
  prove identical(db.puzzle_at(id), some(was))
  outcome = puzzle.attempt(tx.user_id, street)
  if outcome != :missed { db.save_puzzle(id, puzzle) }
  made = Attempt { street, revision, outcome, at: tx.now }
  prove changes.is_marked_rightly(made, puzzle)
  prove changes.is_credited(was, puzzle, tx.user_id, made)
  attempt_id = tx.new_id()
  db.save_attempt(id, tx.user_id, attempt_id, made)
  prove identical(db.puzzle_at(id), some(puzzle))
  outcome
}

export mutation give_up(edit db: State, edit tx: Tx, id: Text) {
  var puzzle = access.puzzle_to(db, tx, :test, id)
  puzzle.give_up(tx.user_id)
  db.save_puzzle(id, puzzle)
}
