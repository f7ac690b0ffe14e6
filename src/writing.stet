// What an author does with their puzzle.
import calls { Edit }
import server/backend { Tx, User }
import server/private_rows { Private }
import ../share/refusals
import ../share/streets { Street }
import ../share/wording { repeated_answer, Wording }
import ./access
import ./puzzle { Puzzle }
import ./state { State }

// Every screen that lists puzzles gets them all, and none is ever deleted.
const max_puzzles_each = 200

// The answers that `publish` would refuse from this user.
export query used_answers(user: User, db: State) -> List<Street> { access.own_answers(db, user) }

// Returns the new puzzle's id.
export mutation publish(edit db: State, edit tx: Tx, wording: Wording, answer: Street) -> Text {
  access.check_may_write(tx)
  if db.puzzles.count_by(it => it.author, tx.user_id) >= max_puzzles_each {
    fail calls.invalid("Each pupil can publish up to {max_puzzles_each} puzzles.")
  }

  if access.has_published(db, tx, answer) { fail refusals.about(:street, repeated_answer) }
  id = tx.new_id()
  puzzle = Puzzle(tx.user_id, wording, answer, tx.now)
  spec published = puzzle
  db.puzzles.insert(id, Private(tx.user_id, puzzle))
  proof state.is_no_copy(db, id, published)
  id
}

export mutation repair(edit db: State, edit tx: Tx, id: Text, change: Edit<Wording>) -> Wording {
  var puzzle = access.puzzle_to(db, tx, :repair, id)
  puzzle.reword(change.over(puzzle.wording()), tx.now)
  db.save_puzzle(id, puzzle)
  puzzle.wording()
}
