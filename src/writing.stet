// What an author does with their puzzle.
import calls { Edit }
import server/backend { Tx }
import server/private_rows { Private }
import ../share/streets { Street }
import ../share/wording { Wording }
import ./access
import ./puzzle { Puzzle }
import ./state { State }

// Returns the new puzzle's id.
export mutation publish(edit db: State, edit tx: Tx, wording: Wording, answer: Street) -> Text {
  access.check_may_write(tx)
  id = tx.new_id()
  db.puzzles.insert(id, Private(tx.user_id, Puzzle(tx.user_id, wording, answer, tx.now)))
  id
}

export mutation repair(edit db: State, edit tx: Tx, id: Text, change: Edit<Wording>) -> Wording {
  var puzzle = access.puzzle_to(db, tx, :repair, id)
  puzzle.reword(change.over(puzzle.wording()), tx.now)
  db.save_puzzle(id, puzzle)
  puzzle.wording()
}
