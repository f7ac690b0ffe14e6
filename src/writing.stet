// What an author does with their puzzle.
import calls
import server/backend { Tx }
import ../share/streets { Street }
import ../share/wording { problem_with, Wording }
import ./access
import ./puzzle { Puzzle, Revision }
import ./state { State }

// Returns the new puzzle's id.
export mutation publish(edit db: State, edit tx: Tx, wording: Wording, answer: Street) -> Text {
  access.check_may_write(tx)
  Wording { title, story, clues } = wording
  if problem_with(clues, answer) is some(problem) { fail calls.invalid(problem) }

  id = tx.new_id()
  latest = Revision { clues, at: tx.now }
  db.save_puzzle(id, Puzzle { author_id: tx.user_id, title, story, answer, latest })
  id
}
