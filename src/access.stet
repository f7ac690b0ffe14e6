// Who may see and do what. Queries and mutations get their rows from these functions, and don't
// test the user themselves.
import calls
import server/backend { Tx }
import ./roles { is_teacher }

pub fn check_may_write(tx: Tx) {
  if is_teacher(tx.role) { fail calls.forbidden("Only pupils write puzzles.") }
}
