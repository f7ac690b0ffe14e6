// Who may see and do what. Queries and mutations get their rows from these functions, and don't
// test the user themselves.
import calls
import server/backend { Tx }
import server/private_rows { Private }
import ./puzzle { Attempt, Puzzle, Stage }
import ./roles { is_teacher }
import ./state { State }

// What someone is to a puzzle. A pupil who becomes a teacher is still their own puzzles' author.
pub type Relation = author | teacher | classmate

fn relation(user_id: Str, rank: Int, puzzle: Puzzle) -> Relation {
  if user_id == puzzle.author_id { return :author }
  if is_teacher(rank) { :teacher } else { :classmate }
}

// main.stet lists the functions that may reach this.
fn opened<T: Copy + Owned>(row: Private<T>) -> T {
  row.read(private_rows.read_as(row.owner)) else never
}

const no_such_puzzle = "There's no such puzzle. It may have been withdrawn."

// ## Changing

pub type Action = test | repair | accept | withdraw

// The first row that matches wins.
table refusal(action: Action, who: Relation, stage: Stage) -> Str? {
  :test     | :classmate | _         => none
  :test     | :author    | _         => "You can't test your own puzzle."
  :test     | :teacher   | _         => "Teachers can see the answer, so only pupils test puzzles."
  :repair   | :author    | _         => none
  :repair   | _          | _         => "Only its author can change a puzzle."
  :accept   | :teacher   | _         => none
  :accept   | :author    | _         => "You can't accept your own puzzle."
  :accept   | :classmate | _         => "Only a teacher can accept a puzzle."
  :withdraw | :classmate | _         => "Only its author or a teacher can withdraw a puzzle."
  :withdraw | :author    | :accepted => "Only a teacher can withdraw an accepted puzzle."
  :withdraw | _          | _         => none
}

pub fn check_may_write(tx: Tx) {
  if is_teacher(tx.role) { fail calls.forbidden("Only pupils write puzzles.") }
}

// Returns the whole puzzle, answer and all. It takes a Tx so that no query can call it.
pub fn puzzle_to(db: State, tx: Tx, action: Action, id: Str) -> Puzzle {
  puzzle = opened(db.puzzles.get(id) else fail calls.not_found(no_such_puzzle))
  who = relation(tx.user_id, tx.role, puzzle)
  if refusal(action, who, puzzle.stage) is some(reason) { fail calls.forbidden(reason) }
  puzzle
}

pub fn own_attempts(db: State, tx: Tx, id: Str) -> List<Attempt> {
  db.attempts.all().under((id, tx.user_id)).map(row => opened(row.value()))
}
