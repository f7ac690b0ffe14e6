// Who may see and do what. Queries and mutations get their rows from these functions, and don't
// test the user themselves.
import calls
import server/backend { Tx, User }
import server/members { Member }
import server/private_rows { Private }
import ../share/clues { fits }
import ../share/streets { Cast, cast_of, Street }
import ../share/wording { Wording }
import ./puzzle { Attempt, Challenge, Finish, Puzzle, Revision, SendBack, Stage, Status }
import ./roles { has_teachers_rank, is_teacher, Role }
import ./state { opened, State }

// What someone is to a puzzle. A pupil who becomes a teacher is still their own puzzles' author.
pub type Relation = author | teacher | classmate

fn relation(user_id: Str, rank: Int, puzzle: Puzzle) -> Relation {
  if user_id == puzzle.author_id { return :author }
  if is_teacher(rank) { :teacher } else { :classmate }
}

// The rule as NOTES.md gives it, which the claims below hold the code to.
spec fn may_see_puzzle(user_id: Str, rank: Int, puzzle: Puzzle) -> Bool {
  puzzle.stage != :withdrawn or has_teachers_rank(rank) or user_id == puzzle.author_id
}

pub const no_such_puzzle = "There's no such puzzle. It may have been withdrawn."

// ## Changing

pub type Action = test | repair | accept | send_back | cancel | withdraw

// The first row that matches wins.
table refusal(action: Action, who: Relation, stage: Stage) -> Str? {
  :test      | :classmate | _         => none
  :test      | :author    | _         => "You can't test your own puzzle."
  :test      | :teacher   | _         => "Teachers can see the answer, so only pupils test puzzles."
  :repair    | :author    | _         => none
  :repair    | _          | _         => "Only its author can change a puzzle."
  :accept    | :teacher   | _         => none
  :accept    | :author    | _         => "You can't accept your own puzzle."
  :accept    | :classmate | _         => "Only a teacher can accept a puzzle."
  :send_back | :teacher   | _         => none
  :send_back | :author    | _         => "You can't send back your own puzzle."
  :send_back | :classmate | _         => "Only a teacher can send a puzzle back."
  :cancel    | :teacher   | _         => none
  :cancel    | :author    | _         => "You can't cancel a send-back of your own puzzle."
  :cancel    | :classmate | _         => "Only a teacher can cancel a send-back."
  :withdraw  | :classmate | _         => "Only its author or a teacher can withdraw a puzzle."
  :withdraw  | :author    | :accepted => "Only a teacher can withdraw an accepted puzzle."
  :withdraw  | _          | _         => none
}

pub fn check_may_write(tx: Tx) {
  if is_teacher(tx.role) { fail calls.forbidden("Only pupils write puzzles.") }
}

pub fn has_published(db: State, tx: Tx, answer: Street) -> Bool {
  claim result == is_answer_by(db, tx.user_id, answer)

  answers_by(db, tx.user_id).has(answer)
}

pub fn own_answers(db: State, user: User) -> List<Street> {
  claim every answer: Street { result.has(answer) == is_answer_by(db, user.id, answer) }

  answers_by(db, user.id)
}

// Withdrawn puzzles count too.
fn answers_by(db: State, author_id: Str) -> List<Street> {
  claim every answer: Street { result.has(answer) == is_answer_by(db, author_id, answer) }

  db.puzzle_ids_by(author_id).map(id => {
    (opened(db.puzzles.get(id)) else panic("its id was just listed")).answer
  })
}

spec fn is_answer_by(db: State, author_id: Str, answer: Street) -> Bool {
  any id: Text {
    db.puzzle_at(id) is some(saved) and saved.author_id == author_id and saved.answer == answer
  }
}

// Returns the whole puzzle, answer and all. It takes a Tx so that no query can call it.
pub fn puzzle_to(db: State, tx: Tx, action: Action, id: Str) -> Puzzle {
  claim if succeeds { may_see_puzzle(tx.user_id, tx.role, result) }

  puzzle = opened(db.puzzles.get(id)) else fail calls.not_found(no_such_puzzle)
  who = relation(tx.user_id, tx.role, puzzle)
  if refusal(action, who, puzzle.stage) is some(reason) { fail calls.forbidden(reason) }

  // A classmate may not see a withdrawn puzzle, so no later refusal may depend on what's in it.
  if who == :classmate { puzzle.check_not_withdrawn() }
  puzzle
}

pub fn own_attempts(db: State, tx: Tx, id: Str) -> List<Attempt> {
  claim result.size == db.all_attempts().count_in(:under((id, tx.user_id)))
  claim every made in result {
    any key, row in db.all_attempts().contents() { key.1 == tx.user_id and opened(row) == made }
  }

  db.all_attempts().all().under((id, tx.user_id)).values().map(row => opened(row) else never)
}

// ## Accounts

// server/members makes the same test by itself, before it changes a role or disables an account.
pub fn may_manage(user_id: Str, rank: Int, member: Member) -> Bool {
  member.role < rank
    or (member.role == rank and rank >= Role.lead_teacher.rank() and member.id != user_id)
}

pub fn may_rename(user_id: Str, rank: Int, member: Member) -> Bool {
  is_teacher(rank) and (member.id == user_id or may_manage(user_id, rank, member))
}

pub fn check_may_rename(tx: Tx, id: Str) {
  member = tx.members.get(id) else fail calls.not_found("There's no such person.")
  if not may_rename(tx.user_id, tx.role, member) {
    fail calls.forbidden("You can't change that person's name.")
  }
}

// ## Seeing

// As much of a puzzle as one user may see.
pub data Visible {
  relation: Relation,
  allowed: List<Action>,

  // The whole club sees these.
  author_id: Text,
  wording: Wording,
  cast: Cast,
  revisions: List<Revision>,
  status: Status,
  solver_ids: List<Text>,
  challenger_ids: List<Text>,  // one for each challenge
  standing_count: Int,

  // A classmate who is still trying gets no answer, and only their own challenges.
  answer: Street?,
  challenges: List<Challenge>,
  finishes: Map<Text, Finish>,

  // A classmate gets none, even after finishing.
  send_backs: List<SendBack>,
}

fn may_see_answer(user: User, puzzle: Puzzle) -> Bool {
  claim result
    == (has_teachers_rank(user.role) or user.id == puzzle.author_id or puzzle.finishes.has(user.id))

  relation(user.id, user.role, puzzle) != :classmate or puzzle.finishes.has(user.id)
}

pub fn visible_puzzle(db: State, user: User, id: Str) -> Visible? {
  claim (result is not none)
    == (db.puzzle_at(id) is some(saved) and may_see_puzzle(user.id, user.role, saved))

  // Only its author and the teachers see a puzzle's send-backs, and they see them all.
  claim if result is some(shown) and db.puzzle_at(id) is some(saved) {
    if has_teachers_rank(user.role) or user.id == saved.author_id {
      shown.send_backs == saved.send_backs
    } else {
      shown.send_backs.is_empty()
    }
  }

  visible_part(user, try puzzle_for(db, user, id))
}

// Returns the whole puzzle, or none if the user may see no part of it.
fn puzzle_for(db: State, user: User, id: Str) -> Puzzle? {
  puzzle = try opened(db.puzzles.get(id))
  is_hidden = puzzle.stage == :withdrawn and relation(user.id, user.role, puzzle) == :classmate
  if is_hidden { none } else { puzzle }
}

// Gives every id, oldest first, with what the user may see of that puzzle.
pub fn visible_puzzles(db: State, user: User) -> List<(Text, Visible?)> {
  db.puzzles.keys_in(:all).map(id => (id, visible_puzzle(db, user, id)))
}

pub fn visible_part(user: User, puzzle: Puzzle) -> Visible {
  claim if may_see_answer(user, puzzle) {
    result.answer == puzzle.answer
  } else {
    result.answer is none
      and result.finishes.is_empty()
      and every challenge in result.challenges { challenge.tester_id == user.id }
  }

  (who, sees_all) = (relation(user.id, user.role, puzzle), may_see_answer(user, puzzle))
  Visible {
    relation: who,
    allowed: Action.all.filter(
      it => puzzle.stage != :withdrawn and refusal(it, who, puzzle.stage) is none
    ),
    author_id: puzzle.author_id,
    wording: puzzle.wording(),
    cast: cast_of(puzzle.answer),
    revisions: puzzle.earlier + [puzzle.latest],
    status: puzzle.status(),
    solver_ids: puzzle.finishes.filter((_, finish) => finish.ending == :solved).keys(),
    challenger_ids: puzzle.challenges.map(it => it.tester_id),
    standing_count: puzzle.challenges.count(it => fits(it.street, puzzle.latest.clues)),
    answer: if sees_all { puzzle.answer } else { none },
    challenges: puzzle.challenges.filter(it => sees_all or it.tester_id == user.id),
    finishes: if sees_all { puzzle.finishes } else { Map() },
    send_backs: if who == :classmate { [] } else { puzzle.send_backs },
  }
}

pub data VisibleAttempt { id: Text, tester_id: Text, attempt: Attempt }

pub fn visible_attempts(db: State, user: User, id: Str) -> List<VisibleAttempt> {
  claim every made in result {
    db.puzzle_at(id) is some(saved)
      and may_see_puzzle(user.id, user.role, saved)
      and (made.tester_id == user.id or may_see_answer(user, saved))
  }

  visible_attempt_keys(db, user, id).map(key => visible_attempt(key, db.all_attempts().get(key)))
}

pub fn visible_attempt_keys(db: State, user: User, id: Str) -> List<(Text, Text, Text)> {
  sees_all = may_see_answer(user, puzzle_for(db, user, id) else return [])
  db.all_attempts().keys_in(if sees_all { :under(id) } else { :under((id, user.id)) })
}

fn visible_attempt(key: (Text, Text, Text), row: Private<Attempt>?) -> VisibleAttempt {
  (_, tester_id, id) = key
  VisibleAttempt { id, tester_id, attempt: opened(row) else panic("its key was just listed") }
}
