// What the page reads about puzzles. access.stet has already left out what the user may not see.
import calls
import server/backend { User }
import ../share/clues { Clue }
import ../share/objections { Objection }
import ../share/streets { Cast, Street }
import ../share/wording { Wording }
import ./access { Action, Relation, Visible, VisibleAttempt }
import ./account { name_of }
import ./book_lemmas
import ./puzzle { Ending, Outcome, SendBack, Status }
import ./solutions { Solutions }
import ./state { Names, State }

pub data Summary {
  key id: Text,
  wording: Wording,
  author: Text,
  cast: Cast,
  revision: Int,
  revised_at: Moment,
  status: Status,
  solve_count: Int,
  challenge_count: Int,
  standing_count: Int,  // the challenges that still fit
  my_relation: Relation,
  my_ending: Ending?,
}

pub data ShownAttempt {
  tester: Text,
  is_mine: Bool,
  street: Street,
  revision: Int,
  outcome: Outcome,
  at: Moment,
}

pub data ShownRevision { key number: Int, clues: List<Clue>, at: Moment }
pub data ShownChallenge { tester: Text, street: Street, revision: Int }
pub data ShownFinish { tester: Text, ending: Ending, revision: Int }

pub data ShownSendBack {
  key number: Int,
  teacher: Text,
  note: Text,
  objection: Objection,
  revision: Int,
  at: Moment,
  is_canceled: Bool,
}

// Each list has the oldest first. While `answer` is none, the last three have only the user's own.
pub data Sheet {
  summary: Summary,
  allowed: List<Action>,
  answer: Street?,
  solutions: Solutions?,  // only for those who may accept it, since finding out is the game
  send_backs: List<ShownSendBack>,  // only for its author and the teachers
  revisions: List<ShownRevision>,
  attempts: List<ShownAttempt>,
  challenges: List<ShownChallenge>,
  finishes: List<ShownFinish>,
}

// `answer` is none for a classmate who is still trying, as it is on the puzzle's sheet.
pub data BookPuzzle { key id: Text, number: Int, summary: Summary, answer: Street? }

// Gives the newest first.
export query list(user: User, db: State) -> List<Summary> {
  summaries(db.names, user, access.visible_puzzles(db, user))
}

export query sheet(user: User, db: State, id: Text) -> Sheet {
  puzzle = access.visible_puzzle(db, user, id) else fail calls.not_found(access.no_such_puzzle)
  sheet_of(db.names, user, id, puzzle, access.visible_attempts(db, user, id))
}

// Gives the accepted puzzles, newest first. Each comes with its answer, so the front and the back
// of the book can't get out of step.
export query book(user: User, db: State) -> List<BookPuzzle> {
  // It has just the accepted puzzles, in order, and numbered with no gaps.
  claim if succeeds {
    every id: Text {
      result.any(it => it.id == id) == (db.puzzle_at(id)?.stage == :accepted)
    }
  }

  claim if succeeds {
    every i in 1..result.size { result[i].id < result[i - 1].id }
  }

  claim if succeeds {
    every i in 0..result.size { result[i].number == i + 1 }
  }

  claim if succeeds {
    every entry in result { is_true_to_its_puzzle(entry, user, db) }
  }

  proof book_lemmas.listed_as_saved(db, user)
  book_of(db.names, user, access.visible_puzzles(db, user))
}

spec fn is_true_to_its_puzzle(entry: BookPuzzle, user: User, db: State) -> Bool {
  saved = db.puzzle_at(entry.id) else return false
  entry.summary.id == entry.id
    and entry.summary.wording == saved.wording()
    and entry.summary.author == name_of(db.names, saved.author_id)
    and book_lemmas.is_answer_for(user, saved, entry.answer)
}

// These helpers aren't given the State, so privacy.stet's proofs needn't look inside them.

fn summaries(names: Names, user: User, puzzles: [(Text, Visible?)]) -> List<Summary> {
  var found = puzzles.filter_map(((id, puzzle)) => summary(names, user, id, try puzzle))
  found.reverse()
  found
}

fn book_of(names: Names, user: User, puzzles: [(Text, Visible?)]) -> List<BookPuzzle> {
  claim every entry in result {
    any it in puzzles {
      it.0 == entry.id
        and it.1 is some(puzzle)
        and puzzle.status == :accepted
        and entry.summary.id == entry.id
        and entry.summary.wording == puzzle.wording
        and entry.summary.author == name_of(names, puzzle.author_id)
        and entry.answer == puzzle.answer
    }
  }

  claim every it in puzzles {
    it.1?.status != :accepted or result.any(entry => entry.id == it.0)
  }

  claim every i in 0..result.size { result[i].number == i + 1 }
  claim if puzzles.strictly_sorted((a, b) => a.0 < b.0) {
    every i in 1..result.size { result[i].id < result[i - 1].id }
  }

  accepted = puzzles.filter(((_, it)) => it?.status == :accepted)
  List.filled_by(accepted.size, i => {
    (id, visible) = accepted[accepted.size - 1 - i]
    puzzle = visible else panic("it has a status")
    BookPuzzle {
      id,
      number: i + 1,
      summary: summary(names, user, id, puzzle),
      answer: puzzle.answer,
    }
  })
}

fn sheet_of(names: Names, user: User, id: Str, puzzle: Visible, made: [VisibleAttempt]) -> Sheet {
  Sheet {
    summary: summary(names, user, id, puzzle),
    allowed: puzzle.allowed,
    answer: puzzle.answer,
    solutions: solutions_of(puzzle),
    send_backs: send_backs(names, puzzle.send_backs),
    revisions: List.filled_by(puzzle.revisions.size, i => {
      ShownRevision { number: i + 1, clues: puzzle.revisions[i].clues, at: puzzle.revisions[i].at }
    }),
    attempts: attempts(names, user, made),
    challenges: puzzle.challenges.map(it => {
      ShownChallenge {
        tester: name_of(names, it.tester_id),
        street: it.street,
        revision: it.revision,
      }
    }),
    finishes: puzzle.finishes.map((tester_id, it) => {
      ShownFinish { tester: name_of(names, tester_id), ending: it.ending, revision: it.revision }
    }),
  }
}

fn summary(names: Names, user: User, id: Str, puzzle: Visible) -> Summary {
  Summary {
    id,
    wording: puzzle.wording,
    author: name_of(names, puzzle.author_id),
    cast: puzzle.cast,
    revision: puzzle.revisions.size,
    revised_at: puzzle.revisions.last()?.at else panic("publishing makes a revision"),
    status: puzzle.status,
    solve_count: puzzle.solver_ids.size,
    challenge_count: puzzle.challenger_ids.size,
    standing_count: puzzle.standing_count,
    my_relation: puzzle.relation,
    my_ending: puzzle.finishes.get(user.id)?.ending,
  }
}

fn solutions_of(puzzle: Visible) -> Solutions? {
  if not puzzle.allowed.has(:accept) { return none }
  solutions.find(try puzzle.answer, puzzle.wording.clues)
}

fn send_backs(names: Names, sent: [SendBack]) -> List<ShownSendBack> {
  List.filled_by(sent.size, i => ShownSendBack {
    number: i + 1,
    teacher: name_of(names, sent[i].teacher_id),
    note: sent[i].note,
    objection: sent[i].objection,
    revision: sent[i].revision,
    at: sent[i].at,
    is_canceled: sent[i].canceled_by is not none,
  })
}

fn attempts(names: Names, user: User, made: [VisibleAttempt]) -> List<ShownAttempt> {
  made.sorted_by(it => it.id[..]).map(it => ShownAttempt {
    tester: name_of(names, it.tester_id),
    is_mine: it.tester_id == user.id,
    street: it.attempt.street,
    revision: it.attempt.revision,
    outcome: it.attempt.outcome,
    at: it.attempt.at,
  })
}
