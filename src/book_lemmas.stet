// Proves that access.stet passes on each accepted puzzle as it's saved. The claims on
// `catalog.book` rest on this.
import server/backend { User }
import ../share/streets { Street }
import ./access { Visible }
import ./puzzle { Puzzle }
import ./roles { has_teachers_rank }
import ./state { State }

// This doesn't call access.stet, so that it doesn't share its mistakes.
pub spec fn is_answer_for(user: User, saved: Puzzle, shown: Street?) -> Bool {
  if has_teachers_rank(user.role) or user.id == saved.author_id or saved.finishes.has(user.id) {
    shown == saved.answer
  } else {
    shown is none
  }
}

spec fn is_as_saved(shown: Visible?, user: User, saved: Puzzle?) -> Bool {
  puzzle = saved else return shown is none
  part = shown else return puzzle.stage != :accepted
  (part.status == :accepted) == (puzzle.stage == :accepted)
    and part.wording == puzzle.wording()
    and part.author_id == puzzle.author_id
    and is_answer_for(user, puzzle, part.answer)
}

proof fn shown_as_saved(db: State, user: User, id: Text) {
  claim is_as_saved(access.visible_puzzle(db, user, id), user, db.puzzle_at(id))
}

pub proof fn listed_as_saved(db: State, user: User) {
  spec puzzles = access.visible_puzzles(db, user)
  claim puzzles.strictly_sorted((a, b) => a.0 < b.0)
  claim every id: Text { db.puzzle_at(id) is none or puzzles.any(it => it.0 == id) }
  claim every it in puzzles { is_as_saved(it.1, user, db.puzzle_at(it.0)) }

  ids = db.puzzles.keys_in(:all)
  prove puzzles.size == ids.size and every i in 0..ids.size { puzzles[i].0 == ids[i] }
  prove ids.strictly_sorted((a, b) => a < b)
  prove every it in puzzles { identical(it.1, access.visible_puzzle(db, user, it.0)) }
  prove every it in puzzles { is_as_saved(it.1, user, db.puzzle_at(it.0)) } by {
    shown_as_saved(db, user, it.0)
  }
}
