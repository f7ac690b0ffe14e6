// Accepting a puzzle, sending it back or withdrawing it.
import calls { Seen }
import server/backend { Staff, Tx }
import ../share/objections { Note }
import ../share/streets { Street }
import ../share/wording { Wording }
import ./access
import ./state { State }

// `seen` is what the teacher read, so they can't accept a change that they haven't been shown.
export mutation accept(_: Staff, edit db: State, edit tx: Tx, id: Text, seen: Seen<Wording>) {
  var puzzle = access.puzzle_to(db, tx, :accept, id)
  seen.check_unchanged(puzzle.wording())
  puzzle.accept()
  db.save_puzzle(id, puzzle)
}

export mutation send_back(
  _: Staff,
  edit db: State,
  edit tx: Tx,
  id: Text,
  seen: Seen<Wording>,
  street: Street?,
  note: Note,
) {
  var puzzle = access.puzzle_to(db, tx, :send_back, id)
  seen.check_unchanged(puzzle.wording())
  puzzle.send_back(tx.user_id, note, street, tx.now)
  db.save_puzzle(id, puzzle)
}

// A send-back is never reworded and keeps its number, so this needs no `Seen`.
export mutation cancel_send_back(_: Staff, edit db: State, edit tx: Tx, id: Text, number: Int) {
  var puzzle = access.puzzle_to(db, tx, :cancel, id)
  puzzle.cancel_send_back(tx.user_id, number)
  db.save_puzzle(id, puzzle)
}

export mutation withdraw(edit db: State, edit tx: Tx, id: Text, seen: Seen<Wording>) {
  var puzzle = access.puzzle_to(db, tx, :withdraw, id)
  seen.check_unchanged(puzzle.wording())
  puzzle.withdraw()
  db.save_puzzle(id, puzzle)
}
