// Each pupil's totals.
import fields
import server/backend { User }
import ./access
import ./account { name_of }
import ./state { State }

// Each number counts puzzles, so challenging one loose puzzle ten times counts once.
pub data Totals {
  key id: Text,
  name: Text,
  written: Int,
  accepted: Int,
  solved: Int,
  challenged: Int,
}

pub Totals is fields.Fields

// Leaves out those who have nothing to count.
export query totals(user: User, db: State) -> List<Totals> {
  puzzles = db.puzzles.all()
    .keys()
    .filter_map(id => access.visible_puzzle(db, user, id))
    .filter(it => it.status != :withdrawn)
  active = Set.of(puzzles.flat_map(it => it.solver_ids + it.challenger_ids + [it.author_id]))
  db.names.all().keys().filter(id => active.has(id)).map(id => Totals {
    id,
    name: name_of(db, id),
    written: puzzles.count(it => it.author_id == id),
    accepted: puzzles.count(it => it.author_id == id and it.status == :accepted),
    solved: puzzles.count(it => it.solver_ids.has(id)),
    challenged: puzzles.count(it => it.challenger_ids.has(id)),
  })
}
