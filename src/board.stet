// Each pupil's totals.
import fields
import server/backend { User }
import ./access { Visible }
import ./account { name_of }
import ./state { Names, State }

// Each number counts puzzles, so challenging one loose puzzle ten times counts once.
pub data Totals {
  key id: Text,
  name: Text,
  written: Int,
  accepted: Int,
  solved: Int,
  challenged: Int,
}

pub Totals is fields.Fields

// Leaves out those who have nothing to count.
export query totals(user: User, db: State) -> List<Totals> {
  add_up(db.names, access.visible_puzzles(db, user))
}

fn add_up(names: Names, visible: [(Text, Visible?)]) -> List<Totals> {
  puzzles = visible.filter_map(((_, it)) => if it?.status == :withdrawn { none } else { it })
  active = Set.of(puzzles.flat_map(it => it.solver_ids + it.challenger_ids + [it.author_id]))
  names.all().keys().filter(id => active.has(id)).map(id => Totals {
    id,
    name: name_of(names, id),
    written: puzzles.count(it => it.author_id == id),
    accepted: puzzles.count(it => it.author_id == id and it.status == :accepted),
    solved: puzzles.count(it => it.solver_ids.has(id)),
    challenged: puzzles.count(it => it.challenger_ids.has(id)),
  })
}
