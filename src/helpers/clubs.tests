// Clubs that already have some people and puzzles, for a scene to start from.
import server/scenarios { TestClient }
import ../../share/wording { Wording }
import ../writing
import ./accounts { invited, joined }
import ./puzzles { answer, loose, rival, worded }
import ./requests { accept_puzzle, published, tried }

// Ann has published a puzzle, Bo has solved it, and Tess is a teacher.
pub data SolvedPuzzle { id: Text, ann: TestClient, bo: TestClient, tess: TestClient }

pub fn solved_puzzle(clues: [Str] = loose, story: Str = "") -> SolvedPuzzle {
  (ann, bo, (tess, _)) = (joined("Ann"), joined("Bo"), invited("Tess", :teacher))
  id = ann.send(Server.writing.publish(Wording { ..worded(clues), story }, answer()))
  expect tried(bo, id, answer()) == :solved
  SolvedPuzzle { id, ann, bo, tess }
}

pub data SmallBook {
  ann: TestClient,
  bo: TestClient,
  tess: TestClient,
  parade_id: Text,
  cat_id: Text,
}

pub fn cat_first(title: Str = "Cat First") -> Wording {
  worded(loose + ["cat left_of dog"], title: title)
}

// Ann's "Pet Parade" and then Bo's "Cat First", each solved by the other. They're accepted in the
// other order.
pub fn small_book() -> SmallBook {
  (ann, bo, (tess, _)) = (joined("Ann"), joined("Bo"), invited("Tess", :teacher))
  (parade_id, cat_id) = (published(ann), bo.send(Server.writing.publish(cat_first(), rival())))
  expect tried(bo, parade_id, answer()) == :solved and tried(ann, cat_id, rival()) == :solved
  accept_puzzle(tess, cat_id, cat_first())
  accept_puzzle(tess, parade_id, worded(loose))
  SmallBook { ann, bo, tess, parade_id, cat_id }
}
