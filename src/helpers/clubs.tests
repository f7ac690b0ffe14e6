// Clubs that already have some people and puzzles, for a scene to start from.
import server/scenarios { TestClient }
import ../../share/wording { Wording }
import ../writing
import ./accounts { invited, joined }
import ./puzzles { answer, loose, worded }
import ./requests { tried }

// Ann has published a puzzle, Bo has solved it, and Tess is a teacher.
pub data SolvedPuzzle { id: Text, ann: TestClient, bo: TestClient, tess: TestClient }

pub fn solved_puzzle(clues: [Str] = loose, story: Str = "") -> SolvedPuzzle {
  (ann, bo, (tess, _)) = (joined("Ann"), joined("Bo"), invited("Tess", :teacher))
  id = ann.send(Server.writing.publish(Wording { ..worded(clues), story }, answer()))
  expect tried(bo, id, answer()) == :solved
  SolvedPuzzle { id, ann, bo, tess }
}
