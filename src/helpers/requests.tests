// What people ask the server to do with a puzzle.
//
// `Server.FILE.NAME(…)` makes the call that the page would. A client's `send` sends it and returns
// the result, or fails as it would on the page. `post_call` returns the whole reply.
import calls { Edit, Seen }
import server/scenarios { TestClient }
import ../../share/objections { Note }
import ../../share/streets { Street }
import ../../share/wording { Wording }
import ../catalog { Sheet }
import ../puzzle { Outcome }
import ../testing
import ../vetting
import ../writing
import ./puzzles { answer, loose, worded }

pub fn sheet_for(person: TestClient, id: Str) -> Sheet { person.send(Server.catalog.sheet(id)) }

pub fn published(
  author: TestClient,
  title: Str = "Pet Parade",
  solution: Street = answer(),
) -> Text {
  author.send(Server.writing.publish(worded(loose, title: title), solution))
}

pub fn repair_clues(author: TestClient, id: Str, was: [Str], now: [Str]) {
  _ = author.send(Server.writing.repair(id, Edit.of(worded(was), worded(now))))
}

pub fn tried(tester: TestClient, id: Str, street: Street, revision: Int = 1) -> Outcome {
  tester.send(Server.testing.attempt(id, revision, street))
}

// `seen` is the wording that's on the teacher's screen, here and below.
pub fn accept_puzzle(teacher: TestClient, id: Str, seen: Wording) {
  teacher.send(Server.vetting.accept(id, Seen.of(seen)))
}

pub fn send_back_puzzle(
  teacher: TestClient,
  id: Str,
  seen: Wording,
  street: Street? = none,
  note: Note = "Look again",
) {
  teacher.send(Server.vetting.send_back(id, Seen.of(seen), street, note))
}

pub fn cancel_number(teacher: TestClient, id: Str, number: Int) {
  teacher.send(Server.vetting.cancel_send_back(id, number))
}

pub fn withdraw_puzzle(person: TestClient, id: Str, seen: Wording = worded(loose)) {
  person.send(Server.vetting.withdraw(id, Seen.of(seen)))
}
