import server/scenarios { TestClient }
import ./account { joined, signed_in }
import ./main { play }
import ./people { invited }
import ./testing { tried }
import ./writing { answer, loose, published, repair_clues, rival, tight, worded }

pub fn accept_clues(teacher: TestClient, id: Str, seen: [Str]) {
  teacher.send(Server.vetting.accept(id, Seen.of(worded(seen))))
}

pub fn withdraw_puzzle(person: TestClient, id: Str, title: Str = "Pet Parade") {
  person.send(Server.vetting.withdraw(id, Seen.of(worded(loose, title: title))))
}

test "a puzzle is accepted once it's solved and repaired, as the teacher saw it" with scenarios {
  play(() => {
    (ann, bo, (teacher, _)) = (joined("Ann"), joined("Bo"), invited("Tess", :teacher))
    id = published(ann)
    expect accept_clues(teacher, id, loose) fails e and e.message.contains("Nobody has solved")
    _ = (tried(bo, id, answer()), tried(bo, id, rival()))
    expect accept_clues(teacher, id, loose) fails e and e.message.contains("challenge still fits")

    repair_clues(ann, id, loose, tight)
    expect accept_clues(teacher, id, loose) fails e and e.code == "changed_elsewhere"
    expect accept_clues(ann, id, tight) fails e and e.kind is :forbidden
    expect accept_clues(bo, id, tight) fails e and e.kind is :forbidden
    accept_clues(teacher, id, tight)
    expect repair_clues(ann, id, tight, loose) fails e and e.message.contains("has been accepted")
  })
}

test "a pupil who becomes a teacher can't accept their own puzzle" with scenarios {
  play(() => {
    (ann, ann_id) = invited("Ann")
    id = published(ann)
    _ = tried(joined("Bo"), id, answer())
    signed_in("admin").send(Server.people.set_role(ann_id, :teacher))
    expect accept_clues(ann, id, loose) fails e and e.message == "You can't accept your own puzzle."
  })
}

test "its author can withdraw a puzzle, and then nothing more happens to it" with scenarios {
  play(() => {
    (ann, bo, cy) = (joined("Ann"), joined("Bo"), joined("Cy"))
    id = published(ann)
    _ = tried(bo, id, answer())
    expect withdraw_puzzle(bo, id) fails e and e.kind is :forbidden
    withdraw_puzzle(ann, id)

    gone = "This puzzle has been withdrawn."
    expect tried(cy, id, rival()) fails e and e.message == gone
    expect tried(cy, id, rival(), revision: 2) fails e and e.message == gone
    expect tried(bo, id, answer()) fails e and e.message == gone
    expect cy.send(Server.testing.give_up(id)) fails e and e.message == gone
    expect repair_clues(ann, id, loose, tight) fails e and e.message == gone
    expect accept_clues(signed_in("admin"), id, loose) fails e and e.message == gone
  })
}

test "only a teacher can withdraw an accepted puzzle" with scenarios {
  play(() => {
    (ann, teacher) = (joined("Ann"), signed_in("admin"))
    id = published(ann)
    _ = tried(joined("Bo"), id, answer())
    accept_clues(teacher, id, loose)
    expect withdraw_puzzle(ann, id) fails e and e.kind is :forbidden
    withdraw_puzzle(teacher, id)
  })
}
