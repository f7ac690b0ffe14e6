// Nothing is ever deleted, so there's a limit on each thing that can be added. Each test has the
// keenest person whom we expect, who then goes one step further.
import calls { Edit }
import server/scenarios
import ../../share/streets { cast_of, Home, Street }
import ../catalog
import ../helpers/accounts { joined, signed_in }
import ../helpers/clubs { solved_puzzle, SolvedPuzzle }
import ../helpers/puzzles { answer, clues_of, extended, loose, rival, tight, vague, worded }
import ../helpers/requests {
  accept_puzzle, cancel_number, published, repair_clues, send_back_puzzle, sheet_for, tried,
  withdraw_puzzle,
}
import ../main { play }
import ../testing
import ../writing

test "a pupil can publish every school week for five years, and no more" with scenarios {
  set_time_limit(120s)
  play(() => {
    ann = joined("Ann")
    withdraw_puzzle(ann, published(ann))
    for number in 1..200 { _ = published(ann, solution: extended(answer(), number)) }
    expect published(ann, solution: rival()) fails e
      and e.message == "Each pupil can publish up to 200 puzzles."

    _ = published(joined("Bo"))
    expect signed_in("admin").send(Server.catalog.list()).size == 201
  })
}

test "a puzzle can have 100 revisions, and can then still be renamed and accepted" with scenarios {
  set_time_limit(120s)
  play(() => {
    ann = joined("Ann")
    id = published(ann)
    for revision in 2..=100 {
      repair_clues(ann, id, clues_of(revision - 1), clues_of(revision))
    }

    expect repair_clues(ann, id, tight, loose) fails e
      and e.message == "A puzzle can have up to 100 revisions."

    renamed = worded(tight, title: "Fish Tale")
    expect ann.send(Server.writing.repair(id, Edit.of(worded(tight), renamed))) == renamed
    _ = tried(joined("Bo"), id, answer(), revision: 100)
    accept_puzzle(signed_in("admin"), id, renamed)
  })
}

test "a 100th revision that's sent back with a street can never be accepted" with scenarios {
  set_time_limit(120s)
  play(() => {
    SolvedPuzzle { id, ann, tess, .. } = solved_puzzle()
    for revision in 2..=99 {
      repair_clues(ann, id, clues_of(revision - 1), clues_of(revision))
    }

    repair_clues(ann, id, loose, vague)
    send_back_puzzle(tess, id, worded(vague), street: rival())

    expect repair_clues(ann, id, vague, tight) fails e and e.message.contains("100 revisions")
    expect cancel_number(tess, id, 1) fails e and e.message.contains("can't be canceled")
    expect accept_puzzle(tess, id, worded(vague)) fails e
      and e.message.contains("send-back still stands")
  })
}

// The 35 ways to fill the usual street that aren't its answer.
fn other_streets() -> List<Street> {
  cast = cast_of(answer())
  homes = cast.neighbors.flat_map(neighbor => cast.pets.map(pet => Home { neighbor, pet }))
  all = homes.flat_map(a => homes.flat_map(b => homes.filter_map(c => Street.of([a, b, c]))))
  all.filter(it => it != answer())
}

test "a tester can try every short street on five revisions, but stops at 200 attempts"
    with scenarios {
  set_time_limit(120s)
  play(() => {
    (ann, bo, streets) = (joined("Ann"), joined("Bo"), other_streets())
    id = published(ann)
    for revision in 1..=5 {
      for street in streets { _ = tried(bo, id, street, revision: revision) }
      repair_clues(ann, id, clues_of(revision), clues_of(revision + 1))
    }

    for street in streets[..25] { _ = tried(bo, id, street, revision: 6) }
    expect tried(bo, id, answer(), revision: 6) fails e
      and e.message == "You've used all 200 of your attempts at this puzzle."

    bo.send(Server.testing.give_up(id))
    expect tried(joined("Cy"), id, answer(), revision: 6) == :solved
    expect tried(bo, published(ann, solution: rival()), rival()) == :solved
    expect sheet_for(bo, id).attempts.size == 201
  })
}

test "a puzzle can be sent back 20 times, counting canceled ones, and can then still be accepted"
    with scenarios {
  play(() => {
    SolvedPuzzle { id, tess, .. } = solved_puzzle()
    for number in 1..=20 {
      send_back_puzzle(tess, id, worded(loose))
      cancel_number(tess, id, number)
    }

    expect send_back_puzzle(tess, id, worded(loose)) fails e
      and e.message == "A puzzle can be sent back up to 20 times."
    accept_puzzle(tess, id, worded(loose))
  })
}
