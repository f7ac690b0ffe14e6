// Several people act on one puzzle at once.
import calls { Edit, Seen }
import sim { Seed }
import tasks
import server/scenarios { set_disk_fault, wait }
import ../catalog
import ../helpers/accounts { joined, signed_in }
import ../helpers/clubs { solved_puzzle, SolvedPuzzle }
import ../helpers/model { Club, everyone, Model, Move, new_puzzle, Opening, Person, Reply, Step }
import ../helpers/puzzles { answer, loose, rival, tight, worded }
import ../helpers/requests { published, sheet_for, tried }
import ../main { play }
import ../testing
import ../vetting
import ../writing

// Each step is sent after its delay, from a screen that shows `before`. The replies, and what
// everyone then sees, have to be what the model gives for the same steps in some order.
fn race(club: Club, before: Model, steps: [(Step, Duration)]) -> List<Reply> {
  replies = tasks.map(steps, ((step, delay)) => {
    wait(delay)
    club.apply(step, before)
  })

  sights = club.sights()
  expect orders(steps.size).any(order => {
    var after = copy before
    order.all(i => after.apply(steps[i].0, before) == replies[i]) and after.sights() == sights
  })

  replies
}

// For up to three steps.
fn orders(count: Int) -> List<List<Int>> {
  of_three: List<List<Int>> = [[0, 1, 2], [0, 2, 1], [1, 0, 2], [1, 2, 0], [2, 0, 1], [2, 1, 0]]
  of_three.map(order => order.filter(i => i < count))
}

// What each person might really do.
const fair_steps: List<Step> = [
  (:tess, :accept),
  (:tess, :send_back(none)),
  (:tess, :send_back(some(:rival))),
  (:tess, :withdraw),
  (:ann, :withdraw),
  (:ann, :rename),
  (:ann, :repair(:tight)),
  (:ann, :repair(:vague)),
  (:bo, :attempt(:rival)),
  (:cy, :attempt(:rival)),
  (:cy, :attempt(:answer)),
  (:cy, :give_up),
]

test "each step sees one that's just ahead of it, and still being saved" with scenarios {
  set_time_limit(120s)
  first = fair_steps[each(0..fair_steps.size)]
  play(() => {
    clients = everyone()
    set_disk_fault(:slow(50ms))
    for second in fair_steps {
      (club, before) = new_puzzle(clients, :ready)
      expect race(club, before, [(first, 0ms), (second, 10ms)])[0] != :refused
    }
  })
}

// Later in a puzzle's life there's a send-back to cancel.
const later_steps: List<Step> = fair_steps + [(Person.tess, Move.cancel(1))]

type StepNumber = Int where 0 <= it < later_steps.size
type DelayMs = Int where 0 <= it <= 5

test "three people act at once" (opening: Opening, chosen: [(StepNumber, DelayMs); 3])
    with scenarios {
  set_time_limit(120s)
  steps = chosen.map(((number, delay)) => (later_steps[number], 1ms * delay))
  play(() => {
    (club, before) = new_puzzle(everyone(), opening)
    _ = simulate(only: [], () => race(club, before, steps))
  })
}

// ## Races with a teacher's acceptance

// A scene is long, so `simulate` alone tries about ten orders. With a seed, it tries about 200.
test "if a challenge races the teacher's acceptance, the puzzle ends up challenged" (_seed: Seed)
    with scenarios {
  set_time_limit(120s)
  play(() => {
    (id, cy, teacher) = (published(joined("Ann")), joined("Cy"), signed_in("admin"))
    _ = tried(joined("Bo"), id, answer())
    replies = simulate(only: [], () => tasks.map_index(2, i => {
      if i == 0 { return cy.post_call(Server.testing.attempt(id, 1, rival())) }
      teacher.post_call(Server.vetting.accept(id, Seen.of(worded(loose))))
    }))

    expect replies.map(it => it.status()) is [200, 200] | [200, 400]
    expect sheet_for(teacher, id).summary.status == :challenged
  })
}

test "if a repair races the teacher's acceptance, just one goes through" (_seed: Seed)
    with scenarios {
  set_time_limit(120s)
  play(() => {
    (ann, teacher) = (joined("Ann"), signed_in("admin"))
    id = published(ann)
    _ = tried(joined("Bo"), id, answer())
    replies = simulate(only: [], () => tasks.map_index(2, i => {
      if i == 0 {
        return teacher.post_call(Server.vetting.accept(id, Seen.of(worded(loose))))
      }

      ann.post_call(Server.writing.repair(id, Edit.of(worded(loose), worded(tight))))
    }))

    puzzle = sheet_for(teacher, id).summary
    expect (puzzle.status, puzzle.revision) is (:accepted, 1) | (:ready, 2)
    expect replies.map(it => it.status())
      == if puzzle.revision == 1 { [200, 400] } else { [400, 200] }
  })
}

test "if a send-back races another teacher's acceptance, the puzzle ends up sent back" (_seed: Seed)
    with scenarios {
  set_time_limit(120s)
  play(() => {
    SolvedPuzzle { id, ann, tess, .. } = solved_puzzle()
    (other, seen) = (signed_in("admin"), Seen.of(worded(loose)))
    replies = simulate(only: [], () => tasks.map_index(2, i => {
      if i == 0 {
        return tess.post_call(Server.vetting.send_back(id, seen, none, "Look again"))
      }

      other.post_call(Server.vetting.accept(id, seen))
    }))

    expect replies.map(it => it.status()) is [200, 200] | [200, 400]
    expect ann.send(Server.catalog.list()).map(it => it.status) == [:sent_back]
  })
}
