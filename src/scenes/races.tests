// Several people act on one puzzle at once. Their replies, and what everyone then sees, have to be
// what the model gives for the same steps in some order.
import tasks
import server/scenarios { set_disk_fault, wait }
import ../helpers/model { Club, everyone, Model, Move, new_puzzle, Opening, Person, Reply, Step }
import ../main { play }

// Each step is sent after its delay, from a screen that shows `before`.
fn race(club: Club, before: Model, steps: [(Step, Duration)]) -> List<Reply> {
  replies = tasks.map(steps, ((step, delay)) => {
    wait(delay)
    club.apply(step, before)
  })

  sights = club.sights()
  expect orders(steps.size).any(order => {
    var after = copy before
    order.all(i => after.apply(steps[i].0, before) == replies[i]) and after.sights() == sights
  })

  replies
}

// For up to three steps.
fn orders(count: Int) -> List<List<Int>> {
  of_three: List<List<Int>> = [[0, 1, 2], [0, 2, 1], [1, 0, 2], [1, 2, 0], [2, 0, 1], [2, 1, 0]]
  of_three.map(order => order.filter(i => i < count))
}

// What each person might really do.
const fair_steps: List<Step> = [
  (:tess, :accept),
  (:tess, :send_back(none)),
  (:tess, :send_back(some(:rival))),
  (:tess, :withdraw),
  (:ann, :withdraw),
  (:ann, :rename),
  (:ann, :repair(:tight)),
  (:ann, :repair(:vague)),
  (:bo, :attempt(:rival)),
  (:cy, :attempt(:rival)),
  (:cy, :attempt(:answer)),
  (:cy, :give_up),
]

test "each step sees one that's just ahead of it, and still being saved" with scenarios {
  set_time_limit(120s)
  first = fair_steps[each(0..fair_steps.size)]
  play(() => {
    clients = everyone()
    set_disk_fault(:slow(50ms))
    for second in fair_steps {
      (club, before) = new_puzzle(clients, :ready)
      expect race(club, before, [(first, 0ms), (second, 10ms)])[0] != :refused
    }
  })
}

// Later in a puzzle's life there's a send-back to cancel.
const later_steps: List<Step> = fair_steps + [(Person.tess, Move.cancel(1))]

type StepNumber = Int where 0 <= it < later_steps.size
type DelayMs = Int where 0 <= it <= 5

test "three people act at once" (opening: Opening, chosen: [(StepNumber, DelayMs); 3])
    with scenarios {
  set_time_limit(120s)
  steps = chosen.map(((number, delay)) => (later_steps[number], 1ms * delay))
  play(() => {
    (club, before) = new_puzzle(everyone(), opening)
    _ = simulate(only: [], () => race(club, before, steps))
  })
}
