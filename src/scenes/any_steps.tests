// Whatever people do to a puzzle, the server does what the model in helpers/model.tests says.
import server/scenarios { kill, start }
import ../helpers/model { every_move, everyone, new_puzzle, Opening, Person, Step, take_step }
import ../main { play }

test "each move, by each person, does what the model says" with scenarios {
  set_time_limit(120s)
  opening = Opening.all[each(0..Opening.all.size)]
  play(() => {
    clients = everyone()
    var (club, model) = new_puzzle(clients, opening)
    for who in Person.all {
      for move in every_move {
        if take_step(club, edit model, (who, move)) == :refused { continue }
        expect club.sights() == model.sights()
        (club, model) = new_puzzle(clients, opening)
      }
    }
  })
}

type Steps = List<Step> where it.size <= 40

test "any steps do what the model says, and last through a restart" (opening: Opening, steps: Steps)
    with scenarios {
  set_time_limit(120s)
  play(() => {
    var (club, model) = new_puzzle(everyone(), opening)
    for step in steps {
      if take_step(club, edit model, step) != :refused { expect club.sights() == model.sights() }
    }

    kill()
    start([])
    expect club.sights() == model.sights()
  })
}
