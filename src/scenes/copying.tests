// A copy of a puzzle would have none of its challenges, so a pupil can only use an answer once.
import sim { Seed }
import tasks
import server/scenarios { kill, start }
import ../../share/streets { street }
import ../account { joined, signed_in }
import ../board
import ../catalog
import ../main { play }
import ../testing { tried }
import ../vetting { withdraw_puzzle }
import ../writing { answer, published, rival, worded }

const refusal = "You've already published a puzzle with this answer. "
  + "Repair that one if it's still open, or choose a different answer."

test "an author can't shed a challenge by publishing the puzzle again" with scenarios {
  play(() => {
    (ann, bo, cy) = (joined("Ann"), joined("Bo"), joined("Cy"))
    id = published(ann)
    expect tried(bo, id, rival()) == :challenged
    cy.send(Server.testing.give_up(id))
    expect published(ann) fails e and e.message == refusal

    expect cy.send(Server.catalog.list()).map(it => it.status) == [:challenged]
    expect cy.send(Server.board.totals()).first_where(it => it.name == "Ann")?.written == 1
  })
}

test "withdrawing a puzzle doesn't free its answer, and nor does a restart" with scenarios {
  play(() => {
    ann = joined("Ann")
    withdraw_puzzle(ann, published(ann))
    disguised = worded(["ben owns dog"], title: "Dog Days")
    expect ann.send(Server.writing.publish(disguised, answer())) fails e and e.message == refusal

    kill()
    start([])
    expect ann.send(Server.writing.publish(disguised, answer())) fails e and e.message == refusal
  })
}

test "another author, another arrangement or another house makes a new puzzle" with scenarios {
  play(() => {
    ann = joined("Ann")
    _ = (published(ann), published(joined("Bo")), published(ann, solution: rival()))
    _ = published(ann, solution: street("ben dog, ada fish, cleo cat, dev bird"))
    expect ann.send(Server.catalog.list()).map(it => it.author) == ["Ann", "Ann", "Bo", "Ann"]
  })
}

test "if two tabs publish one answer at once, just one is saved" (_seed: Seed) with scenarios {
  set_time_limit(120s)
  play(() => {
    (ann, titles) = (joined("Ann"), ["Left Tab", "Right Tab"])
    _ = published(ann)
    outcomes = simulate(only: [], () => tasks.map_index(2, i => {
      _ = published(ann, title: titles[i], solution: rival()) catch e { return copy e.message }
      "saved"
    }))

    winner = outcomes.find("saved") else panic("both were refused")
    expect outcomes[1 - winner] == refusal
    expect ann.send(Server.catalog.list()).map(it => it.wording.title)
      == [titles[winner], "Pet Parade"]
  })
}
