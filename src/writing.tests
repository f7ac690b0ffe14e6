import server/scenarios { TestClient, anonymous }
import ../share/clues { clue }
import ../share/streets { Home, Neighbor, Pet, street }
import ./account { joined, signed_in }
import ./main { play }
import ./testing { tried }

// The tests' usual puzzle. Its loose clues have two solutions, `answer` and `rival`, and its tight
// ones only the first. `wrong` breaks just the second clue. Its vague clues are that one alone.
pub fn answer() -> Street { street("ben dog, ada fish, cleo cat") }
pub fn rival() -> Street { street("ben cat, ada fish, cleo dog") }
pub fn wrong() -> Street { street("ben dog, ada cat, cleo fish") }
pub const vague: [Str] = ["ada owns fish"]
pub const loose: [Str] = ["ben lives_in red", "ada owns fish", "ada left_of cleo"]

pub const tight: [Str] = [
  "ben lives_in red", "ada owns fish", "ada left_of cleo", "dog left_of cat",
]

// The ways to add up to two houses to the usual puzzle, which none of its clues mention.
const extensions: List<List<Home>> = {
  homes = Neighbor.all[3..].flat_map(neighbor => {
    [Pet.bird, :rabbit, :rat, :snail, :turtle].map(pet => Home { neighbor, pet })
  })

  pairs = homes.flat_map(fourth => homes.map(fifth => List<Home>() + [fourth, fifth]))
  [List<Home>()] + homes.map(it => List<Home>() + [it]) + pairs.filter(streets.has_no_repeats)
}

// For an author who needs many different answers. Each number gives another street that fits the
// same clues as `usual`. It's `usual` itself for 0, and has four houses up to 25.
pub fn extended(usual: Street, number: Int) -> Street { Street(usual + extensions[number]) }

pub fn worded(clues: [Str], title: Str = "Pet Parade") -> Wording {
  Wording { title, story: "", clues: clues.map(clue) }
}

pub fn published(
  author: TestClient,
  title: Str = "Pet Parade",
  solution: Street = answer(),
) -> Text {
  author.send(Server.writing.publish(worded(loose, title: title), solution))
}

pub fn repair_clues(author: TestClient, id: Str, was: [Str], now: [Str]) {
  _ = author.send(Server.writing.repair(id, Edit.of(worded(was), worded(now))))
}

test "clues that can't be published are refused, with the reason" with scenarios {
  play(() => {
    ann = joined("Ann")
    cases: List<(List<Str>, Str)> = [
      ([], "Add at least one clue."),
      (["ada owns fish", "ben owns cat"], "“Ben owns the cat.” isn't true of your answer."),
      (["gus does_not_own cat"], "“Gus doesn't own the cat.” isn't true of your answer."),
      (["dog owns ben"], "“The dog owns Ben.” isn't one of the club's kinds of clue."),
      (["ada owns fish", "ada owns fish"], "“Ada owns the fish.” is there twice."),
      (List.filled(16, "ada owns fish"), "A puzzle can have up to 15 clues."),
    ]
    for (clues, reason) in cases {
      expect ann.send(Server.writing.publish(worded(clues), answer())) fails e
        and e.message == reason
    }
  })
}

test "only a pupil can publish" with scenarios {
  play(() => {
    _ = published(joined("Ann"))
    expect published(signed_in("admin")) fails e and e.message == "Only pupils write puzzles."
    expect published(anonymous()) fails e and e.kind is :signed_out
  })
}

test "only its author can repair a puzzle, and only with true clues" with scenarios {
  play(() => {
    ann = joined("Ann")
    id = published(ann)
    for other in [joined("Bo"), signed_in("admin")] {
      expect repair_clues(other, id, loose, tight) fails e and e.kind is :forbidden
    }

    expect repair_clues(ann, id, loose, ["ben owns cat"]) fails e
      and e.message.contains("isn't true")
  })
}

test "a repair or an attempt from a screen that's out of date is refused" with scenarios {
  play(() => {
    (ann, bo) = (joined("Ann"), joined("Bo"))
    id = published(ann)
    repair_clues(ann, id, loose, tight)
    expect repair_clues(ann, id, loose, ["ada owns fish"]) fails e and e.code == "changed_elsewhere"
    expect tried(bo, id, rival()) fails e and e.message.contains("just changed the clues")
    expect tried(bo, id, rival(), revision: 2) == :missed
  })
}
