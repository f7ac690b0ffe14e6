// The streets and clues that the tests share.
import ../../share/clues { clue }
import ../../share/streets { Home, Neighbor, Pet, street, Street }
import ../../share/wording { Wording }

// The tests' usual puzzle. Its loose clues have two solutions, `answer` and `rival`, and its tight
// ones only the first. `wrong` breaks just the second clue. Its vague clues are that one alone.
pub fn answer() -> Street { street("ben dog, ada fish, cleo cat") }
pub fn rival() -> Street { street("ben cat, ada fish, cleo dog") }
pub fn wrong() -> Street { street("ben dog, ada cat, cleo fish") }
pub const vague: [Str] = ["ada owns fish"]
pub const loose: [Str] = ["ben lives_in red", "ada owns fish", "ada left_of cleo"]

pub const tight: [Str] = [
  "ben lives_in red", "ada owns fish", "ada left_of cleo", "dog left_of cat",
]

// Odd revisions have the loose clues, and even ones the tight.
pub fn clues_of(revision: Int) -> [Str] {
  if revision % 2 == 1 { loose } else { tight }
}

pub fn worded(clues: [Str], title: Str = "Pet Parade") -> Wording {
  Wording { title, story: "", clues: clues.map(clue) }
}

// The ways to add up to two houses to the usual puzzle, which none of its clues mention.
const extensions: List<List<Home>> = {
  homes = Neighbor.all[3..].flat_map(neighbor => {
    [Pet.bird, :rabbit, :rat, :snail, :turtle].map(pet => Home { neighbor, pet })
  })

  pairs = homes.flat_map(fourth => homes.map(fifth => List<Home>() + [fourth, fifth]))
  [List<Home>()] + homes.map(it => List<Home>() + [it]) + pairs.filter(streets.has_no_repeats)
}

// For an author who needs many different answers. Each number gives another street that fits the
// same clues as `usual`. It's `usual` itself for 0, and has four houses up to 25.
pub fn extended(usual: Street, number: Int) -> Street { Street(usual + extensions[number]) }
