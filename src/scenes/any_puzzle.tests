// The other scenes share one small puzzle. This has any size, any cast and every kind of clue.
import random
import server/scenarios
import ../../share/clues { Clue, ClueKind, fits }
import ../../share/streets { cast_of, Home, House, Neighbor, Pet, Street, Thing }
import ../../share/wording { Wording }
import ../helpers/accounts { joined }
import ../helpers/requests { sheet_for, tried }
import ../main { play }
import ../writing

fn shuffled<T: Copy + Owned>(items: [T], seed: Int) -> List<T> {
  var dice = random.new(seed), all: List<T> = items
  dice.shuffle(edit all)
  all
}

fn dealt(neighbors: [Neighbor], pets: [Pet], size: Size, seed: Int) -> Street {
  (who, what) = (shuffled(neighbors, 2 * seed), shuffled(pets, 2 * seed + 1))
  Street(List.filled_by(size, i => Home { neighbor: who[i], pet: what[i] }))
}

fn true_clues(answer: Street) -> List<Clue> {
  things = answer.flat_map(it => [Thing.neighbor(it.neighbor), Thing.pet(it.pet)])
    + House.all.map(it => Thing.house(it))
  all = things.flat_map(subject => {
    ClueKind.all.flat_map(kind => things.map(object => Clue { subject, kind, object }))
  })

  all.filter(it => it.makes_sense() and it.holds(answer))
}

type HouseCount = Int where 3 <= it <= 5
type ClueCount = Int where 1 <= it <= 15

test "each reply to a tester has just their own result, whatever a classmate has tried" (
  size: HouseCount,
  clue_count: ClueCount,
  seed: u32,
) with scenarios {
  set_time_limit(120s)
  answer = dealt(Neighbor.all, Pet.all, size, seed)
  (cast, clues) = (cast_of(answer), copy shuffled(true_clues(answer), seed)[..clue_count])
  streets = List.filled_by(10, i => dealt(cast.neighbors, cast.pets, size, seed + i))
  guesses = Set.of(streets.filter(it => it != answer))
  stray = dealt(Neighbor.all, Pet.all, if size == 3 { 4 } else { 3 }, seed)
  wording = Wording { title: "Any", story: "", clues }
  play(() => {
    id = joined("Ann").send(Server.writing.publish(wording, answer))
    for tester in [joined("Bo"), joined("Cy")] {
      for guess in guesses {
        expect tried(tester, id, guess) == if fits(guess, clues) { :challenged } else { :missed }
        expect tried(tester, id, guess) fails e
          and e.message == "You've already tried that with these clues."
      }

      expect tried(tester, id, stray) fails e
        and e.message == "Use each of this puzzle's neighbors and pets once."
      locked = sheet_for(tester, id)
      expect locked.answer is none and locked.summary.wording == wording
      expect tried(tester, id, answer) == :solved and sheet_for(tester, id).answer == answer
    }
  })
}
