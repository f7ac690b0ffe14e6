// Finds a puzzle's solutions, for the teacher. Five houses can be filled in only 14,400 ways, so
// this tries them all.
import ../share/clues { Clue, fits }
import ../share/streets { cast_of, Home, Street }

const max_shown = 3

// `others` are the first few that aren't the answer, by their neighbors and then by their pets.
pub data Solutions { count: Int, others: List<Street> }

pub fn find(answer: Street, clues: [Clue]) -> Solutions {
  cast = cast_of(answer)
  pet_orders = orders(cast.pets)
  var found = Solutions { count: 0, others: [] }
  for neighbors in orders(cast.neighbors) {
    for pets in pet_orders {
      homes = List.filled_by(pets.size, i => Home { neighbor: neighbors[i], pet: pets[i] })
      street = Street.of(homes) else panic("a cast has no repeats")
      if not fits(street, clues) { continue }
      found.count += 1
      if found.others.size < max_shown and street != answer { found.others.push(street) }
    }
  }

  found
}

// A cast is in alphabetical order, so these are too.
fn orders<T: Equal + Copy + Owned>(items: [T]) -> List<List<T>> {
  if items.is_empty() { return [[]] }

  // allow(may-not-terminate): Each call has one item fewer, and a street has at most five.
  items.flat_map(first => orders(items.filter(it => it != first)).map(rest => [first] + rest))
}
