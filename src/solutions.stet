// Counts a puzzle's solutions, for the teacher. Five houses can be filled in only 14,400 ways, so
// this tries them all.
import ../share/clues { Clue, fits }
import ../share/streets { Cast, Home, Street }

pub fn count(cast: Cast, clues: [Clue]) -> Int {
  pet_orders = orders(cast.pets)
  orders(cast.neighbors).sum(neighbors => pet_orders.count(pets => {
    homes = List.filled_by(pets.size, i => Home { neighbor: neighbors[i], pet: pets[i] })
    fits(Street(homes), clues)
  }))
}

fn orders<T: Equal + Copy + Owned>(items: [T]) -> List<List<T>> {
  if items.is_empty() { return [[]] }

  // allow(may-not-terminate): Each call has one item fewer, and a street has at most five.
  items.flat_map(last => orders(items.filter(it => it != last)).map(rest => rest + [last]))
}
