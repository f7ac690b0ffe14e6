// A street that's still being filled in.
import json { Json }
import ../../share/refusals
import ../../share/streets { Home, Neighbor, Pet, Street }

pub data Slot { neighbor: Neighbor? = none, pet: Pet? = none }

pub Slot is Json

pub fn empty(size: Size) -> List<Slot> { List.filled(size, Slot {}) }

pub fn of(street: Street) -> List<Slot> {
  street.map(home => Slot { neighbor: home.neighbor, pet: home.pet })
}

// Returns none until every house is filled.
pub fn street(slots: [Slot]) -> Street? {
  var homes = List<Home>()
  for slot in slots {
    homes.push(Home { neighbor: try slot.neighbor, pet: try slot.pet })
  }

  Street.of(homes)
}

pub fn street_to_send(slots: [Slot]) -> Street {
  street(slots) else fail refusals.about(:street, "Put a neighbor and a pet in every house first.")
}

// Whoever is taken from another house swaps with the one who was here, so nobody is in two.
pub fn placed(slots: [Slot], at: Size, chosen: Slot) -> List<Slot> {
  var next = List<Slot>()
  for slot in slots {
    next.push(Slot {
      neighbor: swapped(slot.neighbor, chosen.neighbor, slots[at].neighbor),
      pet: swapped(slot.pet, chosen.pet, slots[at].pet),
    })
  }

  next[at] = chosen
  next
}

fn swapped<T: Equal + Copy + Owned>(resident: T?, taken: T?, displaced: T?) -> T? {
  if resident is not none and resident == taken { displaced } else { resident }
}

test "choosing someone from another house swaps the two, and leaves their pets" {
  before = [Slot { neighbor: :ada, pet: :cat }, Slot { neighbor: :ben, pet: :dog }, Slot {}]
  expect placed(before, 0, Slot { neighbor: :ben, pet: :cat })
    == [Slot { neighbor: :ben, pet: :cat }, Slot { neighbor: :ada, pet: :dog }, Slot {}]
  expect placed(before, 0, Slot { pet: :cat }) == [Slot { pet: :cat }, before[1], Slot {}]
}
