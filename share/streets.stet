// What every puzzle is about: a row of houses, each with one neighbor and one pet.

// These two are in alphabetical order, which is how a puzzle lists them.
pub table Neighbor | label: Str {
  ada              | "Ada"
  ben              | "Ben"
  cleo             | "Cleo"
  dev              | "Dev"
  elsa             | "Elsa"
  femi             | "Femi"
  gus              | "Gus"
  hana             | "Hana"
}

pub type Pet = bird | cat | dog | fish | rabbit | rat | snail | turtle

// From left to right. A short street has just the first few.
pub type House = red | yellow | green | blue | purple

pub const min_houses = 3
pub const max_houses = 5

pub data Home { neighbor: Neighbor, pet: Pet }

// Who lives where, from left to right. An answer is a Street, and so is an attempt.
pub type Street = List<Home>
  where min_houses <= it.size <= max_houses and has_no_repeats(it),
    "A street has 3 to 5 houses, each with a different neighbor and a different pet."

pub fn has_no_repeats(homes: [Home]) -> Bool {
  every i in 0..homes.size {
    every j in 0..i {
      homes[i].neighbor != homes[j].neighbor and homes[i].pet != homes[j].pet
    }
  }
}

// Anything that a clue can mention.
pub type Thing = neighbor(Neighbor) | pet(Pet) | house(House)

pub fn Thing.words(self) -> Text {
  match self {
    :neighbor(neighbor) => neighbor.label
    :pet(pet) => "the {pet.name}"
    :house(house) => "the {house.name} house"
  }
}

// Counts from 0 at the left.
pub fn position(street: Street, thing: Thing) -> Size? {
  match thing {
    :neighbor(neighbor) => street.find_where(home => home.neighbor == neighbor)
    :pet(pet) => street.find_where(home => home.pet == pet)
    :house(house) => if Int(house) < street.size { Int(house) } else { none }
  }
}

// Who and what is on a street, with no hint of where.
pub data Cast { neighbors: List<Neighbor>, pets: List<Pet> }

pub fn cast_of(street: Street) -> Cast {
  claim every it: Neighbor {
    result.neighbors.has(it) == any home in street { home.neighbor == it }
  }

  claim every it: Pet {
    result.pets.has(it) == any home in street { home.pet == it }
  }

  Cast {
    neighbors: Neighbor.all.filter(neighbor => street.any(home => home.neighbor == neighbor)),
    pets: Pet.all.filter(pet => street.any(home => home.pet == pet)),
  }
}

// Classmates see a puzzle's cast, so it has to be the same however its members are arranged.
pub proof fn cast_hides_the_order(one: Street, other: Street) {
  require every it: Neighbor {
    one.any(home => home.neighbor == it) == other.any(home => home.neighbor == it)
  }

  require every it: Pet {
    one.any(home => home.pet == it) == other.any(home => home.pet == it)
  }

  claim identical(cast_of(one), cast_of(other))

  filter_same(
    Neighbor.all,
    it => one.any(home => home.neighbor == it),
    it => other.any(home => home.neighbor == it),
  )
  filter_same(
    Pet.all,
    it => one.any(home => home.pet == it),
    it => other.any(home => home.pet == it),
  )
}
