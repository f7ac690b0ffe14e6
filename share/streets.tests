// Reads a street such as "ben dog, ada cat, cleo fish".
pub fn street(text: Str) -> Street { Street(homes(text)) }

fn homes(text: Str) -> List<Home> {
  text.split(',').list().map(home => {
    [neighbor, pet] = home.words().list() else panic("a home is two words")
    Home {
      neighbor: Neighbor.from_name(neighbor) else panic("no such neighbor"),
      pet: Pet.from_name(pet) else panic("no such pet"),
    }
  })
}

test "a street has 3 to 5 houses, and nobody lives in two" {
  expect Street.of(homes("ada cat, ben dog, cleo fish")) is not none
  expect Street.of(homes("ada cat, ben dog, cleo fish, dev rat, gus bird")) is not none
  refused = each(
    "ada cat, ben dog",
    "ada cat, ben dog, ada fish",
    "ada cat, ben dog, cleo dog",
    "ada cat, ben dog, cleo fish, dev rat, gus bird, hana snail",
  )
  expect Street.of(homes(refused)) is none
}

test "a cast is alphabetical, wherever its members live" {
  answer = street(each("hana dog, ada turtle, cleo bird", "cleo turtle, hana bird, ada dog"))
  expect cast_of(answer) == Cast { neighbors: [:ada, :cleo, :hana], pets: [:bird, :dog, :turtle] }
}
