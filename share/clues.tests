import ./streets { House, Neighbor, Pet, street }

// Reads a clue such as "ada owns cat".
pub fn clue(text: Str) -> Clue {
  [subject, kind, object] = text.words().list() else panic("a clue is three words")
  Clue {
    subject: thing(subject),
    kind: ClueKind.from_name(kind) else panic("no such kind of clue"),
    object: thing(object),
  }
}

fn thing(name: Str) -> Thing {
  if Neighbor.from_name(name) is some(neighbor) { return :neighbor(neighbor) }
  if Pet.from_name(name) is some(pet) { return :pet(pet) }
  :house(House.from_name(name) else panic("no such thing"))
}

fn is_true(text: Str) -> Bool {
  clue(text).holds(street("ben dog, ada fish, dev cat, cleo rat"))
}

test "each kind of clue means what it says" {
  expect is_true("ada owns fish") and not is_true("ada owns cat")
  expect is_true("ada does_not_own cat") and not is_true("ada does_not_own fish")
  expect is_true("cat lives_in green") and not is_true("ben lives_in blue")
  expect is_true("ben does_not_live_in blue") and not is_true("dog does_not_live_in red")
  expect is_true("ada next_door dog") and is_true("ada next_door green")
  expect is_true("ben left_of rat") and not is_true("rat left_of ben")
}

test "the ends of the street aren't next door, and nobody is beside their own pet" {
  expect not is_true(each("ben next_door cleo", "ada next_door fish", "ada left_of fish"))
}

test "a clue about something that isn't on the street doesn't hold" {
  expect not is_true(
    each("gus does_not_own cat", "ada does_not_own snail", "ada does_not_live_in purple")
  )
}

test "nonsense isn't a clue" {
  expect clue(each("ada owns cat", "cat lives_in red", "cat left_of ada")).makes_sense()
  nonsense = each("cat owns dog", "ada lives_in ben", "red left_of ada", "ada next_door ada")
  expect not clue(nonsense).makes_sense()
}

expect clue("cat next_door red").sentence() == "The cat lives next door to the red house."
expect clue("ada does_not_own dog").sentence() == "Ada doesn't own the dog."
expect clue("ada owns dog").sentence() == "Ada owns the dog."
expect clue("gus lives_in blue").sentence() == "Gus lives in the blue house."
expect clue("rat does_not_live_in purple").sentence() == "The rat doesn't live in the purple house."
expect clue("hana left_of snail").sentence() == "Hana lives somewhere left of the snail."
