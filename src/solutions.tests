import ../share/clues { clue }
import ../share/streets { cast_of, street }
import ./writing { answer, loose, tight }

expect count(cast_of(answer()), loose.map(clue)) == 2
expect count(cast_of(answer()), tight.map(clue)) == 1

test "on the longest street, 8 of the 25 places for Ada and the cat are next door" {
  cast = cast_of(street("ada cat, ben dog, cleo fish, dev rat, gus bird"))
  expect count(cast, [clue("ada next_door cat")]) == 14_400 * 8 / 25
}
