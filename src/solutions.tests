import ../share/clues { clue }
import ../share/streets { Neighbor, Pet, street }
import ./helpers/puzzles { answer, loose, rival, tight }

expect find(answer(), loose.map(clue)) == Solutions { count: 2, others: [rival()] }
expect find(answer(), tight.map(clue)) == Solutions { count: 1, others: [] }

test "the first three that aren't the answer go by their neighbors, and then by their pets" {
  found = find(answer(), [clue("ben lives_in red"), clue("ben owns dog")])
  expect found.count == 4
    and found.others == [
      street("ben dog, ada cat, cleo fish"),
      street("ben dog, cleo cat, ada fish"),
      street("ben dog, cleo fish, ada cat"),
    ]

  many = find(answer(), [clue("ada does_not_own cat")])
  expect many.count == 24
    and many.others == [
      street("ada dog, ben cat, cleo fish"),
      street("ada dog, ben fish, cleo cat"),
      street("ada fish, ben cat, cleo dog"),
    ]
}

// That order rests on these.
expect Neighbor.all.map(it => it.label) == Neighbor.all.map(it => it.label).sorted()
expect Pet.all.map(it => it.name) == Pet.all.map(it => it.name).sorted()

test "on the longest street, 8 of the 25 places for Ada and the cat are next door" {
  longest = street("ada cat, ben dog, cleo fish, dev rat, gus bird")
  expect find(longest, [clue("ada next_door cat")]).count == 14_400 * 8 / 25
}
