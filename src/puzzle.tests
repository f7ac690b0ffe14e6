import ../share/clues { clue }
import ./writing { answer, loose }

pub fn anns_puzzle() -> Puzzle {
  latest = Revision { clues: loose.map(clue), at: Moment.epoch() }
  Puzzle { author_id: "ann", title: "Pet Parade", story: "", answer: answer(), latest }
}
