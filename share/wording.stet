// The part of a puzzle that its author may change, and that classmates read.
import ./clues { Clue, fits }
import ./streets { Street }

pub const max_clues = 15

// A form shows the message that follows each `where`.
pub type Title = Text
  where not it.is_blank() and it.char_count() <= 60, "Enter a title of up to 60 characters."

pub type Story = Text where it.char_count() <= 400, "Keep the story to 400 characters."

pub data Wording { title: Title, story: Story, clues: List<Clue> }

pub const too_many_clues = "A puzzle can have up to {max_clues} clues."

pub const repeated_answer = "You've already published a puzzle with this answer. "
  + "Repair that one if it's still open, or choose a different answer."

// The rule as NOTES.md gives it, which claims and `State.rules` hold the code to.
pub fn can_publish(clues: [Clue], answer: Street) -> Bool {
  1 <= clues.size <= 15
    and fits(answer, clues)
    and clues.all(clue => clue.makes_sense() and clues.count(it => it == clue) <= 1)
}

// Says why these clues can't be published with this answer, if they can't.
pub fn problem_with(clues: [Clue], answer: Street) -> Text? {
  claim (result is none) == can_publish(clues, answer)

  if clues.is_empty() { return "Add at least one clue." }
  if clues.size > max_clues { return too_many_clues }
  if clues.first_where(it => not it.makes_sense()) is some(clue) {
    return "“{clue.sentence()}” isn't one of the club's kinds of clue."
  }

  if clues.first_where(it => not it.holds(answer)) is some(clue) {
    return "“{clue.sentence()}” isn't true of your answer."
  }

  repeated = try clues.first_where(it => clues.count(other => other == it) > 1)
  "“{repeated.sentence()}” is there twice."
}
