// Why a teacher sent a puzzle back. The server tests each revision against these, and the repair
// screen tests what isn't saved yet.
import ./clues { Clue, fits }
import ./streets { Street }
import ./wording { Wording }

// A form shows the message that follows the `where`.
pub type Note = Text
  where not it.is_blank() and it.char_count() <= 400, "Enter a note of up to 400 characters."

// A street that the clues shouldn't allow, or else the wording that was sent back.
pub type Objection = street(Street) | wording(Wording)

// It doesn't take a Wording, since a draft's title may be blank or too long.
pub fn Objection.applies_to(self, title: Str, story: Str, clues: [Clue]) -> Bool {
  claim if self is :street(street) { result == fits(street, clues) }
  claim if self is :wording(sent) {
    result
      == (sent.title == title
        and sent.story == story
        and every clue: Clue { sent.clues.has(clue) == clues.has(clue) })
  }

  match self {
    :street(street) => fits(street, clues)
    :wording(sent) => sent.title == title
      and sent.story == story
      and sent.clues.all(it => clues.has(it))
      and clues.all(it => sent.clues.has(it))
  }
}
