// Why a teacher sent a puzzle back. The server tests each revision against these, and the repair
// screen tests what isn't saved yet.
import bytes { Bytes }
import unicode
import ./clues { Clue, fits }
import ./streets { Street }
import ./wording { Wording }

// A form shows the message that follows the `where`.
pub type Note = Text
  where not it.is_blank() and it.char_count() <= 400, "Enter a note of up to 400 characters."

// A street that the clues shouldn't allow, or else the words that were sent back.
//
// Only earlier releases saved an `exact_wording`, which even a space answers. It stays that way, or
// a puzzle that was accepted after such an answer would have to leave the book.
pub type Objection = street(Street) | exact_wording(Wording) | words(Wording)

pub Objection is Bytes { exact_wording as "wording" }

// It doesn't take a Wording, since a draft's title may be blank or too long.
pub fn Objection.applies_to(self, title: Str, story: Str, clues: [Clue]) -> Bool {
  claim if self is :street(street) { result == fits(street, clues) }
  claim if self is :words(sent) {
    result
      == (tidied(sent.title) == tidied(title)
        and tidied(sent.story) == tidied(story)
        and every clue: Clue { sent.clues.has(clue) == clues.has(clue) })
  }

  claim if self is :exact_wording(sent) {
    result
      == (sent.title == title
        and sent.story == story
        and every clue: Clue { sent.clues.has(clue) == clues.has(clue) })
  }

  match self {
    :street(street) => fits(street, clues)
    :words(sent) => tidied(sent.title) == tidied(title)
      and tidied(sent.story) == tidied(story)
      and are_same(sent.clues, clues)
    :exact_wording(sent) =>
      sent.title == title and sent.story == story and are_same(sent.clues, clues)
  }
}

// Drops the white space at each end, and makes each run of spaces one. Puzzle's claims call this,
// and the proofs about the store get stuck if it splits the text or builds a Text.
pub fn tidied(text: Str) -> List<u8> {
  var tidy = List<u8>()
  for byte in unicode.trim(text).bytes {
    if byte != ' ' or tidy.last() != ' ' { tidy.push(byte) }
  }

  tidy
}

fn are_same(these: [Clue], those: [Clue]) -> Bool {
  these.all(it => those.has(it)) and those.all(it => these.has(it))
}
