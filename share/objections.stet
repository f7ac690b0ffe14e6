// Why a teacher sent a puzzle back. The server tests each revision against these, and the repair
// screen tests what isn't saved yet.
import bytes { Bytes }
import json { Json }
import unicode
import ./clues { Clue, fits }
import ./streets { Street }
import ./wording { Wording }

// A form shows the message that follows the `where`.
pub type Note = Text
  where not it.is_blank() and it.char_count() <= 400, "Enter a note of up to 400 characters."

pub type Objection =
  | street(Street)  // that the clues shouldn't allow

  // Today's send-back with no street, which spacing alone doesn't answer.
  | wording_however_spaced(Wording)

  // Only earlier releases saved this one, which even a space answers. It stays that way, or a
  // puzzle that was accepted after such an answer would have to leave the book.
  | legacy_exact_wording(Wording)

// These are the names that saved data and the server's replies already have.
pub Objection is Bytes {
  wording_however_spaced as "words", legacy_exact_wording as "wording"
}

pub Objection is Json {
  wording_however_spaced as "words", legacy_exact_wording as "exact_wording"
}

// A street is a second solution, so only a repair can end that objection.
pub fn Objection.can_be_canceled(self) -> Bool { self is not :street(_) }

// It doesn't take a Wording, since a draft's title may be blank or too long.
pub fn Objection.applies_to(self, title: Str, story: Str, clues: [Clue]) -> Bool {
  claim if self is :street(street) { result == fits(street, clues) }
  claim if self is :wording_however_spaced(sent) {
    result
      == (spacing_tidied(sent.title) == spacing_tidied(title)
        and spacing_tidied(sent.story) == spacing_tidied(story)
        and every clue: Clue { sent.clues.has(clue) == clues.has(clue) })
  }

  claim if self is :legacy_exact_wording(sent) {
    result
      == (sent.title == title
        and sent.story == story
        and every clue: Clue { sent.clues.has(clue) == clues.has(clue) })
  }

  match self {
    :street(street) => fits(street, clues)
    :wording_however_spaced(sent) => spacing_tidied(sent.title) == spacing_tidied(title)
      and spacing_tidied(sent.story) == spacing_tidied(story)
      and are_same(sent.clues, clues)
    :legacy_exact_wording(sent) =>
      sent.title == title and sent.story == story and are_same(sent.clues, clues)
  }
}

// Drops the white space at each end, and makes each run of spaces one. Puzzle's claims call this,
// and the proofs about the store get stuck if it splits the text or builds a Text.
pub fn spacing_tidied(text: Str) -> List<u8> {
  var tidy = List<u8>()
  for byte in unicode.trim(text).bytes {
    if byte != ' ' or tidy.last() != ' ' { tidy.push(byte) }
  }

  tidy
}

fn are_same(these: [Clue], those: [Clue]) -> Bool {
  these.all(it => those.has(it)) and those.all(it => these.has(it))
}
