// The fixed kinds of clue, what each means, and how it reads.
import ./streets { position, Street, Thing }

pub table ClueKind | words: Str {
  owns             | "owns"
  does_not_own     | "doesn't own"
  lives_in         | "lives in"
  does_not_live_in | "doesn't live in"
  next_door        | "lives next door to"
  left_of          | "lives somewhere left of"
}

pub data Clue { subject: Thing, kind: ClueKind, object: Thing }

// A house doesn't live anywhere, and a pet doesn't own anything.
table is_sentence(subject: Thing, kind: ClueKind, object: Thing) -> Bool {
  :house(_)    | _                              | _         => false
  :neighbor(_) | :owns or :does_not_own         | :pet(_)   => true
  _            | :lives_in or :does_not_live_in | :house(_) => true
  _            | :next_door or :left_of         | _         => true
  _            | _                              | _         => false
}

pub fn Clue.makes_sense(self) -> Bool {
  @subject != @object and is_sentence(@subject, @kind, @object)
}

pub fn Clue.sentence(self) -> Text {
  "{@subject.words().replace("the ", "The ")} {@kind.words} {@object.words()}."
}

// A clue about something that isn't on the street never holds, even if it says "doesn't".
pub fn Clue.holds(self, street: Street) -> Bool {
  claim result == is_true_of(self, street)

  here = position(street, @subject) else return false
  there = position(street, @object) else return false
  match @kind {
    :owns | :lives_in => here == there
    :does_not_own | :does_not_live_in => here != there
    :next_door => (Int(here) - there).abs() == 1
    :left_of => here < there
  }
}

spec fn is_true_of(clue: Clue, street: Street) -> Bool {
  any i in 0..street.size {
    any j in 0..street.size {
      is_at(clue.subject, street, i) and is_at(clue.object, street, j) and match clue.kind {
        :owns | :lives_in => i == j
        :does_not_own | :does_not_live_in => i < j or j < i
        :next_door => i + 1 == j or j + 1 == i
        :left_of => i < j
      }
    }
  }
}

spec fn is_at(thing: Thing, street: Street, at: Int) -> Bool {
  match thing {
    :neighbor(neighbor) => street.get(at)?.neighbor == neighbor
    :pet(pet) => street.get(at)?.pet == pet
    :house(house) => Int(house) == at
  }
}

pub fn fits(street: Street, clues: [Clue]) -> Bool {
  claim result == every clue in clues { is_true_of(clue, street) }

  clues.all(clue => clue.holds(street))
}
