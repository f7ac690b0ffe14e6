// Shows a refusal until what it's about changes. A form would show it until the next press.
import calls { CallError }
import page { Window }
import ../../share/clues { Clue }
import ../../share/refusals { Topic, topic_of }
import ./slots { Slot }

// The street and the clues on a screen.
pub data Work { street: List<Slot>, clues: List<Clue> }

pub type Refusal { message: Text, topic: Topic, sent: Work }

// Any other error is passed on, for the form to show.
pub fn Refusal.new(error: CallError, sent: Work) -> Refusal {
  Refusal { message: error.message, topic: topic_of(error) else fail error, sent }
}

fn Refusal.applies_to(self, work: Work) -> Bool {
  work.street == @sent.street and (@topic == :street or work.clues == @sent.clues)
}

pub view RefusalNote(edit refusal: Refusal?, work: Work) {
  live is_shown = @refusal?.applies_to(work) == true

  // Undoing the change doesn't bring it back, which would move the page under the pointer.
  task forget {
    run while @refusal is not none and not @is_shown

    @refusal = none
  }

  task bring_into_view {
    run while @is_shown

    Window.scroll_into_view("refusal")
  }

  if @is_shown {
    <p id="refusal" role="alert" class="form-error">{@refusal?.message else ""}</p>
  }
}
