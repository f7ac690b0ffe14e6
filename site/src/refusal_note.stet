// Shows a refusal until what it's about changes. A form would show it until the next press.
import calls { CallError }
import page { Window }
import ../../share/clues { Clue }
import ../../share/refusals { Topic, topic_of }
import ./slots { Slot }

// What's on a screen that a refusal can be about.
pub data StreetAndClues { street: List<Slot>, clues: List<Clue> }

type Refusal { message: Text, topic: Topic, sent: StreetAndClues }

fn Refusal.applies_to(self, on_screen: StreetAndClues) -> Bool {
  on_screen.street == @sent.street and (@topic == :street or on_screen.clues == @sent.clues)
}

// What was on the screen at a press, which may have changed by the time that the reply comes. Only
// `start_sending` makes one, so a screen can't show a refusal without having called that first.
pub type Sending { on_screen: StreetAndClues }

// A form declares one of these, and draws it with a RefusalNote. Its handler makes the request
// itself, since `form` can't be used in a closure:
//
//     sending = @refusal.start_sending()
//     await Server.writing.repair(id, form) catch e { return @refusal.show(e, sending) }
pub helper last_refusal(on_screen: StreetAndClues) {
  var refusal: Refusal? = none

  pub live message: Text? = if @refusal is some(it) and it.applies_to(on_screen) {
    it.message
  } else {
    none
  }

  // Undoing the change doesn't bring it back, which would move the page under the pointer.
  task forget {
    run while @refusal is not none and @message is none

    @refusal = none
  }

  pub fn start_sending() -> Sending {
    @refusal = none
    Sending { on_screen }
  }

  // Any error that doesn't come from `refusals.about` is passed on, for the form to show.
  pub fn show(error: CallError, sending: Sending) {
    topic = topic_of(error) else fail error
    @refusal = Refusal { message: error.message, topic, sent: sending.on_screen }
  }
}

pub view RefusalNote(refusal: last_refusal) {
  task bring_into_view {
    run while refusal.message is not none

    Window.scroll_into_view("refusal")
  }

  if refusal.message is some(message) {
    <p id="refusal" role="alert" class="form-error">{message}</p>
  }
}
