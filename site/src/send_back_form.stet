// Where a teacher says what's wrong with a puzzle.
import calls
import widgets/toasts
import ../../share/streets { Street }
import ../../src/catalog { Sheet }
import ../../src/vetting
import ./houses { StreetPicture }

// This view stays while the form is closed, so that it notices a change from before that opened.
pub view SendBackForm(sheet: Sheet, edit is_open: Bool) {
  var picked: Street? = none

  live id = sheet.summary.id
  live decision = calls.deciding_on(sheet.summary.wording)
  live offered = sheet.solutions?.others else []

  // A repair can change what's offered. The choice then stays with its street, or goes with it.
  live attached = @offered.first_where(it => it == @picked)

  fn close() {
    @is_open = false
    @picked = none
  }

  if @is_open and sheet.allowed.has(:send_back) {
    <form
      class="card full-width"
      key={@id}
      on.submit={
        await Server.vetting.send_back(@id, @decision.seen, @attached, form)
        close()
        toasts.show("It's been sent back to its author.", kind: :success)
      }
    >
      <hgroup>
        <h2>"Send it back"</h2><p>"Only its author and the teachers will see this."</p>
      </hgroup>
      <div><label>"What's wrong?" <textarea name="note" rows="3" autofocus></textarea></label></div>
      if not @offered.is_empty() {
        <fieldset>
          <legend>"Attach a street for the clues to rule out? This then can't be canceled."</legend>
          <label>
            <input
              type="radio"
              name="attached"
              checked={@attached is none}
              on.change={@picked = none}
            />
            "No street"
          </label>
          <div class="cards">
            for i, street in @offered key i {
              <div class="stack offer">
                <label>
                  <input
                    type="radio"
                    name="attached"
                    checked={@attached == street}
                    on.change={@picked = copy street}
                  />
                  "Attach solution {i + 1}"
                </label>
                <StreetPicture homes={street} label="Other solution {i + 1}" is_small={true}/>
              </div>
            }
          </div>
        </fieldset>
      }
      <footer>
        <button class="primary">"Send it back"</button>
        <button type="button" on.click={close()}>"Cancel"</button>
      </footer>
    </form>
  }
}
