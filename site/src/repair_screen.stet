// Changing a puzzle's clues, with every challenge and send-back retested as they change.
import drafts
import editing { Draft }
import router
import ../../share/clues { fits }
import ../../share/streets { Street }
import ../../src/catalog { Sheet }
import ../../src/writing
import ./history { Challenges }
import ./houses { StreetPicture }
import ./layout { Shell }
import ./refusal_note { last_refusal, RefusalNote, StreetAndClues }
import ./send_backs { SendBacks }
import ./slots
import ./wording_fields { ClueFields, TitleFields }

view RepairScreen(id: Text) at "/puzzles/{id}/repair" in Shell {
  live sheet = await Server.catalog.sheet(id)

  <title>"Repair {@sheet.summary.wording.title}"</title>
  <h1>"Repair “{@sheet.summary.wording.title}”"</h1>
  if @sheet.summary.my_relation == :author and @sheet.answer is some(answer) {
    match @sheet.summary.status {
      :testing | :sent_back | :challenged | :ready => <RepairForm sheet={@sheet} answer={answer}/>
      :accepted => <p class="empty">"This puzzle has been accepted, so it can't change."</p>
      :withdrawn => <p class="empty">"This puzzle has been withdrawn."</p>
    }
  } else {
    <p class="empty">"Only its author can change a puzzle."</p>
  }
}

view RepairForm(sheet: Sheet, answer: Street) {
  live id = sheet.summary.id
  var draft = Draft.of(sheet.summary.wording)
  live clues = @draft.clues.value() else []
  live ruled_out = sheet.challenges.count(it => not fits(it.street, @clues))
  live refusal = last_refusal(StreetAndClues { street: slots.of(answer), clues: @clues })

  <form
    class="full-width"
    edits={edit @draft}
    key={@id}
    on.submit={
      sending = @refusal.start_sending()
      await Server.writing.repair(@id, form) catch e { return @refusal.show(e, sending) }
      router.push("/puzzles/{@id}")
    }
  >
    <div class="with-aside">
      <div class="stack">
        <div class="card stack">
          <h2>"Clues"</h2><ClueFields wording={edit @draft} answer={copy answer}/>
        </div>
        <SendBacks
          sheet={sheet}
          title={@draft.title.text()}
          story={@draft.story.text()}
          clues={@clues}
        />
        if not sheet.challenges.is_empty() {
          <h2 aria-live="polite">
            "Challenges ruled out: {@ruled_out} of {sheet.challenges.size}"
          </h2>
          <Challenges challenges={sheet.challenges} clues={@clues}/>
        }
      </div>
      <div class="card stack">
        <h2>"Your answer"</h2>
        <StreetPicture homes={answer} label="Your answer" is_small={true}/>
        <TitleFields wording={edit @draft}/>
        <div class="row">
          <button class="primary">"Save changes"</button>
          <button
            type="button"
            on.click={
              form.reset()
              router.push("/puzzles/{@id}")
            }
          >
            "Cancel"
          </button>
        </div>
      </div>
    </div>
    <drafts.Autosave name="repair"/>
    <RefusalNote refusal={@refusal}/>
  </form>
}
