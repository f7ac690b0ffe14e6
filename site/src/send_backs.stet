// What teachers have said is wrong with a puzzle, for its author and the teachers.
import widgets/dialog
import widgets/relative_time { RelativeTime }
import ../../share/clues { Clue }
import ../../src/catalog { Sheet, ShownSendBack }
import ../../src/vetting
import ./houses { StreetPicture }

// Retests each send-back against the title, story and clues, which may not be saved yet.
pub view SendBacks(sheet: Sheet, title: Str, story: Str, clues: [Clue]) {
  if not sheet.send_backs.is_empty() {
    <h2>"Send-backs"</h2>
    <div class="cards">
      for sent in reverse sheet.send_backs {
        <SendBackCard sent={sent} applies={sent.objection.applies_to(title, story, clues)}>
          if sheet.allowed.has(:cancel)
              and sent.objection.can_be_canceled()
              and not sent.is_canceled {
            <CancelButton id={sheet.summary.id} number={sent.number}/>
          }
        </SendBackCard>
      }
    </div>
  }
}

view SendBackCard(sent: ShownSendBack, applies: Bool, children: view()) {
  <article class="card stack send-back">
    <header class="row">
      <hgroup>
        <h3>{sent.teacher}</h3>
        <p>"Revision {sent.revision} · " <RelativeTime at={sent.at} is_past={true}/></p>
      </hgroup>
      if sent.is_canceled {
        <span class="badge end">"Canceled"</span>
      } else if applies {
        <span class="badge warning end">"Stands"</span>
      } else {
        <span class="badge success end">"Answered"</span>
      }
    </header>
    <p class="note">{sent.note}</p>
    if sent.objection is :street(street) {
      <p>"The clues should rule out this street:"</p>
      <StreetPicture homes={street} label="{sent.teacher}'s street" is_small={true}/>
    }
    children()
  </article>
}

view CancelButton(id: Str, number: Int) {
  fn cancel() {
    if await dialog.confirm(
      "Cancel this send-back?",
      detail: "It will never stand again, though its note stays. This can't be undone.",
      accept: "Cancel it",
      decline: "Keep it",
    ) {
      await Server.vetting.cancel_send_back(id, number)
    }
  }

  <div class="row">
    <button
      type="button"
      class="small"
      aria-label="Cancel send-back {number}"
      on.click={await cancel()}
    >
      "Cancel send-back"
    </button>
  </div>
}
