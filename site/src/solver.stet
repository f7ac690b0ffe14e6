// Where a classmate works on a puzzle.
import storage
import widgets/dialog
import ../../share/clues { Clue }
import ../../src/catalog { Sheet, ShownAttempt }
import ../../src/testing
import ./clue_list { ClueList }
import ./houses { CastList, StreetPicker }
import ./refusal_note { last_refusal, RefusalNote, StreetAndClues }
import ./scratchpad { Scratchpad }
import ./slots { Slot }

// `children` goes under the clues.
pub view Solver(sheet: Sheet, children: view()) {
  live puzzle = sheet.summary
  live mine = sheet.attempts.filter(it => it.is_mine)

  // A sign-out erases this, since it may be the answer.
  live kept = storage.slot("street {sheet.summary.id}", List<Slot>())
  live last_tried = @mine.last().map(it => slots.of(it.street))
  live chosen = @kept.found else @last_tried else slots.empty(@puzzle.cast.pets.size)

  // The marks are only shown while they're about both the street and the clues on the screen.
  live checked = @mine.last_where(it => {
    it.revision == @puzzle.revision and slots.of(it.street) == @chosen
  })

  live refusal = last_refusal(StreetAndClues { street: @chosen, clues: @puzzle.wording.clues })

  fn check() {
    _ = await Server.testing.attempt(@puzzle.id, @puzzle.revision, slots.street_to_send(@chosen))
  }

  <div class="bench">
    <div class="stack">
      <div class="card stack">
        <h2>"Clues"</h2>
        <ClueList clues={@puzzle.wording.clues} checked_against={@checked?.street}/>
      </div>
      children()
    </div>
    <div class="card stack">
      <form
        on.submit={
          sending = @refusal.start_sending()
          await check() catch e { @refusal.show(e, sending) }
        }
      >
        <h2>
          if sheet.answer is none { "Who lives where?" } else { "Can you find a second solution?" }
        </h2>
        <StreetPicker slots={@chosen} choices={@puzzle.cast} on.change={@kept.set(value)}/>
        <div role="status">
          if @checked is some(attempt) {
            <Verdict attempt={attempt} clues={@puzzle.wording.clues}/>
          } else {
            <CastList cast={@puzzle.cast}/>
          }
        </div>
        <div class="row">
          <button class="primary" disabled={@checked is not none}>"Check my answer"</button>
          <button
            type="button"
            class="ghost"
            on.click={@kept.set(slots.empty(@puzzle.cast.pets.size))}
          >
            "Clear"
          </button>
          if sheet.answer is none { <GiveUpButton id={@puzzle.id}/> }
        </div>
        <RefusalNote refusal={@refusal}/>
      </form>
      <Scratchpad puzzle_id={@puzzle.id} cast={@puzzle.cast}/>
    </div>
  </div>
}

view Verdict(attempt: ShownAttempt, clues: [Clue]) {
  live broken = clues.count(it => not it.holds(attempt.street))

  match attempt.outcome {
    :missed => <p class="alert danger">
      "Not quite. That breaks {@broken.with_noun("clue", "clues")}."
    </p>
    :solved => <p class="alert success">"Solved! That's the author's answer."</p>
    :challenged => <p class="alert warning">
      "A successful challenge! That fits every clue, but it isn't the author's answer."
    </p>
  }
}

view GiveUpButton(id: Str) {
  fn give_up() {
    detail = "You'll see the answer and everyone's attempts. You can still challenge the puzzle, but you can't solve it."
    if await dialog.confirm(
      "Give up?",
      detail: detail,
      accept: "Show the answer",
      decline: "Keep trying",
    ) {
      await Server.testing.give_up(id)
    }
  }

  <button type="button" class="ghost end" on.click={await give_up()}>"Give up"</button>
}
