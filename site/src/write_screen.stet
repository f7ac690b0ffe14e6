// Writing a new puzzle. The draft stays on the device until it's published.
import drafts
import editing { Draft }
import icons { Icon }
import random
import router
import widgets/toasts
import ../../share/streets { Cast, max_houses, min_houses, Neighbor, Pet, Street }
import ../../share/wording { repeated_answer, Wording }
import ../../src/account
import ../../src/writing
import ./houses { StreetPicker }
import ./layout { Shell }
import ./refusal_note { last_refusal, RefusalNote, StreetAndClues }
import ./slots { Slot }
import ./wording_fields { ClueFields, TitleFields }

view WriteScreen() at "/write" in Shell {
  live is_teacher = await Server.account.is_teacher()
  live used_answers = await Server.writing.used_answers()

  <title>"Write a puzzle"</title>
  <h1>"Write a puzzle"</h1>
  if @is_teacher {
    <p class="empty">"Only pupils write puzzles."</p>
  } else {
    <NewPuzzleForm used_answers={@used_answers}/>
  }
}

data NewPuzzle { wording: Wording, answer: List<Slot> }

fn publish(puzzle: NewPuzzle) -> Text {
  await Server.writing.publish(puzzle.wording, slots.street_to_send(puzzle.answer))
}

view NewPuzzleForm(used_answers: [Street]) {
  var draft = Draft<NewPuzzle>.blank().preset((edit new) => new.answer.set(slots.empty(min_houses)))
  live answer = @draft.answer.value() else []
  live is_used = slots.street(@answer) is some(street) and used_answers.has(street)
  live clues = @draft.wording.clues.value() else []
  live refusal = last_refusal(StreetAndClues { street: @answer, clues: @clues })

  <form
    class="full-width"
    edits={edit @draft}
    key={1}
    on.submit={
      sending = @refusal.start_sending()
      id = await publish(form) catch e { return @refusal.show(e, sending) }
      form.reset()
      toasts.show("Published. Your classmates can test it now.", kind: :success)
      router.push("/puzzles/{id}")
    }
  >
    <div class="bench">
      <div class="card stack">
        <h2>"1. Name it"</h2><TitleFields wording={edit @draft.wording}/>
      </div>
      <AnswerFields answer={@answer} is_used={@is_used} on.change={@draft.answer.set(value)}/>
    </div>
    <div class="card stack">
      <hgroup>
        <h2>"3. Give clues"</h2><p>"Give enough that only your answer fits them all."</p>
      </hgroup>
      <ClueFields wording={edit @draft.wording} answer={slots.street(@answer)}/>
    </div>
    <drafts.Autosave name="new puzzle"/>
    <footer><button class="primary">"Publish for testing"</button></footer>
    <RefusalNote refusal={@refusal}/>
  </form>
}

view AnswerFields(answer: [Slot], is_used: Bool, on.change: List<Slot>) {
  <div class="card stack">
    <hgroup>
      <h2>"2. Choose the secret answer"</h2>
      <p>"You can repair the clues later, but the answer stays."</p>
    </hgroup>
    <div class="row">
      <div class="segmented" role="group" aria-label="Size">
        for size in min_houses..=max_houses {
          <button
            type="button"
            aria-pressed={answer.size == size}
            on.click={on.change(List.filled_by(size, i => answer.get(i) else Slot {}))}
          >
            "{size} houses"
          </button>
        }
      </div>
      <button type="button" class="ghost end" on.click={on.change(shuffled(answer.size))}>
        <Icon name={icons.shuffle}/>"Shuffle"
      </button>
    </div>
    <StreetPicker
      slots={answer}
      choices={Cast { neighbors: Neighbor.all, pets: Pet.all }}
      on.change={on.change(value)}
    />
    if is_used {
      <p role="alert" class="alert warning">{repeated_answer}</p>
    }
  </div>
}

fn shuffled(size: Size) -> List<Slot> {
  var dice = random.new(Random.below(1 << 50))
  var neighbors: List<Neighbor> = Neighbor.all, pets: List<Pet> = Pet.all
  dice.shuffle(edit neighbors)
  dice.shuffle(edit pets)
  List.filled_by(size, i => Slot { neighbor: neighbors[i], pet: pets[i] })
}
