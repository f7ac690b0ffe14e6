// What a puzzle still needs before it's accepted, and the buttons that decide on it.
import calls
import icons { Icon }
import widgets/dialog
import widgets/toasts
import ../../src/catalog { Sheet, Summary }
import ../../src/vetting
import ./houses { StreetPicture }

pub view Decisions(sheet: Sheet, on.send_back) {
  live puzzle = sheet.summary
  live decision = calls.deciding_on(@puzzle.wording)

  fn withdraw() {
    detail = "Classmates won't see it any more. This can't be undone."
    if await dialog.confirm(
      "Withdraw this puzzle?",
      detail: detail,
      accept: "Withdraw it",
      is_destructive: true,
    ) {
      await Server.vetting.withdraw(@puzzle.id, @decision.seen)
    }
  }

  fn accept() {
    if sheet.solutions?.count is some(count) and count > 1 {
      question = "These clues have {count} solutions. Accept anyway?"
      if not await dialog.confirm(question, accept: "Accept anyway") { return }
    }

    await Server.vetting.accept(@puzzle.id, @decision.seen)
    toasts.show("It's in the puzzle book.", kind: :success)
  }

  <div class="row decisions">
    if sheet.allowed.has(:withdraw) {
      <button class="ghost" on.click={await withdraw()}>"Withdraw"</button>
    }
    if sheet.allowed.has(:repair) and @puzzle.status != :accepted {
      <a
        class="button"
        class.primary={@puzzle.status is :sent_back | :challenged}
        href="/puzzles/{@puzzle.id}/repair"
      >
        <Icon name={icons.wrench}/>"Repair clues"
      </a>
    }
    if sheet.allowed.has(:send_back) {
      <button on.click={on.send_back()}><Icon name={icons.undo_2}/>"Send back"</button>
    }
    if sheet.allowed.has(:accept) and @puzzle.status != :accepted {
      <button class="primary" disabled={@puzzle.status != :ready} on.click={await accept()}>
        <Icon name={icons.badge_check}/>"Accept"
      </button>
    }
  </div>
}

pub view Checklist(puzzle: Summary) {
  live solvers = puzzle.solve_count.with_noun("classmate", "classmates")

  <ul class="row checklist" aria-label="What acceptance needs">
    <Condition is_met={puzzle.solve_count > 0}>
      if puzzle.solve_count > 0 { "Solved by {@solvers}" } else { "Nobody has solved it yet" }
    </Condition>
    <Condition is_met={puzzle.standing_count == 0}>
      if puzzle.standing_count > 0 {
        {puzzle.standing_count.with_noun("challenge still fits", "challenges still fit")}
      } else if puzzle.challenge_count > 0 {
        "Every challenge is ruled out"
      } else {
        "No challenges so far"
      }
    </Condition>
    if puzzle.status == :sent_back {
      <Condition is_met={false}>"A send-back still stands"</Condition>
    }
  </ul>
}

view Condition(is_met: Bool, children: view()) {
  <li class={if is_met { "success" } else { "warning" }}>
    if is_met { <Icon name={icons.circle_check}/> } else { <Icon name={icons.circle_dashed}/> }
    children()
  </li>
}

// Neither of these stops a teacher from accepting, but they'd want to know.
pub view TeachersAdvice(sheet: Sheet) {
  live puzzle = sheet.summary
  live is_latest_solved =
    sheet.finishes.any(it => it.ending == :solved and it.revision == @puzzle.revision)

  if sheet.solutions is some(solutions) {
    <p class="alert advice">
      <span>
        <strong>"For teachers only: "</strong>
        "these clues have {solutions.count.with_noun("solution", "solutions")}."
        if @puzzle.solve_count > 0 and not @is_latest_solved {
          " Only an earlier revision has been solved."
        }
      </span>
    </p>
    if not solutions.others.is_empty() {
      <div class="cards others">
        for i, street in solutions.others key i {
          <article class="card stack">
            <h2>"Other solution {i + 1}"</h2>
            <StreetPicture homes={street} label="Other solution {i + 1}" is_small={true}/>
          </article>
        }
      </div>
    }
  }
}
