// What has happened to a puzzle, as far as the user may see.
import icons { Icon }
import widgets/relative_time { RelativeTime }
import widgets/tabs
import ../../share/clues { Clue }
import ../../src/catalog { Sheet, ShownAttempt, ShownChallenge, ShownRevision }
import ./clue_list { ClueList }
import ./houses { StreetPicture }

type Part = attempts | challenges | revisions

pub view History(sheet: Sheet) {
  var part: Part = if sheet.summary.status == :challenged and sheet.answer is not none {
    :challenges
  } else {
    :attempts
  }

  <tabs.Tabs
    id="history"
    aria-label="History"
    items={Part.all}
    selected={@part}
    on.select={@part = value}
  >
    view label(item) {
      match item {
        :attempts if sheet.answer is none => "Your attempts ({sheet.attempts.size})"
        :challenges if sheet.answer is none => "Your challenges ({sheet.challenges.size})"
        :attempts => "Attempts ({sheet.attempts.size})"
        :challenges => "Challenges ({sheet.challenges.size})"
        :revisions => "Revisions ({sheet.revisions.size})"
      }
    }
  </tabs.Tabs>
  <tabs.Panel id="history" class="stack">
    if sheet.answer is none and @part != :revisions {
      <p class="muted">
        <Icon name={icons.lock}/>
        " You'll see other people's once you solve the puzzle or give up."
      </p>
    }
    match @part {
      :attempts => <Attempts sheet={sheet}/>
      :challenges => <Challenges challenges={sheet.challenges} clues={sheet.summary.wording.clues}/>
      :revisions => <Revisions revisions={sheet.revisions}/>
    }
  </tabs.Panel>
}

view Attempts(sheet: Sheet) {
  live gave_up = sheet.finishes.filter(it => it.ending == :gave_up).map(it => it.tester)

  if sheet.attempts.is_empty() { <p class="empty">"No attempts to show yet."</p> }
  <div class="cards">
    for i, attempt in reverse sheet.attempts key i {
      <AttemptCard attempt={attempt} clues={sheet.revisions[attempt.revision - 1].clues}/>
    }
  </div>
  if not @gave_up.is_empty() { <p class="muted">"Gave up: {@gave_up.join(", ")}"</p> }
}

view AttemptCard(attempt: ShownAttempt, clues: [Clue]) {
  <article class="card stack attempt">
    <header class="row">
      <hgroup>
        <h3>
          if attempt.is_mine { "You" } else { {attempt.tester} }
        </h3>
        <p>"Revision {attempt.revision} · " <RelativeTime at={attempt.at} is_past={true}/></p>
      </hgroup>
      match attempt.outcome {
        :missed => <span class="badge end">"Not quite"</span>
        :solved => <span class="badge success end">"Solved"</span>
        :challenged => <span class="badge warning end">"Challenge"</span>
      }
    </header>
    <StreetPicture homes={attempt.street} label="{attempt.tester}'s attempt" is_small={true}/>
    <details>
      <summary>
        "Fits {clues.count(it => it.holds(attempt.street))} of {clues.size.with_noun("clue", "clues")}"
      </summary>
      <ClueList clues={clues} checked_against={copy attempt.street}/>
    </details>
  </article>
}

// Retests each challenge against `clues`, which may be a repair that isn't saved yet.
pub view Challenges(challenges: [ShownChallenge], clues: [Clue]) {
  if challenges.is_empty() { <p class="empty">"No challenges to show yet."</p> }
  <div class="cards">
    for i, challenge in reverse challenges key i {
      broken = clues.first_where(it => not it.holds(challenge.street))
      <article class="card stack challenge">
        <header class="row">
          <hgroup>
            <h3>{challenge.tester}</h3><p>"Challenged revision {challenge.revision}"</p>
          </hgroup>
          if broken is none {
            <span class="badge warning end">"Still fits"</span>
          } else {
            <span class="badge success end">"Ruled out"</span>
          }
        </header>
        <StreetPicture
          homes={challenge.street}
          label="{challenge.tester}'s challenge"
          is_small={true}
        />
        if broken is some(clue) { <p class="muted">"It breaks “{clue.sentence()}”"</p> }
      </article>
    }
  </div>
}

view Revisions(revisions: [ShownRevision]) {
  <div class="cards">
    for i, revision in reverse revisions {
      before: List<Clue> = revisions.get(i - 1)?.clues else []
      <article class="card stack revision">
        <hgroup>
          <h3>"Revision {revision.number}"</h3>
          <p><RelativeTime at={revision.at} is_past={true}/></p>
        </hgroup>
        <ol class="clues">
          for j, clue in revision.clues key j {
            <li>
              <span>{clue.sentence()}</span>
              if i > 0 and not before.has(clue) { <span class="badge primary">"New"</span> }
            </li>
          }
        </ol>
        for j, clue in before.filter(it => not revision.clues.has(it)) key j {
          <p class="muted">"Removed: " <del>{clue.sentence()}</del></p>
        }
      </article>
    }
  </div>
}
