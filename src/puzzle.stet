// A puzzle as it's saved, and each thing that can happen to it. access.stet says who may do these.
must not panic

import calls
import server/store
import ../share/clues { Clue, fits }
import ../share/objections { Note, Objection, spacing_tidied }
import ../share/refusals
import ../share/streets { cast_of, Street }
import ../share/wording { can_publish, problem_with, Story, Title, Wording }
import ./changes

pub data Revision { clues: List<Clue>, at: Moment }

// A second solution to the revision with this number.
pub data Challenge { tester_id: Text, street: Street, revision: Int }

// How a tester came to see the answer.
pub type Ending = solved | gave_up
pub data Finish { ending: Ending, revision: Int }

// A teacher's objection to the revision with this number.
pub data SendBack {
  teacher_id: Text,
  note: Note,
  objection: Objection,
  revision: Int,
  at: Moment,
  canceled_by: Text? = none,  // a teacher's id
}

// No verdict is saved, so undoing a repair brings a send-back back.
pub fn SendBack.stands(self, title: Str, story: Str, clues: [Clue]) -> Bool {
  @canceled_by is none and @objection.applies_to(title, story, clues)
}

pub type Stage = open | accepted | withdrawn

pub type Puzzle {
  pub readonly author_id: Text,
  pub readonly title: Title,
  pub readonly story: Story,
  pub readonly answer: Street,
  pub readonly latest: Revision,
  pub readonly earlier: List<Revision> = [],         // oldest first
  pub readonly challenges: List<Challenge> = [],     // to every revision
  pub readonly finishes: Map<Text, Finish> = Map(),  // by tester's id
  pub readonly stage: Stage = :open,
  pub readonly send_backs: List<SendBack> = [],  // oldest first
}
  claim fits(@answer, @latest.clues)
  claim every challenge in @challenges { challenge.street != @answer }
  // Authors never count as their own testers.
  claim not @finishes.has(@author_id)
  claim every challenge in @challenges { challenge.tester_id != @author_id }
  // An accepted puzzle has been solved, and no challenge still fits it.
  claim if @stage == :accepted {
    any _, finish in @finishes { finish.ending == :solved }
  }
  claim if @stage == :accepted {
    every challenge in @challenges { not fits(challenge.street, @latest.clues) }
  }
  // No puzzle is accepted while a send-back stands.
  claim if @stage == :accepted {
    every sent in @send_backs { not sent.stands(@title, @story, @latest.clues) }
  }
  // The next three spell that out for each kind of objection, and don't call `stands`, so that they
  // don't share its mistakes.
  //
  // No second solution that a teacher pointed out fits an accepted puzzle.
  claim every sent in @send_backs {
    if @stage == :accepted and sent.objection is :street(street) { not fits(street, @latest.clues) }
  }
  // Unless the send-back was canceled, an accepted puzzle differs from the wording that was sent
  // back by more than spacing.
  claim every sent in @send_backs {
    if @stage == :accepted and sent.objection is :wording_however_spaced(wording) {
      sent.canceled_by is not none
        or spacing_tidied(wording.title) != spacing_tidied(@title)
        or spacing_tidied(wording.story) != spacing_tidied(@story)
        or wording.clues != @latest.clues
    }
  }
  // If an earlier release saved that send-back, any difference will do, even a space.
  claim every sent in @send_backs {
    if @stage == :accepted and sent.objection is :legacy_exact_wording(wording) {
      sent.canceled_by is not none
        or wording != Wording { title: @title, story: @story, clues: @latest.clues }
    }
  }
  // A send-back with a street is never canceled, whatever the puzzle's stage.
  claim every sent in @send_backs {
    if sent.objection is :street(_) { sent.canceled_by is none }
  }
  // No repair could rule out the answer itself.
  claim every sent in @send_backs { sent.objection != :street(@answer) }

pub Puzzle is store.Row

pub fn Puzzle.new(author_id: Str, wording: Wording, answer: Street, now: Moment) -> Puzzle {
  claim succeeds == can_publish(wording.clues, answer)
  claim if succeeds { result.wording() == wording and result.answer == answer }

  Wording { title, story, clues } = wording
  if problem_with(clues, answer) is some(problem) { fail refusals.about(:clues, problem) }
  Puzzle { author_id, title, story, answer, latest: Revision { clues, at: now } }
}

// Revisions are numbered from 1.
pub fn Puzzle.revision(self) -> Int {
  claim result == (@earlier + [@latest]).size

  @earlier.size + 1
}

pub fn Puzzle.wording(self) -> Wording {
  Wording { title: @title, story: @story, clues: @latest.clues }
}

// No verdict on a challenge is saved, so every revision is tested against all of them afresh.
pub fn Puzzle.is_challenged(self) -> Bool { @challenges.any(it => fits(it.street, @latest.clues)) }

pub fn Puzzle.is_sent_back(self) -> Bool {
  @send_backs.any(it => it.stands(@title, @story, @latest.clues))
}

pub fn Puzzle.is_solved(self) -> Bool { @finishes.any((_, finish) => finish.ending == :solved) }

pub type Status = testing | sent_back | challenged | ready | accepted | withdrawn

pub fn Puzzle.status(self) -> Status {
  // The book goes by the first, and hiding a puzzle from classmates by the second.
  claim (result == :accepted) == (@stage == :accepted)
  claim (result == :withdrawn) == (@stage == :withdrawn)
  claim (result == :sent_back)
    == (@stage != :withdrawn and any sent in @send_backs {
      sent.canceled_by is none and sent.objection.applies_to(@title, @story, @latest.clues)
    })

  match @stage {
    :accepted => :accepted
    :withdrawn => :withdrawn
    :open if @is_sent_back() => :sent_back
    :open if @is_challenged() => :challenged
    :open => if @is_solved() { :ready } else { :testing }
  }
}

pub fn Puzzle.check_not_withdrawn(self) {
  if @stage == :withdrawn { fail calls.invalid("This puzzle has been withdrawn.") }
}

// ## Testing

pub type Outcome = missed | solved | challenged

pub data Attempt { street: Street, revision: Int, outcome: Outcome, at: Moment }

fn judge(attempt: Street, clues: [Clue], answer: Street) -> Outcome {
  if not fits(attempt, clues) { :missed } else if attempt == answer { :solved } else { :challenged }
}

fn Puzzle.check_tester(self, tester_id: Str) {
  if tester_id == @author_id { fail calls.forbidden("You can't test your own puzzle.") }
  @check_not_withdrawn()
}

fn Puzzle.check_cast(self, street: Street) {
  if cast_of(street) != cast_of(@answer) {
    fail calls.invalid("Use each of this puzzle's neighbors and pets once.")
  }
}

fn Puzzle.has_challenge(self, tester_id: Str, street: Street) -> Bool {
  @challenges.any(it => it.tester_id == tester_id and it.street == street)
}

// Whoever has finished can read everyone's challenges.
fn Puzzle.is_copied(self, tester_id: Str, street: Street) -> Bool {
  @finishes.has(tester_id)
    and @challenges.any(it => it.street == street)
    and not @has_challenge(tester_id, street)
}

pub fn Puzzle.attempt(edit self, tester_id: Str, street: Street) -> Outcome {
  spec is_still_trying = tester_id != (old @author_id) and not (old @finishes).has(tester_id)
  claim if is_still_trying and old @stage != :withdrawn {
    succeeds == (cast_of(street) == cast_of(@answer))
  }

  // Whoever enters a street that breaks a clue is told so, whatever has happened before.
  claim if tester_id != @author_id and old @stage != :withdrawn {
    (succeeds and result == :missed)
      == (cast_of(street) == cast_of(@answer) and not fits(street, @latest.clues))
  }

  // Of the streets that fit, finishing costs a tester just the answer, and the challenges that only
  // others have found.
  spec is_found = any it in old @challenges { it.street == street }
  spec is_own = any it in old @challenges { it.street == street and it.tester_id == tester_id }
  claim if (old @finishes).has(tester_id)
      and old @stage != :withdrawn
      and fits(street, @latest.clues) {
    succeeds
      == (cast_of(street) == cast_of(@answer) and street != @answer and (is_own or not is_found))
  }

  claim if succeeds {
    (result == :challenged) == (fits(street, @latest.clues) and street != @answer)
  }

  claim if succeeds and result == :challenged { @is_challenged() and @stage == :open }
  claim if succeeds and result == :challenged { identical(@challenges, old @challenges) == is_own }
  claim if succeeds { (result == :solved) == (street == @answer) }
  claim if succeeds and result == :solved { is_still_trying and @is_solved() }
  claim if succeeds and result == :solved { @finishes.get(tester_id)?.ending == :solved }
  claim if succeeds and result != :solved { identical(@finishes, old @finishes) }
  claim if fails or result == :missed { identical(self, old self) }

  // All that it can add is the tester's own finish or challenge, for the latest revision.
  claim @revision() == old @revision() and changes.keeps_history(old self, self)
  claim every id, finish in @finishes {
    (old @finishes).has(id) or (id == tester_id and finish.revision == @revision())
  }

  spec made = Challenge { tester_id, street, revision: old @revision() }
  claim identical(@challenges, old @challenges)
    or (succeeds and result == :challenged and @challenges == (old @challenges) + [made])
  claim identical(self, Puzzle {
    ..old self,
    stage: @stage,
    challenges: @challenges,
    finishes: @finishes,
  })

  @check_tester(tester_id)
  @check_cast(street)
  outcome = judge(street, @latest.clues, @answer)
  match outcome {
    :missed => {}
    :solved => @finish(tester_id, :solved)
    :challenged => {
      if @is_copied(tester_id, street) {
        fail refusals.about(:clues, "A classmate has already found that one. Can you find another?")
      }

      @stage = :open

      // Sending it again to a revision that it still fits earns no second credit.
      if not @has_challenge(tester_id, street) {
        @challenges.push(Challenge { tester_id, street, revision: @revision() })
      }
    }
  }

  outcome
}

pub fn Puzzle.give_up(edit self, tester_id: Str) {
  claim succeeds
    == (tester_id != @author_id and @stage != :withdrawn and not (old @finishes).has(tester_id))
  claim if succeeds { @finishes.has(tester_id) }
  claim @is_solved() == old @is_solved()

  @check_tester(tester_id)
  @finish(tester_id, :gave_up)
}

fn Puzzle.finish(edit self, tester_id: Str, ending: Ending) {
  require tester_id != @author_id

  if @finishes.has(tester_id) {
    fail refusals.about(
      :street,
      "You've already seen the author's answer. Can you find a different one?",
    )
  }

  @finishes[tester_id] = Finish { ending, revision: @revision() }
}

// ## Repairing

// A puzzle's sheet has every revision, and none is ever deleted.
const max_revisions = 100

pub fn Puzzle.reword(edit self, wording: Wording, now: Moment) {
  spec has_room = old @revision() < 100 or wording.clues == (old @latest).clues
  claim succeeds == (@stage == :open and can_publish(wording.clues, @answer) and has_room)
  claim if succeeds { @wording() == wording }

  @check_not_withdrawn()
  if @stage == :accepted {
    fail calls.invalid("This puzzle has been accepted, so it can't change.")
  }

  if problem_with(wording.clues, @answer) is some(problem) { fail refusals.about(:clues, problem) }
  if wording.clues != @latest.clues and @revision() >= max_revisions {
    fail refusals.about(:clues, "A puzzle can have up to {max_revisions} revisions.")
  }

  @title = wording.title
  @story = wording.story
  if wording.clues != @latest.clues {
    @earlier.push(@latest)
    @latest = Revision { clues: wording.clues, at: now }
  }
}

// ## Sending back

// A puzzle's sheet has every send-back, and none is ever deleted.
const max_send_backs = 20

pub fn Puzzle.send_back(edit self, teacher_id: Str, note: Note, street: Street?, now: Moment) {
  claim succeeds
    == (old @stage != :withdrawn
      and (old @send_backs).size < 20
      and if street is some(it) {
        cast_of(it) == cast_of(@answer) and fits(it, @latest.clues) and it != @answer
      } else {
        true
      })

  claim if succeeds { @status() == :sent_back }

  // It adds just what the teacher sent, and no challenge.
  spec objection = if street is some(it) {
    Objection.street(it)
  } else {
    :wording_however_spaced(old @wording())
  }

  spec made = SendBack { teacher_id, note, objection, revision: old @revision(), at: now }
  claim if succeeds { @send_backs == (old @send_backs) + [made] }
  claim identical(self, Puzzle { ..old self, stage: @stage, send_backs: @send_backs })

  @check_not_withdrawn()
  if @send_backs.size >= max_send_backs {
    fail calls.invalid("A puzzle can be sent back up to {max_send_backs} times.")
  }

  if street is some(attached) { @check_second_solution(attached) }
  @stage = :open
  @send_backs.push(SendBack {
    teacher_id,
    note,
    objection: if street is some(attached) {
      :street(attached)
    } else {
      :wording_however_spaced(@wording())
    },
    revision: @revision(),
    at: now,
  })
}

// Send-backs are numbered from 1.
pub fn Puzzle.cancel_send_back(edit self, teacher_id: Str, number: Int) {
  claim succeeds
    == (@stage != :withdrawn
      and (old @send_backs).get(number - 1) is some(it)
      and it.objection is not :street(_)
      and it.canceled_by is none)
  claim if succeeds { @send_backs.get(number - 1)?.canceled_by == teacher_id }
  claim @send_backs.size == (old @send_backs).size
  claim every i in 0..@send_backs.size { i == number - 1 or @send_backs[i] == (old @send_backs)[i] }
  claim identical(self, Puzzle { ..old self, send_backs: @send_backs })

  @check_not_withdrawn()
  if not (1 <= number <= @send_backs.size) { fail calls.invalid("There's no such send-back.") }
  edit sent = @send_backs[number - 1]
  if not sent.objection.can_be_canceled() {
    fail calls.invalid("A send-back with a street can't be canceled.")
  }

  if sent.canceled_by is not none { fail calls.invalid("That has already been canceled.") }
  sent.canceled_by = teacher_id
}

fn Puzzle.check_second_solution(self, street: Street) {
  @check_cast(street)
  match judge(street, @latest.clues, @answer) {
    :missed => fail calls.invalid("That street breaks a clue.")
    :solved => fail calls.invalid("That street is the author's answer.")
    :challenged => {}
  }
}

// ## Accepting and withdrawing

pub fn Puzzle.accept(edit self) {
  claim succeeds
    == (old @stage == :open
      and (any id, finish in @finishes { id != @author_id and finish.ending == :solved })
      and (every challenge in @challenges { not fits(challenge.street, @latest.clues) })
      and every sent in @send_backs { not sent.stands(@title, @story, @latest.clues) })
  claim succeeds == (old @status() == :ready)
  claim if succeeds { @stage == :accepted }

  @check_not_withdrawn()
  if @stage == :accepted { fail calls.invalid("This puzzle has already been accepted.") }
  if @is_sent_back() {
    fail calls.invalid("A send-back still stands, so this needs repairing.")
  }

  if @is_challenged() {
    fail calls.invalid("A challenge still fits, so the clues need repairing.")
  }

  if not @is_solved() { fail calls.invalid("Nobody has solved this puzzle yet.") }
  @stage = :accepted
}

pub fn Puzzle.withdraw(edit self) { @stage = :withdrawn }
