// How a puzzle may change, for `State.rules`. `was` is none for one that's being published. These
// don't call the code that makes the changes, so that they don't share its mistakes.
import ../share/clues { fits }
import ../share/streets { cast_of, Street }
import ./puzzle { Attempt, Challenge, Puzzle, SendBack }

pub fn keeps_history(was: Puzzle?, now: Puzzle) -> Bool {
  old_puzzle = was else return now.earlier.is_empty()
  now.author_id == old_puzzle.author_id
    and now.answer == old_puzzle.answer
    and now.challenges.starts_with(old_puzzle.challenges)
    and old_puzzle.finishes.all((id, finish) => now.finishes.get(id) == finish)
    and keeps_revisions(old_puzzle, now)
}

// Attempts, challenges and finishes name a revision by its number, so each has to keep its place.
fn keeps_revisions(was: Puzzle, now: Puzzle) -> Bool {
  if now.latest.clues == was.latest.clues {
    now.latest == was.latest and now.earlier == was.earlier
  } else {
    now.earlier == was.earlier + [was.latest]
  }
}

pub fn is_withdrawn_fairly(was: Puzzle?, now: Puzzle, user_id: Str, is_pupil: Bool) -> Bool {
  if now.stage != :withdrawn or was?.stage == :withdrawn { return true }
  if user_id == now.author_id { was?.stage != :accepted } else { not is_pupil }
}

// The wording has to stay, or its author could loosen the clues until an old challenge fits.
pub fn is_reopened_fairly(was: Puzzle?, now: Puzzle) -> Bool {
  if was?.stage != :accepted or now.stage != :open { return true }
  is_challenged = now.challenges.any(it => fits(it.street, now.latest.clues))
  was?.wording() == now.wording() and (is_challenged or not new_send_backs(was, now).is_empty())
}

// Any new challenge or finish is this user's, and they're a pupil.
pub fn is_tested_fairly(was: Puzzle?, now: Puzzle, user_id: Str, is_pupil: Bool) -> Bool {
  old_puzzle = was else return now.challenges.is_empty() and now.finishes.is_empty()
  new_challenges(old_puzzle, now).all(it => is_pupil and it.tester_id == user_id)
    and now.finishes.all((id, _) => old_puzzle.finishes.has(id) or (is_pupil and id == user_id))
}

fn new_challenges(was: Puzzle, now: Puzzle) -> [Challenge] {
  now.challenges[min(was.challenges.size, now.challenges.size)..]
}

// `tried` are the streets of the tester's saved attempts at the latest revision.
pub fn are_finishes_earned(was: Puzzle, now: Puzzle, tried: [Street]) -> Bool {
  now.finishes.all((id, finish) => {
    was.finishes.has(id)
      or (finish.revision == now.revision()
        and (finish.ending == :gave_up or tried.has(now.answer)))
  })
}

pub fn are_challenges_earned(was: Puzzle, now: Puzzle, tried: [Street]) -> Bool {
  added = new_challenges(was, now)
  [challenge] = added else return added.is_empty()
  challenge.revision == now.revision()
    and fits(challenge.street, now.latest.clues)
    and tried.has(challenge.street)
    and not was_known(challenge, was)
}

// A tester knows their own challenges, and everyone's once they've finished.
fn was_known(challenge: Challenge, puzzle: Puzzle) -> Bool {
  puzzle.challenges.any(it => {
    it.street == challenge.street
      and (it.tester_id == challenge.tester_id or puzzle.finishes.has(challenge.tester_id))
  })
}

// The attempt names the puzzle's revision, uses its cast, and has the outcome that its street
// earns.
pub fn is_marked_rightly(attempt: Attempt, puzzle: Puzzle) -> Bool {
  (street, clues) = (attempt.street, puzzle.latest.clues)
  attempt.revision == puzzle.revision()
    and cast_of(street) == cast_of(puzzle.answer)
    and match attempt.outcome {
      :missed => not fits(street, clues)
      :challenged => fits(street, clues) and street != puzzle.answer
      :solved => street == puzzle.answer
    }
}

// The puzzle has the solve or the challenge that this new attempt made.
pub fn is_credited(was: Puzzle, now: Puzzle, tester_id: Str, attempt: Attempt) -> Bool {
  match attempt.outcome {
    :missed => true
    :challenged =>
      now.challenges.any(it => it.tester_id == tester_id and it.street == attempt.street)
    :solved => not was.finishes.has(tester_id) and now.finishes.get(tester_id)?.ending == :solved
  }
}

// Each keeps its place, and the only change is that one with no street is canceled, once.
pub fn keeps_send_backs(was: Puzzle?, now: Puzzle) -> Bool {
  old_puzzle = was else return true
  old_puzzle.send_backs.size <= now.send_backs.size and every i in 0..old_puzzle.send_backs.size {
    is_same_or_canceled(old_puzzle.send_backs[i], now.send_backs[i])
  }
}

fn is_same_or_canceled(was: SendBack, now: SendBack) -> Bool {
  now == was or (was.objection is not :street(_) and was == SendBack { ..now, canceled_by: none })
}

// Any new send-back or canceling is this user's, and they're a teacher who isn't the author.
pub fn is_sent_back_fairly(was: Puzzle?, now: Puzzle, user_id: Str, is_pupil: Bool) -> Bool {
  may_judge = not is_pupil and user_id != now.author_id
  new_send_backs(was, now).all(it => may_judge and it.teacher_id == user_id)
    and every i in 0..now.send_backs.size {
      now.send_backs[i].canceled_by == was?.send_backs.get(i)?.canceled_by
        or (may_judge and now.send_backs[i].canceled_by == user_id)
    }
}

// A new send-back is about the puzzle as it is, so it stands. The type keeps out the answer.
pub fn are_send_backs_true(was: Puzzle?, now: Puzzle) -> Bool {
  new_send_backs(was, now).all(it => {
    it.revision == now.revision() and it.canceled_by is none and match it.objection {
      :street(street) => fits(street, now.latest.clues) and cast_of(street) == cast_of(now.answer)
      :wording_however_spaced(wording) => wording == now.wording()
      :legacy_exact_wording(_) => false  // A space would answer it.
    }
  })
}

fn new_send_backs(was: Puzzle?, now: Puzzle) -> [SendBack] {
  now.send_backs[min(was?.send_backs.size else 0, now.send_backs.size)..]
}
