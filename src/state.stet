// What the server saves, and the rules that it follows. Rows are held in memory, and each change is
// synced to a log on disk before the reply is sent.
import server/members
import server/private_rows { Private }
import server/saved_state
import server/store
import ../share/streets { Street }
import ../share/wording { can_publish }
import ./changes
import ./puzzle { Attempt, Puzzle }
import ./roles { is_teacher, Role }

// A form shows the message that follows each `where`.
pub type UserName = Text
  where not it.is_blank() and it.char_count() <= 100, "Enter a name of up to 100 characters."

pub type Names = store.Table<Text, UserName>

pub type Attempts = store.Table<(Text, Text, Text), Private<Attempt>>

pub type State {
  // By user id. Show these to others, and not email addresses.
  pub names: store.Table<Text, UserName> = store.Table(),

  // By id. A puzzle holds its answer, so only access.stet and the rules can look inside one.
  pub puzzles: store.Table<Text, Private<Puzzle>, store.InMemory, PuzzleIndexes> = store.Table(),

  // By the puzzle's id, the tester's and its own. Even a key or a count says who has attempted
  // what, so the whole table is private.
  attempts: store.Table<(Text, Text, Text), Private<Attempt>> = store.Table(),
}

pub data PuzzleIndexes { author: store.Index<Text> }

pub PuzzleIndexes is store.Indexes<Text, Private<Puzzle>> {
  fn add_keys(edit self, _id: Text, row: Private<Puzzle>) {
    author_id = copy row.read_for_index(@author).author_id
    @author.add(author_id)
  }
}

// How code looks inside a saved puzzle or attempt. main.stet lists the functions that may reach
// this, and the compiler refuses any other.
pub fn opened<T: Copy + Owned>(row: Private<T>?) -> T? {
  stored = try row
  stored.read(private_rows.read_as(stored.owner))
}

// How a claim looks inside a saved puzzle. It doesn't call `opened`, so that it doesn't share its
// mistakes.
pub spec fn State.puzzle_at(self, id: Str) -> Puzzle? {
  row = try @puzzles.row(id)
  row.read(private_rows.read_as(row.owner))
}

pub fn State.puzzle_ids_by(self, author_id: Str) -> List<Text> {
  claim every id: Text { result.has(id) == (@puzzle_at(id)?.author_id == author_id) }

  claim result.strictly_sorted((a, b) => a < b)

  @puzzles.all_with_key(it => it.author, author_id).keys()
}

pub fn State.save_puzzle(edit self, id: Str, puzzle: Puzzle) {
  @puzzles.put(id, Private(puzzle.author_id, puzzle))
}

// main.stet lists the functions that may reach this.
pub fn State.all_attempts(self) -> read Attempts { @attempts }

pub fn State.save_attempt(edit self, id: Str, tester_id: Str, attempt_id: Str, made: Attempt) {
  claim @streets_tried(id, tester_id, made.revision).has(made.street)

  @attempts.insert((id, tester_id, attempt_id), Private(tester_id, made))
}

pub State is store.Tables

pub const database = saved_state.Database<State>.new()

// Users sign in with an email address that they've shown is theirs. Their session is in a cookie.
pub const store_options: saved_state.Options = saved_state.Options {
  members: members.Options {
    token_transport: :cookie,
    names: :confirmed_emails,
    // So that an admin who leaves can be removed by another. Any admin can then demote or disable
    // the rest, so say that in your README.
    top_role: Role.lead_teacher.rank(),
  },
}

pub State is saved_state.Stored {
  keeps_members = true
  keeps_jobs = true
  staff_role = Role.teacher.rank()  // The lowest rank for an export that takes `Staff`.

  // This runs after every change, whichever mutation or job made it. If a rule is broken, nothing
  // is saved. What's true of each puzzle by itself is claimed on its type.
  //
  // `keeps_rule` tests a rule as the server runs, and the `proved require` after it has it proved
  // for every mutation. A helper's are only passed on like that if this function has one too, so
  // the rules on names stay here.
  fn rules(before: State, after: State, edit tx: saved_state.Tx) {
    State { names, puzzles, attempts } = after

    // An account that has no name yet may set its own.
    is_own_first_name =
      names.all_changes(before.names, (id, was, _) => id == tx.user_id and was is none)
    kept_named_by_teacher = tx.keeps_rule(
      "only a teacher changes a name, or sets someone else's",
      is_own_first_name or is_teacher(tx.role),
    )
    proved require kept_named_by_teacher

    is_name_change_alone = is_unchanged(before.names, names)
      or (is_unchanged(before.puzzles, puzzles) and is_unchanged(before.attempts, attempts))
    kept_name_change_alone =
      tx.keeps_rule("changing a name changes no puzzle or attempt", is_name_change_alone)
    proved require kept_name_change_alone

    publishing_rules(before, after, edit tx)
    revising_rules(before, after, edit tx)
    testing_rules(before, after, edit tx)
    sending_back_rules(before, after, edit tx)
    accepting_rules(before, after, edit tx)
    withdrawing_rules(before, after, edit tx)
  }
}

// ## The rules on puzzles and attempts, by subject

fn publishing_rules(before: State, after: State, edit tx: saved_state.Tx) {
  (user_id, is_pupil) = (tx.user_id, not is_teacher(tx.role))

  is_worded_by_author = all_puzzle_changes(before, after, (was, now) => {
    was?.wording() == now.wording() or now.author_id == user_id
  })

  kept_worded_by_author =
    tx.keeps_rule("only its author publishes or rewords a puzzle", is_worded_by_author)
  proved require kept_worded_by_author

  is_published_by_pupil = all_puzzle_changes(before, after, (was, _) => is_pupil or was is not none)
  kept_published_by_pupil = tx.keeps_rule("only pupils publish", is_published_by_pupil)
  proved require kept_published_by_pupil

  // Only a new puzzle is tested, since an earlier release may have saved copies.
  has_unused_answer = after.puzzles.all_changes(before.puzzles, (id, old_row, new_row) => {
    old_row is not none or (opened(new_row) is some(now) and not after.has_copy_of(id, now))
  })

  kept_unused_answer = tx.keeps_rule("no pupil publishes the same answer twice", has_unused_answer)
  proved require kept_unused_answer

  has_few_puzzles = all_puzzle_changes(before, after, (was, now) => {
    was is not none or after.puzzles.count_by(it => it.author, now.author_id) <= 200
  })

  kept_few_puzzles = tx.keeps_rule("a pupil has at most 200 puzzles", has_few_puzzles)
  proved require kept_few_puzzles
}

fn revising_rules(before: State, after: State, edit tx: saved_state.Tx) {
  has_same_history = all_puzzle_changes(before, after, changes.keeps_history)
  kept_same_history = tx.keeps_rule("a puzzle's answer and history never change", has_same_history)
  proved require kept_same_history

  has_sound_clues = all_puzzle_changes(before, after, (was, now) => {
    was?.latest == now.latest or can_publish(now.latest.clues, now.answer)
  })

  kept_sound_clues =
    tx.keeps_rule("a revision has 1 to 15 different, sensible clues", has_sound_clues)
  proved require kept_sound_clues

  has_few_revisions = all_puzzle_changes(before, after, (was, now) => {
    was?.revision() == now.revision() or now.revision() <= 100
  })

  kept_few_revisions = tx.keeps_rule("a puzzle has at most 100 revisions", has_few_revisions)
  proved require kept_few_revisions
}

fn testing_rules(before: State, after: State, edit tx: saved_state.Tx) {
  (user_id, is_pupil) = (tx.user_id, not is_teacher(tx.role))

  is_tested_by_this_pupil = all_puzzle_changes(before, after, (was, now) => {
    changes.is_tested_fairly(was, now, user_id, is_pupil)
  })

  kept_tested_by_this_pupil =
    tx.keeps_rule("only pupils test, and each in their own name", is_tested_by_this_pupil)
  proved require kept_tested_by_this_pupil

  is_this_classmates_attempt = all_attempt_changes(before, after, (was, _, tester_id, _) => {
    is_pupil and tester_id == user_id and tester_id != was.author_id
  })

  kept_this_classmates_attempt =
    tx.keeps_rule("an attempt is a classmate's own, and never changes", is_this_classmates_attempt)
  proved require kept_this_classmates_attempt

  is_marked_and_credited = all_attempt_changes(before, after, (was, now, tester_id, attempt) => {
    changes.is_marked_rightly(attempt, now) and changes.is_credited(was, now, tester_id, attempt)
  })

  kept_marked_and_credited =
    tx.keeps_rule("an attempt gets the mark and the credit that it earns", is_marked_and_credited)
  proved require kept_marked_and_credited

  is_credit_earned = after.puzzles.all_changes(before.puzzles, (id, old_row, new_row) => {
    (some(was), some(now)) = (opened(old_row), opened(new_row)) else return true
    tried = after.streets_tried(id, user_id, now.revision())
    changes.are_finishes_earned(was, now, tried) and changes.are_challenges_earned(was, now, tried)
  })

  kept_credit_earned =
    tx.keeps_rule("a solve or a challenge is earned by a saved attempt", is_credit_earned)
  proved require kept_credit_earned

  has_few_attempts = after.attempts.all_changes(before.attempts, ((id, tester_id, _), _, _) => {
    after.attempts.count_under((id, tester_id)) <= 200
  })

  kept_few_attempts =
    tx.keeps_rule("a tester has at most 200 attempts at a puzzle", has_few_attempts)
  proved require kept_few_attempts
}

fn sending_back_rules(before: State, after: State, edit tx: saved_state.Tx) {
  (user_id, is_pupil) = (tx.user_id, not is_teacher(tx.role))

  has_same_send_backs = all_puzzle_changes(before, after, changes.keeps_send_backs)
  kept_same_send_backs = tx.keeps_rule(
    "a send-back never changes, unless one with no street is canceled",
    has_same_send_backs,
  )
  proved require kept_same_send_backs

  is_sent_by_this_teacher = all_puzzle_changes(before, after, (was, now) => {
    changes.is_sent_back_fairly(was, now, user_id, is_pupil)
  })

  kept_sent_by_this_teacher = tx.keeps_rule(
    "only a teacher sends back or cancels, in their own name, and never their own puzzle",
    is_sent_by_this_teacher,
  )
  proved require kept_sent_by_this_teacher

  is_about_latest_revision = all_puzzle_changes(before, after, changes.are_send_backs_true)
  kept_about_latest_revision =
    tx.keeps_rule("a new send-back is true of the latest revision", is_about_latest_revision)
  proved require kept_about_latest_revision

  has_few_send_backs = all_puzzle_changes(before, after, (was, now) => {
    was?.send_backs.size == now.send_backs.size or now.send_backs.size <= 20
  })

  kept_few_send_backs = tx.keeps_rule("a puzzle has at most 20 send-backs", has_few_send_backs)
  proved require kept_few_send_backs
}

fn accepting_rules(before: State, after: State, edit tx: saved_state.Tx) {
  (user_id, is_pupil) = (tx.user_id, not is_teacher(tx.role))

  is_accepted_by_teacher = all_puzzle_changes(before, after, (was, now) => {
    now.stage != :accepted
      or (was?.stage == :accepted and was?.wording() == now.wording())
      or (not is_pupil and user_id != now.author_id)
  })

  kept_accepted_by_teacher =
    tx.keeps_rule("only a teacher accepts a wording, and never their own", is_accepted_by_teacher)
  proved require kept_accepted_by_teacher

  has_cause_to_reopen = all_puzzle_changes(before, after, changes.is_reopened_fairly)
  kept_cause_to_reopen = tx.keeps_rule(
    "only a challenge that fits, or a send-back, reopens a puzzle",
    has_cause_to_reopen,
  )
  proved require kept_cause_to_reopen
}

fn withdrawing_rules(before: State, after: State, edit tx: saved_state.Tx) {
  (user_id, is_pupil) = (tx.user_id, not is_teacher(tx.role))

  has_right_to_withdraw = all_puzzle_changes(before, after, (was, now) => {
    changes.is_withdrawn_fairly(was, now, user_id, is_pupil)
  })

  kept_right_to_withdraw = tx.keeps_rule(
    "only a teacher withdraws a puzzle, or its author until it's accepted",
    has_right_to_withdraw,
  )
  proved require kept_right_to_withdraw

  no_withdrawn_puzzle_changed =
    all_puzzle_changes(before, after, (was, now) => was?.stage != :withdrawn or was == now)
  no_withdrawn_puzzle_attempted =
    all_attempt_changes(before, after, (was, _, _, _) => was.stage != :withdrawn)
  kept_withdrawing_final = tx.keeps_rule(
    "withdrawing is final",
    no_withdrawn_puzzle_changed and no_withdrawn_puzzle_attempted,
  )
  proved require kept_withdrawing_final
}

// ## What the rules read

// `all_changes` tests just the rows that changed, so a test that no row passes means that none did.
fn is_unchanged<K: store.SavedKey, V: Copy + Owned + Equal, By: store.Indexes<K, V>>(
  before: store.Table<K, V, store.InMemory, By>,
  after: store.Table<K, V, store.InMemory, By>,
) -> Bool {
  after.all_changes(before, (_, _, _) => false)
}

// Removing a puzzle is never allowed.
fn all_puzzle_changes(
  before: State,
  after: State,
  is_allowed: fn(Puzzle?, Puzzle) -> Bool,
) -> Bool {
  after.puzzles.all_changes(before.puzzles, (_, old_row, new_row) => {
    opened(new_row) is some(now) and is_allowed(opened(old_row), now)
  })
}

// An attempt can only be added, and only to a puzzle that was already there. `is_allowed` gets that
// puzzle before and after the change, the tester's id and the attempt.
fn all_attempt_changes(
  before: State,
  after: State,
  is_allowed: fn(Puzzle, Puzzle, Str, Attempt) -> Bool,
) -> Bool {
  after.attempts.all_changes(before.attempts, ((id, tester_id, _), old_row, new_row) => {
    old_row is none
      and opened(new_row) is some(attempt)
      and opened(before.puzzles.get(id)) is some(was)
      and opened(after.puzzles.get(id)) is some(now)
      and is_allowed(was, now, tester_id, attempt)
  })
}

// The rule's proof can't see through a call of `puzzle_ids_by`, so this walks the index itself.
fn State.has_copy_of(self, id: Str, puzzle: Puzzle) -> Bool {
  @puzzles.all_with_key(it => it.author, puzzle.author_id).keys().any(other_id => {
    other_id != id and opened(@puzzles.get(other_id))?.answer == puzzle.answer
  })
}

// Takes publishing from what it has tested to what the rule against copies asks.
pub proof fn is_no_copy(db: State, id: Str, puzzle: Puzzle) {
  require every other_id: Text {
    if other_id != id and db.puzzle_at(other_id) is some(other) {
      other.author_id != puzzle.author_id or other.answer != puzzle.answer
    }
  }

  claim not db.has_copy_of(id, puzzle)
}

fn State.streets_tried(self, id: Str, tester_id: Str, revision: Int) -> List<Street> {
  claim every street: Street {
    result.has(street) == any key, row in @attempts.contents() {
      key.0 == id and key.1 == tester_id and street_at(row, revision) == street
    }
  }

  rows = @attempts.all().under((id, tester_id)).values()
  prove every row in rows {
    any key, saved in @attempts.contents() {
      key.0 == id and key.1 == tester_id and identical(saved, row)
    }
  }

  rows.filter_map(row => street_at(row, revision))
}

fn street_at(row: Private<Attempt>, revision: Int) -> Street? {
  made = try opened(row)
  if made.revision == revision { made.street } else { none }
}
