// A plain model of one puzzle's life, written from NOTES.md, for comparing the server with.
// `State.rules` would hold of a server that refused everything, and this wouldn't.
import calls { Edit }
import server/scenarios { TestClient }
import ../../share/streets { street, Street }
import ../../share/wording { Wording }
import ../catalog
import ../puzzle { Outcome, Status }
import ../testing
import ../writing
import ./accounts { joined, signed_in }
import ./puzzles { answer, extended, loose, rival, tight, vague, worded, wrong }
import ./requests {
  accept_puzzle, cancel_number, send_back_puzzle, sheet_for, tried, withdraw_puzzle,
}

// Ann is the author, and Tess is a teacher.
pub type Person = bo | cy | ann | tess
pub type Guess = answer | rival | distant | wrong
pub type Clues = vague | loose | reordered | tight

pub type Move =
  | attempt(Guess)
  | give_up
  | repair(Clues)
  | rename
  | respace
  | accept
  | send_back(Guess?)
  | cancel(SendBackNumber)
  | withdraw
  | publish_copy

pub type SendBackNumber = Int where 1 <= it <= 3
pub type Step = (Person, Move)
pub type Reply = refused | done | marked(Outcome)

table Guess.street(self) -> Street {
  :answer  => answer()
  :rival   => rival()
  :distant => street("ada fish, ben dog, cleo cat")
  :wrong   => wrong()
}

table Clues.wording(self) -> Wording {
  :vague     => worded(vague)
  :loose     => worded(loose)
  :reordered => worded(loose.reversed())
  :tight     => worded(tight)
}

// These were worked out by hand.
table outcome_of(guess: Guess, clues: Clues) -> Outcome {
  :answer  | _                              => :solved
  :rival   | :vague or :loose or :reordered => :challenged
  :distant | :vague                         => :challenged
  _        | _                              => :missed
}

// ## The model

data Entry { who: Person, guess: Guess, revision: Int, outcome: Outcome }
data Objected { guess: Guess?, clues: Clues, title: Text, revision: Int, is_canceled: Bool = false }

pub type Model {
  number: Int,  // how many puzzles Ann had before it, since each needs its own answer
  revisions: List<Clues> = [:vague],
  title: Text = "Pet Parade",
  is_spaced_out: Bool = false,  // the title, which no send-back notices
  entries: List<Entry> = [],
  send_backs: List<Objected> = [],
  finished: List<Person> = [],
  publishers: List<Person> = [:ann],  // of a puzzle with this answer
  is_accepted: Bool = false,
  is_withdrawn: Bool = false,
}

fn Model.clues(self) -> Clues { @revisions.last() else panic("it starts with one") }

fn Model.street(self, guess: Guess) -> Street { extended(guess.street(), @number) }

fn Model.wording(self) -> Wording {
  title: Text = if @is_spaced_out { " {@title.replace(" ", "  ")} " } else { @title }
  Wording { ..@clues().wording(), title }
}

fn Model.other_title(self) -> Text {
  if @title == "Pet Parade" { "Fish Tale" } else { "Pet Parade" }
}

fn Model.stands(self, sent: Objected) -> Bool {
  if sent.guess is some(guess) { return outcome_of(guess, @clues()) == :challenged }
  are_both_loose = sent.clues is :loose | :reordered and @clues() is :loose | :reordered
  not sent.is_canceled and sent.title == @title and (sent.clues == @clues() or are_both_loose)
}

fn Model.status(self) -> Status {
  if @is_withdrawn { return :withdrawn }
  if @is_accepted { return :accepted }
  if @send_backs.any(it => @stands(it)) { return :sent_back }
  challenges = @entries.filter(it => it.outcome == :challenged)
  if challenges.any(it => outcome_of(it.guess, @clues()) == :challenged) { return :challenged }
  if @entries.any(it => it.outcome == :solved) { :ready } else { :testing }
}

// `seen` is the puzzle as it was on the person's screen.
pub fn Model.apply(edit self, step: Step, seen: Model) -> Reply {
  (who, move) = step
  (is_tester, is_current) = (who is :bo | :cy, seen.wording() == @wording())
  if @is_withdrawn and move is not :withdraw | :publish_copy { return :refused }
  match move {
    :attempt(guess) if is_tester and seen.revisions == @revisions => return @attempt(who, guess)
    :give_up if is_tester and not @finished.has(who) => @finished.push(who)
    :repair(clues) if who == :ann and is_current and not @is_accepted => {
      if clues != @clues() { @revisions.push(clues) }
    }
    :rename if who == :ann and is_current and not @is_accepted => @title = @other_title()
    :respace if who == :ann and is_current and not @is_accepted =>
      @is_spaced_out = not @is_spaced_out
    :send_back(guess) if who == :tess and is_current and @send_backs.size < 20 => {
      if guess is some(it) and outcome_of(it, @clues()) != :challenged { return :refused }
      @send_backs.push(Objected {
        guess,
        clues: @clues(),
        title: @title,
        revision: @revisions.size,
      })

      @is_accepted = false
    }
    :cancel(number) if who == :tess and number <= @send_backs.size => {
      edit sent = @send_backs[number - 1]
      if sent.guess is not none or sent.is_canceled { return :refused }
      sent.is_canceled = true
    }
    :accept if who == :tess and is_current and @status() == :ready => @is_accepted = true
    :withdraw if is_current and (who == :tess or (who == :ann and @status() != :accepted)) => {
      @is_withdrawn = true
    }
    :publish_copy if who != :tess and not @publishers.has(who) => @publishers.push(who)
    else => return :refused
  }

  :done
}

fn Model.attempt(edit self, who: Person, guess: Guess) -> Reply {
  entry = Entry { who, guess, revision: @revisions.size, outcome: outcome_of(guess, @clues()) }
  finders = @entries.filter(it => it.guess == guess and it.outcome == :challenged).map(it => it.who)
  is_anothers = entry.outcome == :challenged and not finders.is_empty() and not finders.has(who)
  was_shown = @finished.has(who) and (guess == :answer or is_anothers)
  if was_shown or @entries.has(entry) { return :refused }

  @entries.push(entry)
  if entry.outcome == :solved { @finished.push(who) }
  if entry.outcome == :challenged { @is_accepted = false }
  :marked(entry.outcome)
}

// What one person is shown of the puzzle.
pub data Sight {
  status: Status,
  revisions: List<Wording>,
  answer: Street?,
  book_entry: (Text, Street?)?,  // its title and answer
  attempts: List<(Text, Street, Int, Outcome)>,
  send_backs: List<(Street?, Int, Bool)>,  // with its revision, and whether it's canceled
}

pub fn Model.sights(self) -> List<Sight?> {
  Person.all.map(who => {
    if @is_withdrawn and who is :bo | :cy { return none }
    sees_all = @finished.has(who) or who is :ann | :tess
    shown = @entries.filter(it => sees_all or it.who == who)
    sent: [Objected] = if who is :ann | :tess { @send_backs } else { [] }
    shown_answer: Street? = if sees_all { @street(:answer) } else { none }
    some(Sight {
      status: @status(),
      revisions: @revisions.map(it => Wording { ..it.wording(), title: @wording().title }),
      answer: shown_answer,
      book_entry: if @status() == :accepted {
        some((Text(@wording().title), shown_answer))
      } else {
        none
      },
      attempts: shown.map(it => (Text(it.who.name), @street(it.guess), it.revision, it.outcome)),
      send_backs: sent.map(
        it => (it.guess.map(guess => @street(guess)), it.revision, it.is_canceled)
      ),
    })
  })
}

// ## The server

// One puzzle on the server, and a client for each Person.
pub type Club { clients: List<TestClient>, id: Text }

pub fn everyone() -> List<TestClient> {
  [joined("bo"), joined("cy"), joined("ann"), signed_in("admin")]
}

pub fn Club.apply(self, step: Step, seen: Model) -> Reply {
  (who, move) = step
  @send(@clients[Int(who)], move, seen) catch e {
    expect e.status is some(400 | 403)  // A broken rule would get 500.
    :refused
  }
}

fn Club.send(self, client: TestClient, move: Move, seen: Model) -> Reply {
  wording = seen.wording()
  match move {
    :attempt(guess) => return :marked(tried(client, @id, seen.street(guess), seen.revisions.size))
    :give_up => client.send(Server.testing.give_up(@id))
    :repair(clues) => {
      repaired = Wording { ..wording, clues: clues.wording().clues }
      _ = client.send(Server.writing.repair(@id, Edit.of(wording, repaired)))
    }
    :rename => {
      renamed = Model { ..seen, title: seen.other_title() }.wording()
      _ = client.send(Server.writing.repair(@id, Edit.of(wording, renamed)))
    }
    :respace => {
      respaced = Model { ..seen, is_spaced_out: not seen.is_spaced_out }.wording()
      _ = client.send(Server.writing.repair(@id, Edit.of(wording, respaced)))
    }
    :send_back(guess) => {
      attached = guess.map(it => seen.street(it))
      send_back_puzzle(client, @id, wording, street: attached)
    }
    :cancel(number) => cancel_number(client, @id, number)
    :accept => accept_puzzle(client, @id, wording)
    :withdraw => withdraw_puzzle(client, @id, seen: wording)
    :publish_copy => _ = client.send(Server.writing.publish(wording, seen.street(:answer)))
  }

  :done
}

pub fn Club.sights(self) -> List<Sight?> {
  @clients.map(client => {
    book = client.send(Server.catalog.book())
    entry = book.first_where(it => it.id == @id)
    sheet = sheet_for(client, @id) catch e {
      expect e.kind is :not_found and entry is none
      return none
    }

    some(Sight {
      status: sheet.summary.status,
      revisions: sheet.revisions.map(it => Wording { ..sheet.summary.wording, clues: it.clues }),
      answer: sheet.answer,
      book_entry: entry.map(it => (Text(it.summary.wording.title), it.answer)),
      attempts: sheet.attempts.map(it => (it.tester, it.street, it.revision, it.outcome)),
      send_backs: sheet.send_backs.map(it => {
        attached: Street? = if it.objection is :street(street) { street } else { none }
        (attached, it.revision, it.is_canceled)
      }),
    })
  })
}

// ## Both together

// Random steps would seldom get a puzzle accepted, so each test begins with part of this.
const usual_life: List<Step> = [
  (:bo, :attempt(:distant)),
  (:ann, :repair(:loose)),
  (:bo, :attempt(:answer)),
  (:tess, :accept),
  (:cy, :attempt(:rival)),
  (:tess, :send_back(none)),
  (:ann, :rename),
  (:tess, :send_back(some(:rival))),
  (:ann, :repair(:tight)),
  (:tess, :accept),
  (:tess, :withdraw),
]

// The nth of these is the puzzle after n of those steps.
pub type Opening =
  | new
  | challenged
  | repaired
  | ready
  | accepted
  | reopened
  | sent_back
  | renamed
  | sent_back_with_street
  | sound
  | accepted_again
  | withdrawn

pub fn new_puzzle(clients: [TestClient], opening: Opening) -> (Club, Model) {
  ann = clients[Int(Person.ann)]
  var model = Model {
    number: ann.send(Server.catalog.list()).count(it => it.my_relation == :author),
  }

  id = ann.send(Server.writing.publish(worded(vague), model.street(:answer)))
  club = Club { clients, id }
  for step in usual_life[..Int(opening)] { expect take_step(club, edit model, step) != :refused }

  (club, model)
}

pub fn take_step(club: Club, edit model: Model, step: Step) -> Reply {
  seen = copy model
  reply = club.apply(step, seen)
  expect reply == model.apply(step, seen)
  reply
}

pub const every_move: List<Move> = Guess.all.map(it => Move.attempt(it))
  + Clues.all.map(it => Move.repair(it))
  + Guess.all.map(it => Move.send_back(it))
  + [Move.send_back(none), :cancel(1), :cancel(2)]
  + [Move.give_up, :rename, :respace, :accept, :withdraw, :publish_copy]
