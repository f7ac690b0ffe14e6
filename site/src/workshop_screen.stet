// The first screen, which has a card for each puzzle.
import icons { Icon }
import widgets/relative_time { RelativeTime }
import widgets/tabs
import ../../share/streets { House }
import ../../src/account
import ../../src/catalog { Summary }
import ./layout { Shell }
import ./pets { PetIcon }
import ./status { StatusBadge }

table Shelf  | label: Str   | when_empty: Str {
  everything | "All"        | "There are no puzzles yet."
  to_try     | "To try"     | "There's nothing new to try. Why not write one?"
  mine       | "Mine"       | "You haven't written a puzzle yet."
  ready      | "Ready"      | "A puzzle is ready once it's solved and nothing needs repairing."
  challenged | "Challenged" | "No puzzle needs repairing, unless it's been sent back."
  sent_back  | "Sent back"  | "No puzzle is sent back."
  withdrawn  | "Withdrawn"  | "No puzzle has been withdrawn."
}

const pupils_shelves: List<Shelf> = [:everything, :to_try, :mine]
const teachers_shelves: List<Shelf> = [:everything, :ready, :challenged, :sent_back, :withdrawn]

fn shelves_for(is_teacher: Bool, puzzles: [Summary]) -> List<Shelf> {
  if is_teacher { return teachers_shelves }
  if puzzles.any(it => Shelf.sent_back.has(it)) {
    pupils_shelves + [:sent_back]
  } else {
    pupils_shelves
  }
}

fn Shelf.has(self, puzzle: Summary) -> Bool {
  match self {
    :everything => puzzle.status != :withdrawn
    :to_try => puzzle.my_relation == :classmate and puzzle.my_ending is none
    :mine => puzzle.my_relation == :author
    :ready => puzzle.status == :ready
    :challenged => puzzle.status == :challenged
    :sent_back => puzzle.status == :sent_back and puzzle.my_relation != :classmate
    :withdrawn => puzzle.status == :withdrawn
  }
}

view WorkshopScreen(edit shelf: Shelf = :everything) at "/" in Shell {
  live puzzles = await Server.catalog.list()
  live is_teacher = await Server.account.is_teacher()
  live shelves = shelves_for(@is_teacher, @puzzles)

  // A pupil's "Sent back" shelf can go while the address still names it.
  live open = if @shelf == :sent_back and not @shelves.has(@shelf) {
    Shelf.everything
  } else {
    @shelf
  }

  live shown = @puzzles.filter(it => @open.has(it))

  <title>"Workshop"</title>
  <header>
    <hgroup>
      <h1>"Workshop"</h1>
      <p>"A good puzzle has exactly one answer. Do these?"</p>
    </hgroup>
    if not @is_teacher {
      <a class="button primary" href="/write"><Icon name={icons.plus}/>"Write a puzzle"</a>
    }
  </header>
  <tabs.Tabs
    id="shelves"
    class="shelves"
    aria-label="Puzzles"
    items={@shelves}
    selected={@open}
    on.select={@shelf = value}
  >
    view label(item) { "{item.label} ({@puzzles.count(it => item.has(it))})" }
  </tabs.Tabs>
  <tabs.Panel id="shelves">
    if @shown.is_empty() { <p class="empty">{@open.when_empty}</p> }
    <div class="puzzles">
      for puzzle in @shown { <PuzzleCard puzzle={puzzle}/> }
    </div>
  </tabs.Panel>
  <HowItWorks/>
}

view PuzzleCard(puzzle: Summary) {
  // The color means nothing, but helps to tell the cards apart.
  live paint = House.all[puzzle.id.bytes.sum(byte => Int(byte)) % House.all.size]

  <article class="card puzzle">
    <div class="pets paint-{@paint.name}">
      for pet in puzzle.cast.pets { <PetIcon pet={pet}/> }
    </div>
    <h2><a href="/puzzles/{puzzle.id}">{puzzle.wording.title}</a></h2>
    <p class="muted">
      if puzzle.my_relation == :author { "By you · " } else { "By {puzzle.author} · " }
      <RelativeTime at={puzzle.revised_at} is_past={true}/>
    </p>
    <p class="tally muted">
      "{puzzle.wording.clues.size.with_noun("clue", "clues")} · "
      "{puzzle.solve_count.with_noun("solve", "solves")} · "
      "{puzzle.challenge_count.with_noun("challenge", "challenges")}"
    </p>
    <footer class="row">
      <StatusBadge status={puzzle.status}/>
      match puzzle.my_ending {
        some(:solved) => <small class="end success">"You solved it"</small>
        some(:gave_up) => <small class="end muted">"You gave up"</small>
        none => {}
      }
    </footer>
  </article>
}

view HowItWorks() {
  <section aria-label="How the club works">
    <dl class="steps">
      <div>
        <dt><Icon name={icons.pencil}/>"Write"</dt>
        <dd>"Decide who lives where with which pet, and give clues."</dd>
      </div>
      <div>
        <dt><Icon name={icons.search}/>"Test"</dt>
        <dd>"Solve a classmate's puzzle, or challenge it with a second solution."</dd>
      </div>
      <div>
        <dt><Icon name={icons.wrench}/>"Repair"</dt>
        <dd>"Change your clues until no challenge fits them."</dd>
      </div>
      <div>
        <dt><Icon name={icons.badge_check}/>"Accept"</dt>
        <dd>"Once it's solved, the teacher can put it in the book."</dd>
      </div>
    </dl>
  </section>
}
