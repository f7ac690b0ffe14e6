// The accepted puzzles, without their answers, laid out for printing.
import ../../src/catalog { Summary }
import ./clue_list { ClueList }
import ./houses { BlankStreet, CastList }
import ./layout { Shell }

view BookScreen() at "/book" in Shell {
  live puzzles = await Server.catalog.list()
  live accepted = @puzzles.filter(it => it.status == :accepted)

  <title>"Puzzle book"</title>
  <header>
    <hgroup>
      <h1>"Puzzle book"</h1>
      <p>"Written and tested by the club, to play or print."</p>
    </hgroup>
  </header>
  if @accepted.is_empty() {
    <p class="empty">"Puzzles appear here once a teacher accepts them."</p>
  }
  for puzzle in @accepted { <BookPage puzzle={puzzle}/> }
}

view BookPage(puzzle: Summary) {
  <article class="card bench book-page">
    <div class="stack">
      <hgroup>
        <h2><a href="/puzzles/{puzzle.id}">{puzzle.wording.title}</a></h2>
        <p>"By {puzzle.author}"</p>
      </hgroup>
      if not puzzle.wording.story.is_blank() { <p class="story">{puzzle.wording.story}</p> }
      <ClueList clues={puzzle.wording.clues}/>
    </div>
    <div class="stack">
      <BlankStreet size={puzzle.cast.pets.size}/><CastList cast={puzzle.cast}/>
    </div>
  </article>
}
