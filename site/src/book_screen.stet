// The accepted puzzles, with their answers at the back, laid out for printing.
import ../../src/catalog { BookPuzzle, Summary }
import ./clue_list { ClueList }
import ./houses { BlankStreet, CastList, StreetPicture }
import ./layout { Shell }

view BookScreen() at "/book" in Shell {
  live book = await Server.catalog.book()

  <title>"Puzzle book"</title>
  <header>
    <hgroup>
      <h1>"Puzzle book"</h1>
      <p>"Written and tested by the club, to play or print."</p>
    </hgroup>
  </header>
  if @book.is_empty() {
    <p class="empty">"Puzzles appear here once a teacher accepts them."</p>
  }
  for puzzle in @book {
    <BookPage number={puzzle.number} puzzle={puzzle.summary}/>
  }
  if not @book.is_empty() {
    <section class="book-answers">
      <h2>"Answers"</h2>
      <div class="cards">
        for puzzle in @book { <AnswerEntry puzzle={puzzle}/> }
      </div>
    </section>
  }
}

view BookPage(number: Int, puzzle: Summary) {
  <article class="card bench book-page">
    <div class="stack">
      <hgroup>
        <h2>"{number}. "<a href="/puzzles/{puzzle.id}">{puzzle.wording.title}</a></h2>
        <p>"By {puzzle.author}"</p>
      </hgroup>
      if not puzzle.wording.story.is_blank() { <p class="story">{puzzle.wording.story}</p> }
      <ClueList clues={puzzle.wording.clues}/>
    </div>
    <div class="stack">
      <BlankStreet size={puzzle.cast.pets.size}/><CastList cast={puzzle.cast}/>
    </div>
  </article>
}

view AnswerEntry(puzzle: BookPuzzle) {
  <article class="card stack book-answer">
    <hgroup>
      <h3>"{puzzle.number}. {puzzle.summary.wording.title}"</h3>
      <p>"By {puzzle.summary.author}"</p>
    </hgroup>
    if puzzle.answer is some(answer) {
      <StreetPicture homes={answer} label="Answer {puzzle.number}" is_small={true}/>
    } else {
      <p class="muted">"Solve this puzzle or give up to see its answer."</p>
    }
  </article>
}
