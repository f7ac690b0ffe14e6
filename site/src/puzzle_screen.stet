// One puzzle, for its author, a classmate or a teacher.
import ../../share/streets { Street }
import ../../src/catalog
import ./clue_list { ClueList }
import ./decisions { Checklist, Decisions, TeachersAdvice }
import ./history { History }
import ./houses { StreetPicture }
import ./layout { Shell }
import ./send_back_form { SendBackForm }
import ./send_backs { SendBacks }
import ./solver { Solver }
import ./status { StatusBadge }

view PuzzleScreen(id: Text) at "/puzzles/{id}" in Shell {
  live sheet = await Server.catalog.sheet(id)
  live puzzle = @sheet.summary
  var is_sending_back = false

  <title>{@puzzle.wording.title}</title>
  <header>
    <hgroup>
      <h1>{@puzzle.wording.title}</h1>
      <p class="row">
        <StatusBadge status={@puzzle.status}/>
        <span>"By {@puzzle.author} · Revision {@puzzle.revision}"</span>
      </p>
    </hgroup>
    <Decisions sheet={@sheet} on.send_back={@is_sending_back = true}/>
  </header>
  if not @puzzle.wording.story.is_blank() { <p class="story">{@puzzle.wording.story}</p> }
  if @puzzle.status != :withdrawn { <Checklist puzzle={@puzzle}/> }
  <SendBackForm sheet={@sheet} is_open={edit @is_sending_back}/>
  <SendBacks
    sheet={@sheet}
    title={@puzzle.wording.title}
    story={@puzzle.wording.story}
    clues={@puzzle.wording.clues}
  />
  <TeachersAdvice sheet={@sheet}/>
  if @sheet.allowed.has(:test) {
    <Solver sheet={@sheet}>
      if @sheet.answer is some(answer) { <Answer answer={answer} is_small={true}/> }
    </Solver>
  } else {
    <div class="bench">
      <div class="card stack"><h2>"Clues"</h2><ClueList clues={@puzzle.wording.clues}/></div>
      if @sheet.answer is some(answer) { <Answer answer={answer} is_small={false}/> }
    </div>
  }
  <History sheet={@sheet}/>
}

view Answer(answer: Street, is_small: Bool) {
  <div class="card stack answer">
    <h2>"The author's answer"</h2>
    <StreetPicture homes={answer} label="Answer" is_small={is_small}/>
  </div>
}
