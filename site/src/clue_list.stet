// A puzzle's clues, and how a street does against each.
import icons { Icon }
import ../../share/clues { Clue }
import ../../share/streets { Street }

pub view ClueList(clues: [Clue], checked_against: Street? = none) {
  <ol class="clues">
    for i, clue in clues key i {
      <li>
        <span>{clue.sentence()}</span>
        if checked_against is some(street) { <ClueMark holds={clue.holds(street)}/> }
      </li>
    }
  </ol>
}

pub view ClueMark(holds: Bool) {
  if holds {
    <span class="badge success"><Icon name={icons.check}/>"Fits"</span>
  } else {
    <span class="badge danger"><Icon name={icons.x}/>"Broken"</span>
  }
}
