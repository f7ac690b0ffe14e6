// A puzzle as it's saved.
import ../share/clues { Clue, fits }
import ../share/streets { Street }
import ../share/wording { Story, Title }

pub data Revision { clues: List<Clue>, at: Moment }

pub data Puzzle { author_id: Text, title: Title, story: Story, answer: Street, latest: Revision }
  where fits(answer, latest.clues)
