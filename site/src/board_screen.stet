// Who has written, solved and challenged how many puzzles.
import avatar { Avatar }
import extra/data_table { column }
import ../../src/board
import ./layout { Shell }

view BoardScreen() at "/board" in Shell {
  live totals = await Server.board.totals()
  live columns = [
    column("name", "Pupil"),
    column("solved", "Solved", numeric: true),
    column("challenged", "Challenged", numeric: true),
    column("written", "Written", numeric: true),
    column("accepted", "In the book", numeric: true),
  ]
  live table = data_table.table(@totals, row => row.id, @columns, default_sort: "name")

  <title>"Club board"</title>
  <header>
    <hgroup>
      <h1>"Club board"</h1><p>"How many puzzles each of us has tested and written."</p>
    </hgroup>
  </header>
  <data_table.Table table={@table} label="Club board" empty="Nobody has written a puzzle yet.">
    view cell(row, field) {
      match field {
        "name" => <span class="row"><Avatar name={row.name}/><strong>{row.name}</strong></span>
        else => "{@table.cell_text(row, field)}"
      }
    }
  </data_table.Table>
  <data_table.Footer table={@table}/>
}
