// The notebook, which opens over the page.
import fields
import icons { Icon }
import extra/data_table { Query }
import widgets/dialog { Dialog }
import ../notebook { Line, Wording }
import ./figures
import ./kept
import ./opening { go_back_to }

var is_open = false

// The browser loses the focus if another dialog was open over this one, and both close at once.
pub action close() {
  overlap if running

  if not replace(edit @is_open, false) { return }
  await next_draw()
  Window.focus("open-notebook")
}

fn clear_set_aside() {
  kept.clear_set_aside()
  Window.focus("close-notebook")
}

pub view NotebookButton() {
  <button id="open-notebook" class="small" on.click={@is_open = true}>
    <Icon name={icons.notebook_pen}/>"Notebook"
  </button>
}

pub view Notes() {
  if not @is_open { return }
  <Dialog class="notebook" aria-labelledby="notebook-title" on.close={close()}>
    <header>
      <h2 id="notebook-title">"Notebook"</h2>
      <button
        id="close-notebook"
        class="ghost icon"
        aria-label="Close the notebook"
        on.click={close()}
      >
        <Icon name={icons.x}/>
      </button>
    </header>
    <p class="muted">
      "One morning's average commute, what it would have been with no change, and how many people were later or earlier by a minute or more."
    </p>
    <Lines/>
    if kept.is_storage_refused and not kept.set_aside.is_empty() {
      <p class="warning">"This browser won't keep the set-aside lines through a reload."</p>
    }
    <footer>
      if not kept.set_aside.is_empty() {
        <button on.click={clear_set_aside()}>"Clear set-aside lines"</button>
      }
      <button on.click={go_back_to(1)}>"Start again"</button>
    </footer>
  </Dialog>
}

data Row { number: Size, first_day: Size, is_set_aside: Bool, words: Wording }
Row is fields.Fields

const columns = [
  data_table.column("words.days", "Built", sortable: false, cell_class: "days"),
  data_table.column("change", "Net change", sortable: false, cell_class: "change", has_data: false),
  data_table.column("words.standing", "Result", sortable: false, cell_class: "result"),
  figure("words.average", "Average"),
  figure("words.without", "No change"),
  figure("words.difference", "Difference"),
  figure("words.later", "Later"),
  figure("words.earlier", "Earlier"),
  data_table.actions_column("Go back", width: 104),
]

fn figure(field: Str, label: Str) -> data_table.Column {
  data_table.column(field, label, sortable: false, numeric: true, cell_class: "figure")
}

fn rows_of(current: [Line], aside: [Line]) -> List<Row> {
  lines = current + aside
  List.filled_by(lines.size, number => {
    line = lines[number]
    Row {
      number,
      first_day: line.first_day,
      is_set_aside: number >= current.size,
      words: line.wording(),
    }
  })
}

view Lines() {
  live rows = rows_of(figures.lines, kept.set_aside)

  // The lines differ in height, so they're all drawn, as one page.
  live table =
    data_table.table(@rows, row => "{row.number}", columns, Query { page_size: max(@rows.size, 1) })

  <data_table.Table
    table={@table}
    label="Experiments"
    empty="No experiments yet. Change a road, and it gets a line here once it's built."
    class="in-pane"
  >
    view cell(row, field) {
      match field {
        "change" => for k, phrase in row.words.net_change key k { <p>{phrase}</p> }
        "words.standing" => {
          <p><b>{row.words.standing}</b></p>
          <p class="muted">{row.words.mornings}</p>
        }
        "words.difference" => <p class="{row.words.trend.name}">{row.words.difference}</p>
        "actions" => if row.is_set_aside {
          <p class="set-aside">"Set aside"</p>
        } else {
          <button
            class="small"
            aria-label="Go back to day {row.first_day}"
            on.click={go_back_to(row.first_day)}
          >
            "Go back"
          </button>
        }
        else => <p>{@table.cell_text(row, field)}</p>
      }
    }
  </data_table.Table>
}
