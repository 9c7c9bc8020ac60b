// The notebook, which opens over the page.
import fields
import icons { Icon }
import extra/data_table { Query }
import widgets/dialog { Dialog }
import ../notebook { Wording }
import ./figures

var is_open = false

pub view NotebookButton() {
  <button class="small" on.click={@is_open = true}>
    <Icon name={icons.notebook_pen}/>"Notebook"
  </button>
}

pub view Notes() {
  if not @is_open { return }
  <Dialog class="notebook" aria-labelledby="notebook-title" on.close={@is_open = false}>
    <header>
      <h2 id="notebook-title">"Notebook"</h2>
      <button class="ghost icon" aria-label="Close the notebook" on.click={@is_open = false}>
        <Icon name={icons.x}/>
      </button>
    </header>
    <Lines/>
  </Dialog>
}

data Row { number: Size, words: Wording }
Row is fields.Fields

const columns = [
  data_table.column("words.days", "Built", sortable: false, cell_class: "days"),
  data_table.column("change", "Net change", sortable: false, cell_class: "change", has_data: false),
  data_table.column("words.standing", "Result", sortable: false, cell_class: "result"),
  figure("words.average", "Average"),
  figure("words.without", "With no change"),
  figure("words.difference", "Difference"),
  figure("words.later", "People later"),
  figure("words.earlier", "People earlier"),
]

fn figure(field: Str, label: Str) -> data_table.Column {
  data_table.column(field, label, sortable: false, numeric: true, cell_class: "figure")
}

view Lines() {
  live rows =
    List.filled_by(figures.lines.size, k => Row { number: k, words: figures.lines[k].wording() })

  // The lines differ in height, so they're all drawn, as one page.
  live table =
    data_table.table(@rows, row => "{row.number}", columns, Query { page_size: max(@rows.size, 1) })

  <data_table.Table
    table={@table}
    label="Experiments"
    empty="No experiments yet. Change a road, and it gets a line here once it's built."
    class="in-pane"
  >
    view cell(row, field) {
      match field {
        "change" => for k, phrase in row.words.net_change key k { <p>{phrase}</p> }
        "words.standing" => {
          <p><b>{row.words.standing}</b></p>
          <p class="muted">{row.words.mornings}</p>
        }
        "words.difference" => <p class="{row.words.trend.name}">{row.words.difference}</p>
        else => <p>{@table.cell_text(row, field)}</p>
      }
    }
  </data_table.Table>
}
