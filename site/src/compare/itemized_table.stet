import fields
import extra/data_table { Query }
import ../rules/estimate { Estimate }
import ../rules/itemized { Cell }
import ../store

// The table only needs to tell the rows apart, since every cell is drawn here.
data Row { position: Int }
Row is fields.Fields

// The itemized estimates of the homes that are `shown`, a column for each. The rows are those of
// all the homes, so that separate tables match.
pub view ItemizedTable(shown: [Estimate], label: Str, amount_heading: Str? = none) {
  live subjects = itemized.subjects(store.estimates)
  live rows = List.filled_by(@subjects.size, position => Row { position })
  live columns = [data_table.column("item", "Item", cell_class: "wrap", has_data: false)]
    + shown.map(estimate => home_column(estimate, amount_heading else estimate.home.name))
  live one_page = Query { page_size: @subjects.size }
  live table = data_table.table(@rows, row => "{row.position}", @columns, @one_page)

  <data_table.Table
    table={@table}
    label={label}
    cards={shown.size > 1}
    class="itemized"
    style.--homes="{shown.size}"
  >
    view cell(row, field) {
      subject = @subjects.get(row.position) else return
      if shown.first_where(estimate => field_of(estimate) == field) is some(estimate) {
        <CellText cell={itemized.cell(estimate.chosen, subject)}/>
      } else {
        <CellText cell={itemized.heading(subject, store.current)}/>
      }
    }
  </data_table.Table>
}

fn field_of(estimate: Estimate) -> Text { "home-{estimate.home.id}" }

fn home_column(estimate: Estimate, heading: Str) -> data_table.Column {
  data_table.column(field_of(estimate), heading, numeric: true, cell_class: "wrap", has_data: false)
}

view CellText(cell: Cell) {
  <span class="entry">
    <span class="figure tone-{cell.tone.name}">{cell.text}</span>
    if not cell.note.is_empty() { " " <small>{cell.note}</small> }
  </span>
}
