import fields { Fields }
import extra/data_table { Table, column }
import ../rules/limits { tally }
import ../rules/records { Id }
import ../rules/scope { Scope }
import ../rules/words { amount }
import ../state
import ./row_link { RowLink }

data Row { id: Id, name: Text, activities: Int, people: Text, households: Text }
Row is Fields

pub view ProgramTable() {
  live rows = state.records.programs.map((id, name) => Row {
    id,
    name,
    activities: state.records.activities.count((_, activity) => activity.program == id),
    people: tally(state.records, Scope { programs: [id] }).range.label(),
    households: tally(state.records, Scope { unit: :households, programs: [id] }).range.label(),
  })

  live columns = [
    column("name", "Program"),
    column("activities", "Activities held"),
    column("people", "People", sortable: false, numeric: true),
    column("households", "Households", sortable: false, numeric: true),
  ]
  live table = data_table.table(@rows, row => row.id, @columns, default_sort: "name")
  live combined = tally(state.records, Scope {}).range

  <div class="stack">
    <Table table={@table} label="Programs" empty="There are no programs yet.">
      view cell(row, field) {
        match field {
          "name" => <RowLink label={row.name} editor={:program(row.id)}/>
          else => "{@table.cell_text(row, field)}"
        }
      }
    </Table>
    if @table.page_count > 1 { <data_table.Footer table={@table}/> }
    if @rows.size > 1 {
      <p class="combined">
        "Together they reached " <b>{amount(@combined, :people)}</b>
        ", counting anyone in several programs once."
      </p>
    }
  </div>
}
