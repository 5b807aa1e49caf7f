import fields { Fields }
import time { Date }
import extra/data_table { DataTable, column }
import ../rules/records { Id }
import ../rules/scope { Scope }
import ../state
import ./row_link { RowLink }

data Row { id: Id, title: Text, date: Date, program: Text, signed_in: Int, head_count: Int? }
pub Row is Fields

pub view ActivityTable(scope: Scope) {
  live rows = state.records.activities.filter_map((id, activity) => {
    if not scope.covers(activity) { return none }
    Row {
      id,
      title: activity.title,
      date: activity.date,
      program: state.records.programs[activity.program],
      signed_in: activity.attendees.size,
      head_count: if activity.head_count > 0 { activity.head_count } else { none },
    }
  })

  live columns = [
    column("title", "Activity"),
    column("date", "Date"),
    column("program", "Program", filter: true),
    column("signed_in", "Signed in"),
    column("head_count", "Head count"),
  ]
  live table = data_table.table(@rows, row => row.id, @columns, default_sort: "-date")

  <DataTable table={@table} label="Activities" empty="There are no activities here yet.">
    view cell(row, field) {
      match field {
        "title" => <RowLink label={row.title} editor={:activity(row.id)}/>
        else => "{@table.cell_text(row, field)}"
      }
    }
  </DataTable>
}
