import fields { Fields }
import extra/data_table { DataTable, column }
import ../rules/register { Code }
import ../rules/text { name_key }
import ../state
import ./row_link { RowLink }

data Row { code: Code, area: Text, members: Text }
pub Row is Fields

pub view HouseholdTable() {
  live members = state.records.participants.entries.keys()
    .group_by(code => state.records.participants.entries[code].household)
  live spellings = state.records.area_spellings()
  live rows = state.records.households.entries.map((code, household) => Row {
    code,
    area: household.area.map(it => @spellings[name_key(it)]) else "Not recorded",
    members: (@members.get(code) else []).map(it => Text(it)).sorted().join(", "),
  })

  live columns = [
    column("code", "Household"),
    column("area", "Area", filter: true),
    column("members", "Members", sortable: false, cell_class: "wrap"),
  ]
  live table = data_table.table(@rows, row => row.code, @columns, default_sort: "code")

  <DataTable table={@table} label="Households" empty="There are no households yet.">
    view cell(row, field) {
      match field {
        "code" => <RowLink label={row.code} editor={:household(row.code)}/>
        else => "{@table.cell_text(row, field)}"
      }
    }
  </DataTable>
}
