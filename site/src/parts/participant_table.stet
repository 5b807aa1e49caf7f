import fields { Fields }
import extra/data_table { DataTable, column }
import ../rules/register { Code }
import ../rules/text { name_key }
import ../rules/working { sign_ins_by_code }
import ../state
import ./row_link { RowLink }

data Row { code: Code, household: Text, age: Text, area: Text, sign_ins: Int }
pub Row is Fields

pub view ParticipantTable() {
  live sign_ins = sign_ins_by_code(state.records)
  live spellings = state.records.area_spellings()
  live rows = state.records.participants.entries.map((code, participant) => Row {
    code,
    household: participant.household else "Not recorded",
    age: participant.age?.label else "Not recorded",
    area: state.records.area_of(participant).map(it => @spellings[name_key(it)])
      else "Not recorded",
    sign_ins: @sign_ins.get(code) else 0,
  })

  live columns = [
    column("code", "Participant"),
    column("household", "Household"),
    column("age", "Age", filter: true),
    column("area", "Area", filter: true),
    column("sign_ins", "Sign-ins"),
  ]
  live table = data_table.table(@rows, row => row.code, @columns, default_sort: "code")

  <DataTable table={@table} label="Participants" empty="There are no participants yet.">
    view cell(row, field) {
      match field {
        "code" => <RowLink label={row.code} editor={:participant(row.code)}/>
        else => "{@table.cell_text(row, field)}"
      }
    }
  </DataTable>
}
