// Lists each person or household that's in a count, once.
import fields { Fields }
import time { Date }
import extra/data_table { DataTable, column }
import ../rules/count { Tally }
import ../rules/limits { Sieve }
import ../rules/range { Range }
import ../rules/scope { Scope }
import ../rules/working { first_dates, trails }
import ../state
import ./identity_row { IdentityLink, IdentityRow }

data Row { who: IdentityRow, programs: Text, sign_ins: Int, visits: Range, first_date: Date }
pub Row is Fields

pub view CountedTable(scope: Scope, tally: Tally) {
  live sieve = Sieve(state.records, scope)
  live dates = first_dates(state.records, scope)
  live rows = trails(state.records, scope, tally.listed()).map((identity, trail) => Row {
    who: IdentityRow(identity, tally.confirmed),
    programs: trail.programs.map(id => state.records.programs[id]).sorted().join(", "),
    sign_ins: trail.sign_ins,
    visits: @sieve.visits(identity),
    first_date: @dates[identity],
  })

  live columns = [
    column("who.code", "Code"),
    column("programs", "Programs", cell_class: "wrap"),
    column("who.status", "Counted", filter: true),
    column("sign_ins", "Sign-ins"),
    column("visits.low", "Visits"),
    column("first_date", "First came"),
  ]
  live table = data_table.table(@rows, row => row.who.id(), @columns, default_sort: "who.code")

  <DataTable
    table={@table}
    label="Who is counted"
    empty="Nobody in this view signed in with a code."
  >
    view cell(row, field) {
      match field {
        "who.code" => <IdentityLink row={row.who}/>
        "visits.low" => "{row.visits.label()}"
        else => "{@table.cell_text(row, field)}"
      }
    }
  </DataTable>
}
