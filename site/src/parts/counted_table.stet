// Lists each person or household that's in a count, once.
import fields { Fields }
import time { Date }
import extra/data_table { DataTable, column }
import ../rules/count { Identity, Tally }
import ../rules/limits { Sieve }
import ../rules/range { Range }
import ../rules/register { Code }
import ../rules/scope { Scope }
import ../rules/working { first_dates, trails }
import ../state
import ./row_link { RowLink }

data Row {
  code: Code,
  is_household: Bool,
  programs: Text,
  sign_ins: Int,
  visits: Range,
  first_date: Date,
  status: Text,
}

pub Row is Fields

pub view CountedTable(scope: Scope, tally: Tally) {
  live sieve = Sieve(state.records, scope)
  live dates = first_dates(state.records, scope)
  live rows = trails(state.records, scope, tally.listed()).map((identity, trail) => Row {
    code: identity.code(),
    is_household: identity is :household(_),
    programs: trail.programs.map(id => state.records.programs[id]).sorted().join(", "),
    sign_ins: trail.sign_ins,
    visits: @sieve.visits(identity),
    first_date: @dates[identity],
    status: status(identity, tally.confirmed),
  })

  live columns = [
    column("code", "Code"),
    column("programs", "Programs", cell_class: "wrap"),
    column("status", "Counted", filter: true),
    column("sign_ins", "Sign-ins"),
    column("visits.low", "Visits"),
    column("first_date", "First came"),
  ]
  live table =
    data_table.table(@rows, row => "{row.is_household} {row.code}", @columns, default_sort: "code")

  <DataTable
    table={@table}
    label="Who is counted"
    empty="Nobody in this view signed in with a code."
  >
    view cell(row, field) {
      match field {
        "code" if row.is_household => <RowLink label={row.code} editor={:household(row.code)}/>
        "code" => <RowLink label={row.code} editor={:participant(row.code)}/>
        "visits.low" => "{row.visits.label()}"
        else => "{@table.cell_text(row, field)}"
      }
    }
  </DataTable>
}

pub fn status(identity: Identity, confirmed: Set<Identity>) -> Text {
  if confirmed.has(identity) { return "Once" }
  if identity is :unknown_household(_) {
    "Perhaps: no household"
  } else {
    "Perhaps: no age or area"
  }
}
