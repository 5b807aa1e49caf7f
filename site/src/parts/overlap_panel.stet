// Who a share counts, when its whole may leave out some of the claim's own view.
import fields { Fields }
import extra/data_table { DataTable, column }
import ../rules/contents { SavedView, Whole }
import ../rules/overlap { overlap }
import ../rules/register { Code }
import ../state
import ./counted_table { status }
import ./ledger { OverlapSum }
import ./row_link { RowLink }

data Row { code: Code, is_household: Bool, status: Text }
pub Row is Fields

pub view OverlapPanel(part: SavedView, whole: Whole) {
  live both = overlap(state.records, part.scope, whole.scope)
  live rows = @both.confirmed.union(@both.unconfirmed).map(identity => Row {
    code: identity.code(),
    is_household: identity is :household(_),
    status: status(identity, @both.confirmed),
  })

  live columns = [column("code", "Code"), column("status", "Counted", filter: true)]
  live table =
    data_table.table(@rows, row => "{row.is_household} {row.code}", @columns, default_sort: "code")

  <section class="paper overlap">
    <h2>"Who is in both"</h2>
    <p class="muted">
      "The share counts only those of “{whole.name}” who are also in “{part.name}”."
    </p>
    <OverlapSum both={@both}/>
    <DataTable table={@table} label="Who is in both" empty="No code is in both views.">
      view cell(row, field) {
        match field {
          "code" if row.is_household => <RowLink label={row.code} editor={:household(row.code)}/>
          "code" => <RowLink label={row.code} editor={:participant(row.code)}/>
          else => "{@table.cell_text(row, field)}"
        }
      }
    </DataTable>
  </section>
}
