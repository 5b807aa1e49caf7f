// Who a share counts, when its whole may leave out some of the claim's own view.
import extra/data_table { DataTable, column }
import ../rules/contents { SavedView, Whole }
import ../rules/overlap { overlap }
import ../state
import ./identity_row { IdentityLink, IdentityRow }
import ./ledger { OverlapSum }

pub view OverlapPanel(part: SavedView, whole: Whole) {
  live found = overlap(state.records, part.scope, whole.scope)
  live rows =
    @found.confirmed.union(@found.unconfirmed).map(it => IdentityRow(it, @found.confirmed))
  live columns = [column("code", "Code"), column("status", "Counted", filter: true)]
  live table = data_table.table(@rows, row => row.id(), @columns, default_sort: "code")

  <section class="paper overlap">
    <h2>"Who is in both"</h2>
    <p class="muted">
      "The share counts only those of “{whole.name}” who are also in “{part.name}”."
    </p>
    <OverlapSum overlap={@found}/>
    <DataTable table={@table} label="Who is in both" empty="No code is in both views.">
      view cell(row, field) {
        match field {
          "code" => <IdentityLink row={row}/>
          else => "{@table.cell_text(row, field)}"
        }
      }
    </DataTable>
  </section>
}
