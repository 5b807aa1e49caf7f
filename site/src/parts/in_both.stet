// Who a share counts, when its whole may leave out some of the claim's own view.
import fields { Fields }
import extra/data_table { DataTable, column }
import ../rules/contents { SavedView }
import ../rules/count { Identity }
import ../rules/overlap { Overlap, overlap }
import ../rules/register { Code }
import ../state
import ./counted_table { status }
import ./ledger { Line }
import ./row_link { RowLink }

data Row { code: Code, is_household: Bool, status: Text }
pub Row is Fields

pub view InBoth(part: SavedView, whole: SavedView) {
  live both = overlap(state.records, part.scope, whole.scope)
  live rows = @both.confirmed.union(@both.unconfirmed).map(identity => Row {
    code: identity.code(),
    is_household: identity is :household(_),
    status: status(identity, @both.confirmed),
  })

  live columns = [column("code", "Code"), column("status", "Counted", filter: true)]
  live table =
    data_table.table(@rows, row => "{row.is_household} {row.code}", @columns, default_sort: "code")

  <section class="paper in-both">
    <h2>"Who is in both"</h2>
    <p class="muted">
      "The share counts only those of “{whole.name}” who are also in “{part.name}”."
    </p>
    <dl class="ledger">
      <Line label="In both views, by code" count={@both.confirmed.size} is_total={true}/>
      if not @both.range.is_exact() or @both.range.low != @both.confirmed.size {
        <Line label="Low end" note={low_note(@both)} count={@both.range.low} is_total={true}/>
        <Line label="High end" note={high_note(@both)} count={@both.range.high} is_total={true}/>
      }
    </dl>
    <DataTable table={@table} label="Who is in both" empty="No code is in both views.">
      view cell(row, field) {
        match field {
          "code" if row.is_household => <RowLink label={row.code} editor={:household(row.code)}/>
          "code" => <RowLink label={row.code} editor={:participant(row.code)}/>
          else => "{@table.cell_text(row, field)}"
        }
      }
    </DataTable>
  </section>
}

fn low_note(both: Overlap) -> Text {
  if both.range.low == both.confirmed.size { return "Only those who are certain." }
  if both.range.low > both.confirmed.size {
    return "At least this many were at one activity that's in both views."
  }

  "Any who came earlier with no code or household may be among these, and so not be new."
}

fn high_note(both: Overlap) -> Text {
  doubts = [
    (both.heads, "in head counts"),
    (both.unconfirmed.size, "with missing details"),
    (both.may_be_returning, "who may be returning"),
  ].filter(it => it.0 > 0)
  if doubts.is_empty() { return "If none of these came earlier." }
  if both.range.high < both.confirmed.size + doubts.sum(it => it.0) {
    return "One of the views has no more than this."
  }

  "If each of {doubts.map(((count, who)) => "the {count.with_commas()} {who}").join(" and ")} adds one."
}
