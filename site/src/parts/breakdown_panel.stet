// A view's groups as the records have them, beside what an export would say.
import browser
import fields { Fields }
import icons { Icon }
import extra/data_table { Table, column }
import ../rules/breakdown { Dimension, Group, break_down }
import ../rules/contents { SavedView }
import ../rules/range { Range }
import ../rules/release { GroupSize, Release }
import ../rules/words { amount, describe }
import ../state

pub view BreakdownPanel(saved: SavedView, total: Range) {
  var dimension = Dimension.program
  var min_size: GroupSize? = state.saved.min_group_size
  live groups = break_down(state.records, saved.scope, @dimension)
  live release = @min_size.map(size => Release(@groups, total, size))

  fn download() {
    about = "{saved.name}: {describe(saved.scope, state.records)}"
    text = (@release else return).to_csv(@dimension.label, saved.scope.unit, about)
    Files.download(File([text], "{saved.name} by {@dimension.name}.csv"))
  }

  <section class="paper">
    <h2>"Breakdown"</h2>
    <div class="controls">
      <label>
        "Group by"
        <select value={edit @dimension}>
          for choice in Dimension.all { <option value={choice.name}>{choice.label}</option> }
        </select>
      </label>
      <label>
        "Withhold groups smaller than"
        <input
          type="number"
          min="1"
          value={edit @min_size}
          on.change={state.set_min_group_size(@min_size else return)}
        />
      </label>
      <button class="primary" disabled={@release is none} on.click={download()}>
        <Icon name={icons.download}/>"Export CSV"
      </button>
    </div>
    if @release is some(release) {
      <GroupTable groups={@groups} release={release}/>
      <p class="total">
        <b>"In all, {amount(total, saved.scope.unit)}."</b>
        if release.total is none { " The export withholds this too." }
      </p>
      <p class="muted">
        "Groups may add up to more than that, since the total counts each {saved.scope.unit.one} once. "
        "A range is withheld if its low end is too small. If the total could give a small group "
        "away, the next smallest is withheld too, and the file doesn't say which is which. "
        "If it still could, the total is withheld."
      </p>
    } else {
      <p class="empty">"Enter a group size, from 1 up."</p>
    }
  </section>
}

data Line { label: Text, range: Range, exported: Text, is_withheld: Bool }
pub Line is Fields

fn line_for(group: Group, exported: Range?, min_size: GroupSize) -> Line {
  why = if group.range.low < min_size { "Withheld" } else { "Withheld, to cover a smaller group" }
  Line {
    label: group.label,
    range: group.range,
    exported: exported?.label() else why,
    is_withheld: exported is none,
  }
}

view GroupTable(groups: [Group], release: Release) {
  live lines =
    List.filled_by(groups.size, i => line_for(groups[i], release.rows[i].count, release.min_size))
  live largest = max(1, groups.map(group => group.range.high).max() else 0)
  live columns = [
    column("label", "Group"),
    column("bar", "Size", cell_class: "wide-only", has_data: false),
    column("range.low", "In the records"),
    column("exported", "In the export", sortable: false, numeric: true),
  ]
  live table = data_table.table(@lines, line => line.label, @columns)

  fn percent(count: Int) -> F64 { (100.0 * F64(count) / F64(@largest)).round_to(1) }

  <Table table={@table} label="Groups" empty="There's nothing to group by yet.">
    view cell(line, field) {
      match field {
        "bar" => <div class="bars" aria-hidden="true">
          <i class="sure" style.width="{percent(line.range.low)}%"></i>
          <i class="unsure" style.width="{percent(line.range.high - line.range.low)}%"></i>
        </div>
        "range.low" => "{line.range.label()}"
        "exported" if line.is_withheld => <span class="badge">
          <Icon name={icons.eye_off}/>{line.exported}
        </span>
        else => "{@table.cell_text(line, field)}"
      }
    }
  </Table>
  if @table.page_count > 1 { <data_table.Footer table={@table}/> }
}
