// Merges two codes that turn out to be one person, or one household.
import ../rules/change { Change }
import ../rules/register { Code, read_code }
import ../rules/scope { Unit }
import ../state
import ./editing
import ./fields { SuggestingField }
import ./frame { Frame }

pub view MergeButton(unit: Unit, duplicate: Code) {
  <button type="button" class="ghost" on.click={editing.open(:merge(unit, duplicate, ""))}>
    "It's a duplicate…"
  </button>
}

pub view MergeEditor(unit: Unit, duplicate: Code, suggested: Str) {
  var kept: Text = suggested
  live codes = match unit {
    :people => state.records.participants.codes()
    :households => state.records.households.codes()
  }

  fn change() -> Change? {
    code = try read_code(@kept)
    match unit {
      :people => :merge_participants(duplicate, code)
      :households => :merge_households(duplicate, code)
    }
  }

  moved = if unit == :people { "attendance" } else { "members" }

  <Frame title="Merge a duplicate" change={change()} verb="Merge">
    <SuggestingField
      id="kept"
      label="{duplicate} is the same {unit.one} as"
      known={@codes.filter(it => it != duplicate)}
      hint="This code is kept. It takes the {moved} of {duplicate}, and any detail that it lacks."
      text={edit @kept}
    />
  </Frame>
}
