import ../rules/change { Change }
import ../rules/marks { is_mark }
import ../rules/records { AgeBand, Participant }
import ../rules/register { Code, code_rule, read_code }
import ../state
import ./fields { NewCodeField, SuggestingField, is_bad_code }
import ./frame { Frame, RemoveButton }
import ./merge { MergeButton }

pub view ParticipantEditor(existing: Code?) {
  var code: Text = existing else state.records.participants.next_code("P")
  var household = state.records.participants.find(existing)?.household.map(it => Text(it)) else ""
  var age = state.records.participants.find(existing)?.age

  fn change() -> Change? {
    if is_bad_code(@household) { return none }
    participant = Participant { household: read_code(@household), age: @age }
    if existing is some(known) { return :correct_participant(known, participant) }
    :add_participant(try read_code(@code), participant)
  }

  <Frame
    title={if existing is none { "Add a participant" } else { "Participant {@code}" }}
    change={change()}
  >
    if existing is none { <NewCodeField text={edit @code}/> }
    <div class="pair">
      <SuggestingField
        id="household"
        label="Household code"
        known={state.records.households.codes()}
        hint={household_hint(@household)}
        text={edit @household}
      />
      <label>
        "Age band"
        <select value={edit @age}>
          <option value="">"Not recorded"</option>
          for band in AgeBand.all { <option value={band.name}>{band.label}</option> }
        </select>
      </label>
    </div>
    if existing is some(known) { <Attendance code={known}/> }
    view actions() {
      known = existing else return
      <RemoveButton what="{known} and all their attendance" change={:remove_participant(known)}/>
      <MergeButton unit={:people} duplicate={known}/>
    }
  </Frame>
}

fn household_hint(typed: Str) -> Text {
  if typed.is_blank() { return "Without one, household counts become ranges." }
  code = read_code(typed) else return code_rule
  current = state.records.households.current_code(code)
  if current != code {
    return "{code} was merged into {current}, which will be used."
  }

  household = state.records.households.find(code) else {
    if is_mark(code) { return "Leave this empty if it isn't known." }
    return "{code} will be added as a new household."
  }

  household.area else "This household has no area."
}

view Attendance(code: Code) {
  attended = state.records.activities.values().filter(it => it.attendees.has(code))

  <details>
    <summary>"Signed in at {attended.size.with_noun("activity", "activities")}"</summary>
    <ul>
      for i, activity in attended.sorted_by(it => it.date) key i {
        <li>"{activity.date} · {activity.title}"</li>
      }
    </ul>
  </details>
}
