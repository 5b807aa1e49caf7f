import ../rules/change { Change }
import ../rules/records { Household }
import ../rules/register { Code, read_code }
import ../rules/text { filled }
import ../state
import ./fields { NewCodeField, SuggestingField }
import ./frame { Frame, RemoveButton }
import ./merge { MergeButton }

pub view HouseholdEditor(existing: Code?) {
  var code: Text = existing else state.records.households.next_code("H")
  var area = state.records.households.find(existing)?.area else ""

  fn change() -> Change? {
    household = Household { area: filled(@area) }
    if existing is some(known) { return :correct_household(known, household) }
    :add_household(try read_code(@code), household)
  }

  <Frame
    title={if existing is none { "Add a household" } else { "Household {@code}" }}
    change={change()}
  >
    if existing is none { <NewCodeField text={edit @code}/> }
    <SuggestingField id="area" label="Area" known={state.records.areas()} text={edit @area}/>
    view actions() {
      known = existing else return
      <RemoveButton what="household {known}" change={:remove_household(known)}/>
      <MergeButton unit={:households} duplicate={known}/>
    }
  </Frame>
}
