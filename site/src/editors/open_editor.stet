import ./editing
import ./frame { Frame }
import ./household { HouseholdEditor }

pub view OpenEditor() {
  editor = editing.editor else return

  match editor {
    :household(code) => <HouseholdEditor existing={code}/>
    :removal(what, change) => <Frame title="Remove {what}?" change={change} verb="Remove"></Frame>
  }
}
