import ./editing
import ./frame { Frame }
import ./household { HouseholdEditor }
import ./merge { MergeEditor }
import ./participant { ParticipantEditor }

pub view OpenEditor() {
  editor = editing.editor else return

  match editor {
    :household(code) => <HouseholdEditor existing={code}/>
    :participant(code) => <ParticipantEditor existing={code}/>
    :merge(unit, duplicate, suggested) => <MergeEditor
      unit={unit}
      duplicate={duplicate}
      suggested={suggested}
    />
    :removal(what, change) => <Frame title="Remove {what}?" change={change} verb="Remove"></Frame>
  }
}
