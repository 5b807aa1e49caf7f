import ./activity { ActivityEditor }
import ./editing
import ./frame { Frame }
import ./household { HouseholdEditor }
import ./merge { MergeEditor }
import ./participant { ParticipantEditor }
import ./program { ProgramEditor }
import ./saved_view { SavedViewEditor }
import ./sheet_import { SheetImport }
import ./statement { StatementEditor }

pub view OpenEditor() {
  editor = editing.editor else return

  match editor {
    :household(code) => <HouseholdEditor existing={code}/>
    :participant(code) => <ParticipantEditor existing={code}/>
    :program(id) => <ProgramEditor id={id}/>
    :activity(id) => <ActivityEditor id={id}/>
    :sheet_import => <SheetImport/>
    :saved_view(id) => <SavedViewEditor id={id}/>
    :statement(id) => <StatementEditor id={id}/>
    :merge(unit, duplicate, suggested) => <MergeEditor
      unit={unit}
      duplicate={duplicate}
      suggested={suggested}
    />
    :removal(what, change) => <Frame title="Remove {what}?" change={change} verb="Remove">
      if change is :remove_participant(_) {
        <p>
          "Removing isn't erasing. Their code, and what sheets said of them, stay in the book and "
          "its backups."
        </p>
      }
    </Frame>
  }
}
