import icons { Icon }
import widgets/tabs
import ../editors/editing { Editor }
import ../layout { Layout }
import ../parts/activity_table { ActivityTable }
import ../parts/household_table { HouseholdTable }
import ../parts/participant_table { ParticipantTable }
import ../parts/program_table { ProgramTable }
import ../rules/scope { Scope }

table Kind     | label: Str     | adding: Str {
  activities   | "Activities"   | "Add an activity"
  participants | "Participants" | "Add a participant"
  households   | "Households"   | "Add a household"
  programs     | "Programs"     | "Add a program"
}

fn editor_for_new(kind: Kind) -> Editor {
  match kind {
    :activities => :activity(editing.new_id())
    :participants => :participant(none)
    :households => :household(none)
    :programs => :program(editing.new_id())
  }
}

view RecordLists(edit kind: Kind = :activities) at "/records" in Layout {
  <title>"{@kind.label} · Evidence Book"</title>
  <header>
    <hgroup>
      <h1>"Records"</h1>
      <p>"Open a row to correct it. You'll see what that does to your claims before you save."</p>
    </hgroup>
    <button class="ghost" on.click={editing.open(:sheet_import)}>
      <Icon name={icons.upload}/>"Import a sheet"
    </button>
    <button class="primary" on.click={editing.open(editor_for_new(@kind))}>
      <Icon name={icons.plus}/>{@kind.adding}
    </button>
  </header>
  <div class="paper">
    <tabs.Tabs
      id="kinds"
      aria-label="Kinds of record"
      items={Kind.all}
      selected={@kind}
      on.select={@kind = value}
    >
      view label(item) { {item.label} }
    </tabs.Tabs>
    <tabs.Panel id="kinds">
      match @kind {
        :activities => <ActivityTable scope={Scope {}}/>
        :participants => <ParticipantTable/>
        :households => <HouseholdTable/>
        :programs => <ProgramTable/>
      }
    </tabs.Panel>
  </div>
}
