import icons { Icon }
import widgets/tabs
import ../editors/editing { Editor }
import ../layout { Layout }
import ../parts/household_table { HouseholdTable }
import ../parts/participant_table { ParticipantTable }

table Kind     | label: Str     | adding: Str         | editor: Editor {
  participants | "Participants" | "Add a participant" | :participant(none)
  households   | "Households"   | "Add a household"   | :household(none)
}

view RecordLists(edit kind: Kind = :households) at "/records" in Layout {
  <title>"{@kind.label} · Evidence Book"</title>
  <header>
    <hgroup>
      <h1>"Records"</h1>
      <p>"Open a row to correct it. You'll see what that does to your claims before you save."</p>
    </hgroup>
    <button class="primary" on.click={editing.open(@kind.editor)}>
      <Icon name={icons.plus}/>{@kind.adding}
    </button>
  </header>
  <div class="paper">
    <tabs.Tabs
      id="kinds"
      aria-label="Kinds of record"
      items={Kind.all}
      selected={@kind}
      on.select={@kind = value}
    >
      view label(item) { {item.label} }
    </tabs.Tabs>
    <tabs.Panel id="kinds">
      match @kind {
        :participants => <ParticipantTable/>
        :households => <HouseholdTable/>
      }
    </tabs.Panel>
  </div>
}
