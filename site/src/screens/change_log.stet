import ../layout { Layout }
import ../parts/timeline { Timeline }
import ../state

view ChangeLog(edit only_turns: Bool = false) at "/log" in Layout {
  live entries = state.book.log.reversed()
    .filter(entry => not @only_turns or entry.shifts.any(it => it.changes_verdict()))

  <title>"Log · Evidence Book"</title>
  <header>
    <hgroup>
      <h1>"Log"</h1><p>"Each change to a record, a view or a claim, and what it did."</p>
    </hgroup>
    <label>
      <input type="checkbox" role="switch" checked={edit @only_turns}/>
      "Only those that changed a verdict"
    </label>
  </header>
  <div class="paper">
    if @entries.is_empty() {
      <p class="empty">
        if @only_turns { "No verdict has changed." } else { "Nothing has been changed yet." }
      </p>
    } else {
      <Timeline entries={@entries}/>
    }
  </div>
}
