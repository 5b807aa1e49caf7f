import locale
import ../rules/log { setback_of }
import ../rules/records { Id }
import ../state

// Names the change that turned a claim for the worse, for as long as it stays that way.
pub view Setback(id: Id) {
  entry = setback_of(state.book.log, id) else return
  was = entry.shifts.first()?.before else return

  <p class="setback">
    <b>"Was {was.verdict.name} until {locale.moment_date(entry.at)}."</b>
    " {entry.summary}"
    if not entry.reason.is_empty() { " ({entry.reason})" }
  </p>
}
