// The dialog that every editor shares. It tries the change on a copy of the book as it's typed, so
// nobody makes a sentence untrue without being told first.
import router
import widgets/dialog
import ../parts/lapses { Lapses }
import ../parts/shifts { Shifts }
import ../rules/book { Book, Effects }
import ../rules/change { Change }
import ../rules/contents { Contents }
import ../state
import ./editing

type Forecast = incomplete | unchanged | refused(why: Text) | allowed(Effects)

fn forecast_of(change: Change?, seen: Contents, book: Book) -> Forecast {
  contents = book.contents
  proposed = change else return :incomplete
  if proposed.is_outdated(seen, contents) {
    return :refused("Saving would erase another tab's change to this. Cancel, and open it again.")
  }

  changed = proposed.applied_to(contents) catch refusal { return :refused(refusal.message()) }
  if changed == contents { :unchanged } else { :allowed(book.effects_of(changed)) }
}

// `change` is none until the fields are complete. `actions` draws any other buttons.
pub view Frame(title: Str, change: Change?, verb: Str = "Save", children: view(), actions: view()) {
  var reason = ""
  var contents_when_opened = state.contents
  live forecast = forecast_of(change, @contents_when_opened, state.book)

  fn save() {
    chosen = copy (change else return)
    if not state.make(chosen, @reason.trim()) { return }
    editing.close()
    if chosen is :remove_statement(_) { router.replace("/") }
    if chosen is :remove_view(_) { router.replace("/views") }
  }

  <dialog.AlertDialog class="editor" role="dialog" aria-label={title} on.close={editing.close()}>
    <form autocomplete="off" on.submit={save()}>
      <h2>{title}</h2>
      if state.contents != @contents_when_opened {
        <p class="alert warning">
          "Another tab has changed the book since this form was opened, so it may be out of date."
        </p>
      }
      <div class="halves">
        <div class="fields">
          children()
          <label>
            "Note for the log"
            <input placeholder="Optional: why, or who asked" value={edit @reason}/>
          </label>
        </div>
        <div class="forecast" aria-live="polite">
          <h3>"What this would do to your claims"</h3>
          <Outcome forecast={@forecast}/>
        </div>
      </div>
      <footer>
        <div class="row actions">actions()</div>
        <button type="button" on.click={editing.close()}>"Cancel"</button>
        <button class="primary" disabled={@forecast is not :allowed(_)}>{verb}</button>
      </footer>
    </form>
  </dialog.AlertDialog>
}

view Outcome(forecast: Forecast) {
  match forecast {
    :incomplete => <p class="muted">"Complete the form to find out."</p>
    :unchanged => <p class="muted">"Nothing has changed yet."</p>
    :refused(why) => <p class="danger">{why}</p>
    :allowed(Effects { shifts: [], lapses: [], .. }) => <p class="muted">
      "No claim would be affected."
    </p>
    :allowed(effects) => {
      <Lapses lapses={effects.lapses} verb="would come off"/>
      if not effects.shifts.is_empty() { <Shifts shifts={effects.shifts}/> }
    }
  }
}

pub view RemoveButton(what: Str, change: Change) {
  <button type="button" class="ghost" on.click={editing.open(:removal(what, change))}>
    "Remove…"
  </button>
}
