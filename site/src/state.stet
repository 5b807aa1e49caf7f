// The page's one saved value, and the only code that changes it.
import json { Json }
import storage
import extra/undo
import widgets/toasts
import ./rules/book { Book }
import ./rules/change { Change }
import ./rules/contents { Contents }
import ./rules/log { Entry }
import ./rules/records { Id }
import ./rules/refusal { Refusal }
import ./rules/release { GroupSize }
import ./rules/sample

const storage_key = "evidence-book"

pub data Saved { title: Text, book: Book, min_group_size: GroupSize = 5, is_sample: Bool = false }
pub Saved is Json

pub fn saved_sample() -> Saved {
  Saved { title: sample.title, book: Book(sample.contents()), is_sample: true }
}

data Step { before: Contents, summary: Text }

var history = undo.History<Step>.new(max_steps: 30)

var outside_changes = 0

live slot =
  storage.slot(storage_key, saved_sample(), area: :unsent, on.outside_change: hear_of_change())

fn hear_of_change() {
  @outside_changes += 1
  @history.clear()  // After another tab's change, an undo here would erase that too.
}

pub live saved = @slot.value
pub live book = @slot.value.book
pub live contents = @slot.value.book.contents
pub live records = @slot.value.book.contents.records
pub live standings = @contents.standings()
pub live can_undo = @history.can_undo()
pub live is_unreadable = @slot.is_unreadable
pub live is_unsaved = @slot.has_failed

// Whether anything would be lost if the book were replaced.
pub fn has_work() -> Bool {
  @slot.read_again()
  @is_unreadable or @saved != saved_sample()
}

// Every edit goes through here, so that it's made only to the book that's on the screen. Returns
// false if it wasn't made, after saying why.
fn save(make_edit: pure fn(edit Saved) fails Refusal) -> Bool {
  heard = @outside_changes
  @slot.read_again()
  if @is_unreadable {
    return refuse(
      "That would save over the book that can't be read. Download it, and then start another."
    )
  }

  if @outside_changes != heard {
    return refuse("Another tab has just changed the book. Look it over, and try again.")
  }

  @slot.change(make_edit) catch refusal { return refuse(refusal.message()) }
  true
}

fn refuse(why: Str) -> Bool {
  toasts.show(why, kind: :error)
  false
}

// Returns false if the change was refused, after saying why.
pub fn make(change: Change, reason: Str) -> Bool {
  step = apply(change, reason) else return false
  @history.record(step)
  true
}

// An undo is logged as a change of its own, so the log never loses an entry.
pub fn undo_last() {
  @slot.read_again()
  var step = Step { before: @contents, summary: "" }
  if @history.undo(edit step) { _ = apply(:undo(step.before, step.summary), "") }
}

fn apply(change: Change, reason: Str) -> Step? {
  before = copy @contents
  now = Clock.now()
  if not save(it => it.book.apply(change, reason, now)) { return none }
  if @contents == before { return none }
  entry = try @book.log.last()
  if not @is_unsaved { announce(entry) }
  Step { before, summary: entry.summary }
}

fn announce(entry: Entry) {
  if entry.shifts.first_where(it => it.is_setback()) is some(shift) {
    toasts.show(
      "Now {shift.after.verdict.name}: “{shift.after.sentence}”",
      kind: :warning,
      duration: 8s,
    )
  } else {
    toasts.show(entry.summary, kind: :success)
  }
}

pub fn set_min_group_size(size: GroupSize) { _ = save(it => it.min_group_size = size) }

pub fn sign_off(id: Id, name: Str, is_warning_checked: Bool) {
  now = Clock.now()
  _ = save(it => it.book.sign_off(id, name, now, is_warning_checked))
}

pub fn withdraw_sign_off(id: Id) {
  now = Clock.now()
  _ = save(it => it.book.withdraw_sign_off(id, now))
}

pub fn set_title(title: Str) { _ = save(it => it.title = title) }

pub fn replace_with(next: Saved) {
  @slot.set(next)
  @history.clear()
  recount()
}

task recount_what_was_saved {
  restart on @outside_changes

  recount()
}

fn recount() {
  if not @book.needs_recount(@standings) { return }
  now = Clock.now()
  if save(it => it.book.recount(now)) and not @is_unsaved { announce(@book.log.last() else return) }
}

pub fn stored_text() -> Text { Storage.get(:unsent, storage_key) else "" }
