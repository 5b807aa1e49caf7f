// The page's one saved value, and the only code that changes it.
import json { Json }
import storage
import widgets/toasts
import ./rules/book { Book }
import ./rules/change { Change }
import ./rules/log { Entry }
import ./rules/sample

pub data Saved { title: Text, book: Book, is_sample: Bool = false }
pub Saved is Json

fn saved_sample() -> Saved {
  Saved { title: sample.title, book: Book(sample.contents()), is_sample: true }
}

live slot = storage.slot("evidence-book", saved_sample(), area: :unsent)

pub live saved = @slot.value
pub live book = @slot.value.book
pub live contents = @slot.value.book.contents
pub live records = @slot.value.book.contents.records

// Returns false if the change was refused, after saying why.
pub fn make(change: Change, reason: Str) -> Bool {
  now = Clock.now()
  @slot.change(it => it.book.apply(change, reason, now)) catch refusal {
    toasts.show(refusal.message(), kind: :error)
    return false
  }

  if @book.log.last() is some(entry) { announce(entry) }
  true
}

fn announce(entry: Entry) {
  if entry.shifts.first_where(it => it.is_setback()) is some(shift) {
    toasts.show(
      "Now {shift.after.verdict.name}: “{shift.after.sentence}”",
      kind: :warning,
      duration: 8s,
    )
  } else {
    toasts.show(entry.summary, kind: :success)
  }
}
