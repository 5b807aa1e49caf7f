// The page's one saved value, and the only code that changes it.
import json { Json }
import storage
import ./rules/book { Book }
import ./rules/sample

pub data Saved { title: Text, book: Book, is_sample: Bool = false }
pub Saved is Json

fn saved_sample() -> Saved {
  Saved { title: sample.title, book: Book(sample.contents()), is_sample: true }
}

live slot = storage.slot("evidence-book", saved_sample(), area: :unsent)

pub live saved = @slot.value
pub live book = @slot.value.book
pub live contents = @slot.value.book.contents
pub live records = @slot.value.book.contents.records
