// Opens the page on a book that's small enough to count by hand.
import json
import test_tabs { BrowserTab, open_tab }
import ./rules/book { Book }
import ./rules/contents { Contents }
import ./rules/fixtures { small_contents }
import ./state { Saved }

pub fn open_book(contents: Contents, path: Str) -> BrowserTab {
  tab = open_tab("/nowhere")
  tab.store(:unsent, "evidence-book", json.encode(Saved { title: "Test", book: Book(contents) }))
  tab.visit(path)
  tab
}

pub fn open_small_book(path: Str) -> BrowserTab { open_book(small_contents(), path) }
