// The steps that the page's tests share: giving it a book, and offering it a sheet.
import json
import test_tabs { BrowserTab, css, open_tab }
import ./rules/book { Book }
import ./rules/contents { Contents }
import ./rules/fixtures { small_contents }
import ./state { Saved }

// This is spelled out again, since a page that changed its key would lose everyone's book.
const storage_key = "evidence-book"

pub fn as_saved(book: Book, title: Str = "Test") -> Text { json.encode(Saved { title, book }) }

// Saves a book as another tab would. A tab that's asleep doesn't hear of that.
pub fn store_book(tab: BrowserTab, saved: Str, is_heard: Bool = true) {
  tab.store(:unsent, storage_key, saved, is_heard: is_heard)
}

pub fn stored_book(tab: BrowserTab) -> Text? { tab.stored(:unsent, storage_key) }

pub fn open_saved(saved: Str, path: Str) -> BrowserTab {
  tab = open_tab("/nowhere")
  store_book(tab, saved)
  tab.visit(path)
  tab
}

pub fn open_book(contents: Contents, path: Str) -> BrowserTab {
  open_saved(as_saved(Book(contents)), path)
}

pub fn open_small_book(path: Str) -> BrowserTab { open_book(small_contents(), path) }

// The tab has to be at "/book".
pub fn restore_backup(tab: BrowserTab, backup: Str) {
  tab.add_file("backup.json", "application/json", backup.bytes)
  tab.type(css("input[type=file]"), "backup.json")
}

// Each of these is a sheet's first line.
pub const head_count_columns = "date,program,activity,participant,head count"
pub const household_columns = "date,program,activity,participant,household"
pub const area_columns = "date,program,activity,participant,household,area"

// Opens the import's form on a sheet, and stops short of pressing Import.
pub fn offer_sheet(tab: BrowserTab, lines: [Str], name: Str = "rows.csv") {
  tab.visit("/records")
  tab.click("Import a sheet")
  choose_sheet(tab, lines, name)
}

// Gives a sheet to the form that's open already.
pub fn choose_sheet(tab: BrowserTab, lines: [Str], name: Str = "rows.csv") {
  tab.add_file(name, "text/csv", lines.join("\n").bytes)
  tab.drop_files(css(".drop-zone"), [name])
}
