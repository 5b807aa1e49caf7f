// The steps that the page's tests share: giving it a book, and offering it a sheet.
import json
import test_tabs { BrowserTab, css, open_tab }
import ./rules/book { Book }
import ./rules/contents { Contents }
import ./rules/fixtures { small_contents }
import ./state { Saved }

pub fn open_book(contents: Contents, path: Str) -> BrowserTab {
  tab = open_tab("/nowhere")
  tab.store(:unsent, "evidence-book", json.encode(Saved { title: "Test", book: Book(contents) }))
  tab.visit(path)
  tab
}

pub fn open_small_book(path: Str) -> BrowserTab { open_book(small_contents(), path) }

// A sheet's first line.
pub const head_count_columns = "date,program,activity,participant,head count"
pub const household_columns = "date,program,activity,participant,household"
pub const area_columns = "date,program,activity,participant,household,area"

// Opens the import's form on a sheet, and stops short of pressing Import.
pub fn offer_sheet(tab: BrowserTab, lines: [Str], name: Str = "rows.csv") {
  tab.visit("/records")
  tab.click("Import a sheet")
  choose_sheet(tab, lines, name)
}

// Gives a sheet to the form that's open already.
pub fn choose_sheet(tab: BrowserTab, lines: [Str], name: Str = "rows.csv") {
  tab.add_file(name, "text/csv", lines.join("\n").bytes)
  tab.drop_files(css(".drop-zone"), [name])
}
