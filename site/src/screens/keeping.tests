import test_tabs { css, open_tab }
import ../rules/book { Book }
import ../visit { as_saved, open_saved, open_small_book, restore_backup, store_book }

with test_tabs

test "the sample's correction makes its headline untrue" {
  tab = open_tab("/")
  tab.click("Try the correction")
  expect tab.texts(css(".movement")) == [
    "Supported → Contradicted 501 households → 500 households",
    "Supported 79 households → 78 households",
    "Supported 83.4% (418 of 501 households) → 83.4% (417 of 500 households)",
  ]
  tab.double_click("Merge")
  tab.visit("/")
  expect tab.texts(css(".tally")) == ["6 supported", "1 uncertain", "2 contradicted"]
  expect not tab.is_visible("Try the correction")
}

test "the first steps lead from an empty book to a supported claim" {
  tab = open_tab("/")
  tab.click("Start your own book")
  tab.click("Add your programs")
  tab.click("Add a program")
  tab.type("Name", "Fairs")
  tab.click("Save")
  tab.click("Activities")
  tab.click("Add an activity")
  tab.type("Title", "Summer fair")
  tab.type("Head count of anyone else", "40")
  tab.click("Save")
  tab.click("Views")
  tab.click("Add a view")
  tab.type("Name", "All")
  tab.click("Save")
  tab.click("Claims")
  expect tab.count(css(".done")) == 3
  tab.click("Add a claim")
  tab.type("The sentence, as it's published", "At least forty people came.")
  tab.type("Saved view", "All (people)")
  tab.click("Save")
  expect tab.texts(css(".claim .verdict")) == ["Supported"]
}

test "a backup restores the book in another browser" {
  tab = open_small_book("/book")
  tab.type("Title", "Our year")
  tab.click("Download a backup")
  other = open_tab("/book", browser: "phone")
  restore_backup(other, tab.downloads()[0].text())
  expect other.is_visible("Our year")
  expect other.texts(css(".found b")) == ["3 households", "10–21 people"]
}

test "a book isn't replaced by a bad file, or without asking" {
  tab = open_small_book("/book")
  restore_backup(tab, `{"title":"Other"}`)
  expect tab.has_text(css(".toast"), "isn't a backup")
  tab.click("Start an empty book")
  tab.click("Cancel")
  expect tab.value("Title") == "Test"
  tab.click("Start an empty book")
  tab.click("Replace")
  expect tab.is_visible("There are no claims yet")
}

test "a saved book that can't be read is reported, and can be rescued" {
  tab = open_saved("damaged", "/")
  tab.click("Download what was saved")
  expect tab.downloads()[0].text() == "damaged"
}

test "a change that couldn't be saved isn't announced as done, and can still be backed up" {
  tab = open_small_book("/records?kind=households")
  tab.set_storage_full(true)
  tab.click("Add a household")
  tab.click("Save")
  expect tab.count(css(".toast")) == 0
  tab.click("Back them up")
  tab.click("Download a backup")
  expect tab.downloads()[0].text().contains("H-001")
}

test "a saved book that can't be read isn't replaced by trying out the sample" {
  tab = open_saved("damaged", "/")
  tab.click("Try the correction")
  tab.click("Merge")
  tab.reload()
  tab.click("Download what was saved")
  expect tab.downloads()[0].text() == "damaged"

  tab.click("Start your own book")
  tab.click("Replace")
  tab.click("Book")
  tab.type("Title", "Afresh")
  tab.reload()
  expect tab.value("Title") == "Afresh"
}

test "a tab that still shows the sample asks before it replaces another tab's book" {
  tab = open_tab("/")
  store_book(tab, as_saved(Book(), "Ours"), is_heard: false)
  tab.click("Start your own book")
  tab.click("Cancel")
  expect tab.is_visible("Ours")
}

test "changes that couldn't be saved build on each other, and are saved once there's room" {
  tab = open_small_book("/records?kind=households")
  for is_full in [true, true, false] {
    tab.set_storage_full(is_full)
    tab.click("Add a household")
    tab.click("Save")
  }

  tab.reload()
  expect tab.count(css("tbody tr")) == 6
}
