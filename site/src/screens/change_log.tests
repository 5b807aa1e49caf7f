import test_tabs { BrowserTab, css, open_tab }
import ../rules/book { Book }
import ../rules/fixtures { contents_with, percent }
import ../rules/scope { Scope }
import ../visit { as_saved, open_book, open_small_book, store_book }

with test_tabs

// D turns out to live with C, which leaves two families.
fn corrected_book() -> BrowserTab {
  tab = open_small_book("/records?kind=participants")
  tab.click("D")
  tab.type("Note for the log", "Moved in")
  tab.type("Household code", "H2")
  tab.click("Save")
  tab
}

test "a claim that a correction made untrue names that correction" {
  tab = corrected_book()
  tab.visit("/")
  expect tab.count(css(".setback")) == 1
  expect tab.has_text(css(".is-contradicted .setback"), "Was supported until")
  expect tab.has_text(css(".setback"), "Corrected participant D: household H3 → H2 (Moved in)")

  tab.click("We helped over two families.")
  tab.click("History")
  expect tab.texts(css(".movement")) == ["Supported → Contradicted 3 households → 2 households"]
}

test "an undo mends the claim, and both steps stay in the log" {
  tab = corrected_book()
  tab.click("Undo")
  expect tab.is_disabled("Undo")
  tab.click("Log")
  expect tab.texts(css(".summary")) == [
    "Undid: Corrected participant D: household H3 → H2",
    "Corrected participant D: household H3 → H2",
  ]
  tab.click("Claims")
  expect tab.texts(css(".claim .verdict")) == ["Supported", "Uncertain"]
  expect tab.count(css(".setback")) == 0
}

test "the log can leave out the changes that turned no verdict" {
  tab = corrected_book()
  tab.click("Add a participant")
  tab.click("Save")
  tab.click("Log")
  expect tab.count(css(".summary")) == 2
  tab.click("Only those that changed a verdict")
  expect tab.texts(css(".reason")) == ["Moved in"] and tab.count(css(".summary")) == 1
}

test "an undo can't erase another tab's work" {
  first = corrected_book()
  second = open_tab("/records?kind=participants")
  second.click("Add a participant")
  second.click("Save")
  expect first.is_disabled("Undo")
}

test "nor can it if this tab was asleep while that work was saved" {
  tab = corrected_book()
  store_book(tab, as_saved(Book(), "Other"), is_heard: false)
  tab.click("Undo")
  expect tab.is_visible("There are no participants yet.")
}

test "the log tells of a share when either count moves, even if the percentage doesn't" {
  scope = Scope { programs: ["advice"], min_visits: 2 }
  contents = contents_with(scope, "Under 5% came twice.", percent(:fewer_than, 5))
  tab = open_book(contents, "/records?kind=participants")
  tab.click("D")
  tab.click("Remove…")
  tab.click("Remove")
  tab.visit("/claims/extra")
  tab.click("History")
  expect tab.texts(css(".movement")) == ["Supported 0.0% (0 of 2 people) → 0.0% (0 of 1 person)"]
}
