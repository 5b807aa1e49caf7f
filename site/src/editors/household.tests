import test_tabs { css, open_tab }
import ../visit { open_small_book }

with test_tabs

const households = "/records?kind=households"

test "a household is added and corrected, and is still there after a reload" {
  tab = open_small_book(households)
  tab.click("Add a household")
  expect tab.value("Code") == "H-001"
  tab.type("Area", " south ")
  tab.click("Save")
  tab.click("H2")
  tab.type("Area", "")
  tab.click("Save")
  tab.reload()
  expect tab.texts(css("tbody tr"))
    == ["H-001 South", "H1 North A, B", "H2 Not recorded C", "H3 South D, F"]
}

test "a name or a code that's in use can't be saved" {
  tab = open_small_book(households)
  tab.click("Add a household")
  tab.type("Code", "The Lees")
  expect tab.is_disabled("Save")
  tab.type("Code", "h1")
  expect tab.is_disabled("Save") and tab.is_visible("H1 is already in the register.")
}

test "an editor that's abandoned changes nothing, and starts afresh" {
  tab = open_small_book(households)
  tab.click("H1")
  tab.type("Area", "East")
  tab.click("Cancel")
  tab.click("H1")
  expect tab.value("Area") == "North" and tab.is_disabled("Save")
}

test "a household that has members can't be removed" {
  tab = open_small_book(households)
  tab.click("H1")
  tab.click("Remove…")
  expect tab.is_disabled("Remove") and tab.has_text(css(".forecast"), "still has members")
}

test "two tabs that add at once can't take one code, and neither loses its work" {
  first = open_small_book(households)
  second = open_tab(households)
  first.click("Add a household")
  second.click("Add a household")
  first.click("Save")
  expect second.is_visible("H-001 is already in the register.")
  expect second.has_text(css("dialog .alert"), "Another tab has changed the book")
  second.type("Code", "H-002")
  second.click("Save")
  expect first.count(css("tbody tr")) == 5
}

test "a mark for “not known” can't be a new household's code, or its area" {
  tab = open_small_book(households)
  tab.click("Add a household")
  tab.type(each("Code", "Area"), "N.A.")
  expect tab.is_disabled("Save") and tab.has_text(css("dialog"), "“not known”")
}
