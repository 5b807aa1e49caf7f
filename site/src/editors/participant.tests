import test_tabs { css }
import ../rules/fixtures { small_contents }
import ../visit { open_book, open_small_book }

with test_tabs

const participants = "/records?kind=participants"

test "each participant is listed with their details and sign-ins" {
  tab = open_small_book(participants)
  expect tab.texts(css("tbody tr")) == [
    "A H1 18–64 North 3",
    "B H1 0–11 North 1",
    "C H2 18–64 South 2",
    "D H3 65+ South 1",
    "E Not recorded Not recorded Not recorded 1",
    "F H3 0–11 South 0",
  ]
  tab.click("C")
  tab.click("Signed in at 2 activities")
  expect tab.texts(css("details li"))
    == ["2026-01-10 · Winter pantry", "2026-04-01 · Spring pantry"]
}

test "a participant can start a new household, but not one with a name for a code" {
  tab = open_small_book(participants)
  tab.click("Add a participant")
  tab.type("Age band", "65+")
  tab.type("Household code", "The Lees")
  expect tab.is_disabled("Save")
  tab.type("Household code", "h9")
  expect tab.is_visible("H9 will be added as a new household.")
  tab.click("Save")
  expect tab.texts(css("tbody tr")).last() == "P-001 H9 65+ Not recorded 0"
}

test "a removal warns of the claim that it would break, and can be called off" {
  tab = open_small_book(participants)
  tab.click("D")
  tab.click("Remove…")
  expect tab.texts(css(".movement")) == [
    "Supported → Contradicted 3 households → 2 households",
    "Uncertain 10–21 people → 10–20 people",
  ]
  expect tab.has_text(
    css("dialog"),
    "Their code, and what sheets said of them, stay in the book and its backups.",
  )
  tab.press("escape")
  expect tab.count(css("tbody tr")) == 6 and tab.count(css("dialog")) == 0
}

test "a removed code isn't suggested, but can be typed" {
  tab = open_small_book(participants)
  for _ in 0..2 {
    tab.click("Add a participant")
    tab.click("Save")
  }

  tab.click("P-002")
  tab.click("Remove…")
  tab.click("Remove")
  tab.reload()
  tab.click("Add a participant")
  expect tab.value("Code") == "P-003"
  tab.type("Code", "P-002")
  tab.click("Save")
  expect tab.texts(css("tbody tr")).last() == "P-002 Not recorded Not recorded Not recorded 0"
}

test "a mark for “not known” can't be a new participant's code, or their household's" {
  tab = open_small_book(participants)
  tab.click("Add a participant")
  tab.type(each("Code", "Household code"), "null")
  expect tab.is_disabled("Save") and tab.has_text(css("dialog"), "“not known”")
}

test "the form says what it makes of a household's code that's a mark, or has been merged" {
  var contents = small_contents()
  contents.change_records(it => it.merge_households("H3", "H2"))
  tab = open_book(contents, participants)
  tab.click("E")
  tab.type("Household code", "n/a")
  expect tab.is_visible("Leave this empty if it isn't known.") and tab.is_disabled("Save")
  tab.type("Household code", "h3")
  expect tab.is_visible("H3 was merged into H2, which will be used.")
  tab.click("Save")
  expect tab.texts(css("tbody tr"))[4] == "E H2 Not recorded South 1"
}
