import test_tabs { css, open_tab }
import ../rules/fixtures { small_contents }
import ../visit { open_book, open_small_book }

with test_tabs

const sheet = "Codes on the sign-in sheet"

test "a pasted sign-in sheet counts each code once, and registers the new ones" {
  tab = open_small_book("/records")
  tab.click("Add an activity")
  tab.type("Title", "May pantry")
  tab.type("Held on", "2027-05-01")
  tab.paste(sheet, "A\na\nF\nnew-1\n")
  expect tab.is_visible("1 new participant will be registered.")
  tab.click("Save")
  expect tab.texts(css("tbody tr")).first() == "May pantry 2027-05-01 Food 3"

  tab.visit("/")
  expect tab.texts(css(".found b")) == ["3–4 households", "10–23 people"]
}

test "two codes of someone who was removed register one participant" {
  var contents = small_contents()
  contents.change_records(it => it.merge_participants("E", "D"))
  contents.change_records(it => it.remove_participant("D"))
  tab = open_book(contents, "/records")
  tab.click("Fair")
  tab.paste(sheet, "D\nE\n")
  expect tab.is_visible("1 new participant will be registered.")
  tab.click("Save")
  expect tab.texts(css("tbody tr"))[1] == "Fair 2026-07-04 Events 1 10"
}

test "a name on the sheet, a bad head count or a missing date stops the save" {
  tab = open_small_book("/records")
  tab.click("Fair")
  tab.type("Head count of anyone else", "lots")
  expect tab.is_disabled("Save")
  tab.type("Head count of anyone else", "12")
  tab.type("Held on", "")
  expect tab.is_disabled("Save")
  tab.type("Held on", "2026-07-05")
  expect not tab.is_disabled("Save")
  tab.paste(sheet, "Ann Lee\n")
  expect tab.is_disabled("Save")
}

test "a corrected head count can settle an uncertain claim" {
  tab = open_small_book("/claims/crowd")
  tab.click("Activities")
  tab.click("Fair")
  tab.type("Head count of anyone else", "3")
  expect tab.texts(css(".movement")) == ["Uncertain → Contradicted 10–21 people → 7–14 people"]
  tab.type("Head count of anyone else", "15")
  tab.click("Save")
  expect tab.texts(css(".finding .verdict")) == ["Supported"]
}

test "an activity can be removed" {
  tab = open_small_book("/records")
  tab.click("Supper")
  tab.click("Remove…")
  tab.click("Remove")
  expect tab.texts(css("tbody tr")).first() == "Fair 2026-07-04 Events 0 10"
}

test "a form that was left open doesn't erase the sign-ins that another tab has saved" {
  first = open_small_book("/records")
  second = open_tab("/records")
  first.click("Fair")
  second.click("Fair")
  first.paste(sheet, "A\nB\n")
  first.click("Save")
  second.type("Title", "Summer fair")
  second.press("enter")
  expect first.texts(css("tbody tr"))[1] == "Fair 2026-07-04 Events 2 10"
}

test "marks for “not known” that are pasted into a sign-in sheet aren't codes" {
  tab = open_small_book("/records")
  tab.click("Winter pantry")
  tab.paste(sheet, "n/a\n-\nunknown\n")
  expect tab.texts(css(".sheet b")) == ["(not a code)", "(not a code)", "(not a code)"]
  expect tab.has_text(css(".sheet small"), "“n/a” isn't a code.") and tab.is_disabled("Save")
}
