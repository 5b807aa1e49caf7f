import test_tabs { css }
import ../rules/contents { SavedView }
import ../rules/fixtures { small_contents }
import ../rules/scope { Scope }
import ../visit { open_book, open_small_book }

with test_tabs

test "a new view's count follows each limit that's set" {
  tab = open_small_book("/views")
  tab.click("Add a view")
  tab.type("Name", "Southern homes")
  expect tab.texts(css(".preview b")) == ["10–21 people"]
  tab.click("Food")
  tab.click("Advice")
  expect tab.texts(css(".preview b")) == ["4 people"]
  tab.click("0–11")
  expect tab.texts(css(".preview b")) == ["1 person"]
  tab.click("0–11")
  tab.click("South")
  tab.type("Count distinct", "households")
  expect tab.texts(css(".preview b")) == ["2 households"]
  tab.type("From", "2026-04-01")
  tab.click("Save")
  expect tab.texts(css(".amount")) == ["3 households", "10–21 people", "1 household"]
}

test "dates that are the wrong way round are refused" {
  tab = open_small_book("/views/everyone")
  tab.click("Edit the view")
  tab.type("From", "2026-04-01")
  tab.type("To", "2026-03-01")
  expect tab.is_disabled("Save") and tab.is_visible("This view would end before it begins.")
}

test "narrowing a view changes the verdict of the claim that rests on it" {
  tab = open_small_book("/views/helped")
  tab.click("Edit the view")
  tab.click("Advice")
  tab.click("Save")
  expect tab.texts(css(".resting .verdict")) == ["Contradicted"]
}

test "a view can be removed once its claim has been" {
  tab = open_small_book("/views/helped")
  tab.click("Edit the view")
  tab.click("Remove…")
  expect tab.is_disabled("Remove")
  for (path, button) in [
    ("/claims/families", "Edit the claim"), ("/views/helped", "Edit the view"),
  ] {
    tab.visit(path)
    tab.click(button)
    tab.click("Remove…")
    tab.click("Remove")
  }

  expect tab.texts(css(".cards h2")) == ["Everyone"]
}

test "a view's form lists a respelled area once, and ticked" {
  var contents = small_contents()
  contents.put_view("north", SavedView { name: "North", scope: Scope { areas: ["NORTH"] } })
  tab = open_book(contents, "/views/north")
  tab.click("Edit the view")
  expect tab.texts(css("fieldset:nth-of-type(2) label")) == ["NORTH", "South"]
  expect tab.is_checked("NORTH") and tab.texts(css(".preview b")) == ["2–19 people"]
}

test "a view can ask for 1 to 1,000 visits, and keeps the number" {
  tab = open_small_book("/views/helped")
  tab.click("Edit the view")
  expect tab.value("Visits, at least") == "1"
  for typed in ["", "0", "1001", "two"] {
    tab.type("Visits, at least", typed)
    expect tab.is_disabled("Save") and tab.count(css(".preview b")) == 0
  }

  tab.type("Visits, at least", "1000")
  expect tab.texts(css(".preview b")) == ["0 households"]
  tab.type("Visits, at least", "2")
  expect tab.texts(css(".movement")) == ["Supported → Contradicted 3 households → 2 households"]
  tab.click("Save")
  tab.reload()
  tab.click("Edit the view")
  expect tab.value("Visits, at least") == "2" and tab.is_visible("Nothing has changed yet.")
}

test "a view of new people can't be saved without a From date" {
  tab = open_small_book("/views/everyone")
  tab.click("Edit the view")
  tab.type("New or returning", "Only new")
  expect tab.is_disabled("Save") and tab.has_text(css(".forecast"), "Give a From date")
  expect tab.count(css(".preview b")) == 0
  tab.type("From", "2026-04-01")
  expect tab.texts(css(".preview b")) == ["1–17 people"]
  tab.click("Save")
  expect tab.is_visible("Distinct people · all programs · from 2026-04-01 · new only")
}
