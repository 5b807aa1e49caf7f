import test_tabs { BrowserTab, css }
import ../rules/contents { SavedView }
import ../rules/fixtures { activity, small_contents }
import ../visit { open_book, open_small_book }

with test_tabs

test "a claim opens onto the households behind it, each listed once" {
  tab = open_small_book("/")
  tab.click("We helped over two families.")
  expect tab.texts(css(".explanation")) == ["The records show 3 households, which is more than 2."]
  expect tab.texts(css(".ledger dd")) == ["7", "−3", "−1", "3"]
  expect tab.texts(css("figcaption span")) == ["1 in several programs", "2 in one program"]
  expect tab.texts(css("tbody tr"))
    == ["H1 Advice, Food Once 4", "H2 Food Once 2", "H3 Advice Once 1"]

  tab.click("Activities")
  expect tab.texts(css("tbody tr")) == [
    "Spring pantry 2026-04-01 Food 2",
    "Debt clinic 2026-03-31 Advice 2",
    "Winter pantry 2026-01-10 Food 3",
  ]
}

test "an uncertain claim shows where both ends of its range come from" {
  tab = open_small_book("/claims/crowd")
  expect tab.texts(css(".explanation")) == [
    "The records allow 10–21 people. Only part of that range is at least 15, so they can't "
      + "settle it. You could say “at least 10 people”.",
  ]
  expect tab.texts(css(".ledger dd")) == ["8", "−2", "−1", "5", "10", "21"]
  expect tab.texts(css(".ledger small"))
    == ["This many were at one activity together.", "If each of the 16 in head counts adds one."]
  expect tab.count(css(".dots i")) == 21 and tab.count(css(".dots .dot-possible")) == 11
}

test "a link to a claim that has gone says so" {
  expect open_small_book("/claims/gone").is_visible("This claim isn't in the book.")
}

// Opens the claim of "at least 15" with its view changed.
fn open_crowd_claim(scope: Scope) -> BrowserTab {
  var contents = small_contents()
  contents.put_view("everyone", SavedView { name: "Everyone", scope })
  open_book(contents, "/claims/crowd")
}

test "someone with no age is listed as a perhaps, and those of other ages aren't listed" {
  tab = open_crowd_claim(Scope { ages: [:child] })
  expect tab.texts(css("tbody tr")) == ["B Food Once 1", "E Events Perhaps: no age or area 1"]
  expect tab.is_visible("If each of the 16 in head counts and the 1 with missing details adds one.")
}

test "a household's sign-ins are only those of its members who are in the view" {
  tab = open_crowd_claim(Scope { unit: :households, ages: [:child] })
  expect tab.texts(css("tbody tr")) == ["E Events Perhaps: no household 1", "H1 Food Once 1"]
  expect tab.texts(css(".ledger dd")) == ["1", "0", "0", "1", "1", "18"]
}

test "a very large count is drawn to a scale that's stated" {
  var contents = small_contents()
  festival = activity("events", "Festival", "2026-07-04", [], head_count: 14_989)
  contents.change_records(it => it.put_activity("fair", festival))
  tab = open_book(contents, "/claims/crowd")
  expect tab.is_visible("Each dot is about 10 people.")
  expect tab.count(css(".dots .dot-implied")) == 1499
}

test "someone in three programs is taken off twice, and drawn once" {
  var contents = small_contents()
  contents.change_records(it => it.put_activity("walk", activity("events", "Walk", "2026-05-01", [
    "A",
  ])))
  tab = open_book(contents, "/claims/crowd")
  expect tab.texts(css(".ledger dd"))[..4] == ["9", "−2", "−2", "5"]
  expect tab.count(css(".dots .dot-several")) == 1
}
