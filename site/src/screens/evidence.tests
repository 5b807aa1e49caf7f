import test_tabs { css }
import ../visit { open_small_book }

with test_tabs

test "a claim opens onto the households behind it, each listed once" {
  tab = open_small_book("/")
  tab.click("We helped over two families.")
  expect tab.texts(css(".explanation")) == ["The records show 3 households, which is more than 2."]
  expect tab.texts(css(".ledger dd")) == ["7", "−3", "−1", "3"]
  expect tab.texts(css("figcaption span")) == ["1 in several programs", "2 in one program"]
  expect tab.texts(css("tbody tr"))
    == ["H1 Advice, Food Once 4", "H2 Food Once 2", "H3 Advice Once 1"]

  tab.click("Activities")
  expect tab.texts(css("tbody tr")) == [
    "Spring pantry 2026-04-01 Food 2",
    "Debt clinic 2026-03-31 Advice 2",
    "Winter pantry 2026-01-10 Food 3",
  ]
}

test "an uncertain claim shows where both ends of its range come from" {
  tab = open_small_book("/claims/crowd")
  expect tab.has_text(css(".explanation"), "You could say “at least 10 people”.")
  expect tab.texts(css(".ledger dd")) == ["8", "−2", "−1", "5", "10", "21"]
  expect tab.texts(css(".ledger small"))
    == ["This many were at one activity together.", "If each of the 16 in head counts adds one."]
  expect tab.count(css(".dots i")) == 21 and tab.count(css(".dots .dot-possible")) == 11
}

test "a link to a claim that has gone says so" {
  expect open_small_book("/claims/gone").is_visible("This claim isn't in the book.")
}
