import test_tabs { css }
import ../visit { open_small_book }

with test_tabs

test "the programs' combined total isn't the sum of their own" {
  tab = open_small_book("/records?kind=programs")
  expect tab.texts(css("tbody tr")) == ["Advice 1 2 2", "Events 2 10–17 1–17", "Food 2 3 2"]
  expect tab.texts(css(".combined b")) == ["10–21 people"]
}

test "a program is added, renamed and removed" {
  tab = open_small_book("/records?kind=programs")
  tab.click("Add a program")
  tab.type("Name", "food")
  expect tab.is_visible("The name “food” is already in use.")
  tab.type("Name", "Sprot")
  tab.press("enter")
  tab.click("Sprot")
  tab.type("Name", "Sport")
  tab.click("Save")
  tab.click("Sport")
  tab.click("Remove…")
  tab.click("Remove")
  expect tab.count(css("tbody tr")) == 3
}
