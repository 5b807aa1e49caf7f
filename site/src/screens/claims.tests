import test_tabs { css, open_tab }
import ../rules/fixtures { half_came_back }
import ../visit { open_book, open_small_book }

with test_tabs

test "a first visit shows the sample" {
  tab = open_tab("/")
  expect tab.texts(css(".tally")) == ["7 supported", "1 uncertain", "1 contradicted"]
  expect tab.texts(css(".out-of")) == ["Out of Children helped"]
  expect tab.texts(css(".found b"))[8] == "28.9% (52 of 180 people)"
}

test "each claim has its verdict and its figures" {
  tab = open_small_book("/")
  expect tab.texts(css(".claim .verdict")) == ["Supported", "Uncertain"]
  expect tab.texts(css(".found b")) == ["3 households", "10–21 people"]
  expect tab.texts(css(".needed b")) == ["more than 2", "at least 15"]
}

test "an uncertain claim's bar runs over the edge of its band" {
  // The line has 28 cells, for 2 to 29. The bar has 10 to 21, and the band has 15 and up.
  tab = open_small_book("/")
  expect tab.attribute(css(".is-uncertain .bar"), "style") == "left: 28.6%; width: 42.9%;"
  expect tab.attribute(css(".is-uncertain .band"), "style") == "left: 46.4%; width: 53.6%;"
}

test "a verdict's button shows only those claims, until it's pressed again" {
  tab = open_small_book("/")
  tab.click("1 uncertain")
  expect tab.texts(css(".sentence")) == ["We met at least 15 people."]
  tab.click("0 contradicted")
  expect tab.is_visible("No claim is contradicted.")
  tab.click("0 contradicted")
  expect tab.count(css(".claim")) == 2
}

test "a share out of a view names it, under the sentence" {
  tab = open_book(half_came_back(), "/")
  expect tab.texts(css(".sentence + .out-of")) == ["Out of Whole"]
}
