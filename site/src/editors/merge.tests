import test_tabs { css }
import ../visit { open_small_book }

with test_tabs

test "merging two households in a claim's evidence makes it untrue" {
  tab = open_small_book("/claims/families")
  tab.click("H3")
  tab.click("It's a duplicate…")
  tab.type("H3 is the same household as", "h3")
  expect tab.is_disabled("Merge")
  tab.type("H3 is the same household as", "h2")
  tab.click("Merge")
  expect tab.texts(css(".finding .verdict")) == ["Contradicted"]
  expect tab.texts(css("tbody tr"))
    == ["H1 Advice, Food Once 4 3 2026-01-10", "H2 Advice, Food Once 3 3 2026-01-10"]
  expect tab.has_text(css(".toast"), "Now contradicted: “We helped over two families.”")
}

test "two codes that are merged count as one person" {
  tab = open_small_book("/claims/crowd")
  tab.click("E")
  tab.click("It's a duplicate…")
  tab.type("E is the same person as", "A")
  tab.click("Merge")
  expect tab.texts(css(".found b")) == ["10–20 people"]
}
