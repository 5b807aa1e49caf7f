import csv
import test_tabs { BrowserTab, css }
import ../rules/contents { SavedView }
import ../rules/fixtures { small_contents, support }
import ../rules/scope { Scope }
import ../visit { open_book, open_small_book }

with test_tabs

const size_field = "Withhold groups smaller than"

fn exported(tab: BrowserTab) -> List<Text> {
  tab.click("Export CSV")
  files = tab.downloads()
  csv.rows(files[files.size - 1].text(), ',').map(cells => cells.join("|"))
}

test "the file withholds what the screen says it will" {
  tab = open_small_book("/views/everyone")
  expect tab.texts(css("tbody tr"))
    == ["Food 3 Withheld", "Advice 2 Withheld", "Events 10–17 10–17"]
  expect tab.attribute(css("tr:last-child .sure"), "style") == "width: 58.8%;"
  expect tab.attribute(css("tr:last-child .unsure"), "style") == "width: 41.2%;"
  expect tab.texts(css(".total"))[0] == "In all, 10–21 people. The export withholds this too."
  expect exported(tab) == [
    "Program|At least (people)|At most (people)",
    "Food|withheld|withheld",
    "Advice|withheld|withheld",
    "Events|10|17",
    "Total, counting each once|withheld|withheld",  // 21 less 17 is the four in Food or Advice.
    "Everyone: Distinct people · all programs · all dates||",
    "Groups that may be smaller than 5 are withheld. One more, or the total, may be too.||",
  ]
}

test "the chosen size is used at once, and is remembered" {
  tab = open_small_book("/views/everyone")
  tab.type(size_field, "3")
  expect tab.texts(css("tbody .badge")) == ["Withheld, to cover a smaller group", "Withheld"]
  tab.type(size_field, "11")
  expect exported(tab)[3..5]
    == ["Events|withheld|withheld", "Total, counting each once|withheld|withheld"]
  tab.visit("/views/helped")
  expect tab.value(size_field) == "11"
}

test "households can be grouped by area" {
  tab = open_small_book("/views/helped")
  tab.type("Group by", "Area")
  tab.type(size_field, "1")
  expect exported(tab)[1..4] == ["North|1|1", "South|2|2", "Total, counting each once|3|3"]
}

test "nothing can be exported without a size" {
  tab = open_small_book("/views/helped")
  tab.type(size_field, each("", "0", "-2"))
  expect tab.is_disabled("Export CSV")
}

test "an export of regulars splits just them, and names the limit" {
  var contents = small_contents()
  contents.put_view("often", SavedView { name: "Often", scope: Scope { ..support, min_visits: 2 } })
  tab = open_book(contents, "/views/often")
  tab.type(size_field, "2")
  expect exported(tab)[1..5] == [
    "Food|withheld|withheld",
    "Advice|withheld|withheld",
    "Total, counting each once|2|2",
    "Often: Distinct people · Food, Advice · all dates · with at least 2 visits||",
  ]
}
