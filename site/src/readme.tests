// Follows "A first book" in README.md, a paragraph to a step. Change the two together.
import test_tabs { css, open_tab }
import ./visit { choose_sheet }

with test_tabs

const march = """
  date,program,activity,participant,household,area,age,head count
  2026-03-04,Food Pantry,Pantry day,P-001,H-001,Old Town,34,
  2026-03-04,Food Pantry,Pantry day,P-002,H-001,Old Town,8,
  2026-03-04,Food Pantry,Pantry day,P-003,H-002,Riverside,71,
  2026-03-11,Food Pantry,Pantry day,P-001,H-001,Old Town,34,
  2026-03-11,Food Pantry,Pantry day,P-004,H-003,Riverside,68,
  2026-03-21,Events,Spring fair,,,,,30
  """

const sentence = "We helped at least three families."

test "the example in README.md runs as it's shown" {
  set_time_limit(120s)
  tab = open_tab("/")
  tab.click("Start your own book")

  tab.click("Records")
  tab.click("Import a sheet")
  choose_sheet(tab, [march], "march.csv")
  expect tab.is_visible(
    "march.csv has 6 rows, with 2 new programs, 3 new activities and 4 new participants."
  )
  tab.click("Import")

  tab.click("Views")
  tab.click("Add a view")
  tab.type("Name", "Families helped")
  tab.type("Count distinct", "households")
  expect tab.texts(css(".preview b")) == ["3–33 households"]
  tab.click("Food Pantry")
  expect tab.texts(css(".preview b")) == ["3 households"]
  tab.click("Save")

  tab.click("Claims")
  tab.click("Add a claim")
  tab.type("The sentence, as it's published", sentence)
  expect tab.value("Check that the count is") == "at_least" and tab.value("Figure") == "3"
  tab.type("Saved view", "Families helped (households)")
  tab.click("Save")
  expect tab.texts(css(".is-supported .found b")) == ["3 households"]

  tab.click(sentence)
  expect tab.texts(css(".ledger dd")) == ["5", "−2", "0", "3"]
  expect tab.texts(css(".row-link")) == ["H-001", "H-002", "H-003"]
  tab.type("Your name", "Ruth")
  tab.click("Stand behind this")

  tab.click("Records")
  tab.click("Participants")
  tab.click("P-004")
  tab.type("Household code", "H-002")
  expect tab.texts(css(".movement")) == ["Supported → Contradicted 3 households → 2 households"]
  expect tab.texts(css(".lapse")) == ["Ruth's name would come off “{sentence}”"]
  tab.click("Save")

  tab.click("Claims")
  expect tab.texts(css(".claim .verdict")) == ["Contradicted"] and tab.count(css(".signature")) == 0
  expect tab.has_text(css(".setback"), "Was supported until")
  expect tab.has_text(css(".setback"), "Corrected participant P-004: household H-003 → H-002")
}
