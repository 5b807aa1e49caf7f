import test_tabs { BrowserTab, css, open_tab, role }
import ../rules/fixtures { contents_with, south_families }
import ../rules/verdict { Assertion }
import ../visit {
  area_columns, choose_sheet, head_count_columns, household_columns, offer_sheet, open_book,
  open_small_book,
}

with test_tabs

test "the template can be imported, and a second time adds nothing" {
  tab = open_small_book("/records")
  tab.click("Import a sheet")
  tab.click("Download a template")
  choose_sheet(tab, [tab.downloads()[0].text()], "may.csv")
  expect tab.is_visible(
    "may.csv has 2 rows, with 2 new programs, 2 new activities and 1 new participant."
  )
  expect tab.texts(css(".movement")) == ["Uncertain → Supported 10–21 people → 340–362 people"]
  tab.click("Import")
  expect tab.count(css("tbody tr")) == 7

  tab.click("Import a sheet")
  choose_sheet(tab, [template], "again.csv")
  expect tab.is_visible("Nothing has changed yet.") and tab.is_disabled("Import")
}

const fete = "2026-08-01,Events,Fete"

test "a head count that was corrected to nobody isn't brought back by the same sheet" {
  tab = open_small_book("/records")
  offer_sheet(tab, [head_count_columns, "{fete},,100"])
  tab.click("Import")
  tab.click("Fete")
  tab.type("Head count of anyone else", each("0", ""))
  tab.click("Save")

  offer_sheet(tab, [head_count_columns, "{fete},,100"])
  expect tab.texts(css(".movement")) == []
  expect tab.has_text(css("dialog .alert"), "The book keeps its own figure for 1 head count.")
  expect tab.is_visible("Nothing has changed yet.") and tab.is_disabled("Import")
}

test "a head count that was never recorded is filled in, even after another correction" {
  tab = open_small_book("/records")
  offer_sheet(tab, [head_count_columns, "{fete},A,"])
  tab.click("Import")
  tab.click("Fete")
  expect tab.is_visible("Nothing has changed yet.")
  tab.paste("Codes on the sign-in sheet", "B\n")
  tab.click("Save")

  offer_sheet(tab, [head_count_columns, "{fete},,100"])
  expect tab.texts(css(".movement")) == ["Uncertain → Supported 10–21 people → 102–121 people"]
}

test "a sheet that's imported again doesn't count an activity twice, once its date is corrected" {
  tab = open_small_book("/records")
  offer_sheet(tab, [head_count_columns, "{fete},,100"])
  tab.click("Import")
  tab.click("Fete")
  tab.type("Held on", "2026-08-02")
  tab.click("Save")

  offer_sheet(tab, [head_count_columns, "{fete},,100"])
  expect tab.texts(css(".movement")) == []
  expect tab.is_visible("Nothing has changed yet.") and tab.is_disabled("Import")
}

test "an activity that was removed comes back from its sheet only if that's asked for" {
  tab = open_small_book("/records")
  offer_sheet(tab, [head_count_columns, "{fete},A,100"])
  expect tab.count(css(".old-rows")) == 0
  tab.click("Import")
  tab.click("Fete")
  tab.click("Remove…")
  tab.click("Remove")

  offer_sheet(tab, [head_count_columns, "{fete},A,100"])
  expect tab.has_text(css(".old-rows"), "1 row has been imported before.")
    and tab.is_disabled("Import")
  tab.click("Enter them again, even if that undoes a correction")
  tab.click("Import")
  expect tab.texts(css("tbody tr"))[1] == "Fete 2026-08-01 Events 1 100"
  tab.click("Log")
  expect tab.texts(css(".summary"))[0]
    .starts_with("Imported rows.csv, entering its old rows again: 1 row,")
}

test "a sheet whose import was undone is new again" {
  tab = open_small_book("/records")
  offer_sheet(tab, [head_count_columns, "{fete},A,100"])
  tab.click("Import")
  tab.click("Undo")
  offer_sheet(tab, [head_count_columns, "{fete},A,100"])
  expect tab.texts(css(".movement")) == ["Uncertain → Supported 10–21 people → 101–121 people"]
}

test "a column that isn't read is named before the import" {
  tab = open_small_book("/records")
  offer_sheet(tab, ["date,program,activity,participant,headcount", "{fete},A,40"])
  expect tab.texts(css("dialog .warning"))
    == ["These columns won't be imported: “headcount”. Check their headings."]
  choose_sheet(tab, [template], "good.csv")
  expect tab.count(css("dialog .warning")) == 0
}

test "a bad file takes the place of a good one that was chosen before it" {
  tab = open_small_book("/records")
  offer_sheet(tab, [template], "good.csv")
  choose_sheet(tab, [template.replace("2026-07-11", "July")], "bad.csv")
  expect tab.is_visible("Line 3: Write the date as 2026-03-04.") and tab.is_disabled("Import")
}

test "20,000 sign-ins by 6,000 people, two to a home, are each counted once" {
  set_time_limit(120s)
  var rows = ""
  for i in 0..20_000 {
    person = i % 6000
    rows.add("2026-03-{(i % 23 + 1).zero_pad(2)},Food,Session {i % 7},Q{person},G{person / 2}\n")
  }

  tab = open_small_book("/records")
  offer_sheet(tab, [household_columns, rows])
  tab.click("Import")
  tab.visit("/")
  expect tab.texts(css(".found b")) == ["3,003 households", "6,005–6,021 people"]
}

// These are the counts of "Families helped" and "Everyone".
fn counts(tab: BrowserTab) -> List<Text> {
  tab.visit("/")
  tab.texts(css(".found b"))
}

test "codes that were merged are still one person after a removal" {
  set_time_limit(120s)
  tab = open_small_book("/records?kind=participants")
  tab.click("E")
  tab.click("It's a duplicate…")
  tab.type("E is the same person as", "D")
  tab.click("Merge")
  tab.click("D")
  tab.click("Remove…")
  tab.click("Remove")
  expect counts(tab)[1] == "10–19 people"

  offer_sheet(tab, [household_columns, "2026-05-01,Food,Pantry,D,", "2026-05-02,Food,Pantry,E,"])
  tab.click("Import")
  expect counts(tab)[1] == "10–20 people"
  tab.visit("/records?kind=participants")
  tab.click("D")
  tab.click("Signed in at 2 activities")
  expect tab.texts(css("details li")) == ["2026-05-01 · Pantry", "2026-05-02 · Pantry"]
}

fn name_program(tab: BrowserTab, opener: Str, name: Str) {
  tab.visit("/records?kind=programs")
  tab.click(opener)
  tab.type("Name", name)
  tab.click("Save")
}

const may_row = "2026-05-01,Food,Pantry,P1,H7"
const june_row = "2026-06-01,Food,Pantry,P2,H8"

test "a program's old name goes on standing for it" {
  set_time_limit(120s)
  tab = open_small_book("/records")
  offer_sheet(tab, [household_columns, may_row])
  tab.click("Import")
  name_program(tab, "Food", "Food Bank")
  tab.reload()

  offer_sheet(tab, [household_columns, may_row, june_row])
  expect tab.texts(css(".old-names li")) == ["“Food” is read as “Food Bank”."]
  tab.click("Import")
  expect counts(tab)[0] == "5 households"
  tab.visit("/records?kind=programs")
  expect tab.count(css("tbody tr")) == 3
}

test "a late row under an activity's old date goes to that activity" {
  set_time_limit(120s)
  tab = open_small_book("/records")
  offer_sheet(tab, [head_count_columns, "{fete},A,100"])
  tab.click("Import")
  tab.click("Fete")
  tab.type("Held on", "2026-08-02")
  tab.click("Save")

  offer_sheet(tab, [head_count_columns, "{fete},A,100", "{fete},B,"])
  expect tab.texts(css("dialog .alert"))
    == ["rows.csv has 2 rows, with 0 new programs, 0 new activities and 0 new participants."]
  expect tab.texts(css(".old-names li"))
    == ["“Fete” of 2026-08-01 in Events is read as “Fete” of 2026-08-02 in Events."]
  tab.click("Import")
  expect tab.texts(css("tbody tr")).filter(it => it.starts_with("Fete"))
    == ["Fete 2026-08-02 Events 2 100"]
  expect counts(tab)[1] == "102–121 people"
}

test "the old name on an old row is listed only if that row is to be entered again" {
  set_time_limit(120s)
  tab = open_small_book("/records")
  offer_sheet(tab, [household_columns, may_row])
  tab.click("Import")
  name_program(tab, "Food", "Food Bank")
  offer_sheet(tab, [household_columns, may_row])
  expect tab.count(css(".old-names")) == 0
  tab.click("Enter them again, even if that undoes a correction")
  expect tab.texts(css(".old-names li")) == ["“Food” is read as “Food Bank”."]
}

test "today's name comes first, and an old name that two programs have had is refused" {
  set_time_limit(120s)
  tab = open_small_book("/records")
  name_program(tab, "Food", "Food Bank")
  name_program(tab, "Add a program", "Food")
  offer_sheet(tab, [household_columns, may_row])
  expect tab.count(css(".old-names")) == 0
  tab.click("Import")
  expect tab.texts(css("tbody tr")).has("Pantry 2026-05-01 Food 1")
  expect counts(tab)[0] == "3 households"

  name_program(tab, "Food", "Meals")
  offer_sheet(tab, [household_columns, june_row])
  expect tab.is_disabled("Import")
  expect tab.has_text(css(".forecast"), "“Food Bank” and “Meals”")
}

const give_one_total = "Give one total, or a title for each session."

test "twelve head counts of 1 are refused, and one of 12 is taken" {
  set_time_limit(120s)
  tab = open_tab("/")
  tab.click("Add a claim")
  tab.type("The sentence, as it's published", "Fewer than 145 children came to Homework Club")
  tab.type("Saved view", "Homework Club members (people)")
  tab.click("Save")
  tab.visit("/records")
  tab.click("Import a sheet")

  evening = "2026-05-01,Homework Club,Open evening"
  for rows in ["{evening},,1\n".repeat(12), "{evening},P-001,40\n{evening},P-002,40"] {
    choose_sheet(tab, [head_count_columns, rows])
    expect tab.is_visible("Line 3: This activity has a head count on line 2 too. {give_one_total}")
    expect tab.is_disabled("Import")
  }

  choose_sheet(tab, [head_count_columns, "{evening},,12"])
  expect tab.texts(css(".shifts q"))[1] == "Fewer than 145 children came to Homework Club"
  expect tab.texts(css(".movement"))[1] == "Supported → Uncertain 139 people → 139–151 people"
}

test "so are two head counts that give one activity its old name and its new one" {
  set_time_limit(120s)
  tab = open_small_book("/records")
  name_program(tab, "Food", "Food Bank")
  rows = "2026-05-01,Food,Pantry,,5\n,,,,\n2026-05-01,Food Bank,Pantry,,5"
  offer_sheet(tab, [head_count_columns, rows])
  expect tab.is_visible("Line 4: This activity has a head count on line 2 too. {give_one_total}")
  expect tab.is_disabled("Import")
}

test "so is a head count that's given twice, even if it has been imported before" {
  tab = open_small_book("/records")
  offer_sheet(tab, [head_count_columns, "{fete},,30"])
  tab.click("Import")
  offer_sheet(tab, [head_count_columns, "{fete},,30", "{fete},,30"])
  expect tab.is_visible("Line 3: This activity has a head count on line 2 too. {give_one_total}")
  expect tab.is_disabled("Import")
}

test "a head count of 0 isn't a second one" {
  tab = open_small_book("/records")
  walk = "2026-08-02,Events,Walk"
  offer_sheet(tab, [head_count_columns, "{walk},A,0", "{walk},B,5", "{walk},C,0"])
  tab.click("Import")
  expect tab.texts(css("tbody tr"))[1] == "Walk 2026-08-02 Events 3 5"
}

test "a mark for “not known” stops a sheet, where an empty cell leaves a doubt" {
  set_time_limit(120s)
  at_most = Assertion { wording: :at_most, figure: 2 }
  tab = open_book(
    contents_with(south_families, "At most 2 families came from South", at_most),
    "/records",
  )
  tab.click("Import a sheet")
  pantry = "2026-05-01,Food,Pantry"
  for cells in ["P1,H9,#N/A", "P1,H9,Not recorded", "P1,N.A.,", "P1,NULL,"] {
    choose_sheet(tab, [area_columns, "{pantry},{cells}"])
    expect tab.is_disabled("Import") and tab.has_text(css("dialog .alert"), "Line 2: ")
  }

  choose_sheet(tab, [area_columns, "{pantry},P1,H9,"])
  expect tab.texts(css(".movement"))[0] == "Supported → Uncertain 2 households → 2–3 households"
  choose_sheet(tab, [area_columns, "{pantry},NA-1,H9,Nantwich"])
  tab.click("Import")
  tab.visit("/records?kind=participants")
  expect tab.texts(css("tbody tr")).last() == "NA-1 H9 Not recorded Nantwich 1"
}
