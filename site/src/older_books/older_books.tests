// Books that earlier versions of the page saved. Each file is named for what it came before.
import test_tabs { BrowserTab, css, open_tab }
import ../rules/book { Book }
import ../rules/contents { Statement }
import ../rules/fixtures { percent }
import ../rules/sample
import ../visit { area_columns, as_saved, offer_sheet, open_saved, restore_backup, stored_book }

with test_tabs

fn open_backup(backup: Str) -> BrowserTab {
  tab = open_tab("/book")
  restore_backup(tab, backup)
  tab
}

// The test runs twice, with the book as this browser's own and then as a backup.
fn open_each_way(saved: Str) -> BrowserTab {
  if each(true, false) { open_saved(saved, "/") } else { open_backup(saved) }
}

// The page wrote this before it knew of old names, removed codes, "nearly" or checked warnings.
const before_old_names: Str = embed "before_old_names.json"

test "an older book or backup opens with the same counts, verdicts and names" {
  tab = open_each_way(before_old_names)
  expect tab.texts(css(".found b")) == ["4 households", "10–21 people", "4 households"]
  expect tab.texts(css(".needed b")) == ["more than 2", "more than 5", "about 4"]
  expect tab.texts(css(".claim .verdict")) == ["Supported", "Supported", "Supported"]
  expect tab.texts(css(".signature b")) == ["Ruth", "Amir"]
  expect not tab.texts(css(".signature")).any(it => it.contains("warning"))
  expect tab.texts(css(".caveat")) == [
    "The sentence seems to count households, but its view counts people.",
    "The sentence seems to say nearly 4, but it's checked as about 4.",
  ]
}

// The page wrote this before it knew of visits, newcomers or shares.
const before_shares: Str = embed "before_shares.json"

test "an older book's percentage is still checked as a count, and now has a warning" {
  tab = open_saved(before_shares, "/")
  expect tab.texts(css(".found b")) == ["3 households", "10–21 people", "3 households"]
  expect tab.texts(css(".needed b")) == ["more than 2", "at least 15", "more than 2"]
  expect tab.texts(css(".claim .verdict")) == ["Supported", "Uncertain", "Supported"]
  expect tab.texts(css(".signature b")) == ["Ruth"]
  expect tab.texts(css(".caveat"))
    == ["The sentence seems to say more than 2%, but it's checked as a count of more than 2."]
}

// The page wrote this, of the made-up charity, before a share could be out of a view.
const sample_before_wholes: Str = embed "sample_before_wholes.json"

test "an older book's share is still out of everyone who came" {
  set_time_limit(120s)
  tab = open_saved(sample_before_wholes, "/")
  expect tab.texts(css(".tally")) == ["6 supported", "1 uncertain", "1 contradicted"]
  tab.visit("/claims/back")
  expect tab.texts(css(".sentence")) == ["Over 80 per cent of families came back."]
  expect tab.texts(css(".finding .verdict")) == ["Supported"]
  expect tab.texts(css(".found b")) == ["83.4% (418 of 501 households)"]
  expect tab.has_text(css(".basis"), "Out of everyone who came")
}

// The page wrote this when a share counted all of its own view. Two are signed, at 3 of 2 people.
const before_overlaps: Str = embed "before_overlaps.json"

test "an older book loses the name on a share that's no longer supported, and its log says so once" {
  tab = open_each_way(before_overlaps)
  expect tab.texts(css(".claim .verdict"))[2..] == ["Contradicted", "Supported"]
  expect tab.texts(css(".signature b")) == ["Amir"] and tab.count(css(".caveat")) == 0
  expect tab.has_text(css(".setback"), "Recounted by the page's latest rules")

  other = open_tab("/log")
  other.reload()
  expect other.count(css(".summary")) == 5
  expect other.texts(css(".lapse"))
    == ["Ruth's name came off “Over 90% of advice clients also used the food bank”"]
  moved = "100.0% (3 of 2 people) → 50.0% (1 of 2 people)"
  expect other.texts(css(".movement"))[..3]
    == ["Supported → Contradicted {moved}", "Supported {moved}", "Supported 100.0% (3 of 2 people)"]
}

test "so does the sample, though its log had nothing of that share" {
  set_time_limit(120s)
  var contents = sample.contents()
  sentence = "Over 50% of our children are older neighbors"
  assertion = percent(:more_than, 50)
  contents.put_statement("it", Statement {
    sentence,
    view_id: "older",
    assertion,
    out_of: "children",
  })

  signed = `"sign_offs":{"it":{"name":"Ruth","at":"2027-01-01T00:00:00Z"}}`
  text = as_saved(Book(contents), "Older").replace(`"sign_offs":{}`, signed)
  tab = open_saved(text, "/")
  expect tab.texts(css(".found b"))[7..]
    == ["83.4% (418 of 501 households)", "28.9% (52 of 180 people)", "0.0% (0 of 180 people)"]
  expect stored_book(tab)?.contains(`"sign_offs":{}`) == true
  tab.visit("/log")
  expect tab.texts(css(".lapse")) == ["Ruth's name came off “{sentence}”"]
}

test "an older log's shares keep their warning, which the recount doesn't have" {
  tab = open_each_way(before_overlaps)
  tab.visit("/log")
  warning = "This may not be a true share, since it could count some who aren't in the view that it's out of."
  expect tab.texts(css(".caveat")) == [warning, warning]
  expect tab.texts(css(".timeline > li:first-child .summary"))
    == ["Recounted by the page's latest rules"]
  expect tab.count(css(".timeline > li:first-child .caveat")) == 0
}

test "a book that counts as it did is opened without being written to" {
  text = each(before_old_names, before_shares)
  expect stored_book(open_saved(text, "/")) == text
}

// The page wrote this when spaces made names differ. H7 and H8 are in Old Town, spaced two ways,
// and there are two Lunch Clubs. These rows were imported, and then H9's area was cleared, both
// games nights were removed, the open day became a taster, and the Youth Club became Teens.
const before_spaces: Str = embed "before_spaces.json"

const spaced_rows = """
  2026-06-01,Youth  Club,Open\u{a0}day,P2,H8,Old  Town
  2026-06-01,Youth  Club,Open\u{a0}day,P3,H9,Old  Town
  2026-06-08,Youth  Club,Games  night,P2,,
  2026-06-08,Youth  Club,Games night,P3,,
  """

test "an older book's areas that differ only in spaces are one" {
  tab = open_each_way(before_spaces)
  expect tab.texts(css(".found b"))[2] == "2 households" and tab.count(css(".signature")) == 0
  tab.visit("/log")
  expect tab.texts(css(".lapse")) == ["Ruth's name came off “At most 1 family came from Old Town”"]
  tab.visit("/views/town")
  tab.click("Edit the view")
  expect tab.texts(css(".ticks label")).count(it => it.contains("Town")) == 1
}

test "its sheets undo no correction, and its old names stand, however they're spaced" {
  set_time_limit(120s)
  rows = each(spaced_rows, spaced_rows.replace("  ", " ").replace("\u{a0}", " "))
  tab = open_saved(before_spaces, "/")
  offer_sheet(tab, [area_columns, rows])
  expect tab.has_text(css(".old-rows"), "4 rows have been imported before.")
  expect tab.is_visible("Nothing has changed yet.")

  late = rows.replace("P2,H8", "A,H1").replace("night,P3", "walk,A")
  offer_sheet(tab, [area_columns, late])
  expect tab.is_visible(
    "rows.csv has 4 rows, with 0 new programs, 1 new activity and 0 new participants."
  )
}

test "a row isn't put into one of its two programs that differ only in spaces" {
  tab = open_saved(before_spaces, "/")
  offer_sheet(tab, [area_columns, "2026-07-02,Lunch Club,Lunch,D,,"])
  expect tab.is_disabled("Import") and tab.has_text(css(".forecast"), "more than one program")
}

// The page wrote this when it took these marks at their word: NA, of household NULL, in #N/A.
const before_marks: Str = embed "before_marks.json"

test "an older book's marks stay, and their records can still be corrected" {
  set_time_limit(120s)
  tab = open_saved(before_marks, "/")
  expect tab.texts(css(".found b"))[0] == "4 households"
  tab.visit("/records")
  tab.click("Pantry")
  tab.type("Title", "May pantry")
  expect tab.count(css("dialog .danger")) == 0
  tab.click("Save")
  tab.visit("/records?kind=participants")
  tab.click("NA")
  tab.type("Age band", "65+")
  tab.click("Save")
  expect tab.texts(css("tbody tr")).last() == "NA NULL 65+ #N/A 1"
}
