import json
import test_tabs { BrowserTab, css, open_tab }
import ../rules/book { Book }
import ../rules/contents { Statement }
import ../rules/fixtures { percent }
import ../rules/sample
import ../state { Saved }
import ../visit { open_small_book }

with test_tabs

test "the sample's correction makes its headline untrue" {
  tab = open_tab("/")
  tab.click("Try the correction")
  expect tab.texts(css(".movement")) == [
    "Supported → Contradicted 501 households → 500 households",
    "Supported 79 households → 78 households",
    "Supported 83.4% (418 of 501 households) → 83.4% (417 of 500 households)",
  ]
  tab.double_click("Merge")
  tab.visit("/")
  expect tab.texts(css(".tally")) == ["6 supported", "1 uncertain", "2 contradicted"]
  expect not tab.is_visible("Try the correction")
}

test "the first steps lead from an empty book to a supported claim" {
  tab = open_tab("/")
  tab.click("Start your own book")
  tab.click("Add your programs")
  tab.click("Add a program")
  tab.type("Name", "Fairs")
  tab.click("Save")
  tab.click("Activities")
  tab.click("Add an activity")
  tab.type("Title", "Summer fair")
  tab.type("Head count of anyone else", "40")
  tab.click("Save")
  tab.click("Views")
  tab.click("Add a view")
  tab.type("Name", "All")
  tab.click("Save")
  tab.click("Claims")
  expect tab.count(css(".done")) == 3
  tab.click("Add a claim")
  tab.type("The sentence, as it's published", "At least forty people came.")
  tab.type("Saved view", "All (people)")
  tab.click("Save")
  expect tab.texts(css(".claim .verdict")) == ["Supported"]
}

test "a backup restores the book in another browser" {
  tab = open_small_book("/book")
  tab.type("Title", "Our year")
  tab.click("Download a backup")
  other = open_tab("/book", browser: "phone")
  other.add_file("backup.json", "application/json", tab.downloads()[0].text().bytes)
  other.type(css("input[type=file]"), "backup.json")
  expect other.is_visible("Our year")
  expect other.texts(css(".found b")) == ["3 households", "10–21 people"]
}

test "a book isn't replaced by a bad file, or without asking" {
  tab = open_small_book("/book")
  tab.add_file("other.json", "application/json", `{"title":"Other"}`.bytes)
  tab.type(css("input[type=file]"), "other.json")
  expect tab.has_text(css(".toast"), "isn't a backup")
  tab.click("Start an empty book")
  tab.click("Cancel")
  expect tab.value("Title") == "Test"
  tab.click("Start an empty book")
  tab.click("Replace")
  expect tab.is_visible("There are no claims yet")
}

test "a saved book that can't be read is reported, and can be rescued" {
  tab = open_tab("/")
  tab.store(:unsent, "evidence-book", "damaged")
  tab.reload()
  tab.click("Download what was saved")
  expect tab.downloads()[0].text() == "damaged"
}

test "a change that couldn't be saved isn't announced as done, and can still be backed up" {
  tab = open_small_book("/records?kind=households")
  tab.set_storage_full(true)
  tab.click("Add a household")
  tab.click("Save")
  expect tab.count(css(".toast")) == 0
  tab.click("Back them up")
  tab.click("Download a backup")
  expect tab.downloads()[0].text().contains("H-001")
}

test "a saved book that can't be read isn't replaced by trying out the sample" {
  tab = open_tab("/")
  tab.store(:unsent, "evidence-book", "damaged")
  tab.reload()
  tab.click("Try the correction")
  tab.click("Merge")
  tab.reload()
  tab.click("Download what was saved")
  expect tab.downloads()[0].text() == "damaged"

  tab.click("Start your own book")
  tab.click("Replace")
  tab.click("Book")
  tab.type("Title", "Afresh")
  tab.reload()
  expect tab.value("Title") == "Afresh"
}

test "a tab that still shows the sample asks before it replaces another tab's book" {
  tab = open_tab("/")
  tab.store(
    :unsent,
    "evidence-book",
    json.encode(Saved { title: "Ours", book: Book() }),
    is_heard: false,
  )
  tab.click("Start your own book")
  tab.click("Cancel")
  expect tab.is_visible("Ours")
}

test "changes that couldn't be saved build on each other, and are saved once there's room" {
  tab = open_small_book("/records?kind=households")
  for is_full in [true, true, false] {
    tab.set_storage_full(is_full)
    tab.click("Add a household")
    tab.click("Save")
  }

  tab.reload()
  expect tab.count(css("tbody tr")) == 6
}

// The page wrote this before it knew of old names, removed codes, "nearly" or checked warnings.
const older_book: [u8] = embed "older_book.json"

test "an older book or backup opens with the same counts, verdicts and names" {
  tab = open_tab("/book")
  if each(true, false) {
    tab.store(:unsent, "evidence-book", older_book.utf8_lossy())
    tab.visit("/")
  } else {
    tab.add_file("backup.json", "application/json", older_book)
    tab.type(css("input[type=file]"), "backup.json")
  }

  expect tab.texts(css(".found b")) == ["4 households", "10–21 people", "4 households"]
  expect tab.texts(css(".needed b")) == ["more than 2", "more than 5", "about 4"]
  expect tab.texts(css(".claim .verdict")) == ["Supported", "Supported", "Supported"]
  expect tab.texts(css(".signature b")) == ["Ruth", "Amir"]
  expect not tab.texts(css(".signature")).any(it => it.contains("warning"))
  expect tab.texts(css(".caveat")) == [
    "The sentence seems to count households, but its view counts people.",
    "The sentence seems to say nearly 4, but it's checked as about 4.",
  ]
}

// The page wrote this before it knew of visits, newcomers or shares.
const book_before_shares: [u8] = embed "book_before_shares.json"

test "an older book's percentage is still checked as a count, and now has a warning" {
  tab = open_tab("/book")
  tab.store(:unsent, "evidence-book", book_before_shares.utf8_lossy())
  tab.visit("/")
  expect tab.texts(css(".found b")) == ["3 households", "10–21 people", "3 households"]
  expect tab.texts(css(".needed b")) == ["more than 2", "at least 15", "more than 2"]
  expect tab.texts(css(".claim .verdict")) == ["Supported", "Uncertain", "Supported"]
  expect tab.texts(css(".signature b")) == ["Ruth"]
  expect tab.texts(css(".caveat"))
    == ["The sentence seems to say more than 2%, but it's checked as a count of more than 2."]
}

// The page wrote this, of the made-up charity, before a share could be out of a view.
const sample_before_wholes: [u8] = embed "sample_before_wholes.json"

test "an older book's share is still out of everyone who came" {
  set_time_limit(120s)
  tab = open_tab("/book")
  tab.store(:unsent, "evidence-book", sample_before_wholes.utf8_lossy())
  tab.visit("/")
  expect tab.texts(css(".tally")) == ["6 supported", "1 uncertain", "1 contradicted"]
  tab.visit("/claims/back")
  expect tab.texts(css(".sentence")) == ["Over 80 per cent of families came back."]
  expect tab.texts(css(".finding .verdict")) == ["Supported"]
  expect tab.texts(css(".found b")) == ["83.4% (418 of 501 households)"]
  expect tab.has_text(css(".basis"), "Out of everyone who came")
}

fn open_older(text: Str, is_backup: Bool) -> BrowserTab {
  tab = open_tab("/book")
  if is_backup {
    tab.add_file("backup.json", "application/json", text.bytes)
    tab.type(css("input[type=file]"), "backup.json")
  } else {
    tab.store(:unsent, "evidence-book", text)
    tab.reload()
    tab.visit("/")
  }

  tab
}

// The page wrote this when a share counted all of its own view. Two are signed, at 3 of 2 people.
const book_before_overlaps: [u8] = embed "book_before_overlaps.json"

test "an older book loses the name on a share that's no longer supported, and its log says so once" {
  tab = open_older(book_before_overlaps.utf8_lossy(), each(true, false))
  expect tab.texts(css(".claim .verdict"))[2..] == ["Contradicted", "Supported"]
  expect tab.texts(css(".signature b")) == ["Amir"] and tab.count(css(".caveat")) == 0
  expect tab.has_text(css(".setback"), "Recounted by the page's latest rules")

  other = open_tab("/log")
  other.reload()
  expect other.count(css(".summary")) == 5
  expect other.texts(css(".lapse"))
    == ["Ruth's name came off “Over 90% of advice clients also used the food bank”"]
  moved = "100.0% (3 of 2 people) → 50.0% (1 of 2 people)"
  expect other.texts(css(".movement"))[..3]
    == ["Supported → Contradicted {moved}", "Supported {moved}", "Supported 100.0% (3 of 2 people)"]
}

test "so does the sample, though its log had nothing of that share" {
  set_time_limit(120s)
  var contents = sample.contents()
  sentence = "Over 50% of our children are older neighbors"
  assertion = percent(:more_than, 50)
  contents.put_statement("it", Statement {
    sentence,
    view_id: "older",
    assertion,
    out_of: "children",
  })

  signed = `"sign_offs":{"it":{"name":"Ruth","at":"2027-01-01T00:00:00Z"}}`
  text =
    json.encode(Saved { title: "Older", book: Book(contents) }).replace(`"sign_offs":{}`, signed)
  tab = open_older(text, false)
  expect tab.texts(css(".found b"))[7..]
    == ["83.4% (418 of 501 households)", "28.9% (52 of 180 people)", "0.0% (0 of 180 people)"]
  expect tab.stored(:unsent, "evidence-book")?.contains(`"sign_offs":{}`) == true
  tab.visit("/log")
  expect tab.texts(css(".lapse")) == ["Ruth's name came off “{sentence}”"]
}

test "a book that counts as it did is opened without being written to" {
  text = each(older_book, book_before_shares).utf8_lossy()
  expect open_older(text, false).stored(:unsent, "evidence-book") == text
}

// The page wrote this when spaces made names differ. H7 and H8 are in Old Town, spaced two ways,
// and there are two Lunch Clubs. These rows were imported, and then H9's area was cleared, both
// games nights were removed, the open day became a taster, and the Youth Club became Teens.
const book_before_spaces: [u8] = embed "book_before_spaces.json"

const spaced_rows = """
  2026-06-01,Youth  Club,Open\u{a0}day,P2,H8,Old  Town
  2026-06-01,Youth  Club,Open\u{a0}day,P3,H9,Old  Town
  2026-06-08,Youth  Club,Games  night,P2,,
  2026-06-08,Youth  Club,Games night,P3,,
  """

test "an older book's areas that differ only in spaces are one" {
  tab = open_older(book_before_spaces.utf8_lossy(), each(true, false))
  expect tab.texts(css(".found b"))[2] == "2 households" and tab.count(css(".signature")) == 0
  tab.visit("/log")
  expect tab.texts(css(".lapse")) == ["Ruth's name came off “At most 1 family came from Old Town”"]
  tab.visit("/views/town")
  tab.click("Edit the view")
  expect tab.texts(css(".ticks label")).count(it => it.contains("Town")) == 1
}

fn offer_to_older(rows: Str) -> BrowserTab {
  tab = open_older(book_before_spaces.utf8_lossy(), false)
  tab.visit("/records")
  tab.click("Import a sheet")
  tab.add_file(
    "rows.csv",
    "text/csv",
    "date,program,activity,participant,household,area\n{rows}".bytes,
  )
  tab.drop_files(css(".drop-zone"), ["rows.csv"])
  tab
}

test "its sheets undo no correction, and its old names stand, however they're spaced" {
  set_time_limit(120s)
  rows = each(spaced_rows, spaced_rows.replace("  ", " ").replace("\u{a0}", " "))
  tab = offer_to_older(rows)
  expect tab.has_text(css(".old-rows"), "4 rows have been imported before.")
  expect tab.is_visible("Nothing has changed yet.")

  late = rows.replace("P2,H8", "A,H1").replace("night,P3", "walk,A")
  expect offer_to_older(late)
    .is_visible("rows.csv has 4 rows, with 0 new programs, 1 new activity and 0 new participants.")
}

test "a row isn't put into one of its two programs that differ only in spaces" {
  tab = offer_to_older("2026-07-02,Lunch Club,Lunch,D,,")
  expect tab.is_disabled("Import") and tab.has_text(css(".forecast"), "more than one program")
}

// The page wrote this when it took these marks at their word: NA, of household NULL, in #N/A.
const book_before_marks: [u8] = embed "book_before_marks.json"

test "an older book's marks stay, and their records can still be corrected" {
  set_time_limit(120s)
  tab = open_older(book_before_marks.utf8_lossy(), false)
  expect tab.texts(css(".found b"))[0] == "4 households"
  tab.visit("/records")
  tab.click("Pantry")
  tab.type("Title", "May pantry")
  expect tab.count(css("dialog .danger")) == 0
  tab.click("Save")
  tab.visit("/records?kind=participants")
  tab.click("NA")
  tab.type("Age band", "65+")
  tab.click("Save")
  expect tab.texts(css("tbody tr")).last() == "NA NULL 65+ #N/A 1"
}
