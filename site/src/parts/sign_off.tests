import test_tabs { BrowserTab, css, open_tab }
import ../rules/book { Book }
import ../rules/fixtures { new_families, small_contents, statement }
import ../visit { as_saved, open_book, open_small_book, store_book }

with test_tabs

fn signed_claim() -> BrowserTab {
  tab = open_small_book("/claims/families")
  expect tab.is_disabled("Stand behind this")
  tab.type("Your name", "Ruth")
  tab.click("Stand behind this")
  expect tab.texts(css(".signature b")) == ["Ruth"]
  tab
}

test "a sign-off shows in the list of claims, until it's withdrawn" {
  tab = signed_claim()
  tab.click("All claims")
  expect tab.texts(css(".is-supported .signature b")) == ["Ruth"]
  tab.back()
  tab.click("Withdraw")
  expect tab.count(css(".signature")) == 0
}

test "a withdrawal is logged, but can't be undone and changes no verdict" {
  tab = signed_claim()
  tab.click("Withdraw")
  expect tab.is_disabled("Undo")
  tab.click("Log")
  expect tab.texts(css(".summary")) == ["Withdrew a sign-off"]
  expect tab.texts(css(".lapse")) == ["Ruth's name came off “We helped over two families.”"]
  tab.click("Only those that changed a verdict")
  expect tab.is_visible("No verdict has changed.")
}

test "a name comes off a claim that loses its support, and an undo doesn't put it back" {
  tab = signed_claim()
  tab.click("Activities")
  tab.click("Debt clinic")
  tab.click("Remove…")
  tab.click("Remove")
  expect tab.count(css(".signature")) == 0 and not tab.is_visible("Stand behind this")
  tab.click("Undo")
  expect tab.count(css(".signature")) == 0 and tab.is_visible("Stand behind this")
}

test "a name isn't put to a sentence that was reworded while this tab was asleep" {
  tab = open_small_book("/claims/families")
  var contents = small_contents()
  contents.put_statement("families", statement("We helped at most nine.", "helped", :at_most, 9))
  store_book(tab, as_saved(Book(contents)), is_heard: false)
  tab.type("Your name", "Ruth")
  tab.click("Stand behind this")
  expect tab.texts(css(".sentence")) == ["We helped at most nine."]
  expect tab.count(css(".signature")) == 0
}

const box = "I have checked the warning"

fn reword(tab: BrowserTab, sentence: Str) {
  tab.click("Edit the claim")
  tab.type("The sentence, as it's published", sentence)
  tab.click("Save")
}

fn warned_claim() -> BrowserTab {
  tab = open_small_book("/claims/crowd")
  reword(tab, "We helped over five families.")
  expect tab.texts(css(".finding .verdict")) == ["Supported"] and tab.count(css(".caveat")) == 1
  tab.type("Your name", "Ruth")
  tab
}

test "a claim with a warning is signed only with the box ticked, and the signature says so" {
  tab = warned_claim()
  tab.press("enter")
  expect tab.is_disabled("Stand behind this") and tab.count(css(".signature")) == 0
  tab.click(box)
  tab.click("Stand behind this")
  expect tab.has_text(css(".signature"), "with the warning checked")
  tab.visit("/")
  expect tab.has_text(css(".signature"), "with the warning checked")
}

test "a claim with no warning has no box, and its signature says nothing of one" {
  expect not open_small_book("/claims/families").is_visible(box)
  expect not signed_claim().has_text(css(".signature"), "warning")
}

test "a tick doesn't carry over to another sentence, or to the next person who signs" {
  tab = warned_claim()
  tab.click(box)
  match each("here", "in another tab", "withdrawn") {
    "here" => reword(tab, "We helped over six families.")
    "in another tab" => reword(open_tab("/claims/crowd"), "We helped over six families.")
    else => {
      tab.click("Stand behind this")
      tab.click("Withdraw")
    }
  }

  expect not tab.is_checked(box) and tab.is_disabled("Stand behind this")
}

test "a claim of newcomers with nothing earlier is warned of, and needs the box" {
  expected = "The book has nothing earlier in this view's programs, so everyone looks new."
  contents = new_families("2026-01-01", "Three families came for the first time", 3)
  tab = open_book(contents, "/claims/extra")
  expect tab.texts(css(".finding .verdict")) == ["Supported"]
  expect tab.texts(css(".caveat")) == [expected]
  tab.type("Your name", "Ruth")
  expect tab.is_disabled("Stand behind this")
  tab.click(box)
  tab.click("Stand behind this")
  expect tab.has_text(css(".signature"), "with the warning checked")

  // Neither warning hides the other.
  tab.click("Edit the claim")
  tab.type("Figure", "4")
  expect tab.texts(css("dialog .alert"))
    == ["The sentence seems to say exactly 3, but it's checked as exactly 4. {expected}"]
}

const headline = "“This year we helped over five hundred families.”"

fn signed_headline() -> BrowserTab {
  tab = open_tab("/claims/families")
  tab.type("Your name", "Ruth")
  tab.click("Stand behind this")
  tab
}

fn edit_headline_view(tab: BrowserTab, field: Str, text: Str) {
  tab.click("Families helped")
  tab.click("Edit the view")
  tab.type(field, text)
}

test "a form says whose name would come off which claim, and then so does the log" {
  set_time_limit(120s)
  tab = signed_headline()
  var verb = "Save"
  match each("source", "date", "correction", "removal") {
    "source" => {
      tab.click("Edit the claim")
      tab.type("Published in", "Annual report, page 3")
    }
    "date" => edit_headline_view(tab, "To", "2026-12-30")
    "correction" => {
      tab.click("All claims")
      tab.click("Try the correction")
      verb = "Merge"
    }
    else => {
      tab.click("Edit the claim")
      tab.click("Remove…")
      verb = "Remove"
    }
  }

  expect tab.texts(css(".forecast .lapse")) == ["Ruth's name would come off {headline}"]
  expect not tab.is_visible("No claim would be affected.")
  tab.click(verb)
  tab.reload()
  tab.visit("/log")
  expect tab.texts(css(".lapse")) == ["Ruth's name came off {headline}"]
}

test "renaming a view keeps the name, and neither the form nor the log says otherwise" {
  set_time_limit(120s)
  tab = signed_headline()
  edit_headline_view(tab, "Name", "Families")
  expect tab.is_visible("No claim would be affected.") and tab.count(css(".lapse")) == 0
  tab.click("Save")
  tab.visit("/log")
  expect tab.count(css(".summary")) == 1 and tab.count(css(".lapse")) == 0
  tab.visit("/")
  expect tab.texts(css(".signature b")) == ["Ruth"]
}

test "a name that's withdrawn, or that an undo takes off, is in its claim's history" {
  tab = open_small_book("/claims/families")
  reword(tab, "We helped at least three families.")
  tab.type("Your name", "Ruth")
  tab.click("Stand behind this")
  tab.click(each("Withdraw", "Undo"))
  tab.click("History")
  expect tab.texts(css(".lapse")) == ["Ruth's name came off “We helped at least three families.”"]
}
