import test_tabs { BrowserTab, css, open_tab }
import ../rules/contents { SavedView }
import ../rules/fixtures { half_came_back, small_contents, south_families, support }
import ../rules/scope { Scope }
import ../visit {
  area_columns, choose_sheet, household_columns, offer_sheet, open_book, open_small_book,
}

with test_tabs

const sentence_field = "The sentence, as it's published"

test "a new claim takes its figure from its sentence, and is judged before it's saved" {
  tab = open_small_book("/")
  tab.click("Add a claim")
  tab.type(sentence_field, "At least eleven people came.")
  expect tab.value("Figure") == "11" and tab.is_disabled("Save")
  tab.type("Saved view", "Everyone (people)")
  expect tab.texts(css(".movement")) == ["Uncertain 10–21 people"]
  tab.type(sentence_field, "At least ten people came.")
  tab.click("Save")
  expect tab.texts(css(".claim .verdict")) == ["Supported", "Uncertain", "Supported"]
}

test "“nearly” and “almost” fill in a wording of their own, which the figure itself doesn't meet" {
  tab = open_small_book("/")
  tab.click("Add a claim")
  tab.type("Saved view", "Families helped (households)")
  tab.type(sentence_field, "We helped nearly 20 families")
  expect tab.value("Check that the count is") == "nearly" and tab.value("Figure") == "20"
  tab.type(sentence_field, "Almost three families")
  expect tab.texts(css(".movement")) == ["Contradicted 3 households"]
  tab.type(sentence_field, "Almost four families")
  tab.click("Save")
  tab.reload()
  expect tab.texts(css(".is-supported .needed b")) == ["more than 2", "nearly 4"]
}

test "a sentence that says more than what's checked is flagged wherever it's shown" {
  tab = open_small_book("/claims/crowd")
  tab.click("Edit the claim")
  tab.type("Figure", "5")
  expected = "The sentence seems to say at least 15, but it's checked as at least 5."
  expect tab.texts(css("dialog .alert")) == [expected]
  tab.click("Save")
  expect tab.texts(css(".caveat")) == [expected]
  tab.click("All claims")
  expect tab.texts(css(".caveat")) == [expected]
}

test "removing a claim goes back to the others" {
  tab = open_small_book("/claims/crowd")
  tab.click("Edit the claim")
  tab.click("Remove…")
  tab.click("Remove")
  expect tab.texts(css(".sentence")) == ["We helped over two families."]
}

test "the form doesn't fill in a part of the sentence's figure, or its opposite" {
  sentence = each(
    "We helped over two dozen families.",
    "We helped over 2k families.",
    "We helped not more than two families.",
  )
  tab = open_small_book("/")
  tab.click("Add a claim")
  tab.type("Saved view", "Families helped (households)")
  tab.type(sentence_field, "We helped over 2")  // It's read at each key.
  tab.type(sentence_field, sentence)

  // The records show 3, so each of them is untrue.
  expect not tab.texts(css(".movement")).has("Supported 3 households")
  tab.type(sentence_field, "We helped at least three families.")
  expect tab.texts(css(".movement")) == ["Supported 3 households"]
}

test "a figure that couldn't be read is flagged wherever the claim is shown" {
  expected = "The sentence's figure couldn't be read. It's checked as more than 2."
  tab = open_small_book("/claims/families")
  tab.click("Edit the claim")
  tab.type(sentence_field, "We helped over two dozen families")
  tab.type("Figure", "2")
  expect tab.texts(css("dialog .alert")) == [expected]
  tab.click("Save")
  for path in ["/claims/families", "/", "/views/helped", "/log"] {
    tab.visit(path)
    expect tab.texts(css(".caveat")) == [expected]
  }

  // It's in the forecast of a correction that would move the claim, too.
  tab.visit("/records?kind=participants")
  tab.click("D")
  tab.click("Remove…")
  expect tab.texts(css(".forecast .caveat")) == [expected]
}

fn open_with_regulars() -> BrowserTab {
  var contents = small_contents()
  scope = Scope { ..support, unit: :households, min_visits: 2 }
  contents.put_view("back", SavedView { name: "Came back", scope })
  open_book(contents, "/")
}

fn begin_claim(tab: BrowserTab, sentence: Str) {
  tab.click("Add a claim")
  tab.type(sentence_field, sentence)
  tab.type("Saved view", "Came back (households)")
}

test "percentages fill in the form as shares, and an import's form says what it would do to them" {
  set_time_limit(120s)
  tab = open_with_regulars()
  for opening in ["67%", "Over 60 per cent", "Nearly 70%", "At least 67%"] {
    begin_claim(tab, "{opening} of families came back")
    tab.click("Save")
  }

  expect tab.texts(css(".claim .verdict"))[2..]
    == ["Supported", "Supported", "Supported", "Contradicted"]
  expect tab.texts(css(".found b"))[2] == "66.7% (2 of 3 households)"
  expect tab.count(css(".caveat")) == 0

  offer_sheet(tab, [household_columns, "2026-05-01,Food,Pantry,P1,H7"])
  moved = "66.7% (2 of 3 households) → 50.0% (2 of 4 households)"
  turned = "Supported → Contradicted {moved}"
  expect tab.texts(css(".movement")).filter(it => it.contains("%"))
    == [turned, turned, turned, "Contradicted {moved}"]
}

test "a share can be entered by hand, up to 100, and is still one when its form is opened again" {
  tab = open_with_regulars()
  begin_claim(tab, "Two in three families came back")
  expect tab.value("Figure") == ""
  tab.type("The figure is", "a share, in per cent")
  tab.type("Figure", "101")
  expect tab.is_disabled("Save") and tab.is_visible("A share is a whole percentage, from 0 to 100.")
  tab.type("Figure", "66")
  expect tab.texts(css("dialog .alert"))
    == ["The sentence's figure couldn't be read. It's checked as exactly 66%."]
  tab.click("Save")
  tab.reload()
  tab.click("Two in three families came back")
  tab.click("Edit the claim")
  expect tab.value("The figure is") == "share" and tab.is_visible("Nothing has changed yet.")

  tab.type(sentence_field, "Two families came back")
  expect tab.value("The figure is") == "count"
}

const south_sentence = "50% of South families came back"

fn begin_south_claim() -> BrowserTab {
  var contents = small_contents()
  scope = Scope { ..south_families, min_visits: 2 }
  contents.put_view("south", SavedView { name: "South families", scope: south_families })
  contents.put_view("back", SavedView { name: "Came back", scope })
  tab = open_book(contents, "/")
  begin_claim(tab, south_sentence)
  tab
}

fn offered_wholes(tab: BrowserTab) -> List<Text> { tab.texts(css(".whole option")) }

test "a share starts out of everyone who came, and can be out of a view of the same unit" {
  tab = begin_south_claim()
  expect offered_wholes(tab)
    == ["Everyone who came", "Families helped", "South families", "Came back"]
  expect tab.texts(css(".movement")) == ["Contradicted 33.3% (1 of 3 households)"]
  tab.type("Out of", "South families")
  expect tab.texts(css(".movement")) == ["Supported 50.0% (1 of 2 households)"]
  expect tab.count(css("dialog .alert")) == 0 and not tab.screen().contains("of any age or area")
  tab.click("Save")

  tab.reload()
  expect tab.texts(css(".claim .verdict"))[2] == "Supported" and tab.count(css(".caveat")) == 0
  expect tab.texts(css(".found b"))[2] == "50.0% (1 of 2 households)"
  tab.click(south_sentence)
  tab.click("Edit the claim")
  expect tab.value("Out of") == "south" and tab.is_visible("Nothing has changed yet.")
  tab.click("Cancel")
  tab.click("South families")
  expect tab.texts(css(".resting a")) == [south_sentence]
}

test "a count has no whole, and a view of another unit goes back to everyone who came" {
  tab = begin_south_claim()
  tab.type("Out of", "South families")
  tab.type("The figure is", "a count")
  expect offered_wholes(tab) == [] and tab.texts(css(".movement")) == ["Contradicted 1 household"]
  tab.type("The figure is", "a share, in per cent")
  expect tab.value("Out of") == "south"

  tab.type("Saved view", "Everyone (people)")
  expect offered_wholes(tab) == ["Everyone who came", "Everyone"] and tab.value("Out of") == ""
  expect tab.texts(css(".movement")) == ["Uncertain 47.6–100.0% (10–21 of 10–21 people)"]
  tab.type("Saved view", "Came back (households)")
  expect tab.value("Out of") == "south"
}

test "a form can't save a share out of a view that another tab has removed" {
  tab = begin_south_claim()
  tab.type("Out of", "South families")
  other = open_tab("/views/south")
  other.click("Edit the view")
  other.click("Remove…")
  other.click("Remove")
  expect tab.value("Out of") == "" and tab.has_text(css("dialog .alert"), "Another tab")
  expect tab.texts(css(".movement")) == ["Contradicted 33.3% (1 of 3 households)"]
}

test "an import moves a share only if it moves one of its two views, and is then blamed" {
  set_time_limit(120s)
  tab = open_book(half_came_back(), "/records")
  offer_sheet(tab, [area_columns, "2026-05-01,Food,Pantry,P1,H7,North"], "north.csv")
  expect tab.texts(css(".shifts q"))
    == ["We helped over two families.", "We met at least 15 people."]
  tab.click("Import")

  tab.click("Import a sheet")
  choose_sheet(tab, [area_columns, "2026-05-01,Food,Pantry,P2,H8,South"], "south.csv")
  turned = "Supported → Contradicted 50.0% (1 of 2 households) → 33.3% (1 of 3 households)"
  expect tab.texts(css(".movement"))[0] == turned
  tab.click("Import")
  tab.visit("/claims/extra")
  expect tab.has_text(css(".setback"), "Imported south.csv")
  tab.click("History")
  expect tab.texts(css(".movement")) == [turned]
}

test "a share of a view that leaves some of it out counts those in both, with no warning" {
  tab = begin_south_claim()
  tab.type(sentence_field, "100% of South families were helped")
  tab.type("Saved view", "Families helped (households)")
  tab.type("Out of", "South families")
  expect tab.texts(css(".movement")) == ["Supported 100.0% (2 of 2 households)"]
  expect tab.count(css("dialog .alert")) == 0
  tab.click("Save")
  expect tab.count(css(".caveat")) == 0
}
