import json
import test_tabs { BrowserTab, css }
import ../rules/book { Book }
import ../rules/fixtures { small_contents, statement }
import ../state { Saved }
import ../visit { open_small_book }

with test_tabs

fn signed_claim() -> BrowserTab {
  tab = open_small_book("/claims/families")
  expect tab.is_disabled("Stand behind this")
  tab.type("Your name", "Ruth")
  tab.click("Stand behind this")
  expect tab.texts(css(".signature b")) == ["Ruth"]
  tab
}

test "a sign-off shows in the list of claims, until it's withdrawn" {
  tab = signed_claim()
  tab.click("All claims")
  expect tab.texts(css(".is-supported .signature b")) == ["Ruth"]
  tab.back()
  tab.click("Withdraw")
  expect tab.count(css(".signature")) == 0
}

test "a name comes off a claim that loses its support, and an undo doesn't put it back" {
  tab = signed_claim()
  tab.click("Activities")
  tab.click("Debt clinic")
  tab.click("Remove…")
  tab.click("Remove")
  expect tab.count(css(".signature")) == 0 and not tab.is_visible("Stand behind this")
  tab.click("Undo")
  expect tab.count(css(".signature")) == 0 and tab.is_visible("Stand behind this")
}

test "a name isn't put to a sentence that was reworded while this tab was asleep" {
  tab = open_small_book("/claims/families")
  var contents = small_contents()
  contents.put_statement("families", statement("We helped at most nine.", "helped", :at_most, 9))
  tab.store(
    :unsent,
    "evidence-book",
    json.encode(Saved { title: "Test", book: Book(contents) }),
    is_heard: false,
  )
  tab.type("Your name", "Ruth")
  tab.click("Stand behind this")
  expect tab.texts(css(".sentence")) == ["We helped at most nine."]
  expect tab.count(css(".signature")) == 0
}
