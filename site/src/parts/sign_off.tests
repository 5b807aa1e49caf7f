import test_tabs { BrowserTab, css }
import ../visit { open_small_book }

with test_tabs

fn signed_claim() -> BrowserTab {
  tab = open_small_book("/claims/families")
  expect tab.is_disabled("Stand behind this")
  tab.type("Your name", "Ruth")
  tab.click("Stand behind this")
  expect tab.texts(css(".signature b")) == ["Ruth"]
  tab
}

test "a sign-off shows in the list of claims, until it's withdrawn" {
  tab = signed_claim()
  tab.click("All claims")
  expect tab.texts(css(".is-supported .signature b")) == ["Ruth"]
  tab.back()
  tab.click("Withdraw")
  expect tab.count(css(".signature")) == 0
}

test "a name comes off a claim that loses its support, and an undo doesn't put it back" {
  tab = signed_claim()
  tab.click("Activities")
  tab.click("Debt clinic")
  tab.click("Remove…")
  tab.click("Remove")
  expect tab.count(css(".signature")) == 0 and not tab.is_visible("Stand behind this")
  tab.click("Undo")
  expect tab.count(css(".signature")) == 0 and tab.is_visible("Stand behind this")
}
