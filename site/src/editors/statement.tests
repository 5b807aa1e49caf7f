import test_tabs { css }
import ../visit { open_small_book }

with test_tabs

const sentence_field = "The sentence, as it's published"

test "a new claim takes its figure from its sentence, and is judged before it's saved" {
  tab = open_small_book("/")
  tab.click("Add a claim")
  tab.type(sentence_field, "At least eleven people came.")
  expect tab.value("Figure") == "11" and tab.is_disabled("Save")
  tab.type("Saved view", "Everyone (people)")
  expect tab.texts(css(".movement")) == ["Uncertain 10–21 people"]
  tab.type(sentence_field, "At least ten people came.")
  tab.click("Save")
  expect tab.texts(css(".claim .verdict")) == ["Supported", "Uncertain", "Supported"]
}

test "a sentence that says more than what's checked is flagged wherever it's shown" {
  tab = open_small_book("/claims/crowd")
  tab.click("Edit the claim")
  tab.type("Figure", "5")
  expected = "The sentence seems to say at least 15, but it's checked as at least 5."
  expect tab.texts(css("dialog .alert")) == [expected]
  tab.click("Save")
  expect tab.texts(css(".caveat")) == [expected]
  tab.click("All claims")
  expect tab.texts(css(".caveat")) == [expected]
}

test "removing a claim goes back to the others" {
  tab = open_small_book("/claims/crowd")
  tab.click("Edit the claim")
  tab.click("Remove…")
  tab.click("Remove")
  expect tab.texts(css(".sentence")) == ["We helped over two families."]
}
