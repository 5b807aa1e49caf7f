import test_tabs { BrowserTab, open_tab }
import ./rules/fixtures { small_contents }
import ./visit { as_saved, store_book, stored_book }

with test_tabs

type Control = correction | undo | sign_off | withdrawal | title | group_size | empty_book

// Does all but the last step of using a control, in the sample.
fn reach(tab: BrowserTab, control: Control) {
  match control {
    :correction | :undo => tab.click("Try the correction")
    :sign_off | :withdrawal => {
      tab.visit("/claims/families")
      tab.type("Your name", "Ruth")
    }
    :title | :empty_book => tab.visit("/book")
    :group_size => tab.visit("/views/events")
  }

  if control == :undo { tab.click("Merge") }
  if control == :withdrawal { tab.click("Stand behind this") }
}

fn finish(tab: BrowserTab, control: Control) {
  match control {
    :correction => tab.click("Merge")
    :undo => tab.click("Undo")
    :sign_off => tab.click("Stand behind this")
    :withdrawal => tab.click("Withdraw")
    :title => tab.type("Title", "M")  // By a second key, the page has shown the other book.
    :group_size => {
      tab.type("Withhold groups smaller than", "7")
      tab.press("enter")
    }
    :empty_book => tab.click("Start an empty book")
  }
}

fn other_book() -> Text {
  var theirs = Book(small_contents())
  theirs.sign_off("families", "Amir", Moment.epoch())
  as_saved(theirs, "Other")
}

test "no control saves over a book that the page hasn't shown" {
  set_time_limit(120s)
  (control, unseen) = (Control.all[each(0..Control.all.size)], each(other_book(), "damaged"))
  tab = open_tab("/")
  reach(tab, control)
  store_book(tab, unseen, is_heard: false)
  finish(tab, control)
  expect stored_book(tab) == unseen
}
