import test_tabs { BrowserTab, css, open_tab }
import ../visit { open_small_book }

with test_tabs

data Form { path: Text, opener: Text, field: Text }

// Each form that saves a whole record, with the button that opens it and one of its fields.
const forms: List<Form> = [
  Form { path: "/records", opener: "Fair", field: "Title" },
  Form { path: "/records?kind=participants", opener: "E", field: "Household code" },
  Form { path: "/records?kind=households", opener: "H1", field: "Area" },
  Form { path: "/records?kind=programs", opener: "Food", field: "Name" },
  Form { path: "/views/helped", opener: "Edit the view", field: "Name" },
  Form { path: "/claims/crowd", opener: "Edit the claim", field: "Published in" },
]

fn fill(tab: BrowserTab, form: Form, text: Str) {
  tab.click(form.opener)
  tab.type(form.field, text)
}

test "a form can be saved after another tab's change, just if that was to another record" {
  set_time_limit(120s)
  (mine, theirs) = (forms[each(0..forms.size)], forms[each(0..forms.size)])
  first = open_small_book(mine.path)
  second = open_tab(theirs.path)
  fill(first, mine, "Mine")
  fill(second, theirs, "Theirs")
  second.press("enter")
  expect second.count(css("dialog")) == 0
  expect first.is_disabled("Save") == (mine == theirs)
}
