import test_tabs { css, open_tab }
import ./visit { open_small_book }

with test_tabs

test "every screen fits a phone" {
  set_time_limit(120s)
  tab = open_tab("/")
  tab.resize(360, 740)
  for path in [
    "/", "/claims/everyone", "/claims/back", "/claims/regular-share", "/views", "/views/families",
    "/records", "/log", "/book",
  ] {
    tab.visit(path)
    expect not tab.overflows_horizontally(css("html"))
  }
}

test "random use never breaks the page" {
  set_time_limit(120s)
  tab = open_small_book(each("/records", "/claims/families", "/views/everyone"))
  tab.run_random_steps(60)
}
