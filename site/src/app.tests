import test_tabs
import ./steps { finished_report }

with test_tabs

test "random use of a finished report doesn't break the page" {
  set_time_limit(120s)
  tab = finished_report()
  tab.run_random_steps(60)
}

test "an address that names no flight shows the list" {
  tab = test_tabs.open_tab(each("/index.html", "/?flight=99", "/?flight=x"))
  expect tab.is_visible("Choose a late departure")
}
