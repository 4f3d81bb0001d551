import test_tabs { open_tab }
import ../steps { answer, lisbon_replies, open_flight, text_of }

with test_tabs

test "the list says how far each report has got" {
  tab = open_flight("TN 412 to Lisbon")
  answer(tab, lisbon_replies[..4])
  tab.click("All flights")
  expect text_of(tab, ".flight .status") == "In progress, 4 of 37 min assigned"
  expect text_of(tab, ".flight .time") == "23:45 | 13:10 | 00:20 | 07:30 | 18:15"
  tab.back()
  answer(tab, lisbon_replies[4..])
  tab.click("All flights")
  expect text_of(tab, ".flight .status") == "Statement ready, 37 of 37 min assigned"
}

test "the list doesn't count minutes with no known cause as assigned" {
  tab = open_flight("TN 412 to Lisbon")
  answer(tab, ["0022", "Boarding", "0013", "Not known", "2350", "Too many cabin bags"])
  tab.click("All flights")
  expect text_of(tab, ".flight .status") == "In progress, 3 of 37 min assigned"
}

test "the first screen has a worked example" {
  tab = open_tab("/")
  expect text_of(tab, ".finding")
    == "Boarding finished last, but accounts for only 2 of the 26 minutes."
  expect text_of(tab, ".specimen .loss") == "15 | 9 | 2"
}
