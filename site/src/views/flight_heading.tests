import test_tabs { open_tab }
import ../steps { answer, asked, figures, finished_report, open_flight }

with test_tabs

test "starting over asks first, and then forgets everything" {
  tab = finished_report()
  tab.click("Start over")
  tab.click("Cancel")
  expect asked(tab) == "Statement of delay"

  tab.click("Start over")
  tab.click("Erase")
  answer(tab, ["0022"])
  expect asked(tab) == "What finished last?"
  expect figures(tab) == "37 unexplained + 0 assigned = 37 min late"
}

test "starting over on the first question empties its field" {
  tab = open_flight("TN 412 to Lisbon")
  answer(tab, ["0022"])
  tab.click("Back")
  tab.click("Start over")
  tab.click("Erase")
  expect tab.value("Time, 24-hour") == ""
}

test "starting over from an earlier question closes that question" {
  tab = open_flight("TN 412 to Lisbon")
  answer(tab, ["0022", "Boarding"])
  tab.click("Back")
  tab.click("Start over")
  tab.click("Erase")
  answer(open_tab("/?flight=1"), ["0022", "Boarding"])
  expect asked(tab) == "When did boarding finish?"
}
