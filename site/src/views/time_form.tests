import test_tabs
import ../steps { answer, asked, finished_report, open_flight, revisit, text_of }

with test_tabs

test "a time is compared with the plan as it's typed" {
  tab = open_flight("TN 412 to Lisbon")
  tab.type("Time, 24-hour", "0022")
  expect text_of(tab, "output") == "00:22 the next day is 37 minutes behind the plan."
  tab.type("Time, 24-hour", "23:44")
  expect text_of(tab, "output") == "23:44 is 1 minute ahead of the plan."
  answer(tab, ["0022", "Boarding"])
  tab.type("Time, 24-hour", "2340")
  expect text_of(tab, "output") == "23:40 is exactly as planned."
  answer(tab, ["0017"])
  tab.type("Time, 24-hour", "2340")
  expect text_of(tab, "output") == "23:40 is 20 minutes behind the plan."
}

test "a time that's been rubbed out isn't confirmed" {
  tab = finished_report()
  revisit(tab, "Cleaning started")
  tab.type("Time, 24-hour", "")
  tab.click("Continue")
  expect text_of(tab, ".problem") == "Enter a 24-hour time, such as 0935 or 21:05."
}

test "a time that wasn't known can be given later" {
  tab = open_flight("TN 412 to Lisbon")
  answer(tab, ["0022", "Boarding"])
  tab.click("Time not known")
  expect text_of(tab, ".answers b") == "00:22 | Boarding | Not known"
  revisit(tab, "Boarding finished")
  answer(tab, ["0013"])
  expect asked(tab) == "Why didn't pushback start sooner?"
}
