// Correcting the scheduled departure leaves a report's times as far apart as they were.
import test_tabs { open_tab }
import ./steps {
  answer, asked, change, give_on_day, open_due_out, open_saved, reschedule, revisit, text_of,
}

with test_tabs

test "a check that began that day stays on it, and correcting the flight back asks nothing" {
  tab = open_due_out("1800", ["1830", "Technical check", "1825"])
  give_on_day(tab, "13:00", "the same day")
  answer(tab, ["A defect had to be repaired"])

  reschedule(tab, "1245")
  expect text_of(tab, "#background").starts_with("It took 325 minutes")
  expect text_of(tab, "mark") == "This accounts for 305 minutes."
  tab.click("Continue")
  answer(tab, ["None of these", "Engineer was on another flight"])
  expect text_of(tab, ".statement").contains("ran from 13:00 to 18:25")
  expect text_of(tab, ".log-line") == "ZX 9, 345 min late: T2 305, T1 40. Unexplained 0."

  reschedule(tab, "1800")
  expect text_of(tab, ".log-line") == "ZX 9, 30 min late: T2 30. Unexplained 0."
}

test "luggage that was there all morning doesn't become late" {
  tab = open_due_out("1200", ["1400", "Bag loading", "1355", "1335", "Connecting luggage", "0900"])
  answer(tab, ["Belt loader broke down"])
  reschedule(tab, "1330")
  if each(false, true) { tab.reload() }
  expect text_of(tab, ".log-line") == "ZX 9, 30 min late: R3 30. Unexplained 0."
}

test "a check that began the evening before stays on that day" {
  tab = open_due_out("0730", ["0800", "Technical check", "0755"])
  give_on_day(tab, "23:00", "the day before")
  answer(tab, ["A defect had to be repaired"])
  reschedule(tab, "0740")
  expect text_of(tab, ".statement").contains("ran from 23:00 the day before to 07:55")
  expect text_of(tab, ".log-line") == "ZX 9, 20 min late: T2 20. Unexplained 0."
}

// An earlier version moved this check's start to the day before, when 18:00 was corrected to 12:45.
const desk_with_wrong_day = `{"own_flights":[{"id":100,"number":"ZX 9","destination":"Accra",`
  + `"scheduled":765,"plan":"short_haul"}],"next_id":101,"drafts":[[100,{"stet_version":2,`
  + `"answers":{"given":[[{"started":"pushback"},{"time":1110}],`
  + `[{"waited_for":"pushback"},{"job":"inspection"}],[{"finished":"inspection"},{"time":1105}],`
  + `[{"started":"inspection"},{"early_time":780}],[{"why_slow":"inspection"},{"cause":"defect"}]],`
  + `"cause_minutes":[[{"why_slow":"inspection"},345]]},"remarks":{"text":"","jobs":[]},`
  + `"is_unmeasured":false}]]}`

test "a start that was saved on the wrong day stands, until it's put right at its own question" {
  tab = open_saved(desk_with_wrong_day)
  expect text_of(tab, ".statement").contains("ran from 13:00 the day before to 18:25")
  expect text_of(tab, ".log-line") == "ZX 9, 345 min late: T2 345. Unexplained 0."

  revisit(tab, "The technical check started")
  tab.click("It was 13:00 the same day")
  expect asked(tab) == "What was the technical check waiting for?"
  answer(tab, ["None of these", "Engineer was on another flight"])
  expect text_of(tab, ".log-line") == "ZX 9, 345 min late: T2 305, T1 40. Unexplained 0."
}

test "luggage that's now too late for the form is asked about again, and comes back with the flight" {
  tab = open_due_out("1200", ["1230", "Bag loading", "1225", "1205", "Connecting luggage", "1240"])
  answer(tab, ["Connecting flight was late"])
  statement = text_of(tab, ".statement")

  // This makes the pushback 1,195 minutes late, and the luggage came 10 after it.
  reschedule(tab, "1635")
  if each(false, true) { tab.reload() }
  expect asked(tab) == "When did the connecting luggage arrive?"
  expect text_of(tab, "#background b")
    == "You gave 12:40, which is now 20 hours or more after the scheduled departure. This form can't hold that, so check the flight's details or answer again."
  tab.click("Continue")
  expect text_of(tab, ".problem") == "Enter a 24-hour time, such as 0935 or 21:05."

  reschedule(tab, "1200")
  expect text_of(tab, ".statement") == statement
}

test "a start that's now too early for the form is asked about again, and can be given afresh" {
  tab = open_due_out("1200", ["2000", "Technical check", "1955"])
  give_on_day(tab, "17:00", "the day before")
  answer(tab, ["A defect had to be repaired"])

  reschedule(tab, "1700")
  expect text_of(tab, ".statement").contains("ran from 17:00 the day before to 19:55")
  reschedule(tab, "1701")
  expect asked(tab) == "When did the technical check start?"
  expect text_of(tab, "#background b")
    .starts_with("You gave 17:00, which is now over 24 hours before")

  answer(tab, ["1600"])
  expect text_of(tab, ".statement").contains("ran from 16:00 to 19:55")
}

test "a time on an abandoned branch keeps its day too, when another tab corrects the flight" {
  tab = open_due_out("1200", ["1400", "Bag loading", "1355", "1335", "Connecting luggage", "0900"])
  answer(tab, ["Belt loader broke down"])
  change(tab, "What bag loading waited for", ["Loaders"])
  reschedule(open_tab(tab.address()), "1330")
  change(tab, "What bag loading waited for", ["Connecting luggage"])
  expect text_of(tab, ".log-line") == "ZX 9, 30 min late: R3 30. Unexplained 0."
}
