// Correcting the scheduled departure leaves a report's times as far apart as they were.
import test_tabs { BrowserTab, open_tab }
import ./steps {
  answer, asked, change, give_on_day, open_due_out, open_saved, reschedule, revisit, stop,
  storage_key, text_of,
}

with test_tabs

test "a check that began that day stays on it, and correcting the flight back asks nothing" {
  tab = open_due_out("1800", ["1830", "Technical check", "1825"])
  give_on_day(tab, "13:00", "the same day")
  answer(tab, ["A defect had to be repaired"])

  reschedule(tab, "1245")
  expect text_of(tab, "#background").starts_with("It took 325 minutes")
  expect text_of(tab, "mark") == "This accounts for 305 minutes."
  tab.click("Continue")
  answer(tab, ["None of these", "Engineer was on another flight"])
  expect text_of(tab, ".statement").contains("ran from 13:00 to 18:25")
  expect text_of(tab, ".log-line") == "ZX 9, 345 min late: T2 305, T1 40. Unexplained 0."

  reschedule(tab, "1800")
  expect text_of(tab, ".log-line") == "ZX 9, 30 min late: T2 30. Unexplained 0."
}

test "luggage that was there all morning doesn't become late" {
  tab = open_due_out("1200", ["1400", "Bag loading", "1355", "1335", "Connecting luggage", "0900"])
  answer(tab, ["Belt loader broke down"])
  reschedule(tab, "1330")
  if each(false, true) { tab.reload() }
  expect text_of(tab, ".log-line") == "ZX 9, 30 min late: R3 30. Unexplained 0."
}

test "a check that began the evening before stays on that day" {
  tab = open_due_out("0730", ["0800", "Technical check", "0755"])
  give_on_day(tab, "23:00", "the day before")
  answer(tab, ["A defect had to be repaired"])
  reschedule(tab, "0740")
  expect text_of(tab, ".statement").contains("ran from 23:00 the day before to 07:55")
  expect text_of(tab, ".log-line") == "ZX 9, 20 min late: T2 20. Unexplained 0."
}

// An earlier version moved this check's start to the day before, when 18:00 was corrected to 12:45.
const desk_with_wrong_day = `{"own_flights":[{"id":100,"number":"ZX 9","destination":"Accra",`
  + `"scheduled":765,"plan":"short_haul"}],"next_id":101,"drafts":[[100,{"stet_version":2,`
  + `"answers":{"given":[[{"started":"pushback"},{"time":1110}],`
  + `[{"waited_for":"pushback"},{"job":"inspection"}],[{"finished":"inspection"},{"time":1105}],`
  + `[{"started":"inspection"},{"early_time":780}],[{"why_slow":"inspection"},{"cause":"defect"}]],`
  + `"cause_minutes":[[{"why_slow":"inspection"},345]]},"remarks":{"text":"","jobs":[]},`
  + `"is_unmeasured":false}]]}`

test "a start that was saved on the wrong day stands, until it's put right at its own question" {
  tab = open_saved(desk_with_wrong_day)
  expect text_of(tab, ".statement").contains("ran from 13:00 the day before to 18:25")
  expect text_of(tab, ".log-line") == "ZX 9, 345 min late: T2 345. Unexplained 0."

  revisit(tab, "The technical check started")
  tab.click("It was 13:00 the same day")
  expect asked(tab) == "What was the technical check waiting for?"
  answer(tab, ["None of these", "Engineer was on another flight"])
  expect text_of(tab, ".log-line") == "ZX 9, 345 min late: T2 305, T1 40. Unexplained 0."
}

test "luggage that's now too late for the form is asked about again, and comes back with the flight" {
  tab = open_due_out("1200", ["1230", "Bag loading", "1225", "1205", "Connecting luggage", "1240"])
  answer(tab, ["Connecting flight was late"])
  statement = text_of(tab, ".statement")

  // This makes the pushback 1,195 minutes late, and the luggage came 10 after it.
  reschedule(tab, "1635")
  if each(false, true) { tab.reload() }
  expect asked(tab) == "When did the connecting luggage arrive?"
  expect text_of(tab, "#background b")
    == "You gave 12:40, which is now 20 hours or more after the scheduled departure. This form can't hold that, so check the flight's details or answer again."
  tab.click("Continue")
  expect text_of(tab, ".problem") == "Enter a 24-hour time, such as 0935 or 21:05."

  reschedule(tab, "1200")
  expect text_of(tab, ".statement") == statement
}

test "a start that's now too early for the form is asked about again, and can be given afresh" {
  tab = open_due_out("1200", ["2000", "Technical check", "1955"])
  give_on_day(tab, "17:00", "the day before")
  answer(tab, ["A defect had to be repaired"])

  reschedule(tab, "1700")
  expect text_of(tab, ".statement").contains("ran from 17:00 the day before to 19:55")
  reschedule(tab, "1701")
  expect asked(tab) == "When did the technical check start?"
  expect text_of(tab, "#background b")
    .starts_with("You gave 17:00, which is now over 24 hours before")

  answer(tab, ["1600"])
  expect text_of(tab, ".statement").contains("ran from 16:00 to 19:55")
}

test "a time on an abandoned branch keeps its day too, when another tab corrects the flight" {
  tab = open_due_out("1200", ["1400", "Bag loading", "1355", "1335", "Connecting luggage", "0900"])
  answer(tab, ["Belt loader broke down"])
  change(tab, "What bag loading waited for", ["Loaders"])
  reschedule(open_tab(tab.address()), "1330")
  change(tab, "What bag loading waited for", ["Connecting luggage"])
  expect text_of(tab, ".log-line") == "ZX 9, 30 min late: R3 30. Unexplained 0."
}

test "a report with a stop follows its flight, even by way of a pushback that isn't late" {
  tab = open_due_out("1200", ["1230", "Bag loading", "1225", "1130", stop, "Connecting luggage"])
  answer(tab, ["1150", "1220", "Connecting flight was late", "Too few loaders"])
  reschedule(tab, "1210")
  expect text_of(tab, ".log-line") == "ZX 9, 20 min late: I4 15, R2 5. Unexplained 0."

  reschedule(tab, "1240")
  expect asked(tab) == "When did the aircraft push back?" and tab.value("Time, 24-hour") == "12:30"
  expect text_of(tab, ".problem").starts_with("That isn't after the scheduled time")

  reschedule(tab, "1200")
  expect text_of(tab, ".log-line") == "ZX 9, 30 min late: I4 25, R2 5. Unexplained 0."
}

fn with_luggage_out_of_reach() -> BrowserTab {
  tab = open_due_out("1200", ["1230", "Bag loading", "1225", "1205", "Connecting luggage"])
  give_on_day(tab, "07:50", "the next day")
  answer(tab, ["Connecting flight was late"])
  tab.type("Remarks (optional)", "Bags from Oslo")
  reschedule(tab, "1140")
  tab
}

// What those steps save. Browsers hold this text already, so it has to go on being read.
const desk_out_of_reach = `{"own_flights":[{"id":100,"number":"ZX 9","destination":"Lisbon",`
  + `"scheduled":700,"plan":"short_haul"}],"next_id":101,"drafts":[[100,{"stet_version":2,`
  + `"answers":{"given":[[{"started":"pushback"},{"time":750}],`
  + `[{"waited_for":"pushback"},{"job":"bags"}],[{"finished":"bags"},{"time":745}],`
  + `[{"started":"bags"},{"time":725}],[{"waited_for":"bags"},{"job":"connecting_luggage"}],`
  + `[{"finished":"connecting_luggage"},{"distant_time":1210}],`
  + `[{"why_late":"connecting_luggage"},{"cause":"late_connection"}]],`
  + `"cause_minutes":[[{"why_late":"connecting_luggage"},30]]},`
  + `"remarks":{"text":"Bags from Oslo","jobs":["bags","connecting_luggage"]},`
  + `"is_unmeasured":false}]]}`

fn expect_luggage_asked_again(tab: BrowserTab) {
  expect asked(tab) == "When did the connecting luggage arrive?"
    and tab.value("Time, 24-hour") == ""
  expect text_of(tab, "#background b")
    .starts_with("You gave 07:50, which is now 20 hours or more after the scheduled departure.")
}

test "luggage that's out of reach can be given the same time again, which is then that morning" {
  tab = with_luggage_out_of_reach()
  expect_luggage_asked_again(tab)
  expect tab.stored(:local, storage_key) == desk_out_of_reach

  answer(tab, ["0750", "Belt loader broke down"])
  expect text_of(tab, ".log-line") == "ZX 9, 50 min late: R3 50. Unexplained 0."
  expect text_of(tab, ".statement").ends_with("Remarks: Bags from Oslo")
}

test "a report that was saved with a time out of reach opens there, and comes back with its flight" {
  tab = open_saved(desk_out_of_reach)
  expect_luggage_asked_again(tab)

  reschedule(tab, "1200")
  expect text_of(tab, ".statement").contains("arrived at 07:50 the next day")
  expect text_of(tab, ".statement").ends_with("Remarks: Bags from Oslo")
  expect text_of(tab, ".log-line") == "ZX 9, 30 min late: I4 30. Unexplained 0."
}
