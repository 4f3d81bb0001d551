// The line of delay codes, as it's shown, copied and printed.
import test_tabs { BrowserTab, css }
import ./rules/examples { lisbon, lisbon_steps }
import ./rules/flight { Flight }
import ./steps {
  answer, asked, change, edit_flight, finished_report, open_answered, open_due_out, open_flight,
  revisit, stop, text_of,
}

with test_tabs

const lisbon_line = "TN 412, 37 min late: I2 19, C2 11, R7 4, P2 3. Unexplained 0."

// The line that's shown, which has to be the one that's copied too.
fn line(tab: BrowserTab) -> Text {
  shown = text_of(tab, ".log-line")
  tab.click("Copy codes")
  expect tab.copied() == shown
  shown
}

fn has_no_line(tab: BrowserTab) -> Bool {
  tab.count(css(".log-line")) == 0 and not tab.is_visible("Copy codes")
}

test "the line outlasts a reload, has no remarks, and is copied apart from the statement" {
  tab = finished_report()
  expect tab.is_visible("Delay codes") and line(tab) == lisbon_line
  expect tab.is_visible("The line of codes is copied.")
  expect not tab.is_visible("The statement is copied.")
  tab.type("Remarks (optional)", "Cleaners were slow")
  expect line(tab) == lisbon_line
  tab.reload()
  expect line(tab) == lisbon_line

  tab.click("Copy statement")
  expect tab.is_visible("The statement is copied.")
  expect tab.copied() == tab.texts(css(".statement p")).join("\n")
  expect text_of(tab, ".statement").ends_with("Unexplained: 0 minutes. Remarks: Cleaners were slow")
}

test "the line ends with the unexplained minutes" {
  tab = open_flight("TN 655 to Naples")
  answer(tab, ["0749", "Bag loading", "0737", "Not known", "0717", "Loaders", "0717"])
  answer(tab, ["Loaders were on another flight"])
  expect line(tab) == "TN 655, 19 min late: R1 12. Unexplained 7."
}

test "a code that's in two rows of the table comes once" {
  tab = open_due_out("1200", [
    "1230",
    "Bag loading",
    "1225",
    "1145",
    stop,
    "Loaders",
    "1155",
    "1215",
  ])
  answer(tab, ["Too few loaders", "Loaders", "1145", "Too few loaders"])
  expect tab.count(css(".causes td", text: "R2")) == 2
  expect line(tab) == "ZX 9, 30 min late: R2 30. Unexplained 0."
  change(tab, "Why bag loading was kept waiting", ["Loaders were on another flight"])
  expect line(tab) == "ZX 9, 30 min late: R1 20, R2 10. Unexplained 0."
}

test "ties go in alphabetical order" {
  tab = open_due_out("1200", ["1230", "Boarding", "1215", "No clearance from the tower", "1145"])
  answer(tab, ["Too many cabin bags", "Crew", "1145", "Crew transport was late"])
  expect line(tab) == "ZX 9, 30 min late: A1 10, D1 10, P2 10. Unexplained 0."
  change(tab, "Why the crew was late", ["Not known"])
  expect line(tab) == "ZX 9, 30 min late: A1 10, P2 10. Unexplained 10."
}

test "a report with nothing known has no codes" {
  expect line(open_due_out("1200", ["1230", "Not known"]))
    == "ZX 9, 30 min late: no codes. Unexplained 30."
}

test "there's no line while a cause waits to be confirmed, across midnight" {
  tab = open_due_out("2345", [
    "0030",
    "Boarding",
    "0025",
    "2320",
    stop,
    "Technical check",
    "2345",
    "0020",
  ])
  answer(tab, ["A defect had to be repaired", "Too many cabin bags"])
  expect line(tab) == "ZX 9, 45 min late: T2 35, P2 10. Unexplained 0."
  change(tab, "Boarding could go on", ["0022"])
  expect asked(tab) == "Why was boarding kept waiting?" and has_no_line(tab)
  tab.click("Continue")
  expect line(tab) == "ZX 9, 45 min late: T2 37, P2 8. Unexplained 0."
}

test "a report with five codes gives four, and still adds up" {
  tab = finished_report()
  change(tab, "Cleaning started", ["2329", "Cleaners were on another flight"])
  expect text_of(tab, ".causes td:nth-child(2)") == "I2 | C1 | C2 | P2 | R7"
  expect text_of(tab, ".causes td:last-child") == "19 | 3 | 8 | 3 | 4"
  expect line(tab) == "TN 412, 37 min late: I2 19, C2 8, R7 4, C1 3. Other codes 3. Unexplained 0."
}

test "the line follows a correction to the flight, and one that's made in another tab" {
  tab = open_answered(lisbon, lisbon_steps)
  expect line(tab) == lisbon_line
  edit_flight(tab, [("Flight number", "ZX 9"), ("Scheduled departure", "2355")])
  expect line(tab) == "ZX 9, 27 min late: C2 11, I2 9, R7 4, P2 3. Unexplained 0."

  change(test_tabs.open_tab("/?flight=100"), "Why cleaning overran", ["Another reason"])
  expect line(tab) == "ZX 9, 27 min late: X1 11, I2 9, R7 4, P2 3. Unexplained 0."
  revisit(tab, "What finished last")
  expect has_no_line(tab)
}

test "the line is under the statement, on a phone and in print, however long the flight number" {
  set_time_limit(120s)
  number = each("TN 412", "TN  412", "W".repeat(80))
  tab = open_answered(Flight { ..lisbon, number }, lisbon_steps)
  expected = lisbon_line.replace("TN 412", number)
  tab.resize(360, 700)
  tab.click("Copy codes")
  expect tab.copied() == expected
  for is_printing in [false, true] {
    tab.set_printing(is_printing)

    // A test reads any run of spaces on the page as one.
    expect text_of(tab, ".log-line") == expected.replace("  ", " ")
    expect tab.is_visible("Delay codes")
    expect not tab.overflows_horizontally(css(".delay-codes"))
    (above, box) = (tab.bounding_box(css(".statement")), tab.bounding_box(css(".log-line")))
    expect box.y > above.y + above.height and box.x >= 0.0 and box.x + box.width <= 360.0
  }
}
