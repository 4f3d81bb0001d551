import test_tabs { css, open_tab }
import ../steps { add_flight, answer, edit_flight, figures, text_of }

with test_tabs

test "a half-filled flight isn't saved" {
  tab = open_tab("/")
  add_flight(tab, " ", "2460")
  expect text_of(tab, ".problem") == "Enter the flight number and the destination."
  tab.type("Destination", "Accra")
  tab.click("Save flight")
  expect text_of(tab, ".problem") == "Enter a 24-hour time, such as 0935 or 21:05."
  tab.click("Cancel")
  expect not text_of(tab, ".flight a").contains("Accra")
}

test "a stray click beside the dialog doesn't throw away what was typed" {
  set_time_limit(120s)
  tab = open_tab("/")
  tab.click("Report another flight")
  tab.type("Flight number", "ZX 9")
  tab.point_at(css("dialog"), -100.0, 20.0)
  tab.pointer_down()
  tab.pointer_up()
  expect tab.value("Flight number") == "ZX 9"
  tab.press("escape")
  expect tab.count(css("dialog")) == 0
}

test "correcting a flight keeps its answers, and measures them again" {
  tab = open_tab("/")
  add_flight(tab, "Accra", "2350")
  answer(tab, ["0030", "Boarding", "0025"])
  expect figures(tab) == "40 unexplained + 0 assigned = 40 min late"

  edit_flight(tab, [("Scheduled departure", "0005"), ("Turnaround plan", "Long haul, 90 minutes")])
  expect figures(tab) == "25 unexplained + 0 assigned = 25 min late"
  expect text_of(tab, "#background") == "The plan gives it 35 minutes, from 23:25."
}

test "correcting a flight leaves those before and after it as they were" {
  tab = open_tab("/")
  for (destination, scheduled) in [("Accra", "1000"), ("Quito", "1100"), ("Hanoi", "1200")] {
    add_flight(tab, destination, scheduled)
    answer(tab, ["1230"])
    tab.click("All flights")
  }

  tab.click("ZX 9 to Quito")
  edit_flight(tab, [("Destination", "Lima"), ("Scheduled departure", "1115")])
  tab.click("All flights")
  tab.reload()
  expect text_of(tab, ".flight a").starts_with("ZX 9 to Hanoi | ZX 9 to Lima | ZX 9 to Accra | TN")
  expect text_of(tab, ".flight .time").starts_with("12:00 | 11:15 | 10:00 | 23:45")
  expect text_of(tab, ".flight .status")
    == [30, 75, 150].map(it => "In progress, 0 of {it} min assigned").join(" | ")
}
