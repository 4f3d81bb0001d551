import test_tabs { BrowserTab, css }
import ../rules/examples { lisbon }
import ../steps { answer, open_due_out, open_flight, stop, text_of }
import ../words/times

with test_tabs

fn place(tab: BrowserTab, selector: Str) -> Text? { tab.attribute(css(selector), "style") }

// With a delay of 40, the axis runs for 100 minutes from 22:50, so a minute is one percent.
test "the plan, the real times and the lost minutes are drawn where they happened" {
  tab = open_flight("TN 412 to Lisbon")
  answer(tab, ["0025", "Boarding", "0016", "No tug at the stand"])
  expect text_of(tab, ".lane p") == "Boarding until 00:16 | Pushback 00:25"

  answer(tab, ["2350"])
  expect text_of(tab, ".lane p") == "Boarding 23:50–00:16 | Pushback 00:25"
  expect text_of(tab, ".ticks span") == "23:00 | 23:30 | 00:00 | 00:30"
  expect place(tab, ".ticks span:first-child") == "left: 10%;"
  expect place(tab, ".lane-boarding .planned") == "left: 30%; width: 20%;"
  expect place(tab, ".lane-boarding .actual") == "left: 60%; width: 26%;"
  expect place(tab, ".lane-boarding .loss") == "left: 80%; width: 6%;"
  expect place(tab, ".lane-pushback .loss") == "left: 91%; width: 4%;"
  expect text_of(tab, ".loss.unexplained") == "6"

  answer(tab, ["Too many cabin bags"])
  expect text_of(tab, ".loss.unexplained") == ""
  expect text_of(tab, ".loss.category-passengers") == "6"
}

// Here the axis runs for 100 minutes from 11:05.
test "a stop is a break in the job, and its minutes are drawn while they're asked about" {
  tab = open_due_out("1200", [
    "1240",
    "Bag loading",
    "1235",
    "1130",
    stop,
    "Loaders",
    "1150",
    "1220",
  ])
  expect text_of(tab, ".lane-bags p")
    == "Bag loading 11:30–12:35 | Stopped for the loaders 11:50–12:20"
  expect place(tab, ".lane-bags .planned + .actual") == "left: 25%; width: 20%;"
  expect place(tab, ".stop") == "left: 45%; width: 30%;"
  expect place(tab, ".actual + .actual") == "left: 75%; width: 15%;"
  expect place(tab, ".stop ~ .loss") == "left: 50%; width: 25%;"
  expect text_of(tab, ".loss.unexplained") == "15 | 25"

  answer(tab, ["Ramp closed for weather"])
  expect text_of(tab, ".loss.unexplained") == "15"
    and text_of(tab, ".loss.category-airport") == "25"
}

test "an overrun is drawn on both sides of a stop, on a phone and in print too" {
  set_time_limit(120s)
  tab = open_due_out("2345", [
    "0030",
    "Boarding",
    "0025",
    "2320",
    stop,
    "Technical check",
    "2345",
    "0020",
  ])
  answer(tab, ["A defect had to be repaired", "Too many cabin bags"])
  if each(false, true) { tab.set_printing(true) } else { tab.resize(360, 700) }
  expect not tab.overflows_horizontally(css("html"))
  expect drawn_at(tab, ".lane-boarding .planned + .actual") == "23:20–23:45"
  expect drawn_at(tab, ".actual + .actual") == "00:20–00:25"
  expect drawn_at(tab, ".stop") == "23:45–00:20"
  expect drawn_at(tab, ".stop ~ .loss") == "23:45–00:20"
  expect drawn_at(tab, ".actual + .loss") == "23:40–23:45"
  expect drawn_at(tab, ".loss + .loss") == "00:20–00:25"
}

// Measures something on the screen against boarding's plan, which is 20 minutes from 23:20.
fn drawn_at(tab: BrowserTab, selector: Str) -> Text {
  (ruler, box) = (tab.bounding_box(css(".lane-boarding .planned")), tab.bounding_box(css(selector)))
  expect box.height > 10.0
  [box.x, box.x + box.width]
    .map(
      x => times.without_day(
        ((20.0 * (x - ruler.x) / ruler.width).round().to_int() else never) - 25,
        lisbon,
      )
    )
    .join("–")
}
