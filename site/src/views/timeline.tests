import test_tabs { BrowserTab, css }
import ../steps { answer, open_flight, text_of }

with test_tabs

fn place(tab: BrowserTab, selector: Str) -> Text? { tab.attribute(css(selector), "style") }

// With a delay of 40, the axis runs for 100 minutes from 22:50, so a minute is one percent.
test "the plan, the real times and the lost minutes are drawn where they happened" {
  tab = open_flight("TN 412 to Lisbon")
  answer(tab, ["0025", "Boarding", "0016", "No tug at the stand"])
  expect text_of(tab, ".lane p") == "Boarding until 00:16 | Pushback 00:25"

  answer(tab, ["2350"])
  expect text_of(tab, ".lane p") == "Boarding 23:50–00:16 | Pushback 00:25"
  expect text_of(tab, ".ticks span") == "23:00 | 23:30 | 00:00 | 00:30"
  expect place(tab, ".ticks span:first-child") == "left: 10%;"
  expect place(tab, ".lane-boarding .planned") == "left: 30%; width: 20%;"
  expect place(tab, ".lane-boarding .actual") == "left: 60%; width: 26%;"
  expect place(tab, ".lane-boarding .loss") == "left: 80%; width: 6%;"
  expect place(tab, ".lane-pushback .loss") == "left: 91%; width: 4%;"
  expect text_of(tab, ".loss.unexplained") == "6"

  answer(tab, ["Too many cabin bags"])
  expect text_of(tab, ".loss.unexplained") == ""
  expect text_of(tab, ".loss.category-passengers") == "6"
}
