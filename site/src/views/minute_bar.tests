import test_tabs { BrowserTab, css }
import ../rules/charges
import ../rules/examples { Walk }
import ../steps {
  answer, change, figures, finished_report, lisbon_replies, open_answered, open_due_out,
  open_flight, stop, text_of,
}

with test_tabs

test "the unexplained minutes go down as each cause is named" {
  tab = open_flight("TN 412 to Lisbon")
  left = [37, 37, 37, 33, 33, 30, 30, 30, 30, 19, 19, 19, 0]
  for i, reply in lisbon_replies {
    answer(tab, [reply])
    expect figures(tab) == "{left[i]} unexplained + {37 - left[i]} assigned = 37 min late"
  }

  expect text_of(tab, ".segment") == "4 Pushback | 3 Boarding | 11 Cleaning | 19 Inbound aircraft"
}

test "each part of the bar is as wide as its share of the delay" {
  tab = open_flight("TN 655 to Naples")
  answer(tab, ["0750", "Bag loading", "0740", "Not known", "0712", "Too few loaders"])
  expect figures(tab) == "12 unexplained + 8 assigned = 20 min late"
  expect tab.attribute(css(".segment"), "style") == "width: 40%;"
  expect tab.attribute(css(".remainder"), "style") == "width: 60%;"
}

// The minutes are those of each cause, from right to left.
fn expect_bar_fits(tab: BrowserTab, minutes: [Int], delay: Int) {
  (bar, form) = (tab.bounding_box(css(".bar")), tab.bounding_box(css(".report")))
  expect bar.x == form.x and bar.width == form.width
  expect not tab.overflows_horizontally(css("html"))
  if minutes.is_empty() { return }

  // The bar's border is 2 px wide.
  var right = bar.x + bar.width - 2.0
  parts = tab.bounding_boxes(css(".segment"))
  expect parts.size == minutes.size
  for i, part in parts {
    width = (bar.width - 4.0) * F64(minutes[i]) / F64(delay)
    right -= width
    expect (part.width - width).abs() < 0.5 and (part.x - right).abs() < 0.5
  }
}

fn expect_fits_everywhere(tab: BrowserTab, minutes: [Int], delay: Int) {
  for width in [320, 360, 390] {
    tab.resize(width, 700)
    expect_bar_fits(tab, minutes, delay)
  }

  // This is as wide as A4 is inside its margins.
  tab.resize(720, 1000)
  tab.set_printing(true)
  expect_bar_fits(tab, minutes, delay)
}

test "a bar of five causes fits a phone and a sheet of paper" {
  set_time_limit(120s)
  tab = open_due_out("1200", [
    "1240",
    "Bag loading",
    "1230",
    "No tug at the stand",
    "1155",
    stop,
    "Connecting luggage",
    "1200",
    "1210",
    "Connecting flight was late",
    "Too few loaders",
    "Connecting luggage",
    "1150",
    "Loaders were on another flight",
    "Baggage sorter jammed",
  ])
  expect_fits_everywhere(tab, [5, 5, 10, 5, 15], 40)
}

test "a bar of nine causes fits a phone and a sheet of paper" {
  set_time_limit(120s)
  tab = open_due_out("1200", [
    "1400",
    "Loadsheet",
    "1350",
    "No tug at the stand",
    "1335",
    "Computer system was down",
    "Bag loading",
    "1325",
    "Late change to the load",
    "1235",
    stop,
    "Connecting luggage",
    "1245",
    "1300",
    "Baggage sorter jammed",
    "A bag had to be taken off",
    "Unloading",
    "1225",
    "Loaders were on another flight",
    "1200",
    "Belt loader broke down",
    "Inbound aircraft",
    "1145",
    "Ramp closed for weather",
    "Weather on the way in",
  ])
  expect_fits_everywhere(tab, [5, 10, 10, 15, 15, 10, 10, 12, 33], 120)
}

test "Lisbon's bar fits a phone and a sheet of paper with a fifth cause" {
  set_time_limit(120s)
  tab = finished_report()
  change(tab, "Cleaning started", ["2329", "Cleaners were on another flight"])
  expect_fits_everywhere(tab, [4, 3, 8, 3, 19], 37)
}

type Width = Int where 320 <= it <= 1000

test "any report fits any screen, and its bar is divided as its minutes are" (
  walk: Walk,
  width: Width,
) {
  set_time_limit(120s)
  report = walk.reports().last() else never
  tab = open_answered(report.flight, report.steps.map(step => (step.question, step.answer)))
  assigned = charges.of(report.ledger.losses).filter(charge => charge.cause is not none)
  for pixels in [320, width] {
    tab.resize(pixels, 700)
    expect_bar_fits(tab, assigned.map(charge => charge.minutes), walk.delay)
  }
}
