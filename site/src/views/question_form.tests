import test_tabs
import ../steps { answer, asked, change, figures, finished_report, text_of }

with test_tabs

test "a mistyped pushback doesn't charge the tug with 724 minutes" {
  tab = finished_report()
  change(tab, "The aircraft pushed back", ["1222"])
  expect figures(tab) == "757 unexplained + 0 assigned = 757 min late"
  expect text_of(tab, "#background")
    .ends_with("This accounts for 724 minutes. You gave this cause for 4 minutes.")
}

test "a cause that has outgrown its minutes is unanswered until it's confirmed" {
  tab = finished_report()
  first = text_of(tab, ".statement")
  change(tab, "What finished last", ["Everything was ready in time"])
  if each(false, true) { tab.reload() }
  expect asked(tab) == "Why did pushback start late?" and tab.is_checked("No tug at the stand")
  expect text_of(tab, "#background")
    .ends_with("This accounts for 37 minutes. You gave this cause for 4 minutes.")
  expect figures(tab) == "37 unexplained + 0 assigned = 37 min late"

  tab.click("Continue")
  expect text_of(tab, ".statement").contains("Late start cost 37 minutes: no tug at the stand")
  change(tab, "What finished last", ["Boarding"])
  expect text_of(tab, ".statement") == first
}

test "a cause can shrink and grow back, and later answers wait behind one that has grown" {
  tab = finished_report()
  change(tab, "The aircraft pushed back", ["0020"])
  expect figures(tab) == "0 unexplained + 35 assigned = 35 min late"
  expect text_of(tab, ".statement").contains("cost 2 minutes: no tug")
  change(tab, "The aircraft pushed back", ["0022"])
  expect text_of(tab, ".statement").contains("cost 4 minutes: no tug")

  change(tab, "Cleaning started", ["2320"])
  expect asked(tab) == "Why did cleaning take so long?"
  expect text_of(tab, "#background")
    .ends_with("This accounts for 17 minutes. You gave this cause for 11 minutes.")
  expect figures(tab) == "30 unexplained + 7 assigned = 37 min late"
  tab.click("Continue")
  expect asked(tab) == "Statement of delay"
  expect text_of(tab, ".segment") == "4 Pushback | 3 Boarding | 17 Cleaning | 13 Inbound aircraft"
}
