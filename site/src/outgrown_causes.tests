// A cause is good for the minutes that it was given for, and has to be confirmed for more.
import test_tabs { open_tab }
import ./steps { asked, change, figures, finished_report, revisit, text_of }

with test_tabs

test "a mistyped pushback doesn't charge the tug with 724 minutes" {
  tab = finished_report()
  change(tab, "The aircraft pushed back", ["1222"])
  expect figures(tab) == "757 unexplained + 0 assigned = 757 min late"
  expect text_of(tab, "#background")
    .ends_with("This accounts for 724 minutes. You gave this cause for 4 minutes.")
}

test "a cause that has outgrown its minutes is unanswered until it's confirmed" {
  tab = finished_report()
  first = text_of(tab, ".statement")
  change(tab, "What finished last", ["Everything was ready in time"])
  if each(false, true) { tab.reload() }
  expect asked(tab) == "Why did pushback start late?" and tab.is_checked("No tug at the stand")
  expect text_of(tab, "#background")
    .ends_with("This accounts for 37 minutes. You gave this cause for 4 minutes.")
  expect figures(tab) == "37 unexplained + 0 assigned = 37 min late"

  tab.click("Continue")
  expect text_of(tab, ".statement").contains("Late start cost 37 minutes: no tug at the stand")
  change(tab, "What finished last", ["Boarding"])
  expect text_of(tab, ".statement") == first
}

test "a cause can shrink and grow back, and later answers wait behind one that has grown" {
  tab = finished_report()
  change(tab, "The aircraft pushed back", ["0020"])
  expect figures(tab) == "0 unexplained + 35 assigned = 35 min late"
  expect text_of(tab, ".statement").contains("cost 2 minutes: no tug")
  change(tab, "The aircraft pushed back", ["0022"])
  expect text_of(tab, ".statement").contains("cost 4 minutes: no tug")

  change(tab, "Cleaning started", ["2320"])
  expect asked(tab) == "Why did cleaning take so long?"
  expect text_of(tab, "#background")
    .ends_with("This accounts for 17 minutes. You gave this cause for 11 minutes.")
  expect figures(tab) == "30 unexplained + 7 assigned = 37 min late"
  tab.click("Continue")
  expect asked(tab) == "Statement of delay"
  expect text_of(tab, ".segment") == "4 Pushback | 3 Boarding | 17 Cleaning | 13 Inbound aircraft"
}

test "a cause that isn't known is kept at any size" {
  tab = finished_report()
  change(tab, "Why pushback was late", ["Not known"])
  change(tab, "The aircraft pushed back", ["0025"])
  expect text_of(tab, ".statement").ends_with("Assigned: 33 minutes. Unexplained: 7 minutes.")
}

test "a cause that's confirmed for fewer minutes is good for just those" {
  tab = finished_report()
  change(tab, "The aircraft pushed back", ["0019"])
  revisit(tab, "Why pushback was late")
  expect text_of(tab, "#background").ends_with("This accounts for 1 minute.")
  tab.click("Continue")
  expect asked(tab) == "When did boarding start?"
  change(tab, "The aircraft pushed back", ["0020"])
  expect text_of(tab, "#background").ends_with("2 minutes. You gave this cause for 1 minute.")
}

test "putting a mistyped time right brings its cause back with no question" {
  tab = finished_report()
  change(tab, "The aircraft pushed back", ["1222"])
  change(tab, "The aircraft pushed back", ["0022"])
  expect figures(tab) == "0 unexplained + 37 assigned = 37 min late"
}

test "the form doesn't say that another cause was given" {
  tab = finished_report()
  change(tab, "The aircraft pushed back", ["0023"])
  tab.click("Jet bridge fault")
  expect text_of(tab, "#background").ends_with("This accounts for 5 minutes.")
  tab.click("Continue")
  expect text_of(tab, ".statement").contains("cost 5 minutes: jet bridge fault")
}

test "another tab, and the list of flights, count an outgrown cause as unanswered" {
  tab = finished_report()
  (other, list) = (open_tab("/?flight=1"), open_tab("/"))
  change(tab, "The aircraft pushed back", ["0023"])
  expect text_of(list, ".flight .status") == "In progress, 0 of 38 min assigned"
  other.click("Continue")
  expect figures(tab) == "0 unexplained + 38 assigned = 38 min late"
}
