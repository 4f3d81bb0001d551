import test_tabs { BrowserTab, css }
import ../steps { answer, asked, change, figures, finished_report, open_flight, revisit, text_of }

with test_tabs

test "overlapping jobs share out the delay, and the statement is copied as it's shown" {
  tab = open_flight("TN 230 to Oslo")
  answer(tab, ["0038", "Boarding", "0033", "0013", "Fueling", "0016", "2358"])
  expect text_of(tab, "#background")
    == "It took 18 minutes, and the plan allows 12. Not all of the extra time held up the flight. This accounts for 3 minutes."
  answer(tab, ["Captain asked for more fuel", "None of these", "Fuel truck came late"])
  tab.type("Remarks (optional)", "Fire crew stood by.")
  tab.reload()
  tab.click("Copy statement")

  expected = """
    TN 230 to Oslo was due out at 00:20 and pushed back at 00:38, 18 minutes late.

    1. Fueling ran from 23:58 to 00:16. Late start cost 15 minutes: fuel truck came late (F1). Overrun cost 3 minutes: captain asked for more fuel (F2).
    2. Boarding waited for fueling and ran from 00:13 to 00:33.
    3. Pushback waited for boarding and began at 00:38.

    Boarding finished last, but accounts for none of the delay. Assigned: 18 minutes. Unexplained: 0 minutes.

    Remarks: Fire crew stood by.
    """
  expect tab.copied() == expected
  expect tab.texts(css(".statement p")).join("\n") == expected
  expect text_of(tab, ".stamp") == "Every minute assigned"
}

test "the table lists the minutes that have no cause too" {
  tab = open_flight("TN 655 to Naples")
  answer(tab, ["0749", "Bag loading", "0737", "Not known", "0717", "Loaders", "0717"])
  answer(tab, ["Loaders were on another flight"])
  expect text_of(tab, ".stamp") == "7 minutes unexplained"
  expect text_of(tab, ".causes td")
    == "Loaders were on another flight | R1 | Ramp and bags | Loaders | 12 | Not known | – | Unexplained | Pushback | 7"

  revisit(tab, "The loaders arrived")
  tab.click("Time not known")
  expect text_of(tab, ".stamp") == "19 minutes unexplained"
  expect text_of(tab, ".causes td")
    == "Not traced | – | Unexplained | – | 12 | Not known | – | Unexplained | Pushback | 7"
}

test "the statement says nothing of an abandoned branch" {
  tab = finished_report()
  expect text_of(tab, ".statement").contains("Boarding")
  revisit(tab, "What finished last")
  answer(tab, ["Everything was ready in time"])
  tab.click("Continue")
  expect tab.texts(css(".statement p"))[2..] == [
    "1. Pushback began at 00:22. Late start cost 37 minutes: no tug at the stand (R7).",
    "",
    "Assigned: 37 minutes. Unexplained: 0 minutes.",
  ]
}

test "starting over asks first, and then forgets everything" {
  tab = finished_report()
  tab.click("Start over")
  tab.click("Cancel")
  expect asked(tab) == "Statement of delay"

  tab.click("Start over")
  tab.click("Erase")
  answer(tab, ["0022"])
  expect asked(tab) == "What finished last?"
  expect figures(tab) == "37 unexplained + 0 assigned = 37 min late"
}

test "starting over on the first question empties its field" {
  tab = open_flight("TN 412 to Lisbon")
  answer(tab, ["0022"])
  tab.click("Back")
  tab.click("Start over")
  tab.click("Erase")
  expect tab.value("Time, 24-hour") == ""
}

test "starting over from an earlier question closes that question" {
  tab = open_flight("TN 412 to Lisbon")
  answer(tab, ["0022", "Boarding"])
  tab.click("Back")
  tab.click("Start over")
  tab.click("Erase")
  answer(test_tabs.open_tab("/?flight=1"), ["0022", "Boarding"])
  expect asked(tab) == "When did boarding finish?"
}

fn with_remarks_set_aside() -> BrowserTab {
  tab = finished_report()
  tab.type("Remarks (optional)", "Cleaners were slow")
  change(tab, "What boarding waited for", ["Fueling"])
  answer(tab, ["2338", "Gate staff were not ready", "2326", "Inbound aircraft"])
  tab
}

test "remarks leave the statement with their branch, and come back with it or when they're kept" {
  tab = with_remarks_set_aside()
  expect text_of(tab, ".segment") == "4 Pushback | 3 Boarding | 12 Boarding | 18 Inbound aircraft"
  expect text_of(tab, ".statement").ends_with("Unexplained: 0 minutes.")
  tab.click("Copy statement")
  expect tab.copied() == tab.texts(css(".statement p")).join("\n")
  expect tab.value("Remarks (optional)") == "Cleaners were slow"
  expect text_of(tab, ".set-aside p")
    == "These remarks are left out of the statement, because the report no longer includes cleaning."

  change(tab, "What boarding waited for", ["Cleaning"])
  expect text_of(tab, ".statement").ends_with("Remarks: Cleaners were slow")
  expect tab.count(css(".set-aside")) == 0

  change(tab, "What boarding waited for", ["Fueling"])
  tab.click("Keep these remarks")
  expect tab.is_focused("Remarks (optional)")
  if each(false, true) { tab.reload() }
  expect text_of(tab, ".statement").ends_with("Remarks: Cleaners were slow")
  expect tab.count(css(".set-aside")) == 0
}

test "editing remarks puts them back, and ties them to the jobs that are there now" {
  tab = with_remarks_set_aside()
  tab.reload()
  expect tab.value("Remarks (optional)") == "Cleaners were slow"
  tab.type("Remarks (optional)", "Fuelers were slow")
  expect text_of(tab, ".statement").ends_with("Remarks: Fuelers were slow")

  change(tab, "What finished last", ["Fueling"])
  tab.click("Continue")
  expect text_of(tab, ".set-aside p").ends_with("includes boarding or the inbound aircraft.")
}

test "blank remarks get no notice" {
  tab = with_remarks_set_aside()
  tab.type("Remarks (optional)", each("", " "))
  change(tab, "What boarding waited for", ["Cleaning"])
  expect asked(tab) == "Statement of delay" and tab.count(css(".set-aside")) == 0
}

test "remarks stay when a job joins the report" {
  tab = finished_report()
  tab.type("Remarks (optional)", "Cleaners were slow")
  change(tab, "What cleaning waited for", ["Deboarding", "2326", "2316", "Inbound aircraft"])
  expect text_of(tab, ".statement").ends_with("Remarks: Cleaners were slow")
}

test "a printed report has its statement, and no buttons, remarks box or remarks set aside" {
  set_time_limit(120s)
  tab = with_remarks_set_aside()
  statement = text_of(tab, ".statement")
  screen_only = [
    "Copy statement", "Copy codes", "Print", "Back", "Start over", "Keep these remarks",
    css("textarea"), css(".set-aside p"),
  ]
  for target in screen_only { expect tab.is_visible(target) }

  tab.set_printing(true)
  expect tab.is_visible(css(".statement")) and text_of(tab, ".statement") == statement
  for target in screen_only { expect not tab.is_visible(target) }
  expect not tab.screen().contains("Cleaners were slow")

  // The table's headings are buttons that sort it, but they print as headings.
  expect text_of(tab, "button") == text_of(tab, "th button")

  tab.set_printing(false)
  tab.click("Keep these remarks")
  tab.set_printing(true)
  expect tab.screen().contains("Remarks: Cleaners were slow")
}
