// Remarks are in the statement only while the jobs that they were written for are in the report.
import test_tabs { BrowserTab, css }
import ./steps { answer, asked, change, finished_report, open_due_out, stop, text_of }

with test_tabs

fn with_remarks_set_aside() -> BrowserTab {
  tab = finished_report()
  tab.type("Remarks (optional)", "Cleaners were slow")
  change(tab, "What boarding waited for", ["Fueling"])
  answer(tab, ["2338", "Gate staff were not ready", "2326", "Inbound aircraft"])
  tab
}

test "remarks leave the statement with their branch, and come back with it or when they're kept" {
  tab = with_remarks_set_aside()
  expect text_of(tab, ".segment") == "4 Pushback | 3 Boarding | 12 Boarding | 18 Inbound aircraft"
  expect text_of(tab, ".statement").ends_with("Unexplained: 0 minutes.")
  tab.click("Copy statement")
  expect tab.copied() == tab.texts(css(".statement p")).join("\n")
  expect tab.value("Remarks (optional)") == "Cleaners were slow"
  expect text_of(tab, ".set-aside p")
    == "These remarks are left out of the statement, because the report no longer includes cleaning."

  change(tab, "What boarding waited for", ["Cleaning"])
  expect text_of(tab, ".statement").ends_with("Remarks: Cleaners were slow")
  expect tab.count(css(".set-aside")) == 0

  change(tab, "What boarding waited for", ["Fueling"])
  tab.click("Keep these remarks")
  expect tab.is_focused("Remarks (optional)")
  if each(false, true) { tab.reload() }
  expect text_of(tab, ".statement").ends_with("Remarks: Cleaners were slow")
  expect tab.count(css(".set-aside")) == 0
}

test "editing remarks puts them back, and ties them to the jobs that are there now" {
  tab = with_remarks_set_aside()
  tab.reload()
  expect tab.value("Remarks (optional)") == "Cleaners were slow"
  tab.type("Remarks (optional)", "Fuelers were slow")
  expect text_of(tab, ".statement").ends_with("Remarks: Fuelers were slow")

  change(tab, "What finished last", ["Fueling"])
  tab.click("Continue")
  expect text_of(tab, ".set-aside p").ends_with("includes boarding or the inbound aircraft.")
}

test "blank remarks get no notice" {
  tab = with_remarks_set_aside()
  tab.type("Remarks (optional)", each("", " "))
  change(tab, "What boarding waited for", ["Cleaning"])
  expect asked(tab) == "Statement of delay" and tab.count(css(".set-aside")) == 0
}

test "remarks stay when a job joins the report" {
  tab = finished_report()
  tab.type("Remarks (optional)", "Cleaners were slow")
  change(tab, "What cleaning waited for", ["Deboarding", "2326", "2316", "Inbound aircraft"])
  expect text_of(tab, ".statement").ends_with("Remarks: Cleaners were slow")
}

test "the notice on remarks names a thing once, though it was awaited twice" {
  tab = open_due_out("1200", [
    "1230",
    "Bag loading",
    "1225",
    "1145",
    stop,
    "Loaders",
    "1155",
    "1215",
  ])
  answer(tab, ["Not known", "Loaders", "1145", "Not known"])
  tab.type("Remarks (optional)", "Nobody came")
  change(tab, "What finished last", ["Everything was ready in time", "Not known"])
  expect text_of(tab, ".set-aside p").ends_with("includes bag loading or the loaders.")
}

test "a printed report has its statement, and no buttons, remarks box or remarks set aside" {
  set_time_limit(120s)
  tab = with_remarks_set_aside()
  statement = text_of(tab, ".statement")
  screen_only = [
    "Copy statement", "Copy codes", "Print", "Back", "Start over", "Keep these remarks",
    css("textarea"), css(".set-aside p"),
  ]
  for target in screen_only { expect tab.is_visible(target) }

  tab.set_printing(true)
  expect tab.is_visible(css(".statement")) and text_of(tab, ".statement") == statement
  for target in screen_only { expect not tab.is_visible(target) }
  expect not tab.screen().contains("Cleaners were slow")

  // The table's headings are buttons that sort it, but they print as headings.
  expect text_of(tab, "button") == text_of(tab, "th button")

  tab.set_printing(false)
  tab.click("Keep these remarks")
  tab.set_printing(true)
  expect tab.screen().contains("Remarks: Cleaners were slow")
}
