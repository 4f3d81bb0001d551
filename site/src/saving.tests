// Answers are saved as they're given, and the page never looks saved when it isn't.
import test_tabs { BrowserTab, css, open_tab }
import ./rules/examples { lisbon, lisbon_steps }
import ./steps {
  add_flight, answer, asked, figures, lisbon_replies, open_answered, open_flight, reschedule,
  text_of,
}

with test_tabs

test "answers outlast a reload, and belong to their own flight" {
  tab = open_flight("TN 412 to Lisbon")
  answer(tab, ["0022", "Boarding"])
  tab.reload()
  expect asked(tab) == "When did boarding finish?"
  tab.click("Late Departure Report")
  tab.click("TN 230 to Oslo")
  expect asked(tab) == "When did the aircraft push back?"

  answer(tab, ["0038"])
  tab.click("Start over")
  tab.click("Erase")
  tab.visit("/?flight=1")
  expect asked(tab) == "When did boarding finish?"
}

test "two tabs keep each other's flights, and a removed one goes from both" {
  (tab, other) = (open_tab("/"), open_tab("/"))
  add_flight(tab, "Accra", "1000")
  add_flight(other, "Quito", "1100")
  answer(tab, ["1010"])
  answer(other, ["1120"])
  expect figures(tab) == "10 unexplained + 0 assigned = 10 min late"

  other.visit(tab.address())
  tab.click("Remove")
  tab.click("Erase")
  expect tab.address() == "/"
  expect text_of(other, ".flight a").starts_with("ZX 9 to Quito | TN 412 to Lisbon")
  expect text_of(other, ".flight .status") == "In progress, 0 of 20 min assigned"
}

const warning = "Your changes aren't saved, and a reload will lose them."

fn is_warned(tab: BrowserTab) -> Bool {
  while tab.is_visible("Dismiss") { tab.click("Dismiss") }
  tab.has_text(css("body"), warning)
}

test "while storage is full every page says so, until a save succeeds" {
  tab = open_flight("TN 412 to Lisbon")
  tab.set_storage_full(true)
  for reply in lisbon_replies {
    answer(tab, [reply])
    expect is_warned(tab)
  }

  expect figures(tab) == "0 unexplained + 37 assigned = 37 min late"
  statement = text_of(tab, ".statement")
  tab.click("Copy statement")
  expect tab.copied() == tab.texts(css(".statement p")).join("\n")
  tab.click("All flights")
  expect is_warned(tab)

  tab.click("TN 412 to Lisbon")
  tab.set_storage_full(false)
  expect is_warned(tab)
  tab.type("Remarks (optional)", "The tug came late")
  expect not is_warned(tab)
  tab.reload()
  expect text_of(tab, ".statement") == "{statement} Remarks: The tug came late"
}

test "the warning stays in view on a phone, has no button, and isn't printed" {
  set_time_limit(120s)
  tab = open_answered(lisbon, lisbon_steps)
  tab.resize(320, 568)
  tab.set_storage_full(true)
  tab.type("Remarks (optional)", "The tug came late")
  tab.focus(css(".answers li:last-child button"))
  expect tab.bounding_box(css("h1")).y < -568.0 and tab.bounding_box(css(".unsaved")).y == 0.0
  expect not tab.overflows_horizontally(css("html"))
  expect not tab.is_visible("Dismiss") and is_warned(tab)
  tab.set_printing(true)
  expect not is_warned(tab)
}

test "another tab's save doesn't end the warning, and neither tab loses its answers" {
  (tab, other) = (open_tab("/?flight=1"), open_tab("/?flight=2"))
  tab.set_storage_full(true)
  answer(tab, ["0022"])
  tab.set_storage_full(false)
  answer(other, ["1338"])
  expect is_warned(tab) and not is_warned(other)

  answer(tab, lisbon_replies[1..])
  expect is_warned(tab) and figures(tab) == "0 unexplained + 37 assigned = 37 min late"
  other.reload()
  expect figures(other) == "28 unexplained + 0 assigned = 28 min late"
}

type Change = answer | same_answer | remark | correct_flight | start_over | add_flight

// Each of these saves something, on a report that's finished, or else is empty.
fn make(tab: BrowserTab, change: Change) {
  is_finished = tab.is_visible("Start over")
  match change {
    :correct_flight => reschedule(tab, "2350")
    :add_flight => {
      tab.click("All flights")
      add_flight(tab, "Accra", "2345")
    }
    _ if not is_finished => answer(tab, ["0022"])
    :answer => steps.change(tab, "The aircraft pushed back", ["0020"])
    :same_answer => {
      tab.click("Back")
      tab.click("Continue")
    }
    :remark => tab.type("Remarks (optional)", "The tug came late")
    :start_over => {
      tab.click("Start over")
      tab.click("Erase")
    }
  }
}

// What a reload could lose, in the open report and then in the list, and whether each warns of it.
fn contents(tab: BrowserTab) -> (Text, Bool, Bool) {
  if tab.is_visible("Leave it as it was") { tab.click("Leave it as it was") }
  (report, is_report_warned) = (text_of(tab, "h1 + p, .answers b, .statement"), is_warned(tab))
  tab.click("Late Departure Report")
  ("{report} | {text_of(tab, ".flight")}", is_report_warned, is_warned(tab))
}

test "whatever is changed, the page warns unless a reload would bring it all back" {
  set_time_limit(120s)
  tab = open_answered(lisbon, lisbon_steps)
  tab.set_storage_full(true)
  make(tab, Change.all[each(0..Change.all.size)])

  var is_full = true
  if each(false, true) {
    is_full = each(false, true)
    tab.set_storage_full(is_full)
    make(tab, Change.all[each(0..Change.all.size)])
  }

  address = tab.address()
  (shown, is_report_warned, is_list_warned) = contents(tab)
  expect is_report_warned == is_list_warned
  expect is_full or not is_report_warned

  tab.visit(address)
  (kept, is_still_warned, _) = contents(tab)
  expect is_report_warned or kept == shown
  expect not is_still_warned
}
