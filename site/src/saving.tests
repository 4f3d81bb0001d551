// The page never looks saved when it isn't.
import test_tabs { BrowserTab, css, open_tab }
import ./rules/examples { lisbon, long_chain_steps }
import ./steps { answer, lisbon_replies, open_answered, open_flight, reschedule, text_of }

with test_tabs

const warning = "Your changes aren't saved, and a reload will lose them."

fn is_warned(tab: BrowserTab) -> Bool {
  while tab.is_visible("Dismiss") { tab.click("Dismiss") }
  tab.has_text(css("body"), warning)
}

test "while storage is full every page says so, until a save succeeds" {
  tab = open_flight("TN 412 to Lisbon")
  tab.set_storage_full(true)
  for reply in lisbon_replies {
    answer(tab, [reply])
    expect is_warned(tab)
  }

  statement = text_of(tab, ".statement")
  tab.click("Copy statement")
  expect tab.copied() == tab.texts(css(".statement p")).join("\n")
  tab.click("All flights")
  expect is_warned(tab)

  tab.click("TN 412 to Lisbon")
  tab.set_storage_full(false)
  expect is_warned(tab)
  tab.type("Remarks (optional)", "The tug came late")
  expect not is_warned(tab)
  tab.reload()
  expect text_of(tab, ".statement") == "{statement} Remarks: The tug came late"
}

type Move = fill | free | reload | save(Change)

type Change =
  | pushback(is_late: Bool)
  | remark(u8)
  | schedule(is_late: Bool)
  | start_over
  | add_flight

fn make(tab: BrowserTab, made: Change) {
  match made {
    :pushback(is_late) => {
      if tab.count(css(".answers")) > 0 { steps.revisit(tab, "The aircraft pushed back") }
      answer(tab, [if is_late { "0022" } else { "0020" }])
      if tab.is_visible("Leave it as it was") { tab.click("Leave it as it was") }
    }
    :remark(number) if tab.is_visible("Remarks (optional)") =>
      tab.type("Remarks (optional)", "{number}")
    :start_over if tab.is_visible("Start over") => {
      tab.click("Start over")
      tab.click("Erase")
    }
    :add_flight => {
      tab.click("All flights")
      tab.click("Report another flight")
      tab.type("Flight number", "ZX 9")
      tab.type("Destination", "Accra")
      tab.type("Scheduled departure", "2345")
      tab.click("Save flight")
    }
    else => reschedule(tab, if made == :schedule(true) { "2350" } else { "2345" })
  }
}

// What a reload could lose: the open report, and the list of flights.
fn contents(tab: BrowserTab) -> Text {
  report = text_of(tab, "h1 + p, .answers b, .statement")
  is_warned_here = is_warned(tab)
  tab.click("Late Departure Report")
  expect is_warned(tab) == is_warned_here
  list = text_of(tab, ".flight")
  tab.back()
  "{report} | {list}"
}

test "whatever is done, the page warns unless a reload would bring it all back" (moves: [Move; 6]) {
  set_time_limit(120s)
  tab = open_answered(lisbon, long_chain_steps)
  tab.set_storage_full(true)
  var is_full = true, may_have_failed = false
  for move in moves {
    match move {
      :fill | :free => {
        is_full = move == :fill
        tab.set_storage_full(is_full)
      }
      :reload => {
        tab.visit("/?flight=100")
        may_have_failed = false
      }
      :save(made) => {
        make(tab, made)
        may_have_failed = is_full
      }
    }

    if is_warned(tab) {
      expect may_have_failed
    } else {
      fresh = open_tab(tab.address())
      expect contents(tab) == contents(fresh)
      fresh.close()
    }
  }
}
