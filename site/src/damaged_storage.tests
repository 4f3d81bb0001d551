// Saved text that's damaged or lost is never used in part, and the page goes on working.
import test_tabs { css, open_tab }
import ./samples
import ./steps { add_flight, answer, asked, edit_flight, figures, open_flight, store_desk, text_of }

with test_tabs

const saved_desk = `{"own_flights":[{"id":100,"number":"ZX 9","destination":"Accra",`
  + `"scheduled":1430,"plan":"long_haul"}],"next_id":101,"drafts":[[100,{"answers":[`
  + `[{"started":"pushback"},{"time":30}],[{"waited_for":"pushback"},{"job":"boarding"}],`
  + `[{"finished":"boarding"},{"time":20}],[{"why_late":"pushback"},{"cause":"no_tug"}]],`
  + `"remarks":""}]]}`

// The other tests damage this text, so it has to work while it's whole.
test "a saved report opens, and a correction changes only what was typed over" {
  tab = open_tab("/")
  store_desk(tab, saved_desk)
  tab.click("ZX 9 to Accra")
  edit_flight(tab, [("Flight number", "ZX 10")])
  expect text_of(tab, "h1") == "ZX 10 to Accra"
  expect tab.is_visible("Due out at 23:50 · 90-minute turnaround")
  expect figures(tab) == "35 unexplained + 5 assigned = 40 min late"
}

test "saved text that can't be read gives an empty form that works" {
  tab = open_flight("TN 412 to Lisbon")
  store_desk(tab, `{"drafts": 7}`)
  answer(tab, ["0022"])
  expect asked(tab) == "What finished last?"
}

test "saved text that would give two flights one id isn't used" {
  tab = open_tab("/")
  store_desk(tab, saved_desk.replace(`"next_id":101`, `"next_id":100`))
  add_flight(tab, "Quito", "1100")
  expect figures(tab) == "The delay is measured once you give the pushback time."
}

test "a new flight doesn't get the answers of one that was lost with the browser's data" {
  tab = open_tab("/")
  add_flight(tab, "Accra", "1000")
  tab.store(:local, "late-departure-reports", none, is_heard: false)
  answer(tab, ["1030"])
  add_flight(tab, "Quito", "0900")
  expect figures(tab) == "The delay is measured once you give the pushback time."
}

test "reports that can't be read don't vanish without a word" {
  tab = open_tab("/")
  store_desk(tab, saved_desk.replace("no_tug", "deicing"))
  tab.reload()
  expect text_of(tab, "[role=alert]").contains("couldn't be read")

  add_flight(tab, "Quito", "1100")
  expect (tab.stored(:local, "late-departure-reports.unread") else "").contains("Accra")
}

test "every screen has the saved flight or says why not, however its text is cut" (
  at: u16,
  count: u8,
) {
  set_time_limit(120s)
  from = Int(at) % saved_desk.size
  damaged = saved_desk[..from] + saved_desk[min(from + Int(count) % 8, saved_desk.size)..]
  tab = open_tab("/")
  store_desk(tab, damaged)
  is_listed = tab.count(css(".flight")) == samples.all.size + 1
  expect text_of(tab, "[role=alert]").contains("couldn't be read") == not is_listed
  tab.click("TN 412 to Lisbon")
  expect text_of(tab, "[role=alert]").contains("couldn't be read") == not is_listed
}

test "a field whose name is damaged isn't quietly skipped" {
  tab = open_tab("/")
  name = each("own_flights", "drafts", "answers", "remarks")
  store_desk(tab, saved_desk.replace(name, name[1..]))
  expect text_of(tab, "[role=alert]").contains("couldn't be read")
}
