import test_tabs { css, open_tab }
import ../rules/clock { ClockTime }
import ../rules/examples { lisbon }
import ../rules/questions { Answer, Question }
import ../steps {
  add_flight, answer, edit_flight, figures, lisbon_replies, open_answered, open_flight, store_desk,
  text_of,
}

with test_tabs

test "the list says how far each report has got" {
  tab = open_flight("TN 412 to Lisbon")
  answer(tab, lisbon_replies[..4])
  tab.click("All flights")
  expect text_of(tab, ".flight .status") == "In progress, 4 of 37 min assigned"
  expect text_of(tab, ".flight .time") == "23:45 | 13:10 | 00:20 | 07:30 | 18:15"
  tab.back()
  answer(tab, lisbon_replies[4..])
  tab.click("All flights")
  expect text_of(tab, ".flight .status") == "Statement ready, 37 of 37 min assigned"
}

test "the list doesn't count minutes with no known cause as assigned" {
  tab = open_flight("TN 412 to Lisbon")
  answer(tab, ["0022", "Boarding", "0013", "Not known", "2350", "Too many cabin bags"])
  tab.click("All flights")
  expect text_of(tab, ".flight .status") == "In progress, 3 of 37 min assigned"
}

test "a half-filled flight isn't saved" {
  tab = open_tab("/")
  add_flight(tab, " ", "2460")
  expect text_of(tab, ".problem") == "Enter the flight number and the destination."
  tab.type("Destination", "Accra")
  tab.click("Save flight")
  expect text_of(tab, ".problem") == "Enter a 24-hour time, such as 0935 or 21:05."
  tab.click("Cancel")
  expect not text_of(tab, ".flight a").contains("Accra")
}

test "correcting a flight keeps its answers, and measures them again" {
  tab = open_tab("/")
  add_flight(tab, "Accra", "2350")
  answer(tab, ["0030", "Boarding", "0025"])
  expect figures(tab) == "40 unexplained + 0 assigned = 40 min late"

  edit_flight(tab, [("Scheduled departure", "0005"), ("Turnaround plan", "Long haul, 90 minutes")])
  expect figures(tab) == "25 unexplained + 0 assigned = 25 min late"
  expect text_of(tab, "#background") == "The plan gives it 35 minutes, from 23:25."
}

test "two tabs keep each other's flights, and a removed one goes from both" {
  (tab, other) = (open_tab("/"), open_tab("/"))
  add_flight(tab, "Accra", "1000")
  add_flight(other, "Quito", "1100")
  answer(tab, ["1010"])
  answer(other, ["1120"])
  expect figures(tab) == "10 unexplained + 0 assigned = 10 min late"

  other.visit(tab.address())
  tab.click("Remove")
  tab.click("Erase")
  expect tab.address() == "/"
  expect text_of(other, ".flight a").starts_with("ZX 9 to Quito | TN 412 to Lisbon")
  expect text_of(other, ".flight .status") == "In progress, 0 of 20 min assigned"
}

test "the first screen has a worked example" {
  tab = open_tab("/")
  expect text_of(tab, ".finding")
    == "Boarding finished last, but accounts for only 2 of the 26 minutes."
  expect text_of(tab, ".specimen .loss") == "15 | 9 | 2"
}

test "correcting a flight leaves those before and after it as they were" {
  tab = open_tab("/")
  for (destination, scheduled) in [("Accra", "1000"), ("Quito", "1100"), ("Hanoi", "1200")] {
    add_flight(tab, destination, scheduled)
    answer(tab, ["1230"])
    tab.click("All flights")
  }

  tab.click("ZX 9 to Quito")
  edit_flight(tab, [("Destination", "Lima"), ("Scheduled departure", "1115")])
  tab.click("All flights")
  tab.reload()
  expect text_of(tab, ".flight a").starts_with("ZX 9 to Hanoi | ZX 9 to Lima | ZX 9 to Accra | TN")
  expect text_of(tab, ".flight .time").starts_with("12:00 | 11:15 | 10:00 | 23:45")
  expect text_of(tab, ".flight .status")
    == [30, 75, 150].map(it => "In progress, 0 of {it} min assigned").join(" | ")
}

const saved_desk = `{"own_flights":[{"id":100,"number":"ZX 9","destination":"Accra",`
  + `"scheduled":1430,"plan":"long_haul"}],"next_id":101,"drafts":[[100,{"answers":[`
  + `[{"started":"pushback"},{"time":30}],[{"waited_for":"pushback"},{"job":"boarding"}],`
  + `[{"finished":"boarding"},{"time":20}],[{"why_late":"pushback"},{"cause":"no_tug"}]],`
  + `"remarks":""}]]}`

test "a saved report opens, and a correction changes only what was typed over" {
  tab = open_tab("/")
  store_desk(tab, saved_desk)
  tab.click("ZX 9 to Accra")
  edit_flight(tab, [("Flight number", "ZX 10")])
  expect text_of(tab, "h1") == "ZX 10 to Accra"
  expect tab.is_visible("Due out at 23:50 · 90-minute turnaround")
  expect figures(tab) == "35 unexplained + 5 assigned = 40 min late"
}

test "saved text that would give two flights one id isn't used" {
  tab = open_tab("/")
  store_desk(tab, saved_desk.replace(`"next_id":101`, `"next_id":100`))
  add_flight(tab, "Quito", "1100")
  expect figures(tab) == "The delay is measured once you give the pushback time."
}

// Gives a finish, a start or an arrival that came `ahead` minutes before the scheduled departure.
fn report_early_time(scheduled: ClockTime, ahead: Int, event: u8) {
  before: List<(Question, Answer)> = [
    (:started(:pushback), :time(clock.time_at(30, scheduled))),
    (:waited_for(:pushback), :job(:inspection)),
    (:finished(:inspection), :time(clock.time_at(25, scheduled))),
    (:started(:inspection), :time(clock.time_at(5, scheduled))),
    (:waited_for(:inspection), :job(:inbound)),
  ]
  tab = open_answered(Flight { ..lisbon, scheduled }, before[..[2, 3, 5][event % 3]])

  early = clock.show(clock.time_at(-ahead, scheduled))
  tab.type("Time, 24-hour", early)
  other_day = css("form button", showing: "It was {early}")
  tab.click(if tab.count(other_day) > 0 { other_day } else { "Continue" })

  background = text_of(tab, "#background")
  expect background.ends_with("This accounts for 30 minutes.")
  expect background.starts_with(match event % 3 {
    0 => "The technical check finished at {early}"
    1 => "It took {ahead + 25} minutes"
    else => "The inbound aircraft arrived at {early}"
  })
}

type Ahead = Int where 50 <= it <= 20 * 60

test "a start, a finish or an arrival can be as far before the departure as a delay can be after" (
  scheduled: ClockTime,
  ahead: Ahead,
  event: u8,
) {
  set_time_limit(120s)
  report_early_time(scheduled, ahead, event)
}

test "times at the edges of the night before can be given" {
  report_early_time(0, each(240, 241, 1200), each(0, 1, 2))
}

test "a new flight doesn't get the answers of one that was lost with the browser's data" {
  tab = open_tab("/")
  add_flight(tab, "Accra", "1000")
  tab.store(:local, "late-departure-reports", none, is_heard: false)
  answer(tab, ["1030"])
  add_flight(tab, "Quito", "0900")
  expect figures(tab) == "The delay is measured once you give the pushback time."
}

test "reports that can't be read don't vanish without a word" {
  tab = open_tab("/")
  store_desk(tab, saved_desk.replace("no_tug", "deicing"))
  tab.reload()
  expect text_of(tab, "[role=alert]").contains("couldn't be read")

  add_flight(tab, "Quito", "1100")
  expect (tab.stored(:local, "late-departure-reports.unread") else "").contains("Accra")
}

test "every screen has the saved flight or says why not, however its text is cut" (
  at: u16,
  count: u8,
) {
  set_time_limit(120s)
  from = Int(at) % saved_desk.size
  damaged = saved_desk[..from] + saved_desk[min(from + Int(count) % 8, saved_desk.size)..]
  tab = open_tab("/")
  store_desk(tab, damaged)
  is_listed = tab.count(css(".flight")) == samples.all.size + 1
  expect text_of(tab, "[role=alert]").contains("couldn't be read") == not is_listed
  tab.click("TN 412 to Lisbon")
  expect text_of(tab, "[role=alert]").contains("couldn't be read") == not is_listed
}

test "a field whose name is damaged isn't quietly skipped" {
  tab = open_tab("/")
  name = each("own_flights", "drafts", "answers", "remarks")
  store_desk(tab, saved_desk.replace(name, name[1..]))
  expect text_of(tab, "[role=alert]").contains("couldn't be read")
}

test "a stray click beside the dialog doesn't throw away what was typed" {
  set_time_limit(120s)
  tab = open_tab("/")
  tab.click("Report another flight")
  tab.type("Flight number", "ZX 9")
  tab.point_at(css("dialog"), -100.0, 20.0)
  tab.pointer_down()
  tab.pointer_up()
  expect tab.value("Flight number") == "ZX 9"
  tab.press("escape")
  expect tab.count(css("dialog")) == 0
}
