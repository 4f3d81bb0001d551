// The steps that the page tests share.
import json
import test_tabs { BrowserTab, css, open_blank_tab, open_tab }
import ./rules/clock
import ./rules/examples { lisbon }
import ./rules/filing { Desk }
import ./rules/flight { Flight }
import ./rules/inquiry { Inquiry }
import ./rules/questions { Answer, Question }

// What the Lisbon flight's log says, in the order that the form asks.
pub const lisbon_replies: [Str] = [
  "0022",
  "Boarding",
  "0013",
  "No tug at the stand",
  "2350",
  "Too many cabin bags",
  "Cleaning",
  "2350",
  "2326",
  "Cabin needed a deep clean",
  "Inbound aircraft",
  "2314",
  "Weather on the way in",
]

pub const storage_key = "late-departure-reports"

// An open page hears this as another tab's save.
pub fn store_desk(tab: BrowserTab, text: Str) { tab.store(:local, storage_key, text) }

// Opens a flight's report in a browser that has this text saved.
pub fn open_saved(text: Str, id: Int = 100) -> BrowserTab {
  tab = open_blank_tab()
  store_desk(tab, text)
  tab.visit("/?flight={id}")
  tab
}

pub fn open_flight(title: Str) -> BrowserTab {
  tab = open_tab("/")
  tab.click(title)
  tab
}

pub fn finished_report() -> BrowserTab {
  tab = open_flight("TN 412 to Lisbon")
  answer(tab, lisbon_replies)
  tab
}

// Opens a report whose answers are saved already, which is quicker than typing them.
pub fn open_answered(flight: Flight, answers: [(Question, Answer)]) -> BrowserTab {
  var desk = Desk()
  id = desk.add_flight(flight)
  var report = Inquiry(flight)
  for (question, reply) in answers {
    if report.stop_question() == question { report = report.asking_about_stop() }
    desk.record(id, question, reply, report.at_stake())
    report = report.after(reply)
  }

  open_saved(json.encode(desk), id: id)
}

// Opens a new report for ZX 9, a short-haul flight of one's own, and gives it these replies.
pub fn open_due_out(scheduled: Str, replies: [Str] = []) -> BrowserTab {
  tab = open_answered(Flight { ..lisbon, number: "ZX 9", scheduled: clock.at(scheduled) }, [])
  answer(tab, replies)
  tab
}

pub const stop = "It stopped to wait for something"

// Takes one step for each item, which is a time to type, a choice to pick or the button for a stop.
pub fn answer(tab: BrowserTab, replies: [Str]) {
  for reply in replies {
    if reply[0].is_digit() { tab.type("Time, 24-hour", reply) } else { tab.click(reply) }
    if reply != stop { tab.click("Continue") }
  }
}

pub fn give_on_day(tab: BrowserTab, time: Str, day: Str) {
  tab.type("Time, 24-hour", time)
  tab.click("It was {time} {day}")
}

pub fn text_of(tab: BrowserTab, selector: Str) -> Text { tab.texts(css(selector)).join(" | ") }

pub fn asked(tab: BrowserTab) -> Text { text_of(tab, "#question") }

pub fn figures(tab: BrowserTab) -> Text { text_of(tab, ".figures") }

pub fn revisit(tab: BrowserTab, topic: Str) { tab.click(css(".answers span", text: topic)) }

// Changes an earlier answer, and then answers any questions that follow.
pub fn change(tab: BrowserTab, topic: Str, replies: [Str]) {
  revisit(tab, topic)
  answer(tab, replies)
}

pub fn add_flight(tab: BrowserTab, destination: Str, scheduled: Str) {
  tab.click("Report another flight")
  tab.type("Flight number", "ZX 9")
  tab.type("Destination", destination)
  tab.type("Scheduled departure", scheduled)
  tab.click("Save flight")
}

// Types over these fields of the open report's flight, each named by its label.
pub fn edit_flight(tab: BrowserTab, fields: [(Str, Str)]) {
  tab.click("Edit")
  for (label, text) in fields { tab.type(label, text) }
  tab.click("Save flight")
}

pub fn reschedule(tab: BrowserTab, scheduled: Str) {
  edit_flight(tab, [("Scheduled departure", scheduled)])
}
