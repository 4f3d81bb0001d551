// A job that stopped partway, as it's reported on the page.
import test_tabs { BrowserTab, css }
import ./steps {
  answer, asked, change, edit_flight, figures, give_on_day, open_due_out, open_flight, revisit,
  stop, text_of,
}

with test_tabs

const waited_for_luggage: [Str] = [
  "1230", "Bag loading", "1225", "1130", stop, "Connecting luggage", "1150", "1220",
  "Connecting flight was late", "Too few loaders",
]

fn background(tab: BrowserTab) -> Text { text_of(tab, "#background") }

fn statement(tab: BrowserTab) -> Text { text_of(tab, ".statement") }

test "a stop takes its minutes from the job's overrun" {
  tab = open_due_out("1200", waited_for_luggage[..4])
  script = [
    (
      "Why did bag loading take so long?",
      "It took 55 minutes, and the plan allows 20. Not all of the extra time held up the flight. This accounts for 30 minutes.",
      0,
    ),
    (
      "What did bag loading stop for?",
      "It ran from 11:30 to 12:25. If it stopped more than once, give the longest stop.",
      0,
    ),
    ("When did bag loading stop?", "It ran from 11:30 to 12:25.", 0),
    ("When could bag loading go on?", "Bag loading stopped at 11:50, and finished at 12:25.", 0),
    (
      "Why was bag loading kept waiting?",
      "It stopped for the connecting luggage from 11:50 to 12:20. Not all of the stop held up the flight. This accounts for 25 minutes.",
      0,
    ),
    (
      "Why did bag loading take so long?",
      "It worked for 25 minutes, and the plan allows 20. This accounts for 5 minutes.",
      25,
    ),
  ]
  for i, (question, reason, assigned) in script {
    expect asked(tab) == question and background(tab) == reason
    expect figures(tab) == "{30 - assigned} unexplained + {assigned} assigned = 30 min late"
    expect tab.is_visible(stop) == (i == 0) and tab.count(css(".detour")) == 0
    answer(tab, [waited_for_luggage[4 + i]])
  }

  expect text_of(tab, ".statement p:nth-child(3)")
    == "1. Bag loading ran from 11:30 to 12:25. It stopped for the connecting luggage from 11:50 to 12:20, which cost 25 minutes: connecting flight was late (I4). Overrun cost 5 minutes: too few loaders (R2)."
  expect text_of(tab, ".statement p:last-child")
    == "Bag loading finished last, but accounts for only 5 of the 30 minutes. Assigned: 30 minutes. Unexplained: 0 minutes."
  expect text_of(tab, ".segment") == "5 Bag loading | 25 Connecting luggage"
  expect text_of(tab, ".causes td")
    == "Connecting flight was late | I4 | Inbound flight | Connecting luggage | 25 | Too few loaders | R2 | Ramp and bags | Bag loading | 5"
}

test "only bag loading and boarding can stop, each for its own things" {
  (job, offered) = each(
    ("Bag loading", "Loaders | Connecting luggage"),
    ("Boarding", "Cleaning | Fueling | Catering | Technical check | Crew"),
    ("Fueling", ""),
  )
  tab = open_due_out("1200", ["1230", job, "1225", "1130"])
  expect asked(tab).ends_with("take so long?") and tab.is_visible(stop) == (offered != "")
  if offered == "" { return }
  tab.click(stop)
  expect text_of(tab, ".choice") == "{offered} | It didn't stop | Not known"
}

const late_then_stopped: [Str] = ["1257", "Bag loading", "1252", "1230", stop]
const late_aircraft: [Str] = ["Inbound aircraft", "1210", "Weather on the way in"]

test "a short stop after a late start leaves the job nothing, even if its cause isn't known" {
  (cause, unexplained) = each(("Baggage sorter jammed", 0), ("Not known", 2))
  tab = open_due_out("1200", late_then_stopped)
  answer(tab, ["Connecting luggage", "1245", "1247"])
  expect background(tab)
    == "It stopped for the connecting luggage from 12:45 to 12:47. This accounts for 2 minutes."
  answer(tab, [cause])
  answer(tab, late_aircraft)
  expect text_of(tab, ".statement p:last-child")
    == "Bag loading finished last, but accounts for none of the delay. Assigned: {57 - unexplained} minutes. Unexplained: {unexplained} minutes."
}

test "the trail goes on past a stop that isn't fully known" {
  tab = open_due_out("1200", late_then_stopped)
  sentence = if each(false, true) {
    answer(tab, ["Not known"])
    "It stopped to wait, but for what is not known."
  } else {
    answer(tab, ["Connecting luggage", "1245"])
    tab.click("Time not known")
    "It stopped for the connecting luggage, at times not known."
  }

  expect asked(tab) == "What was bag loading waiting for?"
  answer(tab, late_aircraft)
  expect statement(tab).contains("{sentence} Overrun cost 2 minutes: cause not known.")
  expect text_of(tab, ".statement p:last-child") == "Assigned: 55 minutes. Unexplained: 2 minutes."
}

test "an overrun on both sides of a stop has one cause and one figure, across midnight" {
  tab = open_due_out("2345", [
    "0030",
    "Boarding",
    "0025",
    "2320",
    stop,
    "Technical check",
    "2345",
    "0020",
  ])
  answer(tab, ["A defect had to be repaired", "Too many cabin bags"])
  expect text_of(tab, ".causes td")
    == "A defect had to be repaired | T2 | Technical | Technical check | 35 | Too many cabin bags | P2 | Passengers | Boarding | 10"
  expect text_of(tab, ".segment") == "10 Boarding | 35 Technical check"
  expect statement(tab).contains("(T2). Overrun cost 10 minutes: too many cabin bags (P2).")
}

test "time made up after a stop comes off it" {
  tab = open_due_out("1200", [
    "1215",
    "Boarding",
    "1210",
    "1135",
    stop,
    "Fueling",
    "1140",
    "1200",
    "Fuel pump fault",
  ])
  expect text_of(tab, ".statement p:nth-child(3)")
    == "1. Boarding ran from 11:35 to 12:10. It stopped for fueling from 11:40 to 12:00, which cost 15 minutes: fuel pump fault (F3)."
}

test "a stop that the slack covers needs no cause" {
  tab = open_due_out("1200", waited_for_luggage[..7])
  answer(tab, ["1154"])
  expect asked(tab) == "Why did bag loading take so long?"
  answer(tab, ["Too few loaders"])
  expect statement(tab).contains(
    "It stopped for the connecting luggage from 11:50 to 11:54. Overrun cost 30 minutes: too few loaders (R2)."
  )
}

test "the same thing can hold up a job's start and stop it, each with its own cause" {
  tab = open_due_out("1200", [
    "1230",
    "Bag loading",
    "1225",
    "1145",
    stop,
    "Loaders",
    "1155",
    "1215",
  ])
  answer(tab, ["Loaders were on another flight", "Loaders", "1145"])
  expect not tab.is_checked("Loaders were on another flight")
  answer(tab, ["Too few loaders"])
  expect text_of(tab, ".segment") == "20 Loaders | 10 Loaders"

  codes = ".causes td:nth-child(2)"
  expect text_of(tab, codes) == "R2 | R1"
  change(tab, "Why bag loading was kept waiting", ["Ramp closed for weather"])
  expect text_of(tab, codes) == "R2 | A4"
  change(tab, "Why the loaders were late", ["Another reason"])
  expect text_of(tab, codes) == "X1 | A4"
}

test "a stop's time that's out of order is refused, naming the one that it clashes with" {
  (answered, time, clash) = each(
    (6, "1129", "before bag loading started, at 11:30"),
    (6, "1226", "after bag loading finished, at 12:25"),
    (7, "1149", "before bag loading stopped, at 11:50"),
    (7, "1226", "after bag loading finished, at 12:25"),
  )
  tab = open_due_out("1200", waited_for_luggage[..answered])
  answer(tab, [time])
  expect text_of(tab, ".problem").starts_with("That can't be {clash}.")
}

test "a stop's time is compared with the one before it as it's typed" {
  tab = open_due_out("1200", waited_for_luggage[..6])
  tab.type("Time, 24-hour", "1129")
  expect text_of(tab, "output") == "11:29 is 1 minute before bag loading started."
  tab.type("Time, 24-hour", "1130")
  expect text_of(tab, "output") == "11:30 is just when bag loading started."
  answer(tab, ["1150"])
  tab.type("Time, 24-hour", "1220")
  expect text_of(tab, "output") == "12:20 is 30 minutes after bag loading stopped."
}

test "a stop can begin the evening before" {
  tab = open_due_out("1200", waited_for_luggage[..3])
  give_on_day(tab, "22:00", "the day before")
  answer(tab, [stop, "Loaders"])
  give_on_day(tab, "22:15", "the day before")
  answer(tab, ["1220", "Too few loaders"])
  expect statement(tab).contains("from 22:15 the day before to 12:20, which cost 30 minutes")
}

test "pressing the button by mistake changes nothing" {
  tab = open_due_out("1200", waited_for_luggage[..5])
  if each(false, true) { tab.reload() } else { tab.click("Back") }
  expect asked(tab) == "Why did bag loading take so long?"
  answer(tab, ["Too few loaders"])
  first = statement(tab)
  change(tab, "Why bag loading overran", [stop])
  tab.click("Leave it as it was")
  expect statement(tab) == first and tab.count(css(".answers li")) == 5
}

test "a stop's answers are listed, and Continue and Back walk through them" {
  tab = open_due_out("1200", waited_for_luggage)
  expect tab.texts(css(".answers li"))[4..] == [
    "What bag loading stopped for Connecting luggage",
    "Bag loading stopped 11:50",
    "Bag loading could go on 12:20",
    "Why bag loading was kept waiting Connecting flight was late",
    "Why bag loading overran Too few loaders",
  ]
  revisit(tab, "Bag loading started")
  topics = tab.texts(css(".answers .muted"))
  for topic in topics[3..] {
    expect text_of(tab, "[aria-current=step] .muted") == topic
    tab.click("Continue")
  }

  for topic in reverse topics[3..] {
    tab.click("Back")
    expect text_of(tab, "[aria-current=step] .muted") == topic
  }
}

test "a stop is checked against a changed start, and set aside while there's no overrun" {
  tab = open_due_out("1200", waited_for_luggage)
  first = statement(tab)
  change(tab, "Bag loading started", ["1155"])
  expect asked(tab) == "When did bag loading stop?" and tab.value("Time, 24-hour") == "11:50"
  expect text_of(tab, ".problem").starts_with("That can't be before bag loading started, at 11:55.")

  change(tab, "Bag loading started", ["1205"])
  expect asked(tab) == "What was bag loading waiting for?"
  expect text_of(tab, ".answers b") == "12:30 | Bag loading | 12:25 | 12:05"

  change(tab, "Bag loading started", ["1130"])
  expect statement(tab) == first
}

test "a stop's times belong to the job, and its cause and remarks to what it waited for" {
  tab = open_due_out("1200", waited_for_luggage)
  tab.type("Remarks (optional)", "Bags from Oslo")
  first = statement(tab)
  expect first.ends_with("Remarks: Bags from Oslo")

  change(tab, "What bag loading stopped for", ["Loaders"])
  expect asked(tab) == "Why was bag loading kept waiting?" and tab.count(css("input:checked")) == 0
  expect background(tab).starts_with("It stopped for the loaders from 11:50 to 12:20.")
  expect background(tab).ends_with("This accounts for 25 minutes.")

  change(tab, "What bag loading stopped for", ["It didn't stop"])
  expect asked(tab) == "Why did bag loading take so long?" and tab.count(css("input:checked")) == 1
  expect background(tab).starts_with("It took 55 minutes")
  expect background(tab)
    .ends_with("This accounts for 30 minutes. You gave this cause for 5 minutes.")
  tab.click("Continue")
  expect text_of(tab, ".statement p:nth-child(3)")
    == "1. Bag loading ran from 11:30 to 12:25. Overrun cost 30 minutes: too few loaders (R2)."
  expect statement(tab).ends_with("Unexplained: 0 minutes.")

  if each(false, true) {
    change(tab, "What bag loading stopped for", ["Connecting luggage"])
  } else {
    change(tab, "Why bag loading overran", [stop, "Connecting luggage"])
  }

  expect statement(tab) == first
  tab.reload()
  expect statement(tab) == first

  change(tab, "Bag loading could go on", ["1223"])
  expect asked(tab) == "Why was bag loading kept waiting?"
  expect background(tab)
    .ends_with("This accounts for 28 minutes. You gave this cause for 25 minutes.")
}

test "the Dublin sample's log has a stop" {
  tab = open_flight("TN 518 to Dublin")
  expect text_of(tab, ".log").contains("Bag loading stops to wait for connecting luggage.")
  answer(tab, ["1843", "Bag loading", "1838", "1745", stop, "Connecting luggage", "1801", "1831"])
  answer(tab, ["Connecting flight was late", "Too few loaders"])
  expect text_of(tab, ".segment") == "3 Bag loading | 25 Connecting luggage"
  expect text_of(tab, ".stamp") == "Every minute assigned"
}

test "a long-haul boarding can stop for the crew, before midnight" {
  tab = open_due_out("2330")
  edit_flight(tab, [("Turnaround plan", "Long haul, 90 minutes")])
  answer(tab, ["0030", "Boarding", "0025", "2250", stop, "Crew", "2310", "2350"])
  answer(tab, ["A crew member was replaced", "Search for a missing passenger"])
  expect statement(tab)
    .contains("It stopped for the crew from 23:10 to 23:50, which cost 40 minutes")
  expect statement(tab)
    .contains("Boarding finished last, but accounts for only 20 of the 60 minutes.")
  expect text_of(tab, ".log-line") == "ZX 9, 60 min late: D2 40, P1 20. Unexplained 0."
}
