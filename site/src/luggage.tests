// No time is refused for the connecting luggage, so the form asks when its day is in doubt.
import test_tabs { BrowserTab, css }
import ./rules/clock { ClockTime }
import ./rules/examples { noon }
import ./rules/flight { Flight }
import ./steps {
  answer, asked, change, give_on_day, open_answered, open_due_out, open_flight, revisit, text_of,
}
import ./words/times

with test_tabs

const when_luggage = "When did the connecting luggage arrive?"

fn at_the_luggage() -> BrowserTab {
  tab = open_due_out("1200", ["1230", "Bag loading", "1225", "1205", "Connecting luggage"])
  tab
}

fn with_day_in_doubt() -> BrowserTab {
  tab = at_the_luggage()
  tab.type("Time, 24-hour", "0750")
  tab.press("enter")
  tab.press("enter")
  tab
}

test "Enter alone saves no time for luggage that may have come early" {
  tab = with_day_in_doubt()
  expect asked(tab) == when_luggage
  expect text_of(tab, ".problem") == "Choose the day that it arrived."
  expect text_of(tab, "output") == "That could be early or late, depending on the day."
  expect text_of(tab, "form .link") == "It was 07:50 the same day | It was 07:50 the next day"
  tab.reload()
  expect asked(tab) == when_luggage and tab.value("Time, 24-hour") == ""
}

test "luggage that came that morning isn't blamed" {
  tab = with_day_in_doubt()
  tab.click("It was 07:50 the same day")
  answer(tab, ["Belt loader broke down"])
  expect text_of(tab, ".log-line") == "ZX 9, 30 min late: R3 30. Unexplained 0."
}

test "luggage that came the next day is said to have" {
  tab = with_day_in_doubt()
  tab.click("It was 07:50 the next day")
  expect text_of(tab, "#background")
    .starts_with("The connecting luggage arrived at 07:50 the next day, and")
  answer(tab, ["Connecting flight was late"])
  expect text_of(tab, ".statement").contains(
    "The connecting luggage arrived at 07:50 the next day. It came too late to be loaded."
  )
  expect text_of(tab, ".log-line") == "ZX 9, 30 min late: I4 30. Unexplained 0."
}

test "a day that's saved stands, and can be changed, but another time needs a day of its own" {
  tab = with_day_in_doubt()
  tab.click("It was 07:50 the next day")
  tab.reload()
  tab.click("Back")
  expect text_of(tab, ".problem") == ""
  tab.click("Continue")
  expect asked(tab) == "Why did the connecting luggage arrive late?"

  revisit(tab, "The connecting luggage arrived")
  answer(tab, ["0755"])
  expect asked(tab) == when_luggage
  give_on_day(tab, "07:50", "the same day")
  tab.click("Back")
  tab.click("Continue")
  expect asked(tab) == "Why didn't bag loading start sooner?"
}

test "luggage that only just missed the flight needs no extra step" {
  tab = at_the_luggage()
  answer(tab, ["1240"])
  expect asked(tab) == "Why did the connecting luggage arrive late?"
}

test "luggage that was hours late, but was loaded, needs no extra step" {
  tab = open_due_out("1200", ["1700", "Bag loading", "1655", "1635", "Connecting luggage", "1635"])
  answer(tab, ["Connecting flight was late"])
  expect text_of(tab, ".log-line") == "ZX 9, 300 min late: I4 300. Unexplained 0."
}

// She presses Continue, and gives the true day only if the form won't go on without it. The minutes
// are from the scheduled departure.
fn report_arrival(scheduled: ClockTime, loaded: Int, arrival: Int) {
  flight = Flight { ..noon, scheduled }
  tab = open_answered(flight, [
    (:started(:pushback), :time(clock.time_at(loaded + 5, scheduled))),
    (:waited_for(:pushback), :job(:bags)),
    (:finished(:bags), :time(clock.time_at(loaded, scheduled))),
    (:started(:bags), :time(clock.time_at(loaded - 20, scheduled))),
    (:waited_for(:bags), :job(:connecting_luggage)),
  ])
  time = times.without_day(arrival, flight)
  answer(tab, [time])

  later = if arrival < -4 * 60 { arrival + 24 * 60 } else { arrival }
  is_asked = asked(tab) == when_luggage
  expect is_asked == (later > loaded and later >= 4 * 60)

  day = ["the day before", "the same day", "the next day"][
    (scheduled + arrival).floor_div(24 * 60) + 1
  ]
  if is_asked { tab.click("It was {time} {day}") }
  if arrival > loaded {
    named = if is_asked and day == "the next day" { "{time} {day}" } else { time }
    expect text_of(tab, "#background").contains("arrived at {named}, and")
    answer(tab, ["Connecting flight was late"])
    expect text_of(tab, ".statement").contains("arrived at {named}. It came too late to be loaded.")
  } else {
    while asked(tab) != "Statement of delay" { answer(tab, ["Another reason"]) }
    expect not text_of(tab, ".statement").contains("too late")
  }
}

type Loaded = Int where 0 <= it < 20 * 60 - 5
type Arrival = Int where -20 * 60 <= it < 20 * 60

test "luggage is said to have missed loading just when it did, on whichever day it came" (
  scheduled: ClockTime,
  loaded: Loaded,
  arrival: Arrival,
) {
  set_time_limit(120s)
  report_arrival(scheduled, loaded, arrival)
}

test "the day is asked for from the minute that it's in doubt" {
  (loaded, arrival) = each((25, 239), (25, 240), (25, -240), (25, -241), (300, 300), (300, 301))
  report_arrival(clock.at(each("00:10", "20:00")), loaded, arrival)
}

test "luggage that missed the flight can be reported, but loaders who did can't" {
  tab = open_due_out("1200", ["1230", "Bag loading", "1225", "1155", "Too few loaders"])
  answer(tab, ["Connecting luggage", "1240"])
  expect text_of(tab, ".problem") == ""
  answer(tab, ["Connecting flight was late"])
  expect text_of(tab, ".segment") == "10 Bag loading | 20 Connecting luggage"
  expect text_of(tab, ".statement p:nth-child(3)")
    == "1. The connecting luggage arrived at 12:40. It came too late to be loaded. Late arrival cost 20 minutes: connecting flight was late (I4)."
  expect text_of(tab, ".lane-connecting_luggage p") == "Connecting luggage 12:40"

  // The axis runs for 100 minutes from 11:05.
  expect tab.attribute(css(".lane-connecting_luggage .actual"), "style") == "left: 95%; width: 0%;"

  change(tab, "The connecting luggage arrived", ["1225"])
  expect text_of(tab, ".segment") == "10 Bag loading | 20 Connecting luggage"
  expect text_of(tab, ".statement").contains("arrived at 12:25. Late arrival cost 20 minutes")

  change(tab, "What bag loading waited for", ["Loaders", "1240"])
  expect text_of(tab, ".problem").starts_with("That can't be after bag loading finished, at 12:25.")
}

test "luggage that came the evening before can still be given that day" {
  tab = open_flight("TN 655 to Naples")
  answer(tab, ["0742", "Bag loading", "0737", "0717", "Connecting luggage"])
  give_on_day(tab, "23:00", "the day before")
  expect asked(tab) == "Why didn't bag loading start sooner?"
  answer(tab, ["Belt loader broke down"])
  expect text_of(tab, ".statement p:nth-child(3)")
    == "1. The connecting luggage arrived at 23:00 the day before."
}

test "luggage whose day is in doubt can be given as not known, and Continue confirms that" {
  tab = with_day_in_doubt()
  tab.click("Time not known")
  statement = text_of(tab, ".statement")
  expect statement.contains(
    "It is not known when the connecting luggage arrived, so 30 minutes could not be traced."
  )
  expect text_of(tab, ".log-line") == "ZX 9, 30 min late: no codes. Unexplained 30."

  tab.click("Back")
  expect tab.value("Time, 24-hour") == "" and text_of(tab, ".problem") == ""
  tab.click("Continue")
  expect text_of(tab, ".statement") == statement
}

test "the luggage's day is named only if it had to be chosen, and only in sentences" {
  line = "ZX 9, 330 min late: I4 330. Unexplained 0."
  tab = open_due_out("2000", ["0130", "Bag loading", "0125", "0105", "Connecting luggage", "0105"])
  answer(tab, ["Connecting flight was late"])
  for words in [
    "pushed back at 01:30 the next day",
    "The connecting luggage arrived at 01:05.",
    "ran from 01:05 to 01:25.",
  ] {
    expect text_of(tab, ".statement").contains(words)
  }

  expect text_of(tab, ".log-line") == line

  change(tab, "The connecting luggage arrived", ["0126"])
  expect text_of(tab, "form .link") == "It was 01:26 the same day | It was 01:26 the next day"
  tab.click("It was 01:26 the next day")
  expect text_of(tab, ".statement")
    .contains("arrived at 01:26 the next day. It came too late to be loaded.")
  expect tab.texts(css(".answers b"))[5] == "01:26"
  expect text_of(tab, ".lane-connecting_luggage p") == "Connecting luggage 01:26"
  expect text_of(tab, ".log-line") == line
}
