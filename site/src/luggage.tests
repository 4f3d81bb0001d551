// No time is refused for the connecting luggage, so the form asks when its day is in doubt.
import test_tabs { BrowserTab }
import ./steps { answer, asked, open_due_out, text_of }

with test_tabs

const when_luggage = "When did the connecting luggage arrive?"

fn at_the_luggage() -> BrowserTab {
  tab = open_due_out("1200")
  answer(tab, ["1230", "Bag loading", "1225", "1205", "Connecting luggage"])
  tab
}

fn with_day_in_doubt() -> BrowserTab {
  tab = at_the_luggage()
  tab.type("Time, 24-hour", "0750")
  tab.press("enter")
  tab.press("enter")
  tab
}

test "Enter alone saves no time for luggage that may have come early" {
  tab = with_day_in_doubt()
  expect asked(tab) == when_luggage
  expect text_of(tab, "form .link") == "It was 07:50 the same day | It was 07:50 the next day"
  tab.reload()
  expect asked(tab) == when_luggage and tab.value("Time, 24-hour") == ""
}

test "luggage that came that morning isn't blamed" {
  tab = with_day_in_doubt()
  tab.click("It was 07:50 the same day")
  answer(tab, ["Belt loader broke down"])
  expect text_of(tab, ".log-line") == "ZX 9, 30 min late: R3 30. Unexplained 0."
}

test "luggage that came the next day is said to have" {
  tab = with_day_in_doubt()
  tab.click("It was 07:50 the next day")
  expect text_of(tab, "#background")
    .starts_with("The connecting luggage arrived at 07:50 the next day, and")
  answer(tab, ["Connecting flight was late"])
  expect text_of(tab, ".statement").contains(
    "The connecting luggage arrived at 07:50 the next day. It came too late to be loaded."
  )
  expect text_of(tab, ".log-line") == "ZX 9, 30 min late: I4 30. Unexplained 0."
}

test "luggage that only just missed the flight needs no extra step" {
  tab = at_the_luggage()
  answer(tab, ["1240"])
  expect asked(tab) == "Why did the connecting luggage arrive late?"
}

test "luggage that was hours late, but was loaded, needs no extra step" {
  tab = open_due_out("1200")
  answer(tab, ["1700", "Bag loading", "1655", "1635", "Connecting luggage", "1635"])
  answer(tab, ["Connecting flight was late"])
  expect text_of(tab, ".log-line") == "ZX 9, 300 min late: I4 300. Unexplained 0."
}
