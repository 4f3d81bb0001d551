import test_tabs
import ../steps { answer, asked, change, open_due_out, open_flight, text_of }

with test_tabs

test "each question compares what it has been told with the plan" {
  tab = open_flight("TN 87 to Montreal")
  script = [
    ("When did the aircraft push back?", "It was due out at 13:10.", "1338"),
    (
      "What finished last?",
      "The flight left 28 minutes late. Naming a job here doesn't blame it.",
      "Bag loading",
    ),
    (
      "When did bag loading finish?",
      "The plan says 12:58. For pushback, 13:05 was soon enough.",
      "1333",
    ),
    ("When did bag loading start?", "The plan gives it 40 minutes, from 12:18.", "1244"),
    (
      "Why did bag loading take so long?",
      "It took 49 minutes, and the plan allows 40. This accounts for 9 minutes.",
      "Belt loader broke down",
    ),
    (
      "What was bag loading waiting for?",
      "Bag loading started at 12:44, and had to start by 12:25. If it waited for several things, choose the last to be ready.",
      "Connecting luggage",
    ),
    (
      "When did the connecting luggage arrive?",
      "The plan says 12:18. For bag loading, 12:25 was soon enough.",
      "1241",
    ),
    (
      "Why didn't bag loading start sooner?",
      "The connecting luggage arrived at 12:41, so bag loading could have started at 12:41. It started at 12:44. This accounts for 3 minutes.",
      "Loaders were on another flight",
    ),
    (
      "Why did the connecting luggage arrive late?",
      "The connecting luggage arrived at 12:41, and had to be there by 12:25. This accounts for 16 minutes.",
      "Baggage sorter jammed",
    ),
  ]
  for (question, background, reply) in script {
    expect asked(tab) == question
    expect text_of(tab, "#background") == background
    answer(tab, [reply])
  }
}

test "a job that finished early doesn't make the pushback any later" {
  tab = open_flight("TN 412 to Lisbon")
  answer(tab, ["0022", "Fueling", "2319"])
  expect text_of(tab, "#background")
    == "Fueling finished at 23:19, in time for pushback, which had to start by 23:45. It started at 00:22. This accounts for 37 minutes."
}

test "a job that was ready with time to spare is said to have been in time" {
  tab = open_due_out("1200", ["1230", "Fueling", "1225", "1213", "Deboarding", "1122"])
  expect text_of(tab, "#background")
    == "Deboarding finished at 11:22, in time for fueling, which had to start by 11:43. It started at 12:13. This accounts for 30 minutes."
  change(tab, "Deboarding finished", ["1150"])
  expect text_of(tab, "#background")
    == "Deboarding finished at 11:50, so fueling could have started at 11:50. It started at 12:13. This accounts for 23 minutes."
}

test "the form doesn't say that the aircraft could come 20 minutes late and delay nothing" {
  tab = open_flight("TN 655 to Naples")
  answer(tab, ["0800", "Technical check", "0755", "0735", "Inbound aircraft"])
  expect text_of(tab, "#background")
    == "The plan says 06:40. For the technical check, 07:00 was soon enough."
}

test "a missing or impossible answer is explained, and the form stays where it is" {
  tab = open_flight("TN 412 to Lisbon")
  answer(tab, ["2575"])
  expect text_of(tab, ".problem") == "Enter a 24-hour time, such as 0935 or 21:05."
  answer(tab, ["2345"])
  expect text_of(tab, ".problem").starts_with("That isn't after the scheduled time")

  answer(tab, ["0022"])
  expect text_of(tab, ".problem") == ""
  tab.click("Continue")
  expect text_of(tab, ".problem") == "Choose one of the answers."

  answer(tab, ["Boarding", "0023"])
  expect text_of(tab, ".problem")
    .starts_with("That can't be after the aircraft pushed back, at 00:22.")
  expect asked(tab) == "When did boarding finish?"
}

test "each question takes the focus, so that the keyboard is enough" {
  tab = open_flight("TN 412 to Lisbon")
  expect tab.is_focused("Time, 24-hour")
  tab.type("Time, 24-hour", "0022")
  tab.press("enter")
  expect tab.is_focused("Boarding")
  tab.press("space")
  tab.press("enter")
  expect asked(tab) == "When did boarding finish?" and tab.is_focused("Time, 24-hour")
}
