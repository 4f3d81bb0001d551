import test_tabs
import ./steps {
  answer, asked, change, figures, finished_report, give_on_day, lisbon_replies, open_due_out,
  open_flight, store_desk, text_of,
}

with test_tabs

test "each question compares what it has been told with the plan" {
  tab = open_flight("TN 87 to Montreal")
  script = [
    ("When did the aircraft push back?", "It was due out at 13:10.", "1338"),
    (
      "What finished last?",
      "The flight left 28 minutes late. Naming a job here doesn't blame it.",
      "Bag loading",
    ),
    (
      "When did bag loading finish?",
      "The plan says 12:58. For pushback, 13:05 was soon enough.",
      "1333",
    ),
    ("When did bag loading start?", "The plan gives it 40 minutes, from 12:18.", "1244"),
    (
      "Why did bag loading take so long?",
      "It took 49 minutes, and the plan allows 40. This accounts for 9 minutes.",
      "Belt loader broke down",
    ),
    (
      "What was bag loading waiting for?",
      "Bag loading started at 12:44, and had to start by 12:25. If it waited for several things, choose the last to be ready.",
      "Connecting luggage",
    ),
    (
      "When did the connecting luggage arrive?",
      "The plan says 12:18. For bag loading, 12:25 was soon enough.",
      "1241",
    ),
    (
      "Why didn't bag loading start sooner?",
      "The connecting luggage arrived at 12:41, so bag loading could have started at 12:41. It started at 12:44. This accounts for 3 minutes.",
      "Loaders were on another flight",
    ),
    (
      "Why did the connecting luggage arrive late?",
      "The connecting luggage arrived at 12:41, and had to be there by 12:25. This accounts for 16 minutes.",
      "Baggage sorter jammed",
    ),
  ]
  for (question, background, reply) in script {
    expect asked(tab) == question
    expect text_of(tab, "#background") == background
    answer(tab, [reply])
  }
}

test "a time is compared with the plan as it's typed" {
  tab = open_flight("TN 412 to Lisbon")
  tab.type("Time, 24-hour", "0022")
  expect text_of(tab, "output") == "00:22 the next day is 37 minutes behind the plan."
  tab.type("Time, 24-hour", "23:44")
  expect text_of(tab, "output") == "23:44 is 1 minute ahead of the plan."
  answer(tab, ["0022", "Boarding"])
  tab.type("Time, 24-hour", "2340")
  expect text_of(tab, "output") == "23:40 is exactly as planned."
  answer(tab, ["0017"])
  tab.type("Time, 24-hour", "2340")
  expect text_of(tab, "output") == "23:40 is 20 minutes behind the plan."
}

test "a job that finished early doesn't make the pushback any later" {
  tab = open_flight("TN 412 to Lisbon")
  answer(tab, ["0022", "Fueling", "2319"])
  expect text_of(tab, "#background")
    == "Fueling finished at 23:19, in time for pushback, which had to start by 23:45. It started at 00:22. This accounts for 37 minutes."
}

test "a missing or impossible answer is explained, and the form stays where it is" {
  tab = open_flight("TN 412 to Lisbon")
  answer(tab, ["2575"])
  expect text_of(tab, ".problem") == "Enter a 24-hour time, such as 0935 or 21:05."
  answer(tab, ["2345"])
  expect text_of(tab, ".problem").starts_with("That isn't after the scheduled time")

  answer(tab, ["0022"])
  expect text_of(tab, ".problem") == ""
  tab.click("Continue")
  expect text_of(tab, ".problem") == "Choose one of the answers."

  answer(tab, ["Boarding", "0023"])
  expect text_of(tab, ".problem")
    .starts_with("That can't be after the aircraft pushed back, at 00:22.")
  expect asked(tab) == "When did boarding finish?"
}

test "each question takes the focus, so that the keyboard is enough" {
  tab = open_flight("TN 412 to Lisbon")
  expect tab.is_focused("Time, 24-hour")
  tab.type("Time, 24-hour", "0022")
  tab.press("enter")
  expect tab.is_focused("Boarding")
  tab.press("space")
  tab.press("enter")
  expect asked(tab) == "When did boarding finish?" and tab.is_focused("Time, 24-hour")
}

test "answers outlast a reload, and belong to their own flight" {
  tab = open_flight("TN 412 to Lisbon")
  answer(tab, ["0022", "Boarding"])
  tab.reload()
  expect asked(tab) == "When did boarding finish?"
  tab.click("Late Departure Report")
  tab.click("TN 230 to Oslo")
  expect asked(tab) == "When did the aircraft push back?"

  answer(tab, ["0038"])
  tab.click("Start over")
  tab.click("Erase")
  tab.visit("/?flight=1")
  expect asked(tab) == "When did boarding finish?"
}

test "saved text that can't be read gives an empty form that works" {
  tab = open_flight("TN 412 to Lisbon")
  store_desk(tab, `{"drafts": 7}`)
  answer(tab, ["0022"])
  expect asked(tab) == "What finished last?"
}

test "random use of a finished report doesn't break the page" {
  set_time_limit(120s)
  tab = finished_report()
  tab.run_random_steps(60)
}

test "the form can be finished even if nothing can be saved" {
  tab = open_flight("TN 412 to Lisbon")
  tab.set_storage_full(true)
  answer(tab, lisbon_replies)
  expect figures(tab) == "0 unexplained + 37 assigned = 37 min late"
}

test "an address that names no flight shows the list" {
  tab = test_tabs.open_tab(each("/index.html", "/?flight=99", "/?flight=x"))
  expect tab.is_visible("Choose a late departure")
}

test "a repair that began the evening before gets its minutes" {
  tab = open_flight("TN 655 to Naples")
  answer(tab, ["0800", "Technical check", "0755"])
  give_on_day(tab, "23:00", "the day before")
  expect text_of(tab, "#background").starts_with("It took 535 minutes, and the plan allows 20.")
  answer(tab, ["A defect had to be repaired"])
  tab.reload()
  expect figures(tab) == "0 unexplained + 30 assigned = 30 min late"
  expect text_of(tab, ".statement")
    .contains("The technical check ran from 23:00 the day before to 07:55. Overrun cost 30 minutes")
}

test "the form doesn't say that the aircraft could come 20 minutes late and delay nothing" {
  tab = open_flight("TN 655 to Naples")
  answer(tab, ["0800", "Technical check", "0755", "0735", "Inbound aircraft"])
  expect text_of(tab, "#background")
    == "The plan says 06:40. For the technical check, 07:00 was soon enough."
}

test "luggage that missed the flight can be reported, but loaders who did can't" {
  tab = open_due_out("1200", ["1230", "Bag loading", "1225", "1155", "Too few loaders"])
  answer(tab, ["Connecting luggage", "1240"])
  expect text_of(tab, ".problem") == ""
  answer(tab, ["Connecting flight was late"])
  expect text_of(tab, ".segment") == "10 Bag loading | 20 Connecting luggage"
  expect text_of(tab, ".statement p:nth-child(3)")
    == "1. The connecting luggage arrived at 12:40. It came too late to be loaded. Late arrival cost 20 minutes: connecting flight was late (I4)."
  expect text_of(tab, ".lane-connecting_luggage p") == "Connecting luggage 12:40"

  // The axis runs for 100 minutes from 11:05.
  expect tab.attribute(test_tabs.css(".lane-connecting_luggage .actual"), "style")
    == "left: 95%; width: 0%;"

  change(tab, "The connecting luggage arrived", ["1225"])
  expect text_of(tab, ".segment") == "10 Bag loading | 20 Connecting luggage"
  expect text_of(tab, ".statement").contains("arrived at 12:25. Late arrival cost 20 minutes")

  change(tab, "What bag loading waited for", ["Loaders", "1240"])
  expect text_of(tab, ".problem").starts_with("That can't be after bag loading finished, at 12:25.")
}

test "luggage that came the evening before can still be given that day" {
  tab = open_flight("TN 655 to Naples")
  answer(tab, ["0742", "Bag loading", "0737", "0717", "Connecting luggage"])
  give_on_day(tab, "23:00", "the day before")
  expect asked(tab) == "Why didn't bag loading start sooner?"
  answer(tab, ["Belt loader broke down"])
  expect text_of(tab, ".statement p:nth-child(3)")
    == "1. The connecting luggage arrived at 23:00 the day before."
}

test "a job that was ready with time to spare is said to have been in time" {
  tab = open_due_out("1200", ["1230", "Fueling", "1225", "1213", "Deboarding", "1122"])
  expect text_of(tab, "#background")
    == "Deboarding finished at 11:22, in time for fueling, which had to start by 11:43. It started at 12:13. This accounts for 30 minutes."
  change(tab, "Deboarding finished", ["1150"])
  expect text_of(tab, "#background")
    == "Deboarding finished at 11:50, so fueling could have started at 11:50. It started at 12:13. This accounts for 23 minutes."
}

test "boarding's start can wait for the technical check" {
  tab = open_due_out("1200", [
    "1500", "Boarding", "1455", "1435", "Technical check", "1435", "1115",
  ])
  answer(tab, ["Wait for a spare part"])
  expect tab.texts(test_tabs.css(".statement p"))[2..] == [
    "1. The technical check ran from 11:15 to 14:35. Overrun cost 180 minutes: wait for a spare part (T3).",
    "2. Boarding waited for the technical check and ran from 14:35 to 14:55.",
    "3. Pushback waited for boarding and began at 15:00.",
    "",
    "Boarding finished last, but accounts for none of the delay. Assigned: 180 minutes. Unexplained: 0 minutes.",
  ]
}
