import test_tabs { css }
import ../steps { answer, finished_report, open_due_out, open_flight, revisit, text_of }

with test_tabs

test "overlapping jobs share out the delay, and the statement is copied as it's shown" {
  tab = open_flight("TN 230 to Oslo")
  answer(tab, ["0038", "Boarding", "0033", "0013", "Fueling", "0016", "2358"])
  expect text_of(tab, "#background")
    == "It took 18 minutes, and the plan allows 12. Not all of the extra time held up the flight. This accounts for 3 minutes."
  answer(tab, ["Captain asked for more fuel", "None of these", "Fuel truck came late"])
  tab.type("Remarks (optional)", "Fire crew stood by.")
  tab.reload()
  tab.click("Copy statement")

  expected = """
    TN 230 to Oslo was due out at 00:20 and pushed back at 00:38, 18 minutes late.

    1. Fueling ran from 23:58 to 00:16. Late start cost 15 minutes: fuel truck came late (F1). Overrun cost 3 minutes: captain asked for more fuel (F2).
    2. Boarding waited for fueling and ran from 00:13 to 00:33.
    3. Pushback waited for boarding and began at 00:38.

    Boarding finished last, but accounts for none of the delay. Assigned: 18 minutes. Unexplained: 0 minutes.

    Remarks: Fire crew stood by.
    """
  expect tab.copied() == expected
  expect tab.texts(css(".statement p")).join("\n") == expected
  expect text_of(tab, ".stamp") == "Every minute assigned"
}

test "the table lists the minutes that have no cause too" {
  tab = open_flight("TN 655 to Naples")
  answer(tab, ["0749", "Bag loading", "0737", "Not known", "0717", "Loaders", "0717"])
  answer(tab, ["Loaders were on another flight"])
  expect text_of(tab, ".stamp") == "7 minutes unexplained"
  expect text_of(tab, ".causes td")
    == "Loaders were on another flight | R1 | Ramp and bags | Loaders | 12 | Not known | – | Unexplained | Pushback | 7"

  revisit(tab, "The loaders arrived")
  tab.click("Time not known")
  expect text_of(tab, ".stamp") == "19 minutes unexplained"
  expect text_of(tab, ".causes td")
    == "Not traced | – | Unexplained | – | 12 | Not known | – | Unexplained | Pushback | 7"
}

test "the statement says nothing of an abandoned branch" {
  tab = finished_report()
  expect text_of(tab, ".statement").contains("Boarding")
  revisit(tab, "What finished last")
  answer(tab, ["Everything was ready in time"])
  tab.click("Continue")
  expect tab.texts(css(".statement p"))[2..] == [
    "1. Pushback began at 00:22. Late start cost 37 minutes: no tug at the stand (R7).",
    "",
    "Assigned: 37 minutes. Unexplained: 0 minutes.",
  ]
}

test "boarding's start can wait for the technical check" {
  tab = open_due_out("1200", [
    "1500", "Boarding", "1455", "1435", "Technical check", "1435", "1115",
  ])
  answer(tab, ["Wait for a spare part"])
  expect tab.texts(css(".statement p"))[2..] == [
    "1. The technical check ran from 11:15 to 14:35. Overrun cost 180 minutes: wait for a spare part (T3).",
    "2. Boarding waited for the technical check and ran from 14:35 to 14:55.",
    "3. Pushback waited for boarding and began at 15:00.",
    "",
    "Boarding finished last, but accounts for none of the delay. Assigned: 180 minutes. Unexplained: 0 minutes.",
  ]
}
