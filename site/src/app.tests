import test_tabs
import ./steps { answer, asked, finished_report, open_flight, text_of }

with test_tabs

test "the example in README.md works as it's shown" {
  tab = open_flight("TN 412 to Lisbon")
  script = [
    ("When did the aircraft push back?", "0022"),
    ("What finished last?", "Boarding"),
    ("When did boarding finish?", "0013"),
    ("Why didn't pushback start sooner?", "No tug at the stand"),
    ("When did boarding start?", "2350"),
    ("Why did boarding take so long?", "Too many cabin bags"),
    ("What was boarding waiting for?", "Cleaning"),
    ("When did cleaning finish?", "2350"),
    ("When did cleaning start?", "2326"),
    ("Why did cleaning take so long?", "Cabin needed a deep clean"),
    ("What was cleaning waiting for?", "Inbound aircraft"),
    ("When did the inbound aircraft arrive?", "2314"),
    ("Why did the inbound aircraft arrive late?", "Weather on the way in"),
  ]
  for (question, reply) in script {
    expect asked(tab) == question
    answer(tab, [reply])
  }

  expected = """
    TN 412 to Lisbon was due out at 23:45 and pushed back at 00:22 the next day, 37 minutes late.

    1. The inbound aircraft arrived at 23:14. Late arrival cost 19 minutes: weather on the way in (I2).
    2. Cleaning waited for the inbound aircraft and ran from 23:26 to 23:50. Overrun cost 11 minutes: cabin needed a deep clean (C2).
    3. Boarding waited for cleaning and ran from 23:50 to 00:13. Overrun cost 3 minutes: too many cabin bags (P2).
    4. Pushback waited for boarding and began at 00:22. Late start cost 4 minutes: no tug at the stand (R7).

    Boarding finished last, but accounts for only 3 of the 37 minutes. Assigned: 37 minutes. Unexplained: 0 minutes.
    """
  tab.click("Copy statement")
  expect tab.copied() == expected
  expect text_of(tab, ".log-line")
    == "TN 412, 37 min late: I2 19, C2 11, R7 4, P2 3. Unexplained 0."
}

test "random use of a finished report doesn't break the page" {
  set_time_limit(120s)
  tab = finished_report()
  tab.run_random_steps(60)
}

test "an address that names no flight shows the list" {
  tab = test_tabs.open_tab(each("/index.html", "/?flight=99", "/?flight=x"))
  expect tab.is_visible("Choose a late departure")
}
