import test_tabs { css, open_tab, wait }
import ../steps {
  answer, asked, figures, finished_report, lisbon_replies, open_flight, revisit, text_of,
}

with test_tabs

test "another branch removes the old one, and going back to that restores it" {
  tab = finished_report()
  expect text_of(tab, ".answers b")
    == "00:22 | Boarding | 00:13 | No tug at the stand | 23:50 | Too many cabin bags | Cleaning | 23:50 | 23:26 | Cabin needed a deep clean | Inbound aircraft | 23:14 | Weather on the way in"

  revisit(tab, "What boarding waited for")
  expect tab.is_checked("Cleaning")
  answer(tab, ["Fueling"])
  expect text_of(tab, ".answers b")
    == "00:22 | Boarding | 00:13 | No tug at the stand | 23:50 | Too many cabin bags | Fueling"
  expect figures(tab) == "30 unexplained + 7 assigned = 37 min late"
  expect text_of(tab, ".toast").contains("Set aside 6 later answers.")

  tab.click("Back")
  answer(tab, ["Cleaning"])
  expect figures(tab) == "0 unexplained + 37 assigned = 37 min late"
  expect text_of(tab, ".toast").contains("Brought back 6 answers")
}

test "a branch that reaches the same job doesn't ask about it again" {
  tab = finished_report()
  revisit(tab, "What cleaning waited for")
  answer(tab, ["Deboarding", "2326", "2316", "Inbound aircraft"])
  expect text_of(tab, ".segment") == "4 Pushback | 3 Boarding | 11 Cleaning | 19 Inbound aircraft"
}

test "a corrected time keeps the later answers, and moves the minutes" {
  tab = finished_report()
  revisit(tab, "The aircraft pushed back")
  answer(tab, ["0018"])
  expect text_of(tab, ".segment") == "3 Boarding | 11 Cleaning | 19 Inbound aircraft"
  expect not text_of(tab, ".answers b").contains("No tug at the stand")
}

test "a kept time that no longer fits is shown with the reason, and the rest wait behind it" {
  tab = finished_report()
  revisit(tab, "The aircraft pushed back")
  answer(tab, ["0012"])
  expect tab.value("Time, 24-hour") == "00:13"
  expect text_of(tab, ".problem")
    .starts_with("That can't be after the aircraft pushed back, at 00:12.")
  answer(tab, ["0007"])
  expect text_of(tab, ".segment") == "8 Cleaning | 19 Inbound aircraft"
}

test "Back and Continue walk through the answers, and a change that isn't sent is dropped" {
  tab = open_flight("TN 412 to Lisbon")
  answer(tab, lisbon_replies[..4])
  tab.click("Back")
  tab.click("Jet bridge fault")
  tab.click("Back")
  expect tab.value("Time, 24-hour") == "00:13"
  tab.click("Continue")
  expect tab.is_checked("No tug at the stand")
  tab.click("Continue")
  expect asked(tab) == "When did boarding start?"
}

test "Back from the last page opens the last question, and the bar keeps the whole report" {
  tab = finished_report()
  tab.click("Back")
  expect asked(tab) == "Why did the inbound aircraft arrive late?"
  expect figures(tab) == "0 unexplained + 37 assigned = 37 min late"
}

test "a question closes when another tab abandons its branch" {
  tab = finished_report()
  revisit(tab, "Cleaning started")
  other = open_tab("/?flight=1")
  revisit(other, "What finished last")
  answer(other, ["Bag loading"])
  expect asked(tab) == "When did bag loading finish?"
}

test "an earlier question can be left as it was" {
  tab = finished_report()
  revisit(tab, "What finished last")
  tab.click("Catering")
  tab.click("Leave it as it was")
  expect asked(tab) == "Statement of delay"
  expect figures(tab) == "0 unexplained + 37 assigned = 37 min late"
}

test "on a phone, nothing spills sideways and a reopened question comes into view" {
  set_time_limit(120s)
  tab = finished_report()
  tab.resize(360, 700)
  expect not tab.overflows_horizontally(css("html"))
  revisit(tab, "Why the inbound aircraft was late")
  wait(1s)
  expect not tab.overflows_horizontally(css("html"))
  (bar, heading) = (tab.bounding_box(css(".bar")), tab.bounding_box(css("#question")))
  expect bar.y + bar.height <= heading.y < 400.0
  tab.click("All flights")
  expect not tab.overflows_horizontally(css("html"))
}
