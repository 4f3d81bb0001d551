import test_tabs { css, open_tab, wait }
import ../rules/examples { Walk }
import ../steps {
  answer, asked, figures, finished_report, give_on_day, lisbon_replies, open_answered, open_flight,
  revisit, text_of,
}

with test_tabs

test "another branch removes the old one, and going back to that restores it" {
  tab = finished_report()
  expect text_of(tab, ".answers b")
    == "00:22 | Boarding | 00:13 | No tug at the stand | 23:50 | Too many cabin bags | Cleaning | 23:50 | 23:26 | Cabin needed a deep clean | Inbound aircraft | 23:14 | Weather on the way in"

  revisit(tab, "What boarding waited for")
  expect tab.is_checked("Cleaning")
  answer(tab, ["Fueling"])
  expect text_of(tab, ".answers b")
    == "00:22 | Boarding | 00:13 | No tug at the stand | 23:50 | Too many cabin bags | Fueling"
  expect figures(tab) == "30 unexplained + 7 assigned = 37 min late"
  expect text_of(tab, ".toast").contains("Set aside 6 later answers.")

  tab.click("Back")
  answer(tab, ["Cleaning"])
  expect figures(tab) == "0 unexplained + 37 assigned = 37 min late"
  expect text_of(tab, ".toast").contains("Brought back 6 answers")
}

test "a branch that reaches the same job doesn't ask about it again" {
  tab = finished_report()
  revisit(tab, "What cleaning waited for")
  answer(tab, ["Deboarding", "2326", "2316", "Inbound aircraft"])
  expect text_of(tab, ".segment") == "4 Pushback | 3 Boarding | 11 Cleaning | 19 Inbound aircraft"
}

test "a corrected time keeps the later answers, and moves the minutes" {
  tab = finished_report()
  revisit(tab, "The aircraft pushed back")
  answer(tab, ["0018"])
  expect text_of(tab, ".segment") == "3 Boarding | 11 Cleaning | 19 Inbound aircraft"
  expect not text_of(tab, ".answers b").contains("No tug at the stand")
}

test "a kept time that no longer fits is shown with the reason, and the rest wait behind it" {
  tab = finished_report()
  revisit(tab, "The aircraft pushed back")
  answer(tab, ["0012"])
  expect tab.value("Time, 24-hour") == "00:13"
  expect text_of(tab, ".problem")
    .starts_with("That can't be after the aircraft pushed back, at 00:12.")
  answer(tab, ["0007"])
  expect text_of(tab, ".segment") == "8 Cleaning | 19 Inbound aircraft"
}

test "Back and Continue walk through the answers, and a change that isn't sent is dropped" {
  tab = open_flight("TN 412 to Lisbon")
  answer(tab, lisbon_replies[..4])
  tab.click("Back")
  tab.click("Jet bridge fault")
  tab.click("Back")
  expect tab.value("Time, 24-hour") == "00:13"
  tab.click("Continue")
  expect tab.is_checked("No tug at the stand")
  tab.click("Continue")
  expect asked(tab) == "When did boarding start?"
}

test "Back from the last page opens the last question, and the bar keeps the whole report" {
  tab = finished_report()
  tab.click("Back")
  expect asked(tab) == "Why did the inbound aircraft arrive late?"
  expect figures(tab) == "0 unexplained + 37 assigned = 37 min late"
}

test "a time that's been rubbed out isn't confirmed" {
  tab = finished_report()
  revisit(tab, "Cleaning started")
  tab.type("Time, 24-hour", "")
  tab.click("Continue")
  expect text_of(tab, ".problem") == "Enter a 24-hour time, such as 0935 or 21:05."
}

test "a time that wasn't known can be given later" {
  tab = open_flight("TN 412 to Lisbon")
  answer(tab, ["0022", "Boarding"])
  tab.click("Time not known")
  expect text_of(tab, ".answers b") == "00:22 | Boarding | Not known"
  revisit(tab, "Boarding finished")
  answer(tab, ["0013"])
  expect asked(tab) == "Why didn't pushback start sooner?"
}

test "a time keeps its day when it's confirmed, and can be moved to the other one" {
  tab = open_flight("TN 655 to Naples")
  answer(tab, ["1530", "Technical check", "1525", "1505", "Inbound aircraft"])
  give_on_day(tab, "15:00", "the day before")
  tab.click("Back")
  expect text_of(tab, "output") == "15:00 the day before is 940 minutes ahead of the plan."
  tab.click("Continue")
  expect asked(tab) == "Why didn't the technical check start sooner?"

  tab.click("Back")
  tab.click("It was 15:00 the same day")
  expect asked(tab) == "Why did the inbound aircraft arrive late?"
}

test "another day isn't offered for a pushback, or for a time that's only a little out" {
  tab = open_flight("TN 655 to Naples")
  tab.type("Time, 24-hour", "0315")
  expect text_of(tab, "form .link") == ""
  answer(tab, ["0800", "Technical check", "0801"])
  expect text_of(tab, "form .link") == ""
  answer(tab, ["0315"])
  expect text_of(tab, "form .link") == "It was 03:15 the same day"
}

test "a question closes when another tab abandons its branch" {
  tab = finished_report()
  revisit(tab, "Cleaning started")
  other = open_tab("/?flight=1")
  revisit(other, "What finished last")
  answer(other, ["Bag loading"])
  expect asked(tab) == "When did bag loading finish?"
}

test "a gap after one late job leads on to the other that overlapped it" {
  tab = open_flight("TN 230 to Oslo")
  answer(tab, ["0038", "Boarding", "0033", "0013", "Cleaning", "0004"])
  expect asked(tab) == "Why didn't boarding start sooner?"
  tab.click("It was still waiting for another job")
  answer(tab, ["Fueling", "0016"])
  expect text_of(tab, ".lane b") == "Fueling | Boarding | Pushback"
}

test "an earlier question can be left as it was" {
  tab = finished_report()
  revisit(tab, "What finished last")
  tab.click("Catering")
  tab.click("Leave it as it was")
  expect asked(tab) == "Statement of delay"
  expect figures(tab) == "0 unexplained + 37 assigned = 37 min late"
}

test "on a phone, nothing spills sideways and a reopened question comes into view" {
  set_time_limit(120s)
  tab = finished_report()
  tab.resize(360, 700)
  expect not tab.overflows_horizontally(css("html"))
  revisit(tab, "Why the inbound aircraft was late")
  wait(1s)
  expect not tab.overflows_horizontally(css("html"))
  (bar, heading) = (tab.bounding_box(css(".bar")), tab.bounding_box(css("#question")))
  expect bar.y + bar.height <= heading.y < 400.0
  tab.click("All flights")
  expect not tab.overflows_horizontally(css("html"))
}

test "a job that can only wait for the aircraft isn't offered another to wait for" {
  tab = open_flight("TN 655 to Naples")
  answer(tab, ["0800", "Technical check", "0755", "0735", "Inbound aircraft", "0700"])
  expect asked(tab) == "Why didn't the technical check start sooner?"
  expect not tab.is_visible("It was still waiting for another job")
}

test "a gap offers another job to wait for just when there is one" (walk: Walk) {
  set_time_limit(120s)
  report = walk.reports().last_where(it => it.stage is :handover(_, _, _)) else return
  :handover(named, waiter, _) = report.stage else never
  tab = open_answered(report.flight, report.steps.map(step => (step.question, step.answer)))
  expect tab.is_visible("It was still waiting for another job")
    == Question.waited_for(waiter).choices().any(it => it is :job(other) and other != named)
}
