// A time that reads as hours late may be from the night before, so the form offers its other day.
import test_tabs { css }
import ./rules/clock { ClockTime }
import ./rules/examples { lisbon }
import ./rules/flight { Flight }
import ./rules/questions { Answer, Question }
import ./steps {
  answer, asked, change, figures, give_on_day, open_answered, open_due_out, open_flight, text_of,
}

with test_tabs

test "a repair that began the evening before gets its minutes" {
  tab = open_flight("TN 655 to Naples")
  answer(tab, ["0800", "Technical check", "0755"])
  give_on_day(tab, "23:00", "the day before")
  expect text_of(tab, "#background").starts_with("It took 535 minutes, and the plan allows 20.")
  answer(tab, ["A defect had to be repaired"])
  tab.reload()
  expect figures(tab) == "0 unexplained + 30 assigned = 30 min late"
  expect text_of(tab, ".statement")
    .contains("The technical check ran from 23:00 the day before to 07:55. Overrun cost 30 minutes")
}

test "a time keeps its day when it's confirmed, and can be moved to the other one" {
  tab = open_flight("TN 655 to Naples")
  answer(tab, ["1530", "Technical check", "1525", "1505", "Inbound aircraft"])
  give_on_day(tab, "15:00", "the day before")
  tab.click("Back")
  expect text_of(tab, "output") == "15:00 the day before is 940 minutes ahead of the plan."
  tab.click("Continue")
  expect asked(tab) == "Why didn't the technical check start sooner?"

  tab.click("Back")
  tab.click("It was 15:00 the same day")
  expect asked(tab) == "Why did the inbound aircraft arrive late?"
}

test "an early time that's typed again keeps its day, but another time has to be given one" {
  tab = open_due_out("0730", ["0800", "Technical check", "0755"])
  give_on_day(tab, "23:00", "the day before")
  answer(tab, ["A defect had to be repaired"])

  change(tab, "The technical check started", ["2310"])
  expect text_of(tab, ".problem")
    .starts_with("That can't be after the technical check finished, at 07:55.")
  expect text_of(tab, "form .link") == "It was 23:10 the day before"
  answer(tab, ["2300"])
  expect text_of(tab, "#background").starts_with("It took 535 minutes")
}

test "another day isn't offered for a pushback, or for a time that's only a little out" {
  tab = open_flight("TN 655 to Naples")
  tab.type("Time, 24-hour", "0315")
  expect text_of(tab, "form .link") == ""
  answer(tab, ["0800", "Technical check", "0801"])
  expect text_of(tab, "form .link") == ""
  answer(tab, ["0315"])
  expect text_of(tab, "form .link") == "It was 03:15 the same day"
}

// Gives a finish, a start or an arrival that came `ahead` minutes before the scheduled departure.
fn report_early_time(scheduled: ClockTime, ahead: Int, event: u8) {
  before: List<(Question, Answer)> = [
    (:started(:pushback), :time(clock.time_at(30, scheduled))),
    (:waited_for(:pushback), :job(:inspection)),
    (:finished(:inspection), :time(clock.time_at(25, scheduled))),
    (:started(:inspection), :time(clock.time_at(5, scheduled))),
    (:waited_for(:inspection), :job(:inbound)),
  ]
  tab = open_answered(Flight { ..lisbon, scheduled }, before[..[2, 3, 5][event % 3]])

  early = clock.show(clock.time_at(-ahead, scheduled))
  tab.type("Time, 24-hour", early)
  other_day = css("form button", showing: "It was {early}")
  tab.click(if tab.count(other_day) > 0 { other_day } else { "Continue" })

  background = text_of(tab, "#background")
  expect background.ends_with("This accounts for 30 minutes.")
  expect background.starts_with(match event % 3 {
    0 => "The technical check finished at {early}"
    1 => "It took {ahead + 25} minutes"
    else => "The inbound aircraft arrived at {early}"
  })
}

type Ahead = Int where 50 <= it <= 20 * 60

test "a start, a finish or an arrival can be as far before the departure as a delay can be after" (
  scheduled: ClockTime,
  ahead: Ahead,
  event: u8,
) {
  set_time_limit(120s)
  report_early_time(scheduled, ahead, event)
}

test "times at the edges of the night before can be given" {
  report_early_time(0, each(240, 241, 1200), each(0, 1, 2))
}
