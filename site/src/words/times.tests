import ../rules/examples { lisbon }

fn due_out(time: Str) -> Flight { Flight { ..lisbon, scheduled: clock.at(time) } }

expect with_day(15, due_out("23:45")) == "00:00 the next day"
expect with_day(-21, due_out("00:20")) == "23:59 the day before"
expect with_day(-20, due_out("00:20")) == "00:00"
expect without_day(-21, due_out("00:20")) == "23:59"

test day_offer {
  -21, due_out("00:20") => "It was 23:59 the day before"
  -20, due_out("00:20") => "It was 00:00 the same day"
  14, due_out("23:45")  => "It was 23:59 the same day"
  15, due_out("23:45")  => "It was 00:00 the next day"
}

test "a sentence names the day before only for a time that's over 4 hours early" {
  (time, expected) = each(("20:20", "20:20"), ("20:19", "20:19 the day before"))
  report = Inquiry(due_out("00:20"))
    .after(:time(clock.at("00:50")))
    .after(:job(:inspection))
    .after(:early_time(clock.at(time)))
  expect of_event(report, :finished(:inspection)) == expected
}
