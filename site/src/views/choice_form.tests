import test_tabs
import ../rules/examples { Walk }
import ../steps { answer, asked, open_answered, open_flight, text_of }

with test_tabs

test "a gap after one late job leads on to the other that overlapped it" {
  tab = open_flight("TN 230 to Oslo")
  answer(tab, ["0038", "Boarding", "0033", "0013", "Cleaning", "0004"])
  expect asked(tab) == "Why didn't boarding start sooner?"
  tab.click("It was still waiting for another job")
  answer(tab, ["Fueling", "0016"])
  expect text_of(tab, ".lane b") == "Fueling | Boarding | Pushback"
}

test "a job that can only wait for the aircraft isn't offered another to wait for" {
  tab = open_flight("TN 655 to Naples")
  answer(tab, ["0800", "Technical check", "0755", "0735", "Inbound aircraft", "0700"])
  expect asked(tab) == "Why didn't the technical check start sooner?"
  expect not tab.is_visible("It was still waiting for another job")
}

test "a gap offers another job to wait for just when there is one" (walk: Walk) {
  set_time_limit(120s)
  report = walk.reports().last_where(it => it.stage is :handover(_, _, _)) else return
  :handover(named, waiter, _) = report.stage else never
  tab = open_answered(report.flight, report.steps.map(step => (step.question, step.answer)))
  expect tab.is_visible("It was still waiting for another job")
    == Question.waited_for(waiter).choices().any(it => it is :job(other) and other != named)
}
