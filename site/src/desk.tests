import json
import test_tabs { css }
import ./rules/chain
import ./rules/examples { Walk }
import ./rules/tracing
import ./steps { asked, change, figures, open_saved, reschedule, text_of }

with test_tabs

// The Lisbon answers on a flight of one's own, as saved before causes had their minutes.
const old_desk = `{"own_flights":[{"id":100,"number":"ZX 9","destination":"Accra",`
  + `"scheduled":1425,"plan":"short_haul"}],"next_id":101,"drafts":[[100,{"answers":[`
  + `[{"started":"pushback"},{"time":22}],[{"waited_for":"pushback"},{"job":"boarding"}],`
  + `[{"finished":"boarding"},{"time":13}],[{"why_late":"pushback"},{"cause":"no_tug"}],`
  + `[{"started":"boarding"},{"time":1430}],[{"why_slow":"boarding"},{"cause":"cabin_bags"}],`
  + `[{"waited_for":"boarding"},{"job":"cleaning"}],[{"finished":"cleaning"},{"time":1430}],`
  + `[{"started":"cleaning"},{"time":1406}],[{"why_slow":"cleaning"},{"cause":"deep_clean"}],`
  + `[{"waited_for":"cleaning"},{"job":"inbound"}],[{"finished":"inbound"},{"time":1394}],`
  + `[{"why_late":"inbound"},{"cause":"weather_en_route"}]],"remarks":"Cleaners were slow"}]]}`

// The same, as saved by the next version, which had no stops.
const desk_before_stops = old_desk
  .replace(`"answers":`, `"stet_version":2,"answers":{"given":`)
  .replace(
    `"remarks":"Cleaners were slow"`,
    `"cause_minutes":[[{"why_late":"pushback"},4],[{"why_slow":"boarding"},3],`
      + `[{"why_slow":"cleaning"},11],[{"why_late":"inbound"},19]]},`
      + `"remarks":{"text":"Cleaners were slow","jobs":["boarding","cleaning","inbound"]},`
      + `"is_unmeasured":false`,
  )

test "an old report opens with the statement that it had, on a sample flight too" {
  (text, id) = (each(old_desk, desk_before_stops), each(100, 1))
  tab = open_saved(text.replace("[[100,", "[[{id},"), id: id)
  expect tab.texts(css(".statement p"))[2..] == [
    "1. The inbound aircraft arrived at 23:14. Late arrival cost 19 minutes: weather on the way in (I2).",
    "2. Cleaning waited for the inbound aircraft and ran from 23:26 to 23:50. Overrun cost 11 minutes: cabin needed a deep clean (C2).",
    "3. Boarding waited for cleaning and ran from 23:50 to 00:13. Overrun cost 3 minutes: too many cabin bags (P2).",
    "4. Pushback waited for boarding and began at 00:22. Late start cost 4 minutes: no tug at the stand (R7).",
    "",
    "Boarding finished last, but accounts for only 3 of the 37 minutes. Assigned: 37 minutes. Unexplained: 0 minutes.",
    "",
    "Remarks: Cleaners were slow",
  ]
}

test "an old report gets its line of codes with no new question" {
  tab = open_saved(each(old_desk, desk_before_stops))
  expect text_of(tab, ".log-line") == "ZX 9, 37 min late: I2 19, C2 11, R7 4, P2 3. Unexplained 0."
}

test "an old report's causes are read as given for the minutes that they had" {
  answers = (read_desk(old_desk) else never).draft(100).answers
  causes: List<Question> = [
    :why_late(:pushback), :why_slow(:boarding), :why_slow(:cleaning), :why_late(:inbound),
  ]
  expect causes.filter_map(question => answers.minutes_shown_for(question)) == [4, 3, 11, 19]
}

test "correcting an old report's flight asks about just the cause that has grown" {
  tab = open_saved(old_desk)
  reschedule(tab, "2335")
  if each(false, true) { tab.reload() }
  expect asked(tab) == "Why did the inbound aircraft arrive late?"
  expect text_of(tab, "#background")
    .ends_with("This accounts for 29 minutes. You gave this cause for 19 minutes.")
  expect figures(tab) == "29 unexplained + 18 assigned = 47 min late"
  tab.click("Continue")
  expect text_of(tab, ".statement").ends_with("Remarks: Cleaners were slow")
}

test "a cause that an old report had set aside is confirmed, with no number quoted" {
  // With the pushback at 00:18, the tug had no minutes.
  tab = open_saved(old_desk.replace(`{"time":22}`, `{"time":18}`))
  expect figures(tab) == "0 unexplained + 33 assigned = 33 min late"
  change(tab, "The aircraft pushed back", ["0019"])
  if each(false, true) { tab.reload() }
  expect tab.is_checked("No tug at the stand")
  expect text_of(tab, "#background")
    .ends_with("This accounts for 1 minute. Check that this cause still applies.")
  tab.click("Continue")
  expect figures(tab) == "0 unexplained + 34 assigned = 34 min late"
}

test "an old report's remarks belong to the jobs that it had" {
  tab = open_saved(old_desk)
  change(tab, "What boarding waited for", ["None of these", "Gate staff were not ready"])
  expect text_of(tab, ".statement").ends_with("Unexplained: 0 minutes.")
  expect text_of(tab, ".set-aside p").ends_with("includes cleaning or the inbound aircraft.")
}

test "a cause that waited behind a refused arrival in an old report has to be confirmed" {
  tab = open_saved(
    `{"drafts":[[1,{"answers":[`
      + `[{"started":"pushback"},{"time":15}],[{"waited_for":"pushback"},{"job":"bags"}],`
      + `[{"finished":"bags"},{"time":10}],[{"started":"bags"},{"time":1430}],`
      + `[{"waited_for":"bags"},{"job":"connecting_luggage"}],`
      + `[{"finished":"connecting_luggage"},{"time":12}],`
      + `[{"why_late":"connecting_luggage"},{"cause":"sorter"}]]}]]}`,
    id: 1,
  )
  expect tab.is_checked("Baggage sorter jammed")
  expect text_of(tab, "#background").ends_with("Check that this cause still applies.")
}

data OldDraft { answers: Map<Question, Answer> }
data OldDesk { own_flights: List<Flight>, next_id: Int, drafts: Map<Int, OldDraft> }
OldDesk is json.Json

test "any old report opens as it stood, whether or not it was finished" (walk: Walk) {
  reports = walk.reports(has_stops: false)
  for i, report in reports {
    flight = Flight { ..report.flight, id: 100 }
    answers = Map.of(report.steps, step => (step.question, step.answer))
    drafts = Map.of([flight], it => (it.id, OldDraft { answers }))
    text = json.encode(OldDesk { own_flights: [flight], next_id: 101, drafts })

    // The first version refused luggage that missed loading, so it had set aside the cause after
    // it.
    is_set_aside = chain.luggage_missed_loading(report)
      and report.answer_to(:why_late(:connecting_luggage)) is some(:cause(_))
    stood = if is_set_aside { reports[i - 1] } else { report }
    expect tracing.replay(report.flight, (read_desk(text) else never).draft(100).answers) == stood
  }
}

test "an upgraded report reads back, but not if a field's name is damaged" {
  upgraded = read_desk(old_desk) else never
  text = json.encode(upgraded)
  expect read_desk(text) == upgraded
  name = each("stet_version", "given", "cause_minutes", "text", "jobs", "is_unmeasured")
  expect read_desk(text.replace(name, name[1..])) is none
}
