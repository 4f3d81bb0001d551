// A finished report on the first screen, to show what the form is for.
import ../rules/clock
import ../rules/flight { Flight }
import ../rules/inquiry { Inquiry }
import ../words/statement
import ./timeline { Timeline }

const vienna = Flight {
  id: 0,
  number: "TN 301",
  destination: "Vienna",
  scheduled: clock.at("16:00"),
  plan: :short_haul,
}

const report = Inquiry(vienna)
  .after(:time(clock.at("16:26")))
  .after(:job(:boarding))
  .after(:time(clock.at("16:21")))
  .after(:time(clock.at("15:59")))
  .after(:cause(:assistance))
  .after(:job(:fueling))
  .after(:time(clock.at("15:59")))
  .after(:time(clock.at("15:38")))
  .after(:cause(:pump_fault))
  .after(:job(:inbound))
  .after(:time(clock.at("15:26")))
  .after(:cause(:late_from_origin))

pub view Specimen() {
  <section class="sheet specimen">
    <h2 class="caption">"Example · {vienna.title()}"</h2>
    if statement.finding(report) is some(finding) { <p class="finding">{finding}</p> }
    <Timeline report={report}/>
  </section>
}
