// The first screen, where a flight is chosen.
import icons { Icon }
import router
import ../desk
import ../rules/clock
import ../rules/flight { Flight }
import ../rules/tracing
import ../samples
import ./flight_dialog { FlightDialog }
import ./specimen { Specimen }

pub view Board() {
  var is_adding = false

  <title>"Late Departure Report"</title>
  <div class="board">
    <section class="intro">
      <h1>"Whoever finished last is not always to blame."</h1>
      <p>
        "This form traces a late turnaround backward from the pushback, until every minute of the delay has a cause."
      </p>
      <ol>
        <li>"Say what finished last, and when."</li>
        <li>"Follow what each job was waiting for."</li>
        <li>"Copy the statement of causes."</li>
      </ol>
    </section>
    <section class="sheet">
      <h2 class="caption">"Choose a late departure"</h2>
      <ul>
        for flight in desk.flights { <FlightRow flight={flight}/> }
      </ul>
      <footer>
        <button on.click={@is_adding = true}>
          <Icon name={icons.plus}/>"Report another flight"
        </button>
      </footer>
    </section>
    <Specimen/>
  </div>
  if @is_adding {
    <FlightDialog
      key="new"
      existing={none}
      on.save={
        @is_adding = false
        router.push("/?flight={desk.add_flight(value)}")
      }
      on.close={@is_adding = false}
    />
  }
}

view FlightRow(flight: Flight) {
  <li class="flight">
    <span class="time">{clock.show(flight.scheduled)}</span>
    <div>
      <a href="/?flight={flight.id}">{flight.title()}</a>
      if samples.find(flight.id) is some(sample) { <p class="muted">{sample.rumor}</p> }
      <Progress flight={flight}/>
    </div>
    <Icon name={icons.arrow_right}/>
  </li>
}

view Progress(flight: Flight) {
  report = tracing.replay(flight, desk.draft_for(flight).answers)

  if report.steps.is_empty() { return }

  is_done = report.stage == :done

  <p class="status" class.success={is_done} class.warning={not is_done}>
    "{if is_done { "Statement ready" } else { "In progress" }}, {report.ledger.assigned()} of {report.ledger.delay} min assigned"
  </p>
}
