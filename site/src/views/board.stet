// The first screen, where a flight is chosen.
import icons { Icon }
import ../rules/clock
import ../rules/flight { Flight }
import ../samples

pub view Board(flights: [Flight]) {
  <title>"Late Departure Report"</title>
  <div class="board">
    <section class="intro">
      <h1>"Whoever finished last is not always to blame."</h1>
      <p>
        "This form traces a late turnaround backward from the pushback, until every minute of the delay has a cause."
      </p>
      <ol>
        <li>"Say what finished last, and when."</li>
        <li>"Follow what each job was waiting for."</li>
        <li>"Copy the statement of causes."</li>
      </ol>
    </section>
    <section class="sheet">
      <h2 class="caption">"Choose a late departure"</h2>
      <ul>
        for flight in flights { <FlightRow flight={flight}/> }
      </ul>
    </section>
  </div>
}

view FlightRow(flight: Flight) {
  <li class="flight">
    <span class="time">{clock.show(flight.scheduled)}</span>
    <div>
      <a href="/?flight={flight.id}">{flight.title()}</a>
      if samples.find(flight.id) is some(sample) { <p class="muted">{sample.rumor}</p> }
    </div>
    <Icon name={icons.arrow_right}/>
  </li>
}
