// Names the flight above its report, with the buttons that act on the whole report.
import router
import widgets/dialog
import ../desk
import ../rules/clock
import ../rules/flight { Flight }
import ../samples
import ./flight_dialog { FlightDialog }

pub view FlightHeading(flight: Flight, on.start_over) {
  var is_editing = false

  action start_over() {
    skip if running

    if await confirm_erasing("Start over?", flight) {
      desk.start_over(flight)
      await on.start_over()
    }
  }

  <header>
    <h1>{flight.title()}</h1>
    <p class="muted">
      "Due out at {clock.show(flight.scheduled)} · {flight.plan.turnaround()}-minute turnaround"
    </p>
    <div class="row screen-only">
      <a class="button ghost small" href="/">"All flights"</a>
      if samples.find(flight.id) is none {
        <button class="ghost small" on.click={@is_editing = true}>"Edit"</button>
        <button class="ghost small" on.click={remove(flight)}>"Remove"</button>
      }
      if not desk.draft_for(flight).answers.is_empty() {
        <button class="ghost small" on.click={start_over()}>"Start over"</button>
      }
    </div>
  </header>
  if @is_editing {
    <FlightDialog
      existing={flight}
      on.save={
        desk.correct_flight(value)
        @is_editing = false
      }
      on.close={@is_editing = false}
    />
  }
}

action remove(flight: Flight) {
  skip if running

  if await confirm_erasing("Remove this flight?", flight) {
    router.replace("/")
    desk.remove_flight(flight)
  }
}

fn confirm_erasing(question: Str, flight: Flight) -> Bool {
  detail = "This erases every answer and remark for {flight.title()}."
  await dialog.confirm(question, detail: detail, accept: "Erase", is_destructive: true)
}
