// Adds a flight of one's own, or corrects one.
import widgets/dialog
import ../rules/clock
import ../rules/flight { Flight }
import ../rules/plan { Plan }
import ../words/prompts

// A new flight is sent with the id 0, and gets its own when it's saved.
pub view FlightDialog(existing: Flight?, on.save: Flight, on.close) {
  var number: Text = existing?.number else ""
  var destination: Text = existing?.destination else ""
  var scheduled = existing.map(it => clock.show(it.scheduled)) else ""
  var chosen_plan = existing?.plan else Plan.short_haul
  var problem: Text? = none

  fn submit() {
    if @number.is_blank() or @destination.is_blank() {
      @problem = "Enter the flight number and the destination."
    } else if clock.parse(@scheduled) is some(time) {
      on.save(Flight {
        id: existing?.id else 0,
        number: @number.trim(),
        destination: @destination.trim(),
        scheduled: time,
        plan: @chosen_plan,
      })
    } else {
      @problem = prompts.time_format
    }
  }

  // A plain Dialog would close at a click outside it, and lose what was typed.
  <dialog.AlertDialog aria-label="Flight details" on.close={on.close()}>
    <form on.submit={submit()} on.input={@problem = none}>
      <h2>"Flight details"</h2>
      <label>"Flight number" <input autocomplete="off" value={edit @number}/></label>
      <label>"Destination" <input autocomplete="off" value={edit @destination}/></label>
      <label>
        "Scheduled departure"
        <input inputmode="numeric" autocomplete="off" placeholder="HHMM" value={edit @scheduled}/>
      </label>
      <label>
        "Turnaround plan"
        <select value={edit @chosen_plan}>
          for choice in Plan.all {
            <option value={choice.name}>"{choice.title}, {choice.turnaround()} minutes"</option>
          }
        </select>
      </label>
      if @problem is some(problem) { <p class="problem" role="alert">{problem}</p> }
      <footer>
        <button type="button" on.click={on.close()}>"Cancel"</button>
        <button class="primary">"Save flight"</button>
      </footer>
    </form>
  </dialog.AlertDialog>
}
