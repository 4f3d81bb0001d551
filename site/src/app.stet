import icons { Icon }
import widgets/dialog
import widgets/toasts
import widgets/tooltips
import ./desk
import ./views/board { Board }
import ./views/report { Report }

// The flight is in the query and not the path, so that any static host can serve the page.
view Page(flight: Text = "") at "/" {
  <header class="masthead">
    <a href="/"><Icon name={icons.plane_takeoff}/>"Late Departure Report"</a>
    <span class="wide-only">"Northmere Airport · Form LD-1"</span>
  </header>
  <main>
    if desk.flights.first_where(it => it.id == flight.to_int()) is some(chosen) {
      <Report key={chosen.id} flight={chosen}/>
    } else {
      <Board/>
    }
  </main>
  <dialog.ConfirmDialog/>
  <toasts.ToastList/>
  <tooltips.Tooltips/>
}
