import icons { Icon }
import router
import widgets/dialog
import widgets/toasts
import widgets/tooltips
import ./desk
import ./views/board { Board }
import ./views/report { Report }

// Nothing is erased without asking.
claim before desk.remove_flight(_) { dialog.confirm returned true }
claim before desk.start_over(_) { dialog.confirm returned true }

// The flight is in the query and not the path, so that any static host can serve the page.
view Page() {
  live open_id = router.query("flight")?.to_int()

  <header class="masthead">
    <a href="/"><Icon name={icons.plane_takeoff}/>"Late Departure Report"</a>
    <span class="wide-only">"Northmere Airport · Form LD-1"</span>
  </header>
  <main>
    if desk.is_unsaved {
      <p class="unsaved problem screen-only" role="alert">
        "Your changes aren't saved, and a reload will lose them. The browser's storage may be full."
      </p>
    }
    if desk.is_unreadable {
      <p class="problem" role="alert">
        "The reports saved in this browser couldn't be read. Try reloading the page. If you go on, the form starts afresh, and the browser keeps a copy of the old data."
      </p>
    }
    if desk.flights.first_where(it => it.id == @open_id) is some(chosen) {
      <Report key={chosen.id} flight={chosen}/>
    } else {
      <Board/>
    }
  </main>
  <dialog.ConfirmDialog/>
  <toasts.ToastList/>
  <tooltips.Tooltips/>
}
