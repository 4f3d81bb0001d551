// The whole delay as one bar, whose striped part shrinks to uncover the causes.
import ../rules/charges
import ../rules/ledger { Ledger }
import ../words/phrases { minutes }

pub view MinuteBar(ledger: Ledger) {
  <section class="account" aria-label="Minutes of delay">
    <p class="figures" role="status">
      if ledger.delay == 0 {
        <span class="muted">"The delay is measured once you give the pushback time."</span>
      } else {
        <span><b>"{ledger.unexplained()}"</b>" unexplained"</span>
        " + "
        <span><b>"{ledger.assigned()}"</b>" assigned"</span>
        " = "
        <span><b>"{ledger.delay}"</b>" min late"</span>
      }
    </p>
    <div class="bar" aria-hidden="true">
      if ledger.delay > 0 { <Segments ledger={ledger}/> }
    </div>
  </section>
}

view Segments(ledger: Ledger) {
  for i, charge in charges.of(ledger.losses) key i {
    cause = charge.cause else continue
    <div
      class="segment category-{cause.category.name}"
      style.width="{percent(charge.minutes, ledger)}%"
      data-tip="{charge.owner().title}, {minutes(charge.minutes)}: {cause.title}"
    >
      <b>"{charge.minutes}"</b>
      <span>" {charge.owner().title}"</span>
    </div>
  }
  <div class="remainder unexplained" style.width="{percent(ledger.unexplained(), ledger)}%"></div>
}

fn percent(part: Int, ledger: Ledger) -> F64 { 100.0 * F64(part) / F64(ledger.delay) }
