// The line of delay codes that the operations log takes.
import ../rules/codes
import ../rules/flight { Flight }
import ../rules/ledger { Ledger }

pub fn write(flight: Flight, ledger: Ledger) -> Text {
  figures = codes.of(ledger)
  list = if figures.listed.is_empty() {
    "no codes"
  } else {
    figures.listed.map(total => "{total.cause.code} {total.minutes}").join(", ")
  }

  // Without these minutes, the line wouldn't add up to the delay.
  others = if figures.unlisted > 0 { " Other codes {figures.unlisted}." } else { "" }
  "{flight.number}, {ledger.delay} min late: {list}.{others} Unexplained {figures.unexplained}."
}
