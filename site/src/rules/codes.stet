// The minutes of each cause code, for the operations log.
import ./causes { Cause }
import ./ledger { Ledger }

const room_in_the_log = 4

pub data Total { cause: Cause, minutes: Int }

// `unlisted` is the minutes of the codes that there's no room for.
pub data Codes { listed: List<Total>, unlisted: Int, unexplained: Int }

pub fn of(ledger: Ledger) -> Codes {
  var listed = Cause.all
    .map(cause => Total { cause, minutes: minutes_of(ledger, cause) })
    .filter(total => total.minutes > 0)
  listed.sort_by(total => (-total.minutes, total.cause.code))
  listed.truncate(room_in_the_log)

  unlisted = ledger.assigned() - listed.sum(total => total.minutes)
  Codes { listed, unlisted, unexplained: ledger.unexplained() }
}

fn minutes_of(ledger: Ledger, cause: Cause) -> Int {
  ledger.losses.sum(loss => if loss.cause == cause { loss.minutes() } else { 0 })
}
