// The minutes of each cause code, for the operations log.
import ./causes { Cause }
import ./ledger { Ledger }

const room_in_the_log = 4

pub data Total { cause: Cause, minutes: Int }

// `unlisted` is the minutes of the codes that there's no room for.
pub data Codes { listed: List<Total>, unlisted: Int, unexplained: Int }

pub fn of(ledger: Ledger) -> Codes {
  // A code comes once, with all its minutes, and the log has room for the list.
  claim every total in result.listed { total.minutes == lost_to(ledger, total.cause) > 0 }
  claim every j in 0..result.listed.size {
    every i in 0..j { result.listed[i].cause.code != result.listed[j].cause.code }
  }

  claim result.listed.size <= 4

  // The codes are in order, and one is left out only for four that come before it.
  claim every j in 0..result.listed.size {
    every i in 0..j {
      comes_before(ledger, result.listed[i].cause, result.listed[j].cause)
    }
  }

  claim every cause: Cause {
    if lost_to(ledger, cause) > 0 and not is_in(result.listed, cause) {
      result.listed.size == 4
        and every total in result.listed { comes_before(ledger, total.cause, cause) }
    }
  }

  // No minute goes missing from the log, or is passed off as unexplained.
  claim result.listed.sum(total => total.minutes) + result.unlisted + result.unexplained
    == ledger.delay
  claim result.unexplained == ledger.unexplained()
  claim result.unlisted == lost_to_others(ledger, result.listed)

  var listed = ranked(ledger)
  listed.truncate(room_in_the_log)
  proof totals_add_up(ledger, listed)
  proof codes_differ()

  unlisted = ledger.assigned() - listed.sum(total => total.minutes)
  Codes { listed, unlisted, unexplained: ledger.unexplained() }
}

// Every code that has minutes, with the most first.
fn ranked(ledger: Ledger) -> List<Total> {
  claim every total in result { total.minutes == lost_to(ledger, total.cause) > 0 }
  claim every cause: Cause {
    if lost_to(ledger, cause) > 0 { is_in(result, cause) }
  }

  claim every j in 0..result.size {
    every i in 0..j { comes_before(ledger, result[i].cause, result[j].cause) }
  }

  var totals = Cause.all
    .map(cause => Total { cause, minutes: minutes_of(ledger, cause) })
    .filter(total => total.minutes > 0)
  prove totals.all_distinct(total => total.cause)
  totals.sort_by(total => (-total.minutes, total.cause.code))

  // No two have the same code, so the sort leaves no tie.
  prove every j in 0..totals.size {
    every i in 0..j { totals[i].cause.code != totals[j].cause.code }
  } by {
    codes_differ()
  }

  totals
}

fn minutes_of(ledger: Ledger, cause: Cause) -> Int {
  claim result == lost_to(ledger, cause)

  ledger.losses.sum(loss => if loss.cause == cause { loss.minutes() } else { 0 })
}

spec fn lost_to(ledger: Ledger, cause: Cause) -> Int {
  ledger.losses.sum(loss => if loss.cause == cause { loss.to - loss.from } else { 0 })
}

spec fn comes_before(ledger: Ledger, first: Cause, second: Cause) -> Bool {
  lost_to(ledger, first) > lost_to(ledger, second)
    or (lost_to(ledger, first) == lost_to(ledger, second) and first.code < second.code)
}

spec fn is_in(totals: [Total], cause: Cause) -> Bool {
  any total in totals { total.cause == cause }
}

spec fn lost_to_others(ledger: Ledger, totals: [Total]) -> Int {
  ledger.losses.sum(loss => if loss.cause is some(cause) and not is_in(totals, cause) {
    loss.to - loss.from
  } else {
    0
  })
}

proof fn totals_add_up(ledger: Ledger, totals: [Total]) {
  require every total in totals { total.minutes == lost_to(ledger, total.cause) }
  require every j in 0..totals.size {
    every i in 0..j { totals[i].cause != totals[j].cause }
  }

  claim totals.sum(total => total.minutes) + lost_to_others(ledger, totals) == ledger.assigned()

  if totals.size > 0 { totals_add_up(ledger, totals[1..]) }
}

proof fn codes_differ() {
  claim every a: Cause {
    every b: Cause { (a.code == b.code) == (a == b) }
  }
}
