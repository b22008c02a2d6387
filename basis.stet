// Where a source's pay amount came from, and the words that show how it was found.

must only panic explicitly

import time { Date }
import ./pay { Cents, Pay, dollars }
import ./problem { Place }
import ./wording

pub type Basis =
  // A whole-source row gave the amount. It's the row that the source is listed at.
  | whole_source
  | stubs(Stubs)
  | ledger(Ledger)

// The pay stubs behind a job, by file name and then line, with their sum and their days' range.
pub data Stubs { rows: List<Place>, total: Cents, earliest: Date, latest: Date }

// The entries behind a business, by file name and then line, with their sums and their days' range.
pub data Ledger {
  rows: List<Place>,
  money_in: Cents,
  money_out: Cents,
  earliest: Date,
  latest: Date,
}

// Counts the calendar months from one date's through another's.
pub fn count_months(earliest: Date, latest: Date) -> Int {
  earliest.year_month().months_until(latest.year_month()) + 1
}

// Returns what goes at the start of a full year's explanation.
pub fn Basis.explain(self, pay: Pay) -> Text {
  claim result == wording.basis_clause(self, pay)

  match self {
    :whole_source => ""
    :stubs(stubs) => "{explain_stubs(stubs, pay)}; "
    :ledger(ledger) => "{explain_ledger(ledger, pay)}; "
  }
}

fn explain_stubs(stubs: Stubs, pay: Pay) -> Text {
  claim result == wording.stubs_clause(stubs, pay)

  span = "{stubs.rows.size.with_noun("stub")} ({stubs.earliest} to {stubs.latest})"
  "{dollars(stubs.total)} over {span} {explain_average(stubs.total, stubs.rows.size, pay)}"
}

fn explain_ledger(ledger: Ledger, pay: Pay) -> Text {
  claim result == wording.ledger_clause(ledger, pay)

  months = count_months(ledger.earliest, ledger.latest)
  net = ledger.money_in - ledger.money_out
  sums = "{dollars(ledger.money_in)} in and {dollars(ledger.money_out)} out"
  span = "{months.with_noun("month")} ({month(ledger.earliest)} to {month(ledger.latest)})"
  if net < 0 {
    return "{sums} over {span} is a loss, taken as {dollars(pay)}"
  }

  "{sums} over {span} {explain_average(net, months, pay)}"
}

fn explain_average(total: Cents, count: Int, pay: Pay) -> Text {
  claim result == wording.average_clause(total, count, pay)

  "averages {dollars(pay)}{if i128(pay) * count == total { "" } else { ", rounded down" }}"
}

fn month(date: Date) -> Text {
  claim result == wording.month_text(date)

  "{date.year.zero_pad(4)}-{date.month.zero_pad(2)}"
}
