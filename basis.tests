import ./helpers { date, line }

const september = date("2026-09-30")
const november = date("2026-11-01")

fn stubs_clause(total: Cents, count: Size, pay: Pay) -> Text {
  rows = List.filled_by(count, at => line(at + 2))
  Basis.stubs(Stubs { rows, total, earliest: september, latest: november }).explain(pay)
}

test stubs_clause {
  900, 3, 300 => "$9.00 over 3 stubs (2026-09-30 to 2026-11-01) averages $3.00; "
  902, 3, 300 => "$9.02 over 3 stubs (2026-09-30 to 2026-11-01) averages $3.00, rounded down; "
  0, 1000, 0  => "$0.00 over 1,000 stubs (2026-09-30 to 2026-11-01) averages $0.00; "
}

fn ledger_clause(money_in: Cents, money_out: Cents, pay: Pay) -> Text {
  ledger = Ledger { rows: [], money_in, money_out, earliest: september, latest: november }
  Basis.ledger(ledger).explain(pay)
}

test ledger_clause {
  700, 100, 200 => "$7.00 in and $1.00 out over 3 months (2026-09 to 2026-11) averages $2.00; "
  101, 100, 0   => "$1.01 in and $1.00 out over 3 months (2026-09 to 2026-11) averages $0.00, rounded down; "
  100, 100, 0   => "$1.00 in and $1.00 out over 3 months (2026-09 to 2026-11) averages $0.00; "
  99, 100, 0    => "$0.99 in and $1.00 out over 3 months (2026-09 to 2026-11) is a loss, taken as $0.00; "
}

test "a part month counts as whole, across a new year too" {
  expect count_months(november, november) == 1
  expect count_months(september, november) == 3
  expect count_months(november, date("2027-10-31")) == 12
}
