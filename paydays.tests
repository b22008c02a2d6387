import ./helpers { between, date }

fn listed(payday: Str, cycle: Cycle, started: Str, ended: Str, first_day: Str) -> Text {
  list(date(payday), cycle, between(started, ended), Year.starting(date(first_day)))
    .map(day => "{Date.from_day_number(day)}")
    .join(" ")
}

fn in_2027(payday: Str, cycle: Cycle, started: Str, ended: Str) -> Text {
  listed(payday, cycle, started, ended, "2027-01-01")
}

test "paydays run both ways from the one that's known" {
  payday = each("0000-01-07", "1969-12-19", "2027-07-09", "9999-12-17")
  expect in_2027(payday, :weekly, "2027-07-01", "2027-07-20") == "2027-07-02 2027-07-09 2027-07-16"
}

test "a biweekly source is paid in the known payday's weeks, and not in those between" {
  expect in_2027("2027-07-09", :biweekly, "2027-06-20", "2027-07-20") == "2027-06-25 2027-07-09"
  expect in_2027("2027-07-02", :biweekly, "2027-06-20", "2027-07-20") == "2027-07-02 2027-07-16"
}

test "a payday on the first or last day of the source or the year counts" {
  expect in_2027("2027-07-09", :weekly, "2027-07-02", "2027-07-09") == "2027-07-02 2027-07-09"
  expect in_2027("2027-07-09", :weekly, "2027-07-03", "2027-07-08") == ""
  expect in_2027("2027-07-09", :weekly, "2026-12-01", "2027-01-07") == "2027-01-01"
  expect in_2027("2027-07-09", :weekly, "2027-12-25", "2028-02-01") == "2027-12-31"
  expect in_2027("2027-07-09", :weekly, "2028-01-01", "") == ""
}

test "a month that's too short pays on its last day, and the next goes back" {
  expect in_2027("2026-12-31", :monthly, "", "2027-04-30")
    == "2027-01-31 2027-02-28 2027-03-31 2027-04-30"
  expect in_2027("2026-11-30", :monthly, "", "2027-03-31") == "2027-01-30 2027-02-28 2027-03-30"
  expect in_2027("2027-02-28", :monthly, "", "2027-03-31") == "2027-01-28 2027-02-28 2027-03-28"
}

test "a leap year's February ends on the 29th" {
  payday = each("2024-02-29", "2027-01-30", "2027-01-31")
  expect listed(payday, :monthly, "2028-02-01", "2028-02-29", "2027-07-01") == "2028-02-29"
}

test "the first and last years have paydays too" {
  expect listed("9999-12-31", :monthly, "", "0000-03-30", "0000-01-01") == "0000-01-31 0000-02-29"
  expect listed("0000-01-30", :monthly, "9999-11-01", "", "9998-12-31") == "9999-11-30 9999-12-30"
}
