import ./helpers { between, date }

fn year_from(text: Str) -> Year { Year.starting(date(text)) }

fn last_day(first_day: Str) -> Text { "{Date.from_day_number(year_from(first_day).last)}" }

test last_day {
  "2027-01-01" => "2027-12-31"
  "2027-03-01" => "2028-02-29"
  "2027-07-15" => "2028-07-14"
  "2028-02-28" => "2029-02-27"
  "2028-02-29" => "2029-02-28"
  "2099-03-01" => "2100-02-28"
  "2399-03-01" => "2400-02-29"
  "0000-01-01" => "0000-12-31"
  "9998-12-31" => "9999-12-30"
}

// Prorates $365 over 2027, so that each day is worth a dollar.
fn prorated(started: Str, ended: Str) -> Int {
  year_from("2027-01-01").prorate(36_500, between(started, ended))
}

test prorated {
  "", ""                     => 36_500
  "2027-01-01", "2027-12-31" => 36_500
  "0000-01-01", "9999-12-31" => 36_500
  "2027-01-02", ""           => 36_400
  "", "2027-12-30"           => 36_400
  "2027-03-01", "2027-03-31" => 3100
  "2027-06-15", "2027-06-15" => 100
  "2027-12-31", ""           => 100
  "2028-01-01", ""           => 0
  "", "2027-01-01"           => 100
  "", "2026-12-31"           => 0
}

test "a year with a leap day is shared among 366 days" {
  expect year_from("2027-07-01").prorate(36_600, Period { ended: date("2027-07-31") }) == 3100
}

test "a part of a cent is dropped" {
  expect year_from("2027-01-01").prorate(364, Period { ended: date("2027-01-01") }) == 0
}

test "the largest amount is prorated exactly" {
  period = Period { started: date("2027-01-02") }
  expect year_from("2027-01-01").prorate(Int.max_value(), period) == 9_198_102_524_425_036_695
}
