import system { FakeDisk }
import ./helpers { between, date, payday_header }
import ./home
import ./income { Figure, SourceIncome }
import ./problem { Mistake }

with Fs, Disk, FileInfo, FileControl = FakeDisk.new()

fn listed(payday: Str, cycle: Cycle, started: Str, ended: Str, first_day: Str) -> Text {
  list(date(payday), cycle, between(started, ended), Year.starting(date(first_day)))
    .map(day => "{Date.from_day_number(day)}")
    .join(" ")
}

fn in_2027(payday: Str, cycle: Cycle, started: Str, ended: Str) -> Text {
  listed(payday, cycle, started, ended, "2027-01-01")
}

test "paydays run both ways from the one that's known" {
  payday = each("0000-01-07", "1969-12-19", "2027-07-09", "9999-12-17")
  expect in_2027(payday, :weekly, "2027-07-01", "2027-07-20") == "2027-07-02 2027-07-09 2027-07-16"
}

test "a biweekly source is paid in the known payday's weeks, and not in those between" {
  expect in_2027("2027-07-09", :biweekly, "2027-06-20", "2027-07-20") == "2027-06-25 2027-07-09"
  expect in_2027("2027-07-02", :biweekly, "2027-06-20", "2027-07-20") == "2027-07-02 2027-07-16"
}

test "a payday on the first or last day of the source or the year counts" {
  expect in_2027("2027-07-09", :weekly, "2027-07-02", "2027-07-09") == "2027-07-02 2027-07-09"
  expect in_2027("2027-07-09", :weekly, "2027-07-03", "2027-07-08") == ""
  expect in_2027("2027-07-09", :weekly, "2026-12-01", "2027-01-07") == "2027-01-01"
  expect in_2027("2027-07-09", :weekly, "2027-12-25", "2028-02-01") == "2027-12-31"
  expect in_2027("2027-07-09", :weekly, "2028-01-01", "") == ""
}

test "a month that's too short pays on its last day, and the next goes back" {
  expect in_2027("2026-12-31", :monthly, "", "2027-04-30")
    == "2027-01-31 2027-02-28 2027-03-31 2027-04-30"
  expect in_2027("2026-11-30", :monthly, "", "2027-03-31") == "2027-01-30 2027-02-28 2027-03-30"
  expect in_2027("2027-02-28", :monthly, "", "2027-03-31") == "2027-01-28 2027-02-28 2027-03-28"
}

test "a leap year's February ends on the 29th" {
  payday = each("2024-02-29", "2027-01-30", "2027-01-31")
  expect listed(payday, :monthly, "2028-02-01", "2028-02-29", "2027-07-01") == "2028-02-29"
}

test "the first and last years have paydays too" {
  expect listed("9999-12-31", :monthly, "", "0000-03-30", "0000-01-01") == "0000-01-31 0000-02-29"
  expect listed("0000-01-30", :monthly, "9999-11-01", "", "9998-12-31") == "9999-11-30 9999-12-30"
}

fn income_of(row: Str) -> SourceIncome {
  home.write("Ana/job.csv", payday_header, [row])
  expect home.cents() == home.listed_at("job.csv", 2).counted.cents
  home.listed_at("job.csv", 2)
}

const february = "State,ssi,monthly,100000,2027-02-01,2027-02-28,"

test "a benefit that's paid for February alone matches its award letter" {
  benefit = income_of("{february}2026-12-03")
  expect benefit.full_year.explanation == "$1,000.00 monthly x 12 = $12,000.00 a year"
  expect benefit.counted == Figure {
    cents: 100_000,
    explanation: `"ssi" isn't on the exclusion list; `
      + "$1,000.00 x 1 payday (2027-02-03 to 2027-02-03) = $1,000.00",
  }
}

test "a blank payday is prorated, and an excluded type with a payday counts as zero" {
  expect income_of(february).counted == Figure {
    cents: 92_054,
    explanation: `"ssi" isn't on the exclusion list; `
      + "$12,000.00 x 28 of 365 days (2027-02-01 to 2027-02-28) = $920.54, rounded down",
  }

  expect income_of("{february.replace("ssi", "foster care")}2026-12-03").counted == Figure {
    cents: 0,
    explanation: `"foster care" is on the exclusion list, so it counts as $0.00`,
  }
}

test "a misspelled payday heading is ignored, so the source is prorated" {
  home.write("Ana/job.csv", payday_header.replace("payday", "pay day"), ["{february}2026-12-03"])
  expect home.cents() == 92_054
}

fn counted_by_paydays(row: Str) -> (Int, Text) {
  counted = income_of(row).counted
  opening = "\"{row.split(',').list()[1]}\" isn't on the exclusion list; "
  expect counted.explanation.starts_with(opening)
  (counted.cents, counted.explanation.trim_prefix(opening))
}

test counted_by_paydays {
  "Diner,wages,weekly,41250,,2027-06-30,2026-11-05"             => (1_031_250, "$412.50 x 25 paydays (2027-01-07 to 2027-06-24) = $10,312.50")
  "Diner,wages,weekly,41250,,2027-06-30,2028-03-02"             => (1_031_250, "$412.50 x 25 paydays (2027-01-07 to 2027-06-24) = $10,312.50")
  "Diner,wages,weekly,41250,,2027-07-01,2026-11-05"             => (1_072_500, "$412.50 x 26 paydays (2027-01-07 to 2027-07-01) = $10,725.00")
  "Hospital,wages,biweekly,128000,2027-07-01,,2027-07-09"       => (1_664_000, "$1,280.00 x 13 paydays (2027-07-09 to 2027-12-24) = $16,640.00")
  "Hospital,wages,biweekly,128000,2027-07-01,,2027-07-02"       => (1_792_000, "$1,280.00 x 14 paydays (2027-07-02 to 2027-12-31) = $17,920.00")
  "Plan,pension,monthly,50000,2027-02-28,2027-04-29,2026-12-31" => (100_000, "$500.00 x 2 paydays (2027-02-28 to 2027-03-31) = $1,000.00")
  "Plan,pension,monthly,50000,2027-02-28,2027-04-29,2026-11-30" => (100_000, "$500.00 x 2 paydays (2027-02-28 to 2027-03-30) = $1,000.00")
  "Plan,pension,monthly,50000,2027-02-28,2027-04-30,2026-12-31" => (150_000, "$500.00 x 3 paydays (2027-02-28 to 2027-04-30) = $1,500.00")
  "Plan,pension,monthly,50000,2027-02-28,2027-04-30,2026-11-30" => (150_000, "$500.00 x 3 paydays (2027-02-28 to 2027-04-30) = $1,500.00")
  "Diner,wages,weekly,41250,2027-03-05,2027-03-10,2026-11-05"   => (0, "no payday in the year (2027-01-01 to 2027-12-31), so it counts as $0.00")
  "Diner,wages,weekly,41250,,2026-12-31,2026-11-05"             => (0, "no payday in the year (2027-01-01 to 2027-12-31), so it counts as $0.00")
  "State,ssi,monthly,100000,,,2026-12-03"                       => (1_200_000, "$1,000.00 x 12 paydays (2027-01-03 to 2027-12-03) = $12,000.00")
}

test "a year's 53rd payday is capped in one row, and counts in a job that's split in two" {
  expect income_of("Diner,wages,weekly,100,,,2027-01-01").counted.cents == 5200

  home.write("Ana/job.csv", payday_header, [
    "Diner,wages,weekly,100,,2027-06-30,2027-01-01",
    "Diner,wages,weekly,100,2027-07-01,,2027-01-01",
  ])
  expect home.cents() == 5300
}

test "a payday that can't be used is refused at its line, even if its type is excluded" {
  (frequency, payday, mistake) = each(
    ("monthly", "2027-02-30", Mistake.not_a_date("payday", "2027-02-30")),
    ("semimonthly", "2027-01-15", Mistake.payday_not_allowed(:semimonthly)),
    ("annual", "2027-01-15", Mistake.payday_not_allowed(:annual)),
  )

  home.write("Ana/job.csv", payday_header, [
    february,
    "County,{each("wages", "foster care")},{frequency},100,,,{payday}",
  ])
  expect home.complaint() == "Ana/job.csv, line 3: {mistake}"
}
