import system { FakeDisk }
import ./basis { Stubs }
import ./helpers { between, date, line, sources_header, year_2027 }
import ./home
import ./pay { max_pay }

with Fs, Disk, FileInfo, FileControl = FakeDisk.new()

const diner = Source {
  name: "Diner",
  income_type: "Wages",
  pay: 41_250,
  frequency: :weekly,
  period: Period {},
}

fn in_2027(source: Source, exclusions: [Text] = []) -> SourceIncome {
  assess(source, year_2027, exclusions)
}

fn full_year_line(frequency: Frequency) -> Text {
  in_2027(Source { ..diner, frequency }).full_year.explanation
}

test full_year_line {
  :weekly      => "$412.50 weekly x 52 = $21,450.00 a year"
  :biweekly    => "$412.50 every two weeks x 26 = $10,725.00 a year"
  :semimonthly => "$412.50 twice a month x 24 = $9,900.00 a year"
  :monthly     => "$412.50 monthly x 12 = $4,950.00 a year"
  :annual      => "$412.50 once a year x 1 = $412.50 a year"
}

test "a full year first shows how its pay amount was found" {
  day = date("2026-11-06")
  stubs = Stubs { rows: [line(2)], total: 41_250, earliest: day, latest: day }
  expect in_2027(Source { ..diner, basis: :stubs(stubs) }).full_year.explanation
    == "$412.50 over 1 stub (2026-11-06 to 2026-11-06) averages $412.50; "
      + "$412.50 weekly x 52 = $21,450.00 a year"
}

fn counted(started: Str, ended: Str) -> Figure {
  period = between(started, ended)
  in_2027(Source { ..diner, period }).counted
}

test "a job that's held all year counts in full" {
  expect counted("2020-05-04", "") == Figure {
    cents: 2_145_000,
    explanation: `"Wages" isn't on the exclusion list; `
      + "paid all year (2027-01-01 to 2027-12-31), so it counts in full as $21,450.00",
  }
}

test "a partial year shows its days, and whether it was rounded" {
  expect counted("2027-07-01", "2030-01-01") == Figure {
    cents: 1_081_315,
    explanation: `"Wages" isn't on the exclusion list; `
      + "$21,450.00 x 184 of 365 days (2027-07-01 to 2027-12-31) = $10,813.15, rounded down",
  }

  expect counted("", "2027-03-14") == Figure {
    cents: 429_000,
    explanation: `"Wages" isn't on the exclusion list; `
      + "$21,450.00 x 73 of 365 days (2027-01-01 to 2027-03-14) = $4,290.00",
  }
}

test "a job outside the year counts for nothing" {
  expect counted("", "2026-12-31") == Figure {
    cents: 0,
    explanation: `"Wages" isn't on the exclusion list; `
      + "paid on no day of the year (2027-01-01 to 2027-12-31), so it counts as $0.00",
  }
}

fn dividend_on(day: Str) -> Figure {
  period = between(day, day)
  in_2027(Source {
    name: "Dividend",
    income_type: "dividend",
    pay: 120_000,
    frequency: :annual,
    period,
  }).counted
}

test "a single payment shows its day, or that it's outside the year" {
  expect dividend_on("2027-10-01") == Figure {
    cents: 120_000,
    explanation: `"dividend" isn't on the exclusion list; `
      + "paid once, on 2027-10-01, so it counts in full as $1,200.00",
  }

  expect dividend_on(each("2026-12-31", "2028-01-01")) == Figure {
    cents: 0,
    explanation: `"dividend" isn't on the exclusion list; `
      + "paid on no day of the year (2027-01-01 to 2027-12-31), so it counts as $0.00",
  }
}

fn cents_of_dividend(day: Str) -> Int {
  home.cents_with(["Dividend,dividend,annual,120000,{day},{day}"])
}

test "a single payment counts in full if it's made in the year, and otherwise as zero" {
  expect cents_of_dividend(each("2027-10-01", "2027-01-01", "2027-12-31")) == 120_000
  expect cents_of_dividend(each("2026-12-31", "2028-01-01")) == 0
}

test "a single payment of an excluded type counts as zero" {
  expect home.cents_with(["Dividend,foster care,annual,120000,2027-10-01,2027-10-01"]) == 0
}

test "every other row with dates is prorated" {
  expect home.cents_with(["School,wages,annual,3650000,2027-10-01,"]) == 920_000
  expect home.cents_with(["School,wages,annual,3650000,2026-01-01,2027-01-01"]) == 10_000
  expect home.cents_with(["School,wages,annual,3650000,2027-10-01,2027-10-02"]) == 20_000
  expect home.cents_with(["Fair,wages,weekly,36500,2027-10-01,2027-10-01"]) == 5200
}

test "a once-a-year payment with only a started is prorated" {
  expect home.cents_with(["Dividend,dividend,annual,50000,2027-12-01,"]) == 4246
}

fn counted_by_payday(payday: Str, started: Str, ended: Str) -> Figure {
  period = between(started, ended)
  in_2027(Source { ..diner, period, payday: Date.parse(payday) }).counted
}

test "a source with a payday shows how many it has, and the first and the last" {
  expect counted_by_payday("2026-11-05", "", "") == Figure {
    cents: 2_145_000,
    explanation: `"Wages" isn't on the exclusion list; `
      + "$412.50 x 52 paydays (2027-01-07 to 2027-12-30) = $21,450.00",
  }

  expect counted_by_payday("2026-11-05", "2027-03-04", "2027-03-04") == Figure {
    cents: 41_250,
    explanation: `"Wages" isn't on the exclusion list; `
      + "$412.50 x 1 payday (2027-03-04 to 2027-03-04) = $412.50",
  }

  expect counted_by_payday("2026-11-05", "2027-12-31", "") == Figure {
    cents: 0,
    explanation: `"Wages" isn't on the exclusion list; `
      + "no payday in the year (2027-01-01 to 2027-12-31), so it counts as $0.00",
  }
}

// The source is held all year, and is paid on the year's first day.
fn line_with_extra_payday(frequency: Frequency, first_day: Str) -> Text {
  payday = date(first_day)
  income = assess(Source { ..diner, frequency, payday }, Year.starting(payday), [])
  expect income.counted.cents == income.full_year.cents
  income.counted.explanation.trim_prefix(`"Wages" isn't on the exclusion list; `)
}

test line_with_extra_payday {
  :weekly, "2027-01-01"   => "53 paydays (2027-01-01 to 2027-12-31), capped at a full year: $412.50 x 52 = $21,450.00"
  :biweekly, "2027-01-01" => "27 paydays (2027-01-01 to 2027-12-31), capped at a full year: $412.50 x 26 = $10,725.00"
  :monthly, "2028-02-29"  => "13 paydays (2028-02-29 to 2029-02-28), capped at a full year: $412.50 x 12 = $4,950.00"
}

test "53 paydays of the largest pay amount don't overflow" {
  source = Source { ..diner, pay: max_pay, payday: Date.parse("2027-01-01") }
  expect in_2027(source).counted.cents == max_pay * 52
}

test "an excluded type counts for nothing, and still shows its full year" {
  income = in_2027(diner, ["snap", "wages"])
  expect income.is_excluded and income.full_year.cents == 2_145_000
  expect income.counted
    == Figure { cents: 0, explanation: `"Wages" is on the exclusion list, so it counts as $0.00` }
}

test is_excluded {
  "foster care", []                      => false
  "foster care", ["snap", "foster care"] => true
  "FOSTER Care", [" foster care\u{a0}"]  => true
  "PENSIÓN", ["pensio\u{301}n"]          => true
  "foster care stipend", ["foster care"] => false
  "care", ["foster care"]                => false
  "wages", [""]                          => false
}

fn explanation_of(row: Str) -> Text {
  home.write("Ana/job.csv", sources_header, [row])
  home.income().members["Ana"].sources.values()[0].counted.explanation
}

test "a source that isn't excluded shows its type, so that a misspelling can be seen" {
  expect explanation_of("County,foster_care,monthly,65000,,")
    == `"foster_care" isn't on the exclusion list; `
      + "paid all year (2027-01-01 to 2027-12-31), so it counts in full as $7,800.00"

  expect explanation_of("School,wages,annual,3650000,2027-10-01,")
    == `"wages" isn't on the exclusion list; `
      + "$36,500.00 x 92 of 365 days (2027-10-01 to 2027-12-31) = $9,200.00"
}

test "a line break in a type doesn't split its explanation" {
  income = in_2027(Source { ..diner, income_type: "foster\ncare" }, ["foster\ncare"])
  expect income.counted.explanation.starts_with(`"foster care" is on`)

  not_listed = in_2027(Source { ..diner, income_type: "foster\ncare" })
  expect not_listed.counted.explanation.starts_with(`"foster care" isn't on`)
}

test "a type is shown with its own spaces and capitals, whether or not it's excluded" {
  source = Source { ..diner, income_type: "Foster  Care" }
  expect in_2027(source, ["foster care"]).counted.explanation.starts_with(`"Foster  Care" is on`)
  expect in_2027(source, ["snap"]).counted.explanation.starts_with(`"Foster  Care" isn't on`)
}

// Each list has the ways to write one type. The proofs take `spelling.key` on trust, so this
// says which spellings match without it.
const spellings: List<List<Text>> = [
  [
    "foster care",
    "Foster Care",
    "FOSTER CARE",
    " foster care\t",
    "\u{a0}foster care",
    "foster  care",
  ],
  ["foster_care", "FOSTER_CARE"],
  ["fostercare"],
  ["foster"],
  ["pensión", "PENSIÓN", "pensio\u{301}n", "PENSIO\u{301}N "],
  ["pension", "Pension"],
]

test "a type is left out only if it's a spelling of a listed one, anywhere in the list" {
  position = each(0..=2)
  for kind, types in spellings {
    for listed_kind, listed_types in spellings {
      for income_type in types {
        for listed in listed_types {
          var exclusions: List<Text> = ["snap", "tanf"]
          exclusions.insert(position, listed)
          cents = in_2027(Source { ..diner, income_type }, exclusions).counted.cents
          expect cents == if kind == listed_kind { 0 } else { 2_145_000 }
        }
      }
    }
  }
}
