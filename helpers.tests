// What the other .tests files share.

import time { Date }
import ./problem { Place }
import ./year { Period, Year }

pub const sources_header = "source,type,frequency,amount_cents,started,ended\n"
pub const payday_header = "source,type,frequency,amount_cents,started,ended,payday\n"
pub const stubs_header = "source,type,frequency,gross_cents,paid_on,started,ended\n"
pub const ledger_header = "source,type,entry_cents,entered_on,started,ended\n"

// A whole source of $21,450.00 a year.
pub const diner_job = "Diner,wages,weekly,41250,,"

// Three weekly stubs of one job, which average $410.83.
pub const diner_stubs: List<Text> = [
  "Diner,wages,weekly,41250,2026-11-06,,",
  "Diner,wages,weekly,39000,2026-11-13,,",
  "Diner,wages,weekly,43000,2026-11-20,,",
]

// The members of a generated household.
pub type Member = ana | ben

pub const new_year = Date { year: 2027, month: 1, day: 1 }
pub const year_2027 = Year.starting(new_year)

pub fn date(text: Str) -> Date { Date.parse(text) else panic("a test's date is valid") }

// A blank date is an open end.
pub fn between(started: Str, ended: Str) -> Period {
  Period { started: Date.parse(started), ended: Date.parse(ended) }
}

pub fn line(number: Int) -> Place { Place { file: "a.csv", line: number } }

// Adds a last cell, or several, to each row.
pub fn ending_on(day: Str, rows: [Text]) -> List<Text> { rows.map(row => "{row}{day}") }

pub fn quoted(cell: Str) -> Text { "\"{cell.replace("\"", "\"\"")}\"" }
