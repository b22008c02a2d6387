// What an income file means, as README.md and NOTES.md describe it. This is only for claims, and
// calls no function of the parser, which is proved to agree with it.

import csv
import system
import time
import unicode
import ./income { Source }
import ./item { Item }
import ./pay { Frequency }
import ./row { Row }
import ./spelling
import ./year { Period }

// CSV in UTF-8, with a header and then at least one row, each of which is valid.
pub spec fn is_good_file(contents: [u8]) -> Bool {
  opaque

  text = csv.without_bom(contents, true)
  rows = rows_in(text)
  is_utf8(contents)
    and is_csv(text)
    and rows.size >= 2
    and (every row in rows { not could_hide_a_row(row, rows[0].size) })
    and has_each_column_once(names_in(rows[0]))
    and every row in rows[1..] { row_in(names_in(rows[0]), row) is not none }
}

// Whether `parsed` has what each row below the header says, in order, and nothing else.
pub spec fn lists(contents: [u8], parsed: [Row]) -> Bool {
  opaque

  rows = rows_in(csv.without_bom(contents, true))
  parsed.size == rows.size - 1
    and every at, row in parsed { row_in(names_in(rows[0]), rows[at + 1]) == row }
}

pub spec fn is_csv(text: [u8]) -> Bool { csv.is_table(text, ',', system.no_limit) }

// The cells of each row that isn't blank.
pub spec fn rows_in(text: [u8]) -> [[[u8]]] {
  csv.table_of(text, ',').filter(row => not is_blank_row(row))
}

spec fn is_blank_row(row: [[u8]]) -> Bool {
  every cell in row {
    every char in utf8_chars(cell) { is_blank_char(char) }
  }
}

// Some cell has both a line break and enough commas to be a row of this many columns.
pub spec fn could_hide_a_row(row: [[u8]], columns: Int) -> Bool {
  opaque

  any cell in row {
    (cell.has('\n') or cell.has('\r')) and cell.count_of(',') + 1 >= columns
  }
}

pub spec fn names_in(header: [[u8]]) -> [[u8]] {
  header.map(heading => unicode.trim(text_of(heading)).lower_ascii().bytes)
}

pub spec fn has_each_column_once(names: [[u8]]) -> Bool {
  names.count_of("source") == 1
    and names.count_of("type") == 1
    and names.count_of("started") == 1
    and names.count_of("ended") == 1
    and if names.has("amount_cents") {
      names.count_of("amount_cents") == 1
        and names.count_of("frequency") == 1
        and names.count_of("payday") <= 1
    } else if names.has("gross_cents") {
      names.count_of("gross_cents") == 1
        and names.count_of("frequency") == 1
        and names.count_of("paid_on") == 1
        and not names.has("entry_cents")
    } else {
      names.count_of("entry_cents") == 1 and names.count_of("entered_on") == 1
    }
}

// What a row says, or none if it isn't valid. `names` has its columns' names.
pub spec fn row_in(names: [[u8]], row: [[u8]]) -> Row? {
  opaque

  if names.has("amount_cents") { return Row.whole(try source_in(names, row)) }
  if names.has("gross_cents") { return Row.item(try stub_in(names, row)) }
  Row.item(try entry_in(names, row))
}

pub spec fn source_in(names: [[u8]], row: [[u8]]) -> Source? {
  opaque

  name = text_of(cell_in(names, row, "source"))
  income_type = text_of(cell_in(names, row, "type"))
  if row.size != names.size or looks_blank(name) or looks_blank(income_type) { return none }
  frequency = try frequency_in(cell_in(names, row, "frequency").map(byte => byte.lower_ascii()))
  payday = time.parsed_date(cell_in(names, row, "payday"))
  if payday is none and cell_in(names, row, "payday") != "" { return none }
  if payday is not none and frequency is :semimonthly | :annual { return none }
  Source {
    name,
    income_type,
    pay: try pay_in(cell_in(names, row, "amount_cents")),
    frequency,
    period: try period_in(cell_in(names, row, "started"), cell_in(names, row, "ended")),
    payday,
  }
}

pub spec fn stub_in(names: [[u8]], row: [[u8]]) -> Item? {
  opaque

  name = text_of(cell_in(names, row, "source"))
  income_type = text_of(cell_in(names, row, "type"))
  if row.size != names.size or looks_blank(name) or looks_blank(income_type) { return none }
  Item {
    kind: :stub,
    name,
    income_type,
    frequency: try frequency_in(cell_in(names, row, "frequency").map(byte => byte.lower_ascii())),
    cents: try pay_in(cell_in(names, row, "gross_cents")),
    day: try time.parsed_date(cell_in(names, row, "paid_on")),
    period: try period_in(cell_in(names, row, "started"), cell_in(names, row, "ended")),
  }
}

pub spec fn entry_in(names: [[u8]], row: [[u8]]) -> Item? {
  opaque

  name = text_of(cell_in(names, row, "source"))
  income_type = text_of(cell_in(names, row, "type"))
  if row.size != names.size or looks_blank(name) or looks_blank(income_type) { return none }
  day = try time.parsed_date(cell_in(names, row, "entered_on"))
  period = try period_in(cell_in(names, row, "started"), cell_in(names, row, "ended"))
  if not period.has_a_day_in(day.year_month()) { return none }
  Item {
    kind: :entry,
    name,
    income_type,
    frequency: :monthly,
    cents: try signed_cents_in(cell_in(names, row, "entry_cents")),
    day,
    period,
  }
}

spec fn looks_blank(text: Text) -> Bool { text == "" or spelling.key(text) == "" }

// A column that's left out is blank.
pub spec fn cell_in(names: [[u8]], row: [[u8]], column: [u8]) -> [u8] {
  opaque

  at = names.find_where(name => name == column) else return ""
  unicode.trim(text_of(row.get(at) else ""))
}

// A proof's bytes can be anything, and any size. A cell of a real file is always text.
pub spec fn text_of(cell: [u8]) -> Text {
  if cell.size <= 1 << 48 and is_utf8(cell) { cell } else { "" }
}

pub spec fn pay_in(cell: [u8]) -> Int? {
  if cell == "" or not every byte in cell { '0' <= byte <= '9' } { return none }
  cents = value_of_digits(cell, 10)
  if cents * 52 <= Int.max_value() { cents } else { none }
}

pub spec fn signed_cents_in(cell: [u8]) -> Int? {
  if cell.size > 0 and cell[0] == '-' { -(try pay_in(cell[1..])) } else { pay_in(cell) }
}

pub spec fn frequency_in(cell: [u8]) -> Frequency? {
  if cell == "weekly" { return :weekly }
  if cell == "biweekly" or cell == "bi-weekly" or cell == "every two weeks" { return :biweekly }
  if cell == "semimonthly" or cell == "semi-monthly" or cell == "twice a month" {
    return :semimonthly
  }

  if cell == "monthly" { return :monthly }
  if cell == "annual" or cell == "annually" or cell == "yearly" or cell == "once a year" {
    return :annual
  }

  none
}

pub spec fn period_in(first: [u8], last: [u8]) -> Period? {
  (started, ended) = (time.parsed_date(first), time.parsed_date(last))
  if (started is none and first != "") or (ended is none and last != "") { return none }
  if started is some(a) and ended is some(b) and time.epoch_day(b) < time.epoch_day(a) {
    return none
  }

  Period { started, ended }
}
