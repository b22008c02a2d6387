// Reads an income file, which is CSV with a source, a pay stub or an entry in each row.

must only panic explicitly

import csv
import system
import time { Date }
import unicode
import ./file_format {
  is_good_file, lists, is_csv, rows_in, names_in, has_each_column_once, cell_in, pay_in,
  signed_cents_in, period_in, row_in, source_in, stub_in, entry_in, could_hide_a_row,
}
import ./income { Source }
import ./item { Item }
import ./pay { Amount, Frequency, Pay }
import ./paydays { Cycle }
import ./problem { Mistake }
import ./row { Row }
import ./spelling
import ./year { Period }

type Layout = whole_sources | pay_stubs | ledger

// The cells of started and ended may be blank, but their columns have to be there. Otherwise a
// misspelled heading would count a partial-year job in full.
const source_columns: [Str; 6] = ["source", "type", "frequency", "amount_cents", "started", "ended"]

const stub_columns: [Str; 7] = [
  "source", "type", "frequency", "gross_cents", "paid_on", "started", "ended",
]

const entry_columns: [Str; 6] = ["source", "type", "entry_cents", "entered_on", "started", "ended"]

pub spec fn is_in_line_order(rows: [(Int, Row)]) -> Bool {
  every at in 1..rows.size { rows[at - 1].0 < rows[at].0 }
}

pub data BadLine { line: Int, mistake: Mistake }

// Returns each row with the line that it starts on.
pub fn parse_file(contents: [u8]) -> List<(Int, Row)> {
  claim succeeds == is_good_file(contents)
  claim if succeeds {
    lists(contents, result.map(row => row.1)) and is_in_line_order(result)
  }

  text = contents.utf8()
    else fail BadLine { line: first_line_not_utf8(contents), mistake: :not_utf8 }
  parse_rows(text) catch csv.ParseError(e) {
    fail BadLine { line: e.line, mistake: :not_csv("{e.kind.message()}") }
  }
}

fn first_line_not_utf8(contents: [u8]) -> Int {
  index = contents.split('\n').list().find_where(line => line.utf8() is none)
    else panic("lines of UTF-8 join into UTF-8")

  index + 1
}

// `csv.named_reader` isn't used, since it refuses a short blank row, and a repeated heading over
// columns that are ignored.
fn parse_rows(text: Str) -> List<(Int, Row)> {
  claim succeeds == is_good_file(text)
  claim if succeeds {
    lists(text, result.map(row => row.1)) and is_in_line_order(result)
  }

  spec whole = csv.without_bom(text, true)
  spec table = rows_in(whole)
  var reader = csv.reader(text, ',')
  header = if next_filled_row(edit reader) { reader.row } else { [] }
  header_line = reader.line
  check_no_hidden_row(header, header.size, header_line)
  (layout, names) = parse_header(header, header_line)

  var rows = List<(Int, Row)>()
  prove table.size > 0 and names == names_in(table[0])
  while next_filled_row(edit reader) {
    invariant is_reading(reader) and is_csv(reader.remaining()) == is_csv(whole)
    invariant rows.size < table.size and rows_in(reader.remaining()) == table[rows.size + 1..]
    invariant every at, done in rows { row_in(names, table[at + 1]) == done.1 }
    invariant every at in 0..=rows.size { not could_hide_a_row(table[at], names.size) }

    prove reader.row == table[rows.size + 1]
    line = reader.line
    check_no_hidden_row(reader.row, names.size, line)
    if reader.row.size != names.size { fail csv.ParseError { line, kind: :wrong_cell_count } }
    row = parse_row(CsvRow { names, cells: reader.row }, layout) catch mistake {
      fail BadLine { line, mistake }
    }

    // A row is kept under its line, and csv has no claim that two rows can't share one.
    if rows.last() is some(last) and line <= last.0 { panic("each row starts on a later line") }
    rows.push((line, row))
  }

  // This is what an export that went wrong leaves, and it mustn't pass for no income.
  if rows.is_empty() { fail BadLine { line: header_line, mistake: :no_sources } }
  rows
}

spec fn is_reading(reader: csv.Reader) -> Bool {
  reader.separator_byte() == ','
    and reader.max_cells == system.no_limit
    and reader.names.is_empty()
    and not reader.is_exact()
    and not reader.has_failed()
}

// A spreadsheet writes an empty row as a line of commas.
fn next_filled_row(edit reader: csv.Reader) -> Bool {
  proved require is_reading(reader)
  spec text = (old reader).remaining()
  claim if fails { not is_csv(text) }
  claim if succeeds {
    is_reading(reader) and is_csv(reader.remaining()) == is_csv(text)
  }

  claim if succeeds and result { rows_in(text) == [reader.row] + rows_in(reader.remaining()) }
  claim if succeeds and not result { rows_in(text) == [] and is_csv(text) }

  while reader.next() {
    invariant is_reading(reader) and is_csv(reader.remaining()) == is_csv(text)
    invariant rows_in(reader.remaining()) == rows_in(text)

    if not reader.row.all(each => each.is_blank()) { return true }
  }

  false
}

// CSV takes two ditto marks in a column for the quotes around one cell, which swallows a row.
fn check_no_hidden_row(cells: [Text], columns: Size, line: Size) {
  claim fails == could_hide_a_row(cells, columns)

  for text in cells {
    has_line_break = text.has('\n') or text.has('\r')
    if has_line_break and text.bytes.count(byte => byte == ',') >= columns - 1 {
      fail BadLine { line, mistake: :hidden_row }
    }
  }
}

// Returns the kind of file, and the name of each column.
fn parse_header(header: [Text], line: Size) -> (Layout, List<Text>) {
  claim succeeds == has_each_column_once(names_in(header))
  claim if succeeds { result.1 == names_in(header) and fits(result.0, result.1) }

  names = header.map(heading => unicode.trim(heading).lower_ascii())
  prove names == names_in(header)
  proof columns_are_as_specified(names)
  layout = layout_of(names) catch mistake { fail BadLine { line, mistake } }
  match layout {
    :whole_sources => {
      // The payday column may be left out.
      if names.count(name => name == "payday") > 1 {
        fail csv.ParseError { line, kind: :duplicate_column }
      }

      check_columns(names, source_columns, line)
    }
    :pay_stubs => check_columns(names, stub_columns, line)
    :ledger => check_columns(names, entry_columns, line)
  }

  (layout, names)
}

proof fn columns_are_as_specified(names: [Text]) {
  spec is_good = has_each_column_once(names)
  claim if names.has("amount_cents") and names.count_of("payday") <= 1 {
    is_good == has_once(names, source_columns)
  }

  claim if not names.has("amount_cents") and names.has("gross_cents") {
    is_good == (has_once(names, stub_columns) and not names.has("entry_cents"))
  }

  claim if not names.has("amount_cents") and not names.has("gross_cents") {
    is_good == has_once(names, entry_columns)
  }

  claim if not names.has("entry_cents") { not has_once(names, entry_columns) }

  prove has_once(names, source_columns)
    == (names.count_of("source") == 1
      and names.count_of("type") == 1
      and names.count_of("frequency") == 1
      and names.count_of("amount_cents") == 1
      and names.count_of("started") == 1
      and names.count_of("ended") == 1)
  prove has_once(names, stub_columns)
    == (names.count_of("source") == 1
      and names.count_of("type") == 1
      and names.count_of("frequency") == 1
      and names.count_of("gross_cents") == 1
      and names.count_of("paid_on") == 1
      and names.count_of("started") == 1
      and names.count_of("ended") == 1)
  prove has_once(names, entry_columns)
    == (names.count_of("source") == 1
      and names.count_of("type") == 1
      and names.count_of("entry_cents") == 1
      and names.count_of("entered_on") == 1
      and names.count_of("started") == 1
      and names.count_of("ended") == 1)
}

spec fn has_once(names: [Text], columns: [Str]) -> Bool {
  opaque

  every column in columns { names.count_of(column) == 1 }
}

fn layout_of(names: [Text]) -> Layout {
  if names.has("amount_cents") { return :whole_sources }
  (has_gross, has_entry) = (names.has("gross_cents"), names.has("entry_cents"))
  if has_gross and has_entry { fail Mistake.both_stubs_and_ledger }
  if has_gross { return :pay_stubs }
  if has_entry { return :ledger }

  // An empty file, or one with no header, lacks more than an amount.
  if not names.has("source") { fail Mistake.missing_column("source") }
  fail Mistake.no_amount_column
}

fn check_columns(names: [Text], columns: [Str], line: Size) {
  claim succeeds == has_once(names, columns)

  if columns.any(column => names.count(name => name == column) > 1) {
    fail csv.ParseError { line, kind: :duplicate_column }
  }

  if columns.first_where(column => not names.has(column)) is some(column) {
    fail BadLine { line, mistake: :missing_column(column) }
  }
}

// The header is that of this kind of file, and has every column that its rows are read from.
spec fn fits(layout: Layout, names: [Text]) -> Bool {
  match layout {
    :whole_sources => has_all(names, source_columns)
    :pay_stubs => has_all(names, stub_columns) and not names.has("amount_cents")
    :ledger => has_all(names, entry_columns)
      and not names.has("amount_cents")
      and not names.has("gross_cents")
  }
}

spec fn has_all(names: [Text], columns: [Str]) -> Bool {
  every column in columns { names.has(column) }
}

type CsvRow { names: [Text], cells: [Text] } where names.size == cells.size

fn parse_row(row: CsvRow, layout: Layout) -> Row {
  proved require fits(layout, row.names)
  spec parsed = row_in(row.names, row.cells)
  claim if succeeds { parsed == result } else { parsed is none }

  match layout {
    :whole_sources => :whole(parse_source(row))
    :pay_stubs => :item(parse_stub(row))
    :ledger => :item(parse_entry(row))
  }
}

fn parse_source(row: CsvRow) -> Source {
  proved require has_all(row.names, source_columns)
  claim if succeeds {
    source_in(row.names, row.cells) == result
  } else {
    source_in(row.names, row.cells) is none
  }

  name = visible_cell(row, "source")
  income_type = visible_cell(row, "type")
  frequency = parse_frequency(required_cell(row, "frequency"))
  pay = parse_pay(required_cell(row, "amount_cents"))
  period = parse_period(row)
  payday = if row.names.has("payday") { parse_date(row, "payday") } else { none }
  if payday is not none and Cycle.of(frequency) is none {
    fail Mistake.payday_not_allowed(frequency)
  }

  Source { name, income_type, pay, frequency, period, payday }
}

fn parse_stub(row: CsvRow) -> Item {
  proved require has_all(row.names, stub_columns)
  spec stub = stub_in(row.names, row.cells)
  claim if succeeds { stub == result } else { stub is none }

  name = visible_cell(row, "source")
  income_type = visible_cell(row, "type")
  frequency = parse_frequency(required_cell(row, "frequency"))
  cents = parse_gross(required_cell(row, "gross_cents"))
  day = required_date(row, "paid_on")
  Item { kind: :stub, name, income_type, frequency, cents, day, period: parse_period(row) }
}

fn parse_entry(row: CsvRow) -> Item {
  proved require has_all(row.names, entry_columns)
  spec entry = entry_in(row.names, row.cells)
  claim if succeeds { entry == result } else { entry is none }

  name = visible_cell(row, "source")
  income_type = visible_cell(row, "type")
  cents = parse_amount(required_cell(row, "entry_cents"), "entry_cents")
  day = required_date(row, "entered_on")
  period = parse_period(row)
  month = day.year_month()
  if period.started is some(first) and month < first.year_month() {
    fail Mistake.entered_before_started
  }

  if period.ended is some(last) and last.year_month() < month { fail Mistake.entered_after_ended }
  Item { kind: :entry, name, income_type, frequency: :monthly, cents, day, period }
}

fn cell(row: CsvRow, column: Str) -> Text {
  proved require row.names.has(column)
  claim result == cell_in(row.names, row.cells, column)

  at = row.names.find_where(name => name == column) else never
  unicode.trim(row.cells[at])
}

fn required_cell(row: CsvRow, column: Str) -> Text {
  proved require row.names.has(column)

  text = cell(row, column)
  if text.is_empty() { fail Mistake.blank(column) }
  text
}

// A type that only looked blank would match a blank entry in the exclusion list.
fn visible_cell(row: CsvRow, column: Str) -> Text {
  proved require row.names.has(column)

  text = required_cell(row, column)
  if spelling.key(text).is_empty() { fail Mistake.blank(column) }
  text
}

fn parse_frequency(text: Str) -> Frequency {
  frequency_named(text.lower_ascii()) else fail Mistake.unknown_frequency(text)
}

// "Bimonthly" isn't here, since it means both twice a month and every two months.
table frequency_named(name: Str) -> Frequency? {
  "weekly"  => :weekly
  "biweekly" or "bi-weekly" or "every two weeks" => :biweekly
  "semimonthly" or "semi-monthly" or "twice a month" => :semimonthly
  "monthly" => :monthly
  "annual" or "annually" or "yearly" or "once a year" => :annual
  else      => none
}

fn parse_pay(text: Str) -> Pay {
  claim if succeeds { pay_in(text) == result } else { pay_in(text) is none }

  if text.strip_prefix("-") is some(rest) and is_digits(rest) { fail Mistake.negative_amount }
  if not is_digits(text) { fail Mistake.not_cents(text) }
  cents = text.to_int() else fail Mistake.amount_too_large
  Pay.of(cents) else fail Mistake.amount_too_large
}

fn parse_gross(text: Str) -> Pay {
  claim if succeeds { pay_in(text) == result } else { pay_in(text) is none }

  if text.strip_prefix("-") is some(rest) and is_digits(rest) { fail Mistake.negative_stub }
  Pay(parse_amount(text, "gross_cents"))
}

fn parse_amount(text: Str, column: Str) -> Amount {
  claim if succeeds { signed_cents_in(text) == result } else { signed_cents_in(text) is none }

  if not is_digits(text.strip_prefix("-") else text) { fail Mistake.not_cents_in(column, text) }
  cents = text.to_int() else fail Mistake.too_large_in(column)
  Amount.of(cents) else fail Mistake.too_large_in(column)
}

fn is_digits(text: Str) -> Bool {
  not text.is_empty() and text.bytes.all(byte => byte.is_digit())
}

fn parse_period(row: CsvRow) -> Period {
  proved require row.names.has("started") and row.names.has("ended")
  spec period =
    period_in(cell_in(row.names, row.cells, "started"), cell_in(row.names, row.cells, "ended"))
  claim if succeeds { period == result } else { period is none }

  started = parse_date(row, "started")
  ended = parse_date(row, "ended")
  if started is some(first) and ended is some(last) and last < first {
    fail Mistake.ended_before_started
  }

  Period { started, ended }
}

fn parse_date(row: CsvRow, column: Str) -> Date? {
  proved require row.names.has(column)

  text = cell(row, column)
  if text.is_empty() { return none }
  Date.parse(text) else fail Mistake.not_a_date(column, text)
}

fn required_date(row: CsvRow, column: Str) -> Date {
  proved require row.names.has(column)

  parse_date(row, column) else fail Mistake.blank(column)
}
