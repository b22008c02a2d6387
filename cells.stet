// Parses the cells of one row into a whole source, a pay stub or a ledger entry.

must only panic explicitly

import time { Date }
import unicode
import ./columns { Column, Layout, is_layout_of }
import ./file_format {
  cell_in, entry_in, pay_in, period_in, row_in, signed_cents_in, source_in, stub_in,
}
import ./income { Source }
import ./item { Item }
import ./pay { Amount, Frequency, Pay }
import ./paydays { Cycle }
import ./problem { Mistake }
import ./row { Row }
import ./spelling
import ./year { Period }

pub data CsvRow { names: [Text], cells: [Text] } where names.size == cells.size

pub fn parse_row(row: CsvRow, layout: Layout) -> Row {
  proved require is_layout_of(layout, row.names)
  spec parsed = row_in(row.names, row.cells)
  claim if succeeds { parsed == result } else { parsed is none }

  match layout {
    :whole_sources => :whole(parse_source(row))
    :pay_stubs => :item(parse_stub(row))
    :ledger => :item(parse_entry(row))
  }
}

fn parse_source(row: CsvRow) -> Source {
  claim if succeeds {
    source_in(row.names, row.cells) == result
  } else {
    source_in(row.names, row.cells) is none
  }

  name = visible_cell(row, :source)
  income_type = visible_cell(row, :income_type)
  frequency = parse_frequency(required_cell(row, :frequency))
  pay = parse_pay(required_cell(row, :amount_cents), :amount_cents)
  period = parse_period(row)
  payday = parse_date(row, :payday)
  if payday is not none and Cycle.of(frequency) is none {
    fail Mistake.payday_not_allowed(frequency)
  }

  Source { name, income_type, pay, frequency, period, payday }
}

fn parse_stub(row: CsvRow) -> Item {
  spec stub = stub_in(row.names, row.cells)
  claim if succeeds { stub == result } else { stub is none }

  name = visible_cell(row, :source)
  income_type = visible_cell(row, :income_type)
  frequency = parse_frequency(required_cell(row, :frequency))
  cents = parse_pay(required_cell(row, :gross_cents), :gross_cents)
  day = required_date(row, :paid_on)
  Item { kind: :stub, name, income_type, frequency, cents, day, period: parse_period(row) }
}

fn parse_entry(row: CsvRow) -> Item {
  spec entry = entry_in(row.names, row.cells)
  claim if succeeds { entry == result } else { entry is none }

  name = visible_cell(row, :source)
  income_type = visible_cell(row, :income_type)
  cents = parse_amount(required_cell(row, :entry_cents), :entry_cents)
  day = required_date(row, :entered_on)
  period = parse_period(row)
  month = day.year_month()
  if period.started is some(first) and month < first.year_month() {
    fail Mistake.entered_before_started
  }

  if period.ended is some(last) and last.year_month() < month { fail Mistake.entered_after_ended }
  Item { kind: :entry, name, income_type, frequency: :monthly, cents, day, period }
}

// An optional column that's left out is blank.
fn cell(row: CsvRow, column: Column) -> Text {
  claim result == cell_in(row.names, row.cells, column.heading)

  at = row.names.find_where(name => name == column.heading) else return ""
  unicode.trim(row.cells[at])
}

fn required_cell(row: CsvRow, column: Column) -> Text {
  text = cell(row, column)
  if text.is_empty() { fail Mistake.blank(column.heading) }
  text
}

// A type that only looked blank would match a blank entry in the exclusion list.
fn visible_cell(row: CsvRow, column: Column) -> Text {
  text = required_cell(row, column)
  if spelling.key(text).is_empty() { fail Mistake.blank(column.heading) }
  text
}

fn parse_frequency(text: Str) -> Frequency {
  frequency_named(text.lower_ascii()) else fail Mistake.unknown_frequency(text)
}

// "Bimonthly" isn't here, since it means both twice a month and every two months.
table frequency_named(name: Str) -> Frequency? {
  "weekly"  => :weekly
  "biweekly" or "bi-weekly" or "every two weeks" => :biweekly
  "semimonthly" or "semi-monthly" or "twice a month" => :semimonthly
  "monthly" => :monthly
  "annual" or "annually" or "yearly" or "once a year" => :annual
  else      => none
}

// An amount that can't be negative, and can't be written -0 either.
fn parse_pay(text: Str, column: Column) -> Pay {
  claim if succeeds { pay_in(text) == result } else { pay_in(text) is none }

  if text.strip_prefix("-") is some(rest) and is_digits(rest) { fail negative(column) }
  Pay(parse_amount(text, column))
}

fn parse_amount(text: Str, column: Column) -> Amount {
  claim if succeeds { signed_cents_in(text) == result } else { signed_cents_in(text) is none }

  if not is_digits(text.strip_prefix("-") else text) { fail not_cents(column, text) }
  cents = text.to_int() else fail too_large(column)
  Amount.of(cents) else fail too_large(column)
}

fn is_digits(text: Str) -> Bool {
  not text.is_empty() and text.bytes.all(byte => byte.is_digit())
}

// amount_cents has Mistakes of its own, for the reason that problem.stet gives.
fn negative(column: Column) -> Mistake {
  if column == :amount_cents { :negative_amount } else { :negative_stub }
}

fn not_cents(column: Column, text: Str) -> Mistake {
  if column == :amount_cents { :not_cents(text) } else { :not_cents_in(column.heading, text) }
}

fn too_large(column: Column) -> Mistake {
  if column == :amount_cents { :amount_too_large } else { :too_large_in(column.heading) }
}

fn parse_period(row: CsvRow) -> Period {
  spec period =
    period_in(cell_in(row.names, row.cells, "started"), cell_in(row.names, row.cells, "ended"))
  claim if succeeds { period == result } else { period is none }

  started = parse_date(row, :started)
  ended = parse_date(row, :ended)
  if started is some(first) and ended is some(last) and last < first {
    fail Mistake.ended_before_started
  }

  Period { started, ended }
}

fn parse_date(row: CsvRow, column: Column) -> Date? {
  text = cell(row, column)
  if text.is_empty() { return none }
  Date.parse(text) else fail Mistake.not_a_date(column.heading, text)
}

fn required_date(row: CsvRow, column: Column) -> Date {
  parse_date(row, column) else fail Mistake.blank(column.heading)
}
