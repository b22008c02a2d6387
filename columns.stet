// The columns of each kind of income file, and the check of a file's header.

must only panic explicitly

import csv
import unicode
import ./file_format { has_each_column_once, names_in }
import ./problem { Mistake }

pub type Layout = whole_sources | pay_stubs | ledger

// The cells of started and ended may be blank, but their columns have to be there. Otherwise a
// misspelled heading would count a partial-year job in full.
pub const source_columns: [Str; 6] = [
  "source", "type", "frequency", "amount_cents", "started", "ended",
]

pub const stub_columns: [Str; 7] = [
  "source", "type", "frequency", "gross_cents", "paid_on", "started", "ended",
]

pub const entry_columns: [Str; 6] = [
  "source", "type", "entry_cents", "entered_on", "started", "ended",
]

// Returns the kind of file, and the name of each column.
pub fn parse_header(header: [Text]) -> (Layout, List<Text>) {
  claim succeeds == has_each_column_once(names_in(header))
  claim if succeeds { result.1 == names_in(header) and fits(result.0, result.1) }

  names = header.map(heading => unicode.trim(heading).lower_ascii())
  prove names == names_in(header)
  proof columns_are_as_specified(names)
  layout = layout_of(names)
  match layout {
    :whole_sources => {
      // The payday column may be left out.
      if names.count(name => name == "payday") > 1 { fail repeated_column() }

      check_columns(names, source_columns)
    }
    :pay_stubs => check_columns(names, stub_columns)
    :ledger => check_columns(names, entry_columns)
  }

  (layout, names)
}

proof fn columns_are_as_specified(names: [Text]) {
  spec is_good = has_each_column_once(names)
  claim if names.has("amount_cents") and names.count_of("payday") <= 1 {
    is_good == has_once(names, source_columns)
  }

  claim if not names.has("amount_cents") and names.has("gross_cents") {
    is_good == (has_once(names, stub_columns) and not names.has("entry_cents"))
  }

  claim if not names.has("amount_cents") and not names.has("gross_cents") {
    is_good == has_once(names, entry_columns)
  }

  claim if not names.has("entry_cents") { not has_once(names, entry_columns) }

  prove has_once(names, source_columns)
    == (names.count_of("source") == 1
      and names.count_of("type") == 1
      and names.count_of("frequency") == 1
      and names.count_of("amount_cents") == 1
      and names.count_of("started") == 1
      and names.count_of("ended") == 1)
  prove has_once(names, stub_columns)
    == (names.count_of("source") == 1
      and names.count_of("type") == 1
      and names.count_of("frequency") == 1
      and names.count_of("gross_cents") == 1
      and names.count_of("paid_on") == 1
      and names.count_of("started") == 1
      and names.count_of("ended") == 1)
  prove has_once(names, entry_columns)
    == (names.count_of("source") == 1
      and names.count_of("type") == 1
      and names.count_of("entry_cents") == 1
      and names.count_of("entered_on") == 1
      and names.count_of("started") == 1
      and names.count_of("ended") == 1)
}

spec fn has_once(names: [Text], columns: [Str]) -> Bool {
  opaque

  every column in columns { names.count_of(column) == 1 }
}

fn layout_of(names: [Text]) -> Layout {
  if names.has("amount_cents") { return :whole_sources }
  (has_gross, has_entry) = (names.has("gross_cents"), names.has("entry_cents"))
  if has_gross and has_entry { fail Mistake.both_stubs_and_ledger }
  if has_gross { return :pay_stubs }
  if has_entry { return :ledger }

  // An empty file, or one with no header, lacks more than an amount.
  if not names.has("source") { fail Mistake.missing_column("source") }
  fail Mistake.no_amount_column
}

fn check_columns(names: [Text], columns: [Str]) {
  claim succeeds == has_once(names, columns)

  if columns.any(column => names.count(name => name == column) > 1) { fail repeated_column() }

  if columns.first_where(column => not names.has(column)) is some(column) {
    fail Mistake.missing_column(column)
  }
}

// The header is that of this kind of file, and has every column that its rows are read from.
pub spec fn fits(layout: Layout, names: [Text]) -> Bool {
  match layout {
    :whole_sources => has_all(names, source_columns)
    :pay_stubs => has_all(names, stub_columns) and not names.has("amount_cents")
    :ledger => has_all(names, entry_columns)
      and not names.has("amount_cents")
      and not names.has("gross_cents")
  }
}

pub spec fn has_all(names: [Text], columns: [Str]) -> Bool {
  every column in columns { names.has(column) }
}

fn repeated_column() -> Mistake { :not_csv("{csv.ErrorKind.duplicate_column.message()}") }
