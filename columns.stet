// The columns of each kind of income file, and the check of a file's header.

must only panic explicitly

import csv
import unicode
import ./file_format { has_each_column_once, names_in }
import ./problem { Mistake }

pub type Layout = whole_sources | pay_stubs | ledger

// A file has a required column once, and an optional one at most once.
pub type Need = required | optional | ignored

// If several columns are missing, the first one here is reported. The cells of started and ended
// may be blank, but their columns are required. Otherwise a misspelled heading would count a
// partial-year job in full.
pub table Column | heading: Str   | whole_sources: Need | pay_stubs: Need | ledger: Need {
  source         | "source"       | :required           | :required       | :required
  income_type    | "type"         | :required           | :required       | :required
  frequency      | "frequency"    | :required           | :required       | :ignored
  amount_cents   | "amount_cents" | :required           | :ignored        | :ignored
  gross_cents    | "gross_cents"  | :ignored            | :required       | :ignored
  entry_cents    | "entry_cents"  | :ignored            | :ignored        | :required
  paid_on        | "paid_on"      | :ignored            | :required       | :ignored
  entered_on     | "entered_on"   | :ignored            | :ignored        | :required
  started        | "started"      | :required           | :required       | :required
  ended          | "ended"        | :required           | :required       | :required
  payday         | "payday"       | :optional           | :ignored        | :ignored
}

fn Column.need_in(self, layout: Layout) -> Need {
  match layout {
    :whole_sources => @whole_sources
    :pay_stubs => @pay_stubs
    :ledger => @ledger
  }
}

// Returns the kind of file, and the name of each column.
pub fn parse_header(header: [Text]) -> (Layout, List<Text>) {
  claim succeeds == has_each_column_once(names_in(header))
  claim if succeeds {
    result.1 == names_in(header) and is_layout_of(result.0, result.1)
  }

  names = header.map(heading => unicode.trim(heading).lower_ascii())
  prove names == names_in(header)
  layout = layout_of(names)
  check_columns(names, layout)
  (layout, names)
}

// The kind of file goes by its column of amounts.
pub spec fn is_layout_of(layout: Layout, names: [Text]) -> Bool {
  match layout {
    :whole_sources => names.has("amount_cents")
    :pay_stubs =>
      names.has("gross_cents") and not names.has("amount_cents") and not names.has("entry_cents")
    :ledger => not names.has("amount_cents") and not names.has("gross_cents")
  }
}

fn layout_of(names: [Text]) -> Layout {
  if names.has("amount_cents") { return :whole_sources }
  (has_gross, has_entry) = (names.has("gross_cents"), names.has("entry_cents"))
  if has_gross and has_entry { fail Mistake.both_stubs_and_ledger }
  if has_gross { return :pay_stubs }
  if has_entry { return :ledger }

  // An empty file, or one with no header, lacks more than an amount.
  if not names.has("source") { fail Mistake.missing_column("source") }
  fail Mistake.no_amount_column
}

fn check_columns(names: [Text], layout: Layout) {
  proved require is_layout_of(layout, names)
  claim succeeds == has_each_column_once(names)

  proof table_is_as_specified(names, layout)
  if Column.all.any(column => column.is_repeated(names, layout)) {
    fail Mistake.not_csv("{csv.ErrorKind.duplicate_column.message()}")
  }

  if Column.all.first_where(column => column.is_missing(names, layout)) is some(column) {
    fail Mistake.missing_column(column.heading)
  }
}

fn Column.is_repeated(self, names: [Text], layout: Layout) -> Bool {
  @need_in(layout) != :ignored and names.count(name => name == @heading) > 1
}

fn Column.is_missing(self, names: [Text], layout: Layout) -> Bool {
  @need_in(layout) == :required and not names.has(@heading)
}

proof fn table_is_as_specified(names: [Text], layout: Layout) {
  require is_layout_of(layout, names)
  claim has_each_column_once(names) == every column in Column.all {
    match column.need_in(layout) {
      :required => names.count_of(column.heading) == 1
      :optional => names.count_of(column.heading) <= 1
      :ignored => true
    }
  } by {
    cases layout
  }
}
