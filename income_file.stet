// Walks an income file's CSV, which has a header and then a source, a stub or an entry in each row.

must only panic explicitly

import csv
import system
import ./cells { CsvRow, parse_row }
import ./columns { parse_header }
import ./file_format { could_hide_a_row, is_csv, is_good_file, lists, names_in, row_in, rows_in }
import ./problem { Mistake }
import ./row { Row }

pub spec fn is_in_line_order(rows: [(Int, Row)]) -> Bool {
  every at in 1..rows.size { rows[at - 1].0 < rows[at].0 }
}

pub data BadLine { line: Int, mistake: Mistake }

// Returns each row with the line that it starts on.
pub fn parse_file(contents: [u8]) -> List<(Int, Row)> {
  claim succeeds == is_good_file(contents)
  claim if succeeds {
    lists(contents, result.map(row => row.1)) and is_in_line_order(result)
  }

  text = contents.utf8()
    else fail BadLine { line: first_line_not_utf8(contents), mistake: :not_utf8 }
  parse_rows(text) catch csv.ParseError(e) {
    fail BadLine { line: e.line, mistake: :not_csv("{e.kind.message()}") }
  }
}

fn first_line_not_utf8(contents: [u8]) -> Int {
  index = contents.split('\n').list().find_where(line => line.utf8() is none)
    else panic("lines of UTF-8 join into UTF-8")

  index + 1
}

// `csv.named_reader` isn't used, since it refuses a short blank row, and a repeated heading over
// columns that are ignored.
fn parse_rows(text: Str) -> List<(Int, Row)> {
  claim succeeds == is_good_file(text)
  claim if succeeds {
    lists(text, result.map(row => row.1)) and is_in_line_order(result)
  }

  spec whole = csv.without_bom(text, true)
  spec table = rows_in(whole)
  var reader = csv.reader(text, ',')
  header = if next_filled_row(edit reader) { reader.row } else { [] }
  header_line = reader.line
  check_no_hidden_row(header, header.size, header_line)
  (layout, names) = parse_header(header) catch mistake {
    fail BadLine { line: header_line, mistake }
  }

  var rows = List<(Int, Row)>()
  prove table.size > 0 and names == names_in(table[0])
  while next_filled_row(edit reader) {
    invariant is_reading(reader) and is_csv(reader.remaining()) == is_csv(whole)
    invariant rows.size < table.size and rows_in(reader.remaining()) == table[rows.size + 1..]
    invariant every at, done in rows { row_in(names, table[at + 1]) == done.1 }
    invariant every at in 0..=rows.size { not could_hide_a_row(table[at], names.size) }

    prove reader.row == table[rows.size + 1]
    line = reader.line
    check_no_hidden_row(reader.row, names.size, line)
    if reader.row.size != names.size { fail csv.ParseError { line, kind: :wrong_cell_count } }
    row = parse_row(CsvRow { names, cells: reader.row }, layout) catch mistake {
      fail BadLine { line, mistake }
    }

    // A row is kept under its line, and csv has no claim that two rows can't share one.
    if rows.last() is some(last) and line <= last.0 { panic("each row starts on a later line") }
    rows.push((line, row))
  }

  // This is what an export that went wrong leaves, and it mustn't pass for no income.
  if rows.is_empty() { fail BadLine { line: header_line, mistake: :no_sources } }
  rows
}

spec fn is_reading(reader: csv.Reader) -> Bool {
  reader.separator_byte() == ','
    and reader.max_cells == system.no_limit
    and reader.names.is_empty()
    and not reader.is_exact()
    and not reader.has_failed()
}

// A spreadsheet writes an empty row as a line of commas.
fn next_filled_row(edit reader: csv.Reader) -> Bool {
  proved require is_reading(reader)
  spec text = (old reader).remaining()
  claim if fails { not is_csv(text) }
  claim if succeeds {
    is_reading(reader) and is_csv(reader.remaining()) == is_csv(text)
  }

  claim if succeeds and result { rows_in(text) == [reader.row] + rows_in(reader.remaining()) }
  claim if succeeds and not result { rows_in(text) == [] and is_csv(text) }

  while reader.next() {
    invariant is_reading(reader) and is_csv(reader.remaining()) == is_csv(text)
    invariant rows_in(reader.remaining()) == rows_in(text)

    if not reader.row.all(each => each.is_blank()) { return true }
  }

  false
}

// CSV takes two ditto marks in a column for the quotes around one cell, which swallows a row.
fn check_no_hidden_row(cells: [Text], columns: Size, line: Size) {
  claim fails == could_hide_a_row(cells, columns)

  for text in cells {
    has_line_break = text.has('\n') or text.has('\r')
    if has_line_break and text.bytes.count(byte => byte == ',') >= columns - 1 {
      fail BadLine { line, mistake: :hidden_row }
    }
  }
}
