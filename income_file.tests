import system { FakeDisk }
import time { Date }
import ./helpers { diner_stubs, ledger_header, line, quoted, sources_header, stubs_header }
import ./home
import ./income { Source }
import ./member_files { Files, parse_household }
import ./problem { Place }
import ./row { Rows }
import ./year { Period }

with Fs, Disk, FileInfo, FileControl = FakeDisk.new()

// Parses Ana's one file, a.csv.
pub fn parse(contents: [u8]) -> Rows {
  files: Files = Map.of_pairs([("a.csv", copy contents)])
  parse_household(Map.of_pairs([("Ana", files)]))["Ana"]
}

pub fn complaint(contents: [u8]) -> Text {
  _ = parse(contents) catch e { return "{e}" }
  "accepted"
}

test "a spreadsheet's export is read, whatever its columns' order and case" {
  sources = parse(concat([
    "\u{feff}Ended, Started ,Note,AMOUNT_CENTS,Frequency,Type,Source\r\n",
    ",2027-07-01,\"two\r\nlines\", 41250 ,Every Two Weeks,Wages,\"Diner, Inc.\"\r\n",
    ",,,,,,\r\n",
    "2027-02-01,2027-02-01,,0,annual,gift,Aunt\r\n",
  ]))

  expect sources.keys().map(place => place.line) == [2, 5]
  expect sources[line(2)] == :whole(Source {
    name: "Diner, Inc.",
    income_type: "Wages",
    pay: 41_250,
    frequency: :biweekly,
    period: Period { started: Date { year: 2027, month: 7, day: 1 } },
  })
}

test "a blank row is ignored, wherever it is and however many cells it has" {
  blank = each("", " ", ",,", ",,,,,", ",,,,,,,,", "\"\",\t")
  sources = parse("{blank}\n{sources_header}{blank}\nJob,wages,weekly,1,,\n{blank}\n")
  expect sources.keys().map(place => place.line) == [4]
}

type Filler = empty_line | commas | plain_row | row_of_three_lines
type Fillers = List<Filler> where it.size <= 12

test "a source and a mistake are each placed on the line where their row starts" (
  fillers: Fillers,
  is_crlf: Bool,
) {
  var text = copy sources_header, starts = List<Int>()
  for filler in fillers {
    if filler is :plain_row | :row_of_three_lines { starts.push(text.count("\n") + 1) }
    text.add(match filler {
      :empty_line => "\n"
      :commas => ",,\n"
      :plain_row => "Job,wages,weekly,1,,\n"
      :row_of_three_lines => "\"Odd\n\njobs\",wages,weekly,1,,\n"
    })
  }

  last_line = text.count("\n") + 1
  if is_crlf { text = text.replace("\n", "\r\n") }
  expect parse("{text}Job,wages,weekly,1,,").keys().map(place => place.line) == starts + [last_line]
  expect complaint("{text}\"Odd\njobs\",wages,weekly,,,")
    == "Ana/a.csv, line {last_line}: amount_cents is blank"
}

test "a file that isn't a table of sources is refused, at its line" {
  expect complaint("") == "Ana/a.csv, line 1: there's no source column"
  expect complaint(sources_header) == "Ana/a.csv, line 1: the file lists no source"
  expect complaint("source,type,frequency,amount_cents,start,ended\nA,wages,weekly,1,,")
    == "Ana/a.csv, line 1: there's no started column"

  expect complaint("\n,,\n{sources_header.replace("ended", "end")}")
    == "Ana/a.csv, line 3: there's no ended column"
  expect parse("{sources_header}A,wages,weekly,1") fails :bad_file(
    _,
    Place { line: 2, .. },
    :not_csv(_),
  )
  expect parse("Type,{sources_header}") fails :bad_file(_, Place { line: 1, .. }, :not_csv(_))
  expect parse("{sources_header}A,wages,weekly,1,250,,") fails :bad_file(
    _,
    Place { line: 2, .. },
    :not_csv(_),
  )
  expect parse("{sources_header}\"A,wages,weekly,1,,") fails :bad_file(
    _,
    Place { line: 2, .. },
    :not_csv(_),
  )
  expect complaint(concat([sources_header, "Caf", [0xe9], ",wages,weekly,1,,"]))
    == "Ana/a.csv, line 2: the text isn't UTF-8; export the file as CSV UTF-8"
}

// Three weekly jobs of $412.50, with these types and notes.
fn write_typed(notes: [Str; 3], types: [Str; 3] = ["wages", "wages", "wages"]) {
  var text = sources_header.replace("\n", ",note\n")
  for at, name in ["Diner", "Mill", "Shop"] {
    text.add("{name},{types[at]},weekly,41250,,,{notes[at]}\n")
  }

  Fs.write_file("home/Ana/job.csv", text)
}

const ditto = "\""

fn hidden_row_at(line: Int) -> Text {
  "Ana/job.csv, line {line}: a cell has a line break and enough commas to be a row, "
    + "so a ditto mark or a stray quote may be hiding one"
}

test "ditto marks that would hide a job are refused at the first of them" {
  write_typed(["verified", "verified", "verified"])
  expect home.cents() == 6_435_000

  write_typed(["verified", ditto, ditto])
  expect home.complaint([each("snap", "wages")]) == hidden_row_at(3)

  write_typed(["verified", "verified", "verified"], ["wages", ditto, ditto])
  expect home.complaint() == hidden_row_at(3)
}

test "ditto marks that would hide a stub or an entry are refused" {
  entries = ["05", "12", "19"].map(day => "Salon,business,250000,2026-09-{day},,")
  (columns, rows) = each((stubs_header, diner_stubs[..]), (ledger_header, entries[..]))
  Fs.write_file(
    "home/Ana/job.csv",
    "{columns.trim()},note\n{rows[0]},verified\n{rows[1]},{ditto}\n{rows[2]},{ditto}\n",
  )

  expect home.complaint() == hidden_row_at(3)
}

test "a note is refused only if it has both a line break and a row's commas" {
  write_typed([quoted("called on Monday\na,b,c,d,e,f"), "verified", "verified"])
  expect home.cents() == 6_435_000

  write_typed([quoted("called on Monday\na,b,c,d,e,f,g"), "verified", "verified"])
  expect home.complaint() == hidden_row_at(2)

  write_typed([quoted("a,".repeat(each(6, 100))), "verified", "verified"])
  expect home.cents() == 6_435_000
}

test "a cell that could hide a row is refused in a header too, whatever its line break" {
  note = "\"{each("\n", "\r\n", "\r")},,,,,,\""
  expect parse("\n{note},{sources_header}x,Job,wages,weekly,1,,") fails :bad_file(
    _,
    Place { line: 2, .. },
    :hidden_row,
  )
  expect parse("note,{sources_header}\n{note},Job,wages,weekly,1,,") fails :bad_file(
    _,
    Place { line: 3, .. },
    :hidden_row,
  )
}

type TypedRows = List<Bool> where 1 <= it.size <= 6

// Each line is a header or a row, and has a lone quote in one column if its flag in `dittos` is
// set.
test "a file that's typed by hand has a row for each of its lines, or is refused at a ditto mark" (
  dittos: TypedRows,
  has_ditto_heading: Bool,
  position: u8,
  is_crlf: Bool,
) {
  (columns, row) = each(
    (sources_header, "Job,wages,weekly,1,,"),
    (stubs_header, "Job,wages,weekly,1,2026-11-06,,"),
    (ledger_header, "Job,wages,1,2026-11-06,,"),
  )

  flags = [has_ditto_heading] + dittos
  var text = ""
  for at, has_ditto in flags {
    typed = if at == 0 { "{columns.trim()},note" } else { "{row},verified" }
    var cells = typed.split(',').list()
    if has_ditto { cells[Int(position) % cells.size] = "\"" }
    text.add(cells.join(",") + if is_crlf { "\r\n" } else { "\n" })
  }

  if flags.find(true) is some(first) {
    expect parse(text) fails :bad_file(_, place, _) and place.line == first + 1
  } else {
    expect parse(text).size == dittos.size
  }
}
