import system { FakeDisk }
import ./helpers {
  diner_job, diner_stubs, ledger_header, line, quoted, sources_header, stubs_header,
}
import ./home
import ./member_files { Files, parse_household }
import ./pay { max_pay }
import ./problem { Place }
import ./row { Rows }

with Fs, Disk, FileInfo, FileControl = FakeDisk.new()

fn parse(contents: [u8]) -> Rows {
  files: Files = Map.of_pairs([("a.csv", copy contents)])
  parse_household(Map.of_pairs([("Ana", files)]))["Ana"]
}

fn complaint(contents: [u8]) -> Text {
  _ = parse(contents) catch e { return "{e}" }
  "accepted"
}

test "a spreadsheet's export is read, whatever its columns' order and case" {
  sources = parse(concat([
    "\u{feff}Ended, Started ,Note,AMOUNT_CENTS,Frequency,Type,Source\r\n",
    ",2027-07-01,\"two\r\nlines\", 41250 ,Every Two Weeks,Wages,\"Diner, Inc.\"\r\n",
    ",,,,,,\r\n",
    "2027-02-01,2027-02-01,,0,annual,gift,Aunt\r\n",
  ]))

  expect sources.keys().map(place => place.line) == [2, 5]
  expect sources[line(2)] == :whole(Source {
    name: "Diner, Inc.",
    income_type: "Wages",
    pay: 41_250,
    frequency: :biweekly,
    period: Period { started: Date { year: 2027, month: 7, day: 1 } },
  })
}

test "other columns are ignored, even if their headings are alike" {
  others = each("note,note", "note,Note", " , ", ",")
  expect complaint("{others},{sources_header}x,y,Job,wages,weekly,1,,") == "accepted"
}

test "a blank row is ignored, wherever it is and however many cells it has" {
  blank = each("", " ", ",,", ",,,,,", ",,,,,,,,", "\"\",\t")
  sources = parse("{blank}\n{sources_header}{blank}\nJob,wages,weekly,1,,\n{blank}\n")
  expect sources.keys().map(place => place.line) == [4]
}

test "any source that's written is read back" (pay: Pay, frequency: Frequency, period: Period) {
  started = period.started.map(date => "{date}") else ""
  ended = period.ended.map(date => "{date}") else ""
  file =
    "{sources_header}Job,wages,{each(frequency.name, frequency.wording)},{pay},{started},{ended}"
  if started != "" and ended != "" and ended < started {
    expect parse(file) fails :bad_file(_, _, :ended_before_started)
  } else {
    expect parse(file).values()
      == [:whole(Source { name: "Job", income_type: "wages", pay, frequency, period })]
  }
}

type Filler = empty_line | commas | plain_row | row_of_three_lines
type Fillers = List<Filler> where it.size <= 12

test "a source and a mistake are each placed on the line where their row starts" (
  fillers: Fillers,
  is_crlf: Bool,
) {
  var text = copy sources_header, starts = List<Int>()
  for filler in fillers {
    if filler is :plain_row | :row_of_three_lines { starts.push(text.count("\n") + 1) }
    text.add(match filler {
      :empty_line => "\n"
      :commas => ",,\n"
      :plain_row => "Job,wages,weekly,1,,\n"
      :row_of_three_lines => "\"Odd\n\njobs\",wages,weekly,1,,\n"
    })
  }

  last_line = text.count("\n") + 1
  if is_crlf { text = text.replace("\n", "\r\n") }
  expect parse("{text}Job,wages,weekly,1,,").keys().map(place => place.line) == starts + [last_line]
  expect complaint("{text}\"Odd\njobs\",wages,weekly,,,")
    == "Ana/a.csv, line {last_line}: amount_cents is blank"
}

test frequency_named {
  "bi-weekly"    => :biweekly
  "semi-monthly" => :semimonthly
  "annually"     => :annual
  "yearly"       => :annual
  "bimonthly"    => none
}

fn row_complaint(row: Str) -> Text {
  complaint("{sources_header}Job,wages,weekly,1,,\n{row}\n").trim_prefix("Ana/a.csv, line 3: ")
}

test row_complaint {
  " ,wages,weekly,1,,"                     => "source is blank"
  "A,,weekly,1,,"                          => "type is blank"
  "A,wages,,1,,"                           => "frequency is blank"
  "A,wages,weekly,,,"                      => "amount_cents is blank"
  "A,wages,daily,1,,"                      => `frequency "daily" isn't weekly, biweekly, semimonthly, monthly or annual`
  "A,wages,weekly,412.50,,"                => `amount_cents "412.50" isn't whole cents, such as 41250 for $412.50`
  "A,wages,weekly,-5,,"                    => "amount_cents is negative"
  "A,wages,weekly,{max_pay},,"             => "accepted"
  "A,wages,weekly,{max_pay + 1},,"         => "amount_cents is too large to annualize"
  "A,wages,weekly,99999999999999999999,,"  => "amount_cents is too large to annualize"
  "A,wages,weekly,1,3/4/2027,"             => `started "3/4/2027" isn't a date such as 2027-03-31`
  "A,wages,weekly,1,,2027-02-29"           => `ended "2027-02-29" isn't a date such as 2027-03-31`
  "A,wages,weekly,1,2027-03-02,2027-03-01" => "ended is before started"
}

test "a file that isn't a table of sources is refused, at its line" {
  expect complaint("") == "Ana/a.csv, line 1: there's no source column"
  expect complaint(sources_header) == "Ana/a.csv, line 1: the file lists no source"
  expect complaint("source,type,frequency,amount_cents,start,ended\nA,wages,weekly,1,,")
    == "Ana/a.csv, line 1: there's no started column"

  expect complaint("\n,,\n{sources_header.replace("ended", "end")}")
    == "Ana/a.csv, line 3: there's no ended column"
  expect parse("{sources_header}A,wages,weekly,1") fails :bad_file(
    _,
    Place { line: 2, .. },
    :not_csv(_),
  )
  expect parse("Type,{sources_header}") fails :bad_file(_, Place { line: 1, .. }, :not_csv(_))
  expect parse("{sources_header}A,wages,weekly,1,250,,") fails :bad_file(
    _,
    Place { line: 2, .. },
    :not_csv(_),
  )
  expect parse("{sources_header}\"A,wages,weekly,1,,") fails :bad_file(
    _,
    Place { line: 2, .. },
    :not_csv(_),
  )
  expect complaint(concat([sources_header, "Caf", [0xe9], ",wages,weekly,1,,"]))
    == "Ana/a.csv, line 2: the text isn't UTF-8; export the file as CSV UTF-8"
}

test "any payday that's written is read back" (payday: Date?, frequency: Cycle) {
  cell = payday.map(date => "{date}") else ""
  source = Source {
    name: "Job",
    income_type: "wages",
    pay: 1,
    frequency,
    period: Period {},
    payday,
  }

  expect parse(" PayDay ,{sources_header} {cell} ,Job,wages,{frequency.name},1,,").values()
    == [:whole(source)]
}

fn payday_complaint(frequency: Str, payday: Str) -> Text {
  complaint("payday,{sources_header}{payday},A,wages,{frequency},1,,")
    .trim_prefix("Ana/a.csv, line 2: ")
}

test payday_complaint {
  "semimonthly", " "          => "accepted"
  "annual", ""                => "accepted"
  "monthly", "2027-02-30"     => `payday "2027-02-30" isn't a date such as 2027-03-31`
  "weekly", "Friday"          => `payday "Friday" isn't a date such as 2027-03-31`
  "semimonthly", "2027-01-15" => "payday is only for weekly, biweekly or monthly pay, and this is paid twice a month"
  "yearly", "2027-01-15"      => "payday is only for weekly, biweekly or monthly pay, and this is paid once a year"
}

test "whole sources can't have payday twice, even if it's blank" {
  expect parse("payday,Payday,{sources_header},,A,wages,weekly,1,,") fails :bad_file(
    _,
    Place { line: 1, .. },
    :not_csv(_),
  )
}

test "whole sources with payday twice are refused, and stubs ignore it" {
  home.write("Ana/job.csv", "payday,payday,{sources_header}", [",,{diner_job}"])
  expect home.cents() fails :bad_file("Ana", Place { line: 1, .. }, :not_csv(_))

  home.write("Ana/job.csv", stubs_header, diner_stubs)
  without = home.listed_at("job.csv", 2)
  home.write("Ana/job.csv", "payday,{stubs_header}", diner_stubs.map(row => "soon,{row}"))
  expect home.listed_at("job.csv", 2) == without
}

test "any stub is read back, and so is any entry from a month when its business had started" (
  cents: Amount,
  day: Date,
  started: Date,
) {
  stub = Item {
    kind: :stub,
    name: "Job",
    income_type: "wages",
    frequency: :weekly,
    cents: cents.abs(),
    day,
    period: Period { started },
  }

  expect parse("{stubs_header}Job,wages,Weekly, {cents.abs()} , {day} ,{started},").values()
    == [:item(stub)]

  books = "{ledger_header}Job,wages,{cents},{day},{started},"
  if (day.year, day.month) < (started.year, started.month) {
    expect parse(books) fails :bad_file(_, _, :entered_before_started)
  } else {
    expect parse(books).values()
      == [:item(Item { ..stub, kind: :entry, frequency: :monthly, cents })]
  }
}

test "stubs and ledgers ignore payday, whatever it says and however often it's there" {
  (columns, row) = each(
    (stubs_header, "Job,wages,semimonthly,1,2026-11-06,,"),
    (ledger_header, "Job,wages,1,2026-11-06,,"),
  )

  payday = each("soon", "2027-01-15")
  expect parse("payday,payday,{columns}{payday},,{row}") == parse("{columns}{row}")
}

// Each header is tried with no rows, so a good one gets as far as "the file lists no source".
fn header_complaint(columns: Str) -> Text {
  complaint("source,type,started,ended,{columns}").trim_prefix("Ana/a.csv, line 1: ")
}

test header_complaint {
  "frequency, GROSS_CENTS ,Paid_On,entered_on,entered_on" => "the file lists no source"
  "entry_cents,entered_on,frequency,frequency,paid_on"    => "the file lists no source"
  "frequency,amount_cents,gross_cents,gross_cents,entry_cents" => "the file lists no source"
  "amount_cents,entry_cents,entered_on"                   => "there's no frequency column"
  "frequency,gross_cents"                                 => "there's no paid_on column"
  "gross_cents,paid_on"                                   => "there's no frequency column"
  "entry_cents,paid_on"                                   => "there's no entered_on column"
  "frequency,paid_on"                                     => "there's no amount_cents, gross_cents or entry_cents column"
  "frequency,gross_cents,paid_on,entry_cents,entered_on"  => "there are gross_cents and entry_cents columns, so this could be pay stubs or a ledger"
}

test "a file with amount_cents has whole sources, whatever else it has" {
  columns = "source,type,frequency,amount_cents,started,ended,gross_cents,paid_on\n"
  home.write("Ana/job.csv", columns, ["Diner,wages,weekly,41250,,,99,soon"])
  expect home.cents() == 2_145_000
  expect home.listed_at("job.csv", 2).full_year.explanation
    == "$412.50 weekly x 52 = $21,450.00 a year"
}

test "a header that's for both stubs and a ledger, or lacks paid_on, is refused" {
  home.write("Ana/job.csv", "entry_cents,{stubs_header}", ["5,{diner_stubs[0]}"])
  expect home.cents() fails :bad_file("Ana", _, :both_stubs_and_ledger)

  home.write("Ana/job.csv", stubs_header.replace("paid_on", "date"), diner_stubs[..1])
  expect home.cents() fails :bad_file("Ana", _, :missing_column("paid_on"))
}

test "a stub's or an entry's own column can't be there twice" {
  columns = each("paid_on,{stubs_header}", "Entry_Cents,{ledger_header}")
  expect parse(columns) fails :bad_file(_, Place { line: 1, .. }, :not_csv(_))
}

test "a column that's there twice is reported ahead of one that's missing" {
  twice = each("type", "payday,payday")
  expect complaint("source,type,frequency,amount_cents,started,{twice}")
    == "Ana/a.csv, line 1: two columns have the same name"
}

fn stub_complaint(cells: Str) -> Text {
  complaint("{stubs_header}A,wages,weekly,{cells},,").trim_prefix("Ana/a.csv, line 2: ")
}

test stub_complaint {
  "0,2026-11-06"             => "accepted"
  "-1,2026-11-06"            => "gross_cents is negative"
  "-0,2026-11-06"            => "gross_cents is negative"
  ",2026-11-06"              => "gross_cents is blank"
  "4.5,2026-11-06"           => `gross_cents "4.5" isn't whole cents, such as 41250 for $412.50`
  "{max_pay},2026-11-06"     => "accepted"
  "{max_pay + 1},2026-11-06" => "gross_cents is too large to annualize"
  "1, "                      => "paid_on is blank"
  "1,soon"                   => `paid_on "soon" isn't a date such as 2027-03-31`
}

fn entry_complaint(cells: Str) -> Text {
  complaint("{ledger_header}A,business,{cells},,").trim_prefix("Ana/a.csv, line 2: ")
}

test entry_complaint {
  "-0,2026-11-06"                    => "accepted"
  "-{max_pay},2026-11-06"            => "accepted"
  "-{max_pay + 1},2026-11-06"        => "entry_cents is too large to annualize"
  "{max_pay + 1},2026-11-06"         => "entry_cents is too large to annualize"
  "-99999999999999999999,2026-11-06" => "entry_cents is too large to annualize"
  "-,2026-11-06"                     => `entry_cents "-" isn't whole cents, such as 41250 for $412.50`
  "--5,2026-11-06"                   => `entry_cents "--5" isn't whole cents, such as 41250 for $412.50`
  "+5,2026-11-06"                    => `entry_cents "+5" isn't whole cents, such as 41250 for $412.50`
  "(5),2026-11-06"                   => `entry_cents "(5)" isn't whole cents, such as 41250 for $412.50`
  "1,"                               => "entered_on is blank"
}

// Writes one row with this amount, in the kind of file that has `column`.
fn write_amount(column: Str, cell: Str) {
  (header, row) = match column {
    "amount_cents" => (sources_header, "D,wages,weekly,{cell},,")
    "gross_cents" => (stubs_header, "D,wages,weekly,{cell},2026-11-06,,")
    else => (ledger_header, "D,wages,{cell},2026-11-06,,")
  }

  home.write("Ana/a.csv", header, [row])
}

test "an amount may have leading zeros in each kind of file" {
  write_amount(each("amount_cents", "gross_cents", "entry_cents"), "0041250")
  expect home.listed_at("a.csv", 2).source.pay == 41_250
}

// Two Mistakes can have the same words, and the Rust tool can still tell them apart.
fn amount_mistake(column: Str, cell: Str) -> (Mistake, Text)? {
  write_amount(column, cell)
  _ = home.income() catch :bad_file(_, _, mistake) { return (mistake, "{mistake}") }
  none
}

test amount_mistake {
  "amount_cents", "+5"                    => (:not_cents("+5"), `amount_cents "+5" isn't whole cents, such as 41250 for $412.50`)
  "gross_cents", "+5"                     => (:not_cents_in("gross_cents", "+5"), `gross_cents "+5" isn't whole cents, such as 41250 for $412.50`)
  "entry_cents", "+5"                     => (:not_cents_in("entry_cents", "+5"), `entry_cents "+5" isn't whole cents, such as 41250 for $412.50`)
  "amount_cents", "-99999999999999999999" => (:negative_amount, "amount_cents is negative")
  "gross_cents", "-99999999999999999999"  => (:negative_stub, "gross_cents is negative")
  "entry_cents", "-99999999999999999999"  => (:too_large_in("entry_cents"), "entry_cents is too large to annualize")
  "amount_cents", "-0"                    => (:negative_amount, "amount_cents is negative")
  "amount_cents", "{max_pay + 1}"         => (:amount_too_large, "amount_cents is too large to annualize")
  "gross_cents", "{max_pay + 1}"          => (:too_large_in("gross_cents"), "gross_cents is too large to annualize")
}

test "of a row's several mistakes, the one in the first of the usual columns is reported" {
  expect parse("{sources_header}D,wages,daily,4.5,soon,") fails :bad_file(
    _,
    _,
    :unknown_frequency("daily"),
  )
  expect parse("{stubs_header}D,wages,weekly,45,soon,later,") fails :bad_file(
    _,
    _,
    :not_a_date("paid_on", "soon"),
  )
}

// Three weekly jobs of $412.50, with these types and notes.
fn write_typed(notes: [Str; 3], types: [Str; 3] = ["wages", "wages", "wages"]) {
  var text = sources_header.replace("\n", ",note\n")
  for at, name in ["Diner", "Mill", "Shop"] {
    text.add("{name},{types[at]},weekly,41250,,,{notes[at]}\n")
  }

  Fs.write_file("home/Ana/job.csv", text)
}

const ditto = "\""

fn hidden_row_at(line: Int) -> Text {
  "Ana/job.csv, line {line}: a cell has a line break and enough commas to be a row, "
    + "so a ditto mark or a stray quote may be hiding one"
}

test "ditto marks that would hide a job are refused at the first of them" {
  write_typed(["verified", "verified", "verified"])
  expect home.cents() == 6_435_000

  write_typed(["verified", ditto, ditto])
  expect home.complaint([each("snap", "wages")]) == hidden_row_at(3)

  write_typed(["verified", "verified", "verified"], ["wages", ditto, ditto])
  expect home.complaint() == hidden_row_at(3)
}

test "ditto marks that would hide a stub or an entry are refused" {
  entries = ["05", "12", "19"].map(day => "Salon,business,250000,2026-09-{day},,")
  (columns, rows) = each((stubs_header, diner_stubs[..]), (ledger_header, entries[..]))
  Fs.write_file(
    "home/Ana/job.csv",
    "{columns.trim()},note\n{rows[0]},verified\n{rows[1]},{ditto}\n{rows[2]},{ditto}\n",
  )

  expect home.complaint() == hidden_row_at(3)
}

test "a note is refused only if it has both a line break and a row's commas" {
  write_typed([quoted("called on Monday\na,b,c,d,e,f"), "verified", "verified"])
  expect home.cents() == 6_435_000

  write_typed([quoted("called on Monday\na,b,c,d,e,f,g"), "verified", "verified"])
  expect home.complaint() == hidden_row_at(2)

  write_typed([quoted("a,".repeat(each(6, 100))), "verified", "verified"])
  expect home.cents() == 6_435_000
}

test "a cell that could hide a row is refused in a header too, whatever its line break" {
  note = "\"{each("\n", "\r\n", "\r")},,,,,,\""
  expect parse("\n{note},{sources_header}x,Job,wages,weekly,1,,") fails :bad_file(
    _,
    Place { line: 2, .. },
    :hidden_row,
  )
  expect parse("note,{sources_header}\n{note},Job,wages,weekly,1,,") fails :bad_file(
    _,
    Place { line: 3, .. },
    :hidden_row,
  )
}

type TypedRows = List<Bool> where 1 <= it.size <= 6

// Each line is a header or a row, and has a lone quote in one column if its flag in `dittos` is
// set.
test "a file that's typed by hand has a row for each of its lines, or is refused at a ditto mark" (
  dittos: TypedRows,
  has_ditto_heading: Bool,
  position: u8,
  is_crlf: Bool,
) {
  (columns, row) = each(
    (sources_header, "Job,wages,weekly,1,,"),
    (stubs_header, "Job,wages,weekly,1,2026-11-06,,"),
    (ledger_header, "Job,wages,1,2026-11-06,,"),
  )

  flags = [has_ditto_heading] + dittos
  var text = ""
  for at, has_ditto in flags {
    typed = if at == 0 { "{columns.trim()},note" } else { "{row},verified" }
    var cells = typed.split(',').list()
    if has_ditto { cells[Int(position) % cells.size] = "\"" }
    text.add(cells.join(",") + if is_crlf { "\r\n" } else { "\n" })
  }

  if flags.find(true) is some(first) {
    expect parse(text) fails :bad_file(_, place, _) and place.line == first + 1
  } else {
    expect parse(text).size == dittos.size
  }
}
