import system { FakeDisk }
import ./helpers { ledger_header, sources_header, stubs_header }
import ./home
import ./income_file { complaint, parse }
import ./pay { max_pay }

with Fs, Disk, FileInfo, FileControl = FakeDisk.new()

test "any source that's written is read back" (pay: Pay, frequency: Frequency, period: Period) {
  started = period.started.map(date => "{date}") else ""
  ended = period.ended.map(date => "{date}") else ""
  file =
    "{sources_header}Job,wages,{each(frequency.name, frequency.wording)},{pay},{started},{ended}"
  if started != "" and ended != "" and ended < started {
    expect parse(file) fails :bad_file(_, _, :ended_before_started)
  } else {
    expect parse(file).values()
      == [:whole(Source { name: "Job", income_type: "wages", pay, frequency, period })]
  }
}

test frequency_named {
  "bi-weekly"    => :biweekly
  "semi-monthly" => :semimonthly
  "annually"     => :annual
  "yearly"       => :annual
  "bimonthly"    => none
}

fn row_complaint(row: Str) -> Text {
  complaint("{sources_header}Job,wages,weekly,1,,\n{row}\n").trim_prefix("Ana/a.csv, line 3: ")
}

test row_complaint {
  " ,wages,weekly,1,,"                     => "source is blank"
  "A,,weekly,1,,"                          => "type is blank"
  "A,wages,,1,,"                           => "frequency is blank"
  "A,wages,weekly,,,"                      => "amount_cents is blank"
  "A,wages,daily,1,,"                      => `frequency "daily" isn't weekly, biweekly, semimonthly, monthly or annual`
  "A,wages,weekly,412.50,,"                => `amount_cents "412.50" isn't whole cents, such as 41250 for $412.50`
  "A,wages,weekly,-5,,"                    => "amount_cents is negative"
  "A,wages,weekly,{max_pay},,"             => "accepted"
  "A,wages,weekly,{max_pay + 1},,"         => "amount_cents is too large to annualize"
  "A,wages,weekly,99999999999999999999,,"  => "amount_cents is too large to annualize"
  "A,wages,weekly,1,3/4/2027,"             => `started "3/4/2027" isn't a date such as 2027-03-31`
  "A,wages,weekly,1,,2027-02-29"           => `ended "2027-02-29" isn't a date such as 2027-03-31`
  "A,wages,weekly,1,2027-03-02,2027-03-01" => "ended is before started"
}

test "any payday that's written is read back" (payday: Date?, frequency: Cycle) {
  cell = payday.map(date => "{date}") else ""
  source = Source {
    name: "Job",
    income_type: "wages",
    pay: 1,
    frequency,
    period: Period {},
    payday,
  }

  expect parse(" PayDay ,{sources_header} {cell} ,Job,wages,{frequency.name},1,,").values()
    == [:whole(source)]
}

fn payday_complaint(frequency: Str, payday: Str) -> Text {
  complaint("payday,{sources_header}{payday},A,wages,{frequency},1,,")
    .trim_prefix("Ana/a.csv, line 2: ")
}

test payday_complaint {
  "semimonthly", " "          => "accepted"
  "annual", ""                => "accepted"
  "monthly", "2027-02-30"     => `payday "2027-02-30" isn't a date such as 2027-03-31`
  "weekly", "Friday"          => `payday "Friday" isn't a date such as 2027-03-31`
  "semimonthly", "2027-01-15" => "payday is only for weekly, biweekly or monthly pay, and this is paid twice a month"
  "yearly", "2027-01-15"      => "payday is only for weekly, biweekly or monthly pay, and this is paid once a year"
}

test "any stub is read back, and so is any entry from a month when its business had started" (
  cents: Amount,
  day: Date,
  started: Date,
) {
  stub = Item {
    kind: :stub,
    name: "Job",
    income_type: "wages",
    frequency: :weekly,
    cents: cents.abs(),
    day,
    period: Period { started },
  }

  expect parse("{stubs_header}Job,wages,Weekly, {cents.abs()} , {day} ,{started},").values()
    == [:item(stub)]

  books = "{ledger_header}Job,wages,{cents},{day},{started},"
  if (day.year, day.month) < (started.year, started.month) {
    expect parse(books) fails :bad_file(_, _, :entered_before_started)
  } else {
    expect parse(books).values()
      == [:item(Item { ..stub, kind: :entry, frequency: :monthly, cents })]
  }
}

fn stub_complaint(cells: Str) -> Text {
  complaint("{stubs_header}A,wages,weekly,{cells},,").trim_prefix("Ana/a.csv, line 2: ")
}

test stub_complaint {
  "0,2026-11-06"             => "accepted"
  "-1,2026-11-06"            => "gross_cents is negative"
  "-0,2026-11-06"            => "gross_cents is negative"
  ",2026-11-06"              => "gross_cents is blank"
  "4.5,2026-11-06"           => `gross_cents "4.5" isn't whole cents, such as 41250 for $412.50`
  "{max_pay},2026-11-06"     => "accepted"
  "{max_pay + 1},2026-11-06" => "gross_cents is too large to annualize"
  "1, "                      => "paid_on is blank"
  "1,soon"                   => `paid_on "soon" isn't a date such as 2027-03-31`
}

fn entry_complaint(cells: Str) -> Text {
  complaint("{ledger_header}A,business,{cells},,").trim_prefix("Ana/a.csv, line 2: ")
}

test entry_complaint {
  "-0,2026-11-06"                    => "accepted"
  "-{max_pay},2026-11-06"            => "accepted"
  "-{max_pay + 1},2026-11-06"        => "entry_cents is too large to annualize"
  "{max_pay + 1},2026-11-06"         => "entry_cents is too large to annualize"
  "-99999999999999999999,2026-11-06" => "entry_cents is too large to annualize"
  "-,2026-11-06"                     => `entry_cents "-" isn't whole cents, such as 41250 for $412.50`
  "--5,2026-11-06"                   => `entry_cents "--5" isn't whole cents, such as 41250 for $412.50`
  "+5,2026-11-06"                    => `entry_cents "+5" isn't whole cents, such as 41250 for $412.50`
  "(5),2026-11-06"                   => `entry_cents "(5)" isn't whole cents, such as 41250 for $412.50`
  "1,"                               => "entered_on is blank"
}

// Writes one row with this amount, in the kind of file that has `column`.
fn write_amount(column: Str, cell: Str) {
  (header, row) = match column {
    "amount_cents" => (sources_header, "D,wages,weekly,{cell},,")
    "gross_cents" => (stubs_header, "D,wages,weekly,{cell},2026-11-06,,")
    else => (ledger_header, "D,wages,{cell},2026-11-06,,")
  }

  home.write("Ana/a.csv", header, [row])
}

test "an amount may have leading zeros in each kind of file" {
  write_amount(each("amount_cents", "gross_cents", "entry_cents"), "0041250")
  expect home.listed_at("a.csv", 2).source.pay == 41_250
}

// Two Mistakes can have the same words, and the Rust tool can still tell them apart.
fn amount_mistake(column: Str, cell: Str) -> (Mistake, Text)? {
  write_amount(column, cell)
  _ = home.income() catch :bad_file(_, _, mistake) { return (mistake, "{mistake}") }
  none
}

test amount_mistake {
  "amount_cents", "+5"                    => (:not_cents("+5"), `amount_cents "+5" isn't whole cents, such as 41250 for $412.50`)
  "gross_cents", "+5"                     => (:not_cents_in("gross_cents", "+5"), `gross_cents "+5" isn't whole cents, such as 41250 for $412.50`)
  "entry_cents", "+5"                     => (:not_cents_in("entry_cents", "+5"), `entry_cents "+5" isn't whole cents, such as 41250 for $412.50`)
  "amount_cents", "-99999999999999999999" => (:negative_amount, "amount_cents is negative")
  "gross_cents", "-99999999999999999999"  => (:negative_stub, "gross_cents is negative")
  "entry_cents", "-99999999999999999999"  => (:too_large_in("entry_cents"), "entry_cents is too large to annualize")
  "amount_cents", "-0"                    => (:negative_amount, "amount_cents is negative")
  "amount_cents", "{max_pay + 1}"         => (:amount_too_large, "amount_cents is too large to annualize")
  "gross_cents", "{max_pay + 1}"          => (:too_large_in("gross_cents"), "gross_cents is too large to annualize")
}

test "of a row's several mistakes, the one in the first of the usual columns is reported" {
  expect parse("{sources_header}D,wages,daily,4.5,soon,") fails :bad_file(
    _,
    _,
    :unknown_frequency("daily"),
  )
  expect parse("{stubs_header}D,wages,weekly,45,soon,later,") fails :bad_file(
    _,
    _,
    :not_a_date("paid_on", "soon"),
  )
}
