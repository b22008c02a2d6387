import system { FakeDisk }
import ./helpers { diner_job, diner_stubs, ledger_header, sources_header, stubs_header }
import ./home
import ./income_file { complaint, parse }
import ./problem { Place }

with Fs, Disk, FileInfo, FileControl = FakeDisk.new()

// Each header is tried with no rows, so a good one gets as far as "the file lists no source".
fn header_complaint(columns: Str) -> Text {
  complaint("source,type,started,ended,{columns}").trim_prefix("Ana/a.csv, line 1: ")
}

test header_complaint {
  "frequency, GROSS_CENTS ,Paid_On,entered_on,entered_on" => "the file lists no source"
  "entry_cents,entered_on,frequency,frequency,paid_on"    => "the file lists no source"
  "frequency,amount_cents,gross_cents,gross_cents,entry_cents" => "the file lists no source"
  "amount_cents,entry_cents,entered_on"                   => "there's no frequency column"
  "frequency,gross_cents"                                 => "there's no paid_on column"
  "gross_cents,paid_on"                                   => "there's no frequency column"
  "entry_cents,paid_on"                                   => "there's no entered_on column"
  "frequency,paid_on"                                     => "there's no amount_cents, gross_cents or entry_cents column"
  "frequency,gross_cents,paid_on,entry_cents,entered_on"  => "there are gross_cents and entry_cents columns, so this could be pay stubs or a ledger"
}

test "a file with amount_cents has whole sources, whatever else it has" {
  columns = "source,type,frequency,amount_cents,started,ended,gross_cents,paid_on\n"
  home.write("Ana/job.csv", columns, ["Diner,wages,weekly,41250,,,99,soon"])
  expect home.cents() == 2_145_000
  expect home.listed_at("job.csv", 2).full_year.explanation
    == "$412.50 weekly x 52 = $21,450.00 a year"
}

test "a header that's for both stubs and a ledger, or lacks paid_on, is refused" {
  home.write("Ana/job.csv", "entry_cents,{stubs_header}", ["5,{diner_stubs[0]}"])
  expect home.cents() fails :bad_file("Ana", _, :both_stubs_and_ledger)

  home.write("Ana/job.csv", stubs_header.replace("paid_on", "date"), diner_stubs[..1])
  expect home.cents() fails :bad_file("Ana", _, :missing_column("paid_on"))
}

test "a stub's or an entry's own column can't be there twice" {
  columns = each("paid_on,{stubs_header}", "Entry_Cents,{ledger_header}")
  expect parse(columns) fails :bad_file(_, Place { line: 1, .. }, :not_csv(_))
}

test "a column that's there twice is reported ahead of one that's missing" {
  twice = each("type", "payday,payday")
  expect complaint("source,type,frequency,amount_cents,started,{twice}")
    == "Ana/a.csv, line 1: two columns have the same name"
}

test "other columns are ignored, even if their headings are alike" {
  others = each("note,note", "note,Note", " , ", ",")
  expect complaint("{others},{sources_header}x,y,Job,wages,weekly,1,,") == "accepted"
}

test "whole sources can't have payday twice, even if it's blank" {
  expect parse("payday,Payday,{sources_header},,A,wages,weekly,1,,") fails :bad_file(
    _,
    Place { line: 1, .. },
    :not_csv(_),
  )
}

test "whole sources with payday twice are refused, and stubs ignore it" {
  home.write("Ana/job.csv", "payday,payday,{sources_header}", [",,{diner_job}"])
  expect home.cents() fails :bad_file("Ana", Place { line: 1, .. }, :not_csv(_))

  home.write("Ana/job.csv", stubs_header, diner_stubs)
  without = home.listed_at("job.csv", 2)
  home.write("Ana/job.csv", "payday,{stubs_header}", diner_stubs.map(row => "soon,{row}"))
  expect home.listed_at("job.csv", 2) == without
}

test "stubs and ledgers ignore payday, whatever it says and however often it's there" {
  (columns, row) = each(
    (stubs_header, "Job,wages,semimonthly,1,2026-11-06,,"),
    (ledger_header, "Job,wages,1,2026-11-06,,"),
  )

  payday = each("soon", "2027-01-15")
  expect parse("payday,payday,{columns}{payday},,{row}") == parse("{columns}{row}")
}
