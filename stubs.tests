import system { FakeDisk }
import ./helpers { date, diner_stubs, ending_on, line, stubs_header }
import ./home
import ./item { Item }
import ./pay { max_pay }
import ./year { Period }

with Fs, Disk, FileInfo, FileControl = FakeDisk.new()

const november_6 = date("2026-11-06")

// One stub for each amount, from line 2 on. Each was paid a week before the one above it.
fn stubs_of(amounts: [Pay]) -> List<Placed> {
  List.filled_by(amounts.size, at => Placed {
    place: line(at + 2),
    item: Item {
      kind: :stub,
      name: if at == 0 { "Diner" } else { "DINER" },
      income_type: "wages",
      frequency: :weekly,
      cents: amounts[at],
      day: november_6.plus_days(-7 * at) else panic("a test has few stubs"),
      period: Period {},
    },
  })
}

test "a job is spelled as its first stub, and keeps the rows and the days behind it" {
  expect average("Ana", stubs_of([41_250, 39_000, 43_000])) == Source {
    name: "Diner",
    income_type: "wages",
    pay: 41_083,
    frequency: :weekly,
    period: Period {},
    basis: :stubs(Stubs {
      rows: [line(2), line(3), line(4)],
      total: 123_250,
      earliest: date("2026-10-23"),
      latest: november_6,
    }),
  }
}

fn pay_of(amounts: [Pay]) -> Int { average("Ana", stubs_of(amounts)).pay }

test pay_of {
  [7]                => 7
  [0]                => 0
  [1, 2]             => 1
  [10, 0]            => 5
  [max_pay, max_pay] => max_pay
}

test "a job's stubs are one source, at the first of them" {
  home.write("Ana/stubs.csv", stubs_header, diner_stubs)
  expect home.cents() == 2_136_316 and home.income().members["Ana"].sources.size == 1
  job = home.listed_at("stubs.csv", 2)
  expect home.rows_behind(job) == [2, 3, 4].map(line => Place { file: "stubs.csv", line })
  expect job.full_year.explanation
    == "$1,232.50 over 3 stubs (2026-11-06 to 2026-11-20) averages $410.83, rounded down; "
      + "$410.83 weekly x 52 = $21,363.16 a year"
}

test "stubs in files of their own are one source, in any order, spelled as in the first file" {
  order = each("abc", "acb", "bac", "bca", "cab", "cba")
  for at, letter in order.char_list() {
    home.write("Ana/{letter}.csv", stubs_header, [
      if at == 1 { diner_stubs[at].upper_ascii() } else { diner_stubs[at] },
    ])
  }

  expect home.cents() == 2_136_316
  job = home.listed_at("a.csv", 2)
  expect job.source.name == if order[1] == 'a' { "DINER" } else { "Diner" }
  expect home.rows_behind(job).map(place => place.file) == ["a.csv", "b.csv", "c.csv"]
}

test "one stub is enough" {
  home.write("Ana/stubs.csv", stubs_header, diner_stubs[..1])
  expect home.listed_at("stubs.csv", 2).full_year.explanation
    == "$412.50 over 1 stub (2026-11-06 to 2026-11-06) averages $412.50; "
      + "$412.50 weekly x 52 = $21,450.00 a year"
}

fn cents_with_stub(fourth: Str) -> Int {
  home.write("Ana/stubs.csv", stubs_header, diner_stubs + [fourth])
  home.cents()
}

test cents_with_stub {
  "Diner,wages,weekly,0,2026-11-27,,"   => 1_602_224
  "Diner,tips,weekly,5000,2026-11-06,," => 2_396_316
}

const paychecks: List<Text> = [
  "Diner,wages,weekly,41250,2026-11-20,,",
  "Diner,wages,weekly,41250,2026-11-27,,",
]

test "one overtime stub under its own type is taken as paid every period" {
  home.write(
    "Ana/stubs.csv",
    stubs_header,
    paychecks + ["Diner,overtime,weekly,20000,2026-11-27,,"],
  )
  expect home.cents() == 3_185_000
}

test "an old stub is averaged in, even one from before its job started" {
  dates = each(",,", ",2026-01-05,")
  rows = paychecks + ["Diner,wages,weekly,30000,2019-03-01,,"]
  home.write("Ana/stubs.csv", stubs_header, rows.map(row => row.replace(",,", dates)))
  expect home.cents() == 1_950_000
}

test "two members may have the same stubs" {
  home.write("Ana/stubs.csv", stubs_header, diner_stubs)
  home.write("Ben/stubs.csv", stubs_header, diner_stubs)
  expect home.cents() == 4_272_632
}

// 52 of the largest stub leave room for 7 more cents.
test "stubs are refused only once their sum doesn't fit" {
  largest = List<Pay>.filled(52, max_pay)
  expect pay_of(largest + [7]) == Int.max_value() / 53
  expect pay_of(largest + [8]) fails :source_too_large("Ana", Place { line: 2, .. })
}

test "stubs are prorated by their job's dates, and checked against a whole-source row" {
  home.write("Ana/stubs.csv", stubs_header, ending_on("2027-06-30", diner_stubs))
  expect home.cents() == 1_059_378
  expect home.listed_at("stubs.csv", 2).counted.explanation
    == `"wages" isn't on the exclusion list; `
      + "$21,363.16 x 181 of 365 days (2027-01-01 to 2027-06-30) = $10,593.78, rounded down"

  expect home.cents_with(["Diner,wages,weekly,45000,2027-07-01,"]) == 2_238_994
  expect home.cents_with(["Diner,wages,weekly,45000,2027-06-30,"]) fails :listed_twice("Ana", _, _)
}

test "a pay period's dates in started and ended are taken for the job's" {
  home.write("Ana/stubs.csv", stubs_header, [
    "Diner,wages,weekly,41250,2026-11-20,2026-11-09,2026-11-15",
  ])
  expect home.cents() == 0 and home.listed_at("stubs.csv", 2).full_year.cents == 2_145_000
}

test "stubs of an excluded type count as zero, and still show their full year" {
  home.write(
    "Ana/stubs.csv",
    stubs_header,
    diner_stubs.map(row => row.replace("wages", "foster care")),
  )
  expect home.cents() == 0 and home.listed_at("stubs.csv", 2).full_year.cents == 2_136_316
}

test "yearly stubs whose job lasts one day are a single payment" {
  home.write("Ana/stubs.csv", stubs_header, [
    "Fair,prize,annual,120000,2028-02-01,2027-10-01,2027-10-01",
  ])
  expect home.cents() == 120_000
}

fn complaint_with_last(last: Item) -> Text {
  var group = stubs_of([1, 2, 3])
  group[2].item = last
  _ = average("Ana", group) catch e { return "{e}" }
  "accepted"
}

test "stubs that clash are both named, with the reason" {
  last = stubs_of([1, 2, 3])[2].item
  both = "Ana/a.csv, line 2 and Ana/a.csv, line 4 are for one source, but"
  expect complaint_with_last(Item { ..last, frequency: :biweekly })
    == "{both} don't agree on frequency"
  expect complaint_with_last(Item { ..last, period: Period { started: november_6 } })
    == "{both} don't agree on started"
  expect complaint_with_last(Item { ..last, period: Period { ended: november_6 } })
    == "{both} don't agree on ended"
  expect complaint_with_last(Item { ..last, day: november_6 })
    == "{both} have the same paid_on, so one may be a copy"
}

fn complaint_with_last_stub(last: Str) -> Text {
  home.write("Ana/stubs.csv", stubs_header, diner_stubs[..2] + [last])
  home.complaint().trim_prefix("Ana/stubs.csv, ")
}

test complaint_with_last_stub {
  "Diner,wages,biweekly,43000,2026-11-20,,"         => "line 2 and Ana/stubs.csv, line 4 are for one source, but don't agree on frequency"
  "Diner,wages,weekly,43000,2026-11-20,,2027-06-30" => "line 2 and Ana/stubs.csv, line 4 are for one source, but don't agree on ended"
  "Diner,wages,weekly,-1,2026-11-20,,"              => "line 4: gross_cents is negative"
  "Diner,wages,weekly,43000,,,"                     => "line 4: paid_on is blank"
}

test "two spellings of a frequency agree" {
  home.write("Ana/stubs.csv", stubs_header, [
    diner_stubs[0].replace("weekly", "biweekly"),
    diner_stubs[2].replace("weekly", "every two weeks"),
  ])
  expect home.cents() == 42_125 * 26
}

test "a copied file of stubs is refused" {
  home.write("Ana/stubs.csv", stubs_header, diner_stubs)
  home.write("Ana/stubs2.csv", stubs_header, diner_stubs)
  expect home.complaint()
    == "Ana/stubs.csv, line 2 and Ana/stubs2.csv, line 2 are for one source, "
      + "but have the same paid_on, so one may be a copy"
}

const bonus = "Diner,wages,weekly,200000,2026-11-30,,"

fn too_close(frequency: Str) -> Text {
  "are for one source, but were paid too close together for {frequency} pay, "
    + "so one may be a bonus or void, or the frequency may be wrong"
}

test "a bonus or a voided stub just after a paycheck is refused, wherever it's written" {
  home.write("Ana/stubs.csv", stubs_header, paychecks + [bonus])
  expect home.complaint() == "Ana/stubs.csv, line 3 and Ana/stubs.csv, line 4 {too_close("weekly")}"

  home.write("Ana/stubs.csv", stubs_header, [bonus] + paychecks)
  expect home.complaint() == "Ana/stubs.csv, line 4 and Ana/stubs.csv, line 2 {too_close("weekly")}"

  home.write("Ana/stubs.csv", stubs_header, paychecks + ["Diner,wages,weekly,0,2026-11-21,,"])
  expect home.complaint() == "Ana/stubs.csv, line 2 and Ana/stubs.csv, line 4 {too_close("weekly")}"

  home.write("Ana/stubs.csv", stubs_header, paychecks)
  home.write("Ana/bonus.csv", stubs_header, [bonus])
  expect home.complaint() == "Ana/stubs.csv, line 3 and Ana/bonus.csv, line 2 {too_close("weekly")}"
}

fn complaint_about_november(days: [Text]) -> Text {
  home.write(
    "Ana/stubs.csv",
    stubs_header,
    days.map(day => "Diner,wages,weekly,41250,2026-11-{day},,"),
  )
  home.complaint()
}

test "a copy is reported ahead of stubs that are too close, and otherwise the earliest pair is" {
  expect complaint_about_november(["06", "07", "20", "20"])
    == "Ana/stubs.csv, line 4 and Ana/stubs.csv, line 5 are for one source, "
      + "but have the same paid_on, so one may be a copy"

  expect complaint_about_november(["20", "21", "08", "06"])
    == "Ana/stubs.csv, line 5 and Ana/stubs.csv, line 4 {too_close("weekly")}"
}

test "stubs that are too close are refused even if their type is excluded" {
  home.write("Ana/stubs.csv", stubs_header, paychecks + [bonus])
  expect home.complaint(["wages"]).ends_with(too_close("weekly"))
}

test "a paycheck that comes a few days early is accepted" {
  home.write("Ana/stubs.csv", stubs_header, paychecks)
  expect home.cents() == 2_145_000

  home.write("Ana/stubs.csv", stubs_header, paychecks + ["Diner,wages,weekly,41250,2026-12-01,,"])
  expect home.cents() == 2_145_000
}

// The first stub is paid on 2026-01-01. Returns none if the two are refused as too close.
fn cents_with_second_stub(frequency: Str, day: Str) -> Int? {
  home.write(
    "Ana/stubs.csv",
    stubs_header,
    ["2026-01-01", day].map(paid_on => "Diner,wages,{frequency},100000,{paid_on},,"),
  )
  if home.complaint().ends_with(too_close(frequency)) { none } else { home.cents() }
}

test cents_with_second_stub {
  "weekly", "2026-01-04"      => none
  "weekly", "2026-01-05"      => 5_200_000
  "weekly", "2026-01-15"      => 5_200_000
  "biweekly", "2026-01-08"    => none
  "biweekly", "2026-01-09"    => 2_600_000
  "semimonthly", "2026-01-08" => none
  "semimonthly", "2026-01-09" => 2_400_000
  "monthly", "2026-01-17"     => none
  "monthly", "2026-01-18"     => 1_200_000
  "annual", "2026-07-04"      => none
  "annual", "2026-07-05"      => 100_000
}

// Days after `november_6`. There are few, so that stubs are often too close or just far enough
// apart.
type DaysLater = Int where 0 <= it < 40
type Schedule = List<DaysLater> where 1 <= it.size <= 5

test "stubs in any order are refused just if two are too close, and those two are named" (
  schedule: Schedule,
) {
  // A year's stubs are spread wider, in steps that can add up to its limit.
  (frequency, limit, step) = each(
    (Frequency.weekly, 3, 1),
    (Frequency.biweekly, 7, 1),
    (Frequency.semimonthly, 7, 1),
    (Frequency.monthly, 16, 1),
    (Frequency.annual, 184, 23),
  )

  days = Set.of(schedule).keys().map(count => count * step)
  var group = stubs_of(List<Pay>.filled(days.size, 100))
  for at, later in days {
    group[at].item.frequency = frequency
    group[at].item.day = november_6.plus_days(later) else panic("a schedule is short")
  }

  if days.any(a => days.any(b => 0 < b - a <= limit)) {
    expect average("Ana", group) fails :stubs_too_close("Ana", first, second, named)
      and named == frequency
      and 0 < days[second.line - 2] - days[first.line - 2] <= limit
  } else {
    expect average("Ana", group).pay == 100
  }
}
