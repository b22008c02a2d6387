// Compares households of whole sources with a slow model, which counts days on a calendar.

import system { FakeDisk }
import time { Date }
import ./helpers { Member, payday_header, sources_header }
import ./home
import ./pay { Frequency }
import ./recert { recertify }

with Fs, Disk, FileInfo, FileControl = FakeDisk.new()

// There are few names and days, so that generated rows often collide or just miss.
type Job = diner | shop | lawns
type IncomeType = wages | tips | snap
type Edge = Int where 0 <= it < edges.size
type DaysAway = Int where -365 <= it <= 730
type Start = Date where 1 <= it.year < 9998

data SourceRow {
  member: Member,
  in_second_file: Bool,
  job: Job,
  income_type: IncomeType,
  in_capitals: Bool,
  pay: u32,
  frequency: Frequency,
  from: Edge,
  to: Edge,
  payday_after: DaysAway?,
}

type SourceRows = List<SourceRow> where it.size <= 8

// Days after the year's first, close to each of its ends. None is a blank date.
const edges: [Int?; 9] = [none, -1, 0, 1, 200, 364, 365, 366, none]

fn SourceRow.dates(self, first_day: Date) -> (Date?, Date?) {
  (date_at(min(@from, @to), first_day), date_at(max(@from, @to), first_day))
}

fn date_at(edge: Edge, first_day: Date) -> Date? { first_day.plus_days(try edges[edge]) }

// Only the second file has the column, and only some frequencies may use it.
fn SourceRow.payday(self, first_day: Date) -> Date? {
  if not @in_second_file or @frequency is :semimonthly | :annual { return none }
  date_after(first_day, try @payday_after)
}

fn SourceRow.written(self, first_day: Date) -> Text {
  (started, ended) = @dates(first_day)
  dates = "{started.map(date => "{date}") else ""},{ended.map(date => "{date}") else ""}"
  payday = if @in_second_file { ",{@payday(first_day).map(date => "{date}") else ""}" } else { "" }
  text = "{@job.name},{@income_type.name},{@frequency.name},{@pay},{dates}{payday}\n"
  if @in_capitals { text.upper_ascii() } else { text }
}

fn SourceRow.days_paid(self, calendar: [Date]) -> List<Date> {
  (started, ended) = @dates(calendar[0])
  calendar.filter(day => (started else day) <= day <= (ended else day))
}

// Steps away from the known payday in both directions, far enough to cross the whole year.
fn SourceRow.count_paydays(self, payday: Date, calendar: [Date]) -> Int {
  days = Set.of(@days_paid(calendar))
  var count = 0
  for step in -110..=110 {
    day = match @frequency {
      :weekly => payday.plus_days(7 * step)
      :biweekly => payday.plus_days(14 * step)
      else => payday.plus_months(step)
    }

    if day is some(date) and days.has(date) { count += 1 }
  }

  count
}

fn SourceRow.cents(self, calendar: [Date]) -> Int {
  payments = match @frequency {
    :weekly => 52
    :biweekly => 26
    :semimonthly => 24
    :monthly => 12
    :annual => 1
  }

  if @income_type == :snap { return 0 }
  (started, ended) = @dates(calendar[0])
  if @frequency == :annual and started is some(day) and ended == day {
    return if calendar.has(day) { Int(@pay) } else { 0 }
  }

  if @payday(calendar[0]) is some(payday) {
    return Int(@pay) * min(@count_paydays(payday, calendar), payments)
  }

  Int(@pay) * payments * @days_paid(calendar).size / calendar.size
}

fn SourceRow.repeats(self, other: SourceRow, calendar: [Date]) -> Bool {
  (@member, @job, @income_type) == (other.member, other.job, other.income_type)
    and Set.of(@days_paid(calendar)).has_any(Set.of(other.days_paid(calendar)))
}

fn date_after(day: Date, days: Int) -> Date {
  day.plus_days(days) else panic("a Start leaves room for two years")
}

// Every date from `first_day` until its month and day come round again.
fn calendar_from(first_day: Date) -> List<Date> {
  anniversary = (first_day.year + 1, first_day.month, first_day.day)
  first_day.through(date_after(first_day, 366))
    .filter(day => (day.year, day.month, day.day) < anniversary)
}

// The proofs allow a call to say that it was stopped, and take `spelling.key` on trust. This
// does neither.
test "any household gets what a caseworker with a calendar would work out" (
  rows: SourceRows,
  first_day: Start,
) {
  var files = Map<Text, Text>()
  for row in rows {
    file = "made/{row.member.name}/{Int(row.in_second_file)}.csv"
    columns = if row.in_second_file { payday_header } else { sources_header }
    files.get_or_insert(file, columns).add(row.written(first_day))
  }

  for member in Member.all { Fs.write_file("made/{member.name}/.keep", "") }
  for file, text in files { Fs.write_file(file, text) }

  calendar = calendar_from(first_day)
  for at, row in rows {
    if rows[..at].any(earlier => earlier.repeats(row, calendar)) {
      expect recertify("made", first_day, ["Snap"]) fails :listed_twice(_, _, _)
      return
    }
  }

  result = recertify("made", first_day, ["Snap"])
  expect result.total.cents == rows.sum(row => row.cents(calendar))
  for member in Member.all {
    own = rows.filter(row => row.member == member)
    expect result.members[member.name].sources.size == own.size
    expect result.members[member.name].total.cents == own.sum(row => row.cents(calendar))
  }
}

type DaysLater = Int where 0 <= it < 730

test "of two recertifications in a row, one counts all of a single payment and the other none" (
  first_day: Start,
  days_later: DaysLater,
  pay: u32,
) {
  next_first_day = date_after(first_day, calendar_from(first_day).size)
  day = date_after(first_day, each(days_later, 0, 364, 365, 366))
  home.write("Ana/job.csv", sources_header, ["Gift,gift,annual,{pay},{day},{day}"])
  totals = [first_day, next_first_day].map(start => recertify("home", start, []).total.cents)
  expect totals == if day < next_first_day { [Int(pay), 0] } else { [0, Int(pay)] }
}
