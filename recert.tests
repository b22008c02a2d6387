import random
import system { FakeDisk }
import tasks
import time { Date }
import ./helpers { date, ledger_header, new_year, payday_header, sources_header, stubs_header }
import ./home
import ./pay { Frequency }
import ./problem { Place }

with Fs, Disk, FileInfo, FileControl = FakeDisk.new()

test "one bad file leaves the household with no total" {
  home.write_three_members()
  home.write("Cal/job.csv", sources_header, ["Shop,wages,weekly,,,"])
  expect home.complaint() == "Cal/job.csv, line 2: amount_cents is blank"
}

test "a cell can't add a line to a refusal, or clear the screen" {
  home.write_three_members()
  home.write("Cal/job.csv", sources_header, ["Shop,wages,weekly,\"4\n1\u{1b}[2J\",,"])
  expect home.complaint()
    == `Cal/job.csv, line 2: amount_cents "4 1 [2J" isn't whole cents, such as 41250 for $412.50`
}

test "whatever the disk does, each caller gets the whole total or none" {
  home.write_three_members()
  simulate(() => tasks.each_index(3, _ => {
    result = home.income() catch e {
      expect e is :unreadable(_, _) | :interrupted
      return
    }

    expect result.total.explanation == home.total_of_three
  }))
}

// There are few names and days, so that generated rows often collide or just miss.
type Member = ana | ben
type Job = diner | shop | lawns
type Kind = wages | tips | snap
type Edge = Int where 0 <= it < edges.size
type DaysAway = Int where -365 <= it <= 730
type Start = Date where 1 <= it.year < 9998

data Entry {
  member: Member,
  in_second_file: Bool,
  job: Job,
  kind: Kind,
  in_capitals: Bool,
  pay: u32,
  frequency: Frequency,
  from: Edge,
  to: Edge,
  payday_after: DaysAway?,
}

type Entries = List<Entry> where it.size <= 8

// Days after the year's first, close to each of its ends. None is a blank date.
const edges: [Int?; 9] = [none, -1, 0, 1, 200, 364, 365, 366, none]

fn Entry.dates(self, first_day: Date) -> (Date?, Date?) {
  (date_at(min(@from, @to), first_day), date_at(max(@from, @to), first_day))
}

fn date_at(edge: Edge, first_day: Date) -> Date? { first_day.plus_days(try edges[edge]) }

// Only the second file has the column, and only some frequencies may use it.
fn Entry.payday(self, first_day: Date) -> Date? {
  if not @in_second_file or @frequency is :semimonthly | :annual { return none }
  date_after(first_day, try @payday_after)
}

fn Entry.row(self, first_day: Date) -> Text {
  (started, ended) = @dates(first_day)
  dates = "{started.map(date => "{date}") else ""},{ended.map(date => "{date}") else ""}"
  payday = if @in_second_file { ",{@payday(first_day).map(date => "{date}") else ""}" } else { "" }
  row = "{@job.name},{@kind.name},{@frequency.name},{@pay},{dates}{payday}\n"
  if @in_capitals { row.upper_ascii() } else { row }
}

fn Entry.days_paid(self, calendar: [Date]) -> List<Date> {
  (started, ended) = @dates(calendar[0])
  calendar.filter(day => (started else day) <= day <= (ended else day))
}

// Steps away from the known payday in both directions, far enough to cross the whole year.
fn Entry.count_paydays(self, payday: Date, calendar: [Date]) -> Int {
  days = Set.of(@days_paid(calendar))
  var count = 0
  for step in -110..=110 {
    day = match @frequency {
      :weekly => payday.plus_days(7 * step)
      :biweekly => payday.plus_days(14 * step)
      else => payday.plus_months(step)
    }

    if day is some(date) and days.has(date) { count += 1 }
  }

  count
}

fn Entry.cents(self, calendar: [Date]) -> Int {
  payments = match @frequency {
    :weekly => 52
    :biweekly => 26
    :semimonthly => 24
    :monthly => 12
    :annual => 1
  }

  if @kind == :snap { return 0 }
  (started, ended) = @dates(calendar[0])
  if @frequency == :annual and started is some(day) and ended == day {
    return if calendar.has(day) { Int(@pay) } else { 0 }
  }

  if @payday(calendar[0]) is some(payday) {
    return Int(@pay) * min(@count_paydays(payday, calendar), payments)
  }

  Int(@pay) * payments * @days_paid(calendar).size / calendar.size
}

fn Entry.repeats(self, other: Entry, calendar: [Date]) -> Bool {
  (@member, @job, @kind) == (other.member, other.job, other.kind)
    and Set.of(@days_paid(calendar)).has_any(Set.of(other.days_paid(calendar)))
}

fn date_after(day: Date, days: Int) -> Date {
  day.plus_days(days) else panic("a Start leaves room for two years")
}

// Every date from `first_day` until its month and day come round again.
fn calendar_from(first_day: Date) -> List<Date> {
  anniversary = (first_day.year + 1, first_day.month, first_day.day)
  first_day.through(date_after(first_day, 366))
    .filter(day => (day.year, day.month, day.day) < anniversary)
}

// The proofs allow a call to say that it was stopped, and take `spelling.key` on trust. This
// does neither.
test "any household gets what a caseworker with a calendar would work out" (
  entries: Entries,
  first_day: Start,
) {
  var files = Map<Text, Text>()
  for entry in entries {
    file = "made/{entry.member.name}/{Int(entry.in_second_file)}.csv"
    columns = if entry.in_second_file { payday_header } else { sources_header }
    files.get_or_insert(file, columns).add(entry.row(first_day))
  }

  for member in Member.all { Fs.write_file("made/{member.name}/.keep", "") }
  for file, text in files { Fs.write_file(file, text) }

  calendar = calendar_from(first_day)
  for at, entry in entries {
    if entries[..at].any(earlier => earlier.repeats(entry, calendar)) {
      expect recertify("made", first_day, ["Snap"]) fails :listed_twice(_, _, _)
      return
    }
  }

  result = recertify("made", first_day, ["Snap"])
  expect result.total.cents == entries.sum(entry => entry.cents(calendar))
  for member in Member.all {
    own = entries.filter(entry => entry.member == member)
    expect result.members[member.name].sources.size == own.size
    expect result.members[member.name].total.cents == own.sum(entry => entry.cents(calendar))
  }
}

type DaysLater = Int where 0 <= it < 730

test "of two recertifications in a row, one counts all of a single payment and the other none" (
  first_day: Start,
  days_later: DaysLater,
  pay: u32,
) {
  next_first_day = date_after(first_day, calendar_from(first_day).size)
  day = date_after(first_day, each(days_later, 0, 364, 365, 366))
  home.write("Ana/job.csv", sources_header, ["Gift,gift,annual,{pay},{day},{day}"])
  totals = [first_day, next_first_day].map(start => recertify("home", start, []).total.cents)
  expect totals == if day < next_first_day { [Int(pay), 0] } else { [0, Int(pay)] }
}

// There are few names, files and days, so that generated rows often merge, clash or just miss.
type Paper = stub | entry
type FileNumber = Int where 0 <= it < 3
type SlipDay = Int where 0 <= it < slip_days.size
type Oddity = Int where 0 <= it < 24

// Each day comes with its month, counted from the one in which a business usually starts.
const slip_days: List<(Text, Int)> = [
  ("2027-07-31", 0),
  ("2027-08-01", 1),
  ("2027-08-04", 1),
  ("2027-08-31", 1),
  ("2027-12-15", 5),
  ("2028-05-31", 10),
  ("2028-06-01", 11),
  ("2028-06-30", 11),
  ("2028-07-01", 12),
  ("2027-06-30", -1),
]

// A stub or an entry.
data Slip {
  member: Member,
  paper: Paper,
  file: FileNumber,
  is_tips: Bool,
  in_capitals: Bool,
  cents: i32,
  day: SlipDay,
  // A few of its values give the row another frequency or other dates.
  oddity: Oddity,
}

type Slips = List<Slip> where it.size <= 10

fn Slip.source(self) -> (Member, Paper, Bool) { (@member, @paper, @is_tips) }
fn Slip.month(self) -> Int { slip_days[@day].1 }
fn Slip.is_biweekly(self) -> Bool { @paper == :stub and @oddity == 7 }

fn Slip.day_number(self) -> Int { date(slip_days[@day].0).day_number() }

// Its dates, and their days in 2027. A job usually ends just before the business starts.
fn Slip.period(self) -> (Text, Int) {
  if @oddity == 11 { return (",", 365) }
  if @paper == :stub { (",2027-06-30", 181) } else { ("2027-07-01,", 184) }
}

fn Slip.row(self) -> Text {
  amount = match @paper {
    :stub => "{if @is_biweekly() { "biweekly" } else { "weekly" }},{Int(@cents).abs()}"
    :entry => "{@cents}"
  }

  row =
    "Diner,{if @is_tips { "tips" } else { "wages" }},{amount},{slip_days[@day].0},{@period().0}\n"
  if @in_capitals { row.upper_ascii() } else { row }
}

fn Slip.is_too_early(self) -> Bool { @paper == :entry and @month() < 0 and @period().0 != "," }

fn Slip.is_refused_with(self, other: Slip) -> Bool {
  if @member != other.member { return false }
  if @is_tips != other.is_tips { return @paper == :entry and other.paper == :entry }
  if @paper != other.paper { return @period().1 + other.period().1 > 365 }
  if @period() != other.period() or @is_biweekly() != other.is_biweekly() { return true }
  if @paper == :stub {
    return (@day_number() - other.day_number()).abs() <= if @is_biweekly() { 7 } else { 3 }
  }

  (@month() - other.month()).abs() >= 12 or (@month() == other.month() and @file != other.file)
}

// What the slips of one source count for in 2027.
fn cents_of_slips(slips: [Slip]) -> Int {
  full_year = if slips[0].paper == :stub {
    slips.sum(slip => Int(slip.cents).abs()) / slips.size
      * if slips[0].is_biweekly() { 26 } else { 52 }
  } else {
    months = slips.map(slip => slip.month()).sorted()
    max(slips.sum(slip => Int(slip.cents)), 0) / (months[months.size - 1] - months[0] + 1) * 12
  }

  full_year * slips[0].period().1 / 365
}

// Returns where each slip was written. `letters` begins the files' names, so it sets their order.
fn write_slips(folder: Str, slips: [Slip], letters: [Str]) -> List<Place> {
  for member in Member.all { Fs.write_file("{folder}/{member.name}/.keep", "") }
  var files = Map<Text, Text>(), places = List<Place>()
  for slip in slips {
    file = "{letters[slip.file]}-{slip.paper.name}.csv"
    columns = if slip.paper == :stub { stubs_header } else { ledger_header }
    edit text = files.get_or_insert("{folder}/{slip.member.name}/{file}", columns)
    places.push(Place { file, line: text.count("\n") + 1 })
    text.add(slip.row())
  }

  for path, text in files { Fs.write_file(path, text) }
  places
}

test "any stubs and entries get what a caseworker would work out, in any order" (
  drawn: Slips,
  seed: u32,
) {
  // Most long lists have a clash, so each is also tried without the slips that cause one.
  keeps_clashes = each(true, false)
  var slips = List<Slip>(), has_clash = false
  for slip in drawn {
    clashes = slip.is_too_early() or slips.any(earlier => earlier.is_refused_with(slip))
    if clashes and not keeps_clashes { continue }
    has_clash = has_clash or clashes
    slips.push(slip)
  }

  groups = slips.group_by(slip => slip.source()).values()
  var rng = random.new(seed), letters: List<Str> = ["a", "b", "c"]
  for folder in ["first", "shuffled"] {
    places = write_slips(folder, slips, letters)
    if slips.any(slip => slip.is_too_early()) {
      expect recertify(folder, new_year, []) fails :bad_file(_, _, :entered_before_started)
    } else if has_clash {
      expect recertify(folder, new_year, []) fails :clash(_, _, _, _)
        | :stubs_too_close(_, _, _, _)
        | :listed_twice(_, _, _)
    } else {
      result = recertify(folder, new_year, [])
      expect result.total.cents == groups.sum(group => cents_of_slips(group))
      expect result.members.values().sum(member => member.sources.size) == groups.size
      for group in groups {
        var rows = List<Place>()
        for at, slip in slips {
          if slip.source() == group[0].source() { rows.push(places[at]) }
        }

        rows.sort_by(place => (place.file[..], place.line))
        listed = result.members[group[0].member.name].sources[rows[0]]
        expect home.rows_behind(listed) == rows and listed.counted.cents == cents_of_slips(group)
      }
    }

    rng.shuffle(edit slips)
    rng.shuffle(edit letters)
  }
}
