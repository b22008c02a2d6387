import random
import system { FakeDisk }
import tasks
import time { Date }
import ./helpers {
  date, diner_job, diner_stubs, ledger_header, new_year, payday_header, quoted, sources_header,
  stubs_header,
}
import ./home
import ./pay { Frequency }
import ./problem { Place }

with Fs, Disk, FileInfo, FileControl = FakeDisk.new()

fn write_three_members() {
  home.write("Ana/diner.csv", sources_header, ["Diner,wages,weekly,41250,2027-07-01,"])
  home.write("Ana/AWARDS.CSV", sources_header, [
    "SSI,ssi,monthly,1000,,", "Food,snap,monthly,29100,,",
  ])
  home.write("Ben/lawns.csv", sources_header, ["Lawns,self-employment,annual,500000,,"])
  Fs.folders["home/Cal"] = true
}

const whole_total = "$10,933.15 (Ana) + $5,000.00 (Ben) + $0.00 (Cal) = $15,933.15"

test "every file of every member is counted" {
  write_three_members()
  result = recertify(each("home", "home/", "./home", "/here/home"), new_year, ["snap"])
  expect result.total.explanation == whole_total
  expect result.members["Ana"].total.explanation
    == "$120.00 (SSI) + $0.00 (Food) + $10,813.15 (Diner) = $10,933.15"
}

test "the system's own hidden files are passed over" {
  write_three_members()
  Fs.write_file(each("home/.DS_Store", "home/Ana/._diner.csv", "home/.git/HEAD"), "junk")
  expect home.income().total.explanation == whole_total
}

test "anything else that might hold income is refused" {
  write_three_members()
  Fs.write_file(
    each("home/job.csv", "home/Ana/stub.pdf", "home/Ana/old/job.csv", "home/Ana/a.csv/b"),
    sources_header,
  )
  expect home.income() fails :misplaced(_)
}

test "one bad file leaves the household with no total" {
  write_three_members()
  home.write("Cal/job.csv", sources_header, ["Shop,wages,weekly,,,"])
  expect home.complaint() == "Cal/job.csv, line 2: amount_cents is blank"
}

test "a cell can't add a line to a refusal, or clear the screen" {
  write_three_members()
  home.write("Cal/job.csv", sources_header, ["Shop,wages,weekly,\"4\n1\u{1b}[2J\",,"])
  expect home.complaint()
    == `Cal/job.csv, line 2: amount_cents "4 1 [2J" isn't whole cents, such as 41250 for $412.50`
}

test "a copied file isn't counted twice" {
  write_three_members()
  home.write("Ana/diner2.csv", sources_header, ["Diner,wages,weekly,41250,2027-07-01,"])
  expect home.complaint()
    == "Ana/diner2.csv, line 2: this source is already at Ana/diner.csv, line 2, "
      + "for some of the same days"
}

test "a raise, and two members with one employer, aren't repeats" {
  write_three_members()
  home.write("Ana/before.csv", sources_header, ["Diner,wages,annual,36500,,2027-06-30"])
  home.write("Cal/diner.csv", sources_header, ["Diner,wages,annual,700,,"])
  expect home.cents() == 1_593_315 + 18_100 + 700
}

fn complaint_about(path: Str) -> Text {
  _ = recertify(path, new_year, []) catch e { return "{e}" }
  "accepted"
}

test "a wrong folder isn't a household with no income" {
  write_three_members()
  expect complaint_about("nowhere") == "can't read nowhere: no such file or folder"
  expect complaint_about("home/Cal") == "the household's folder has no members"
  expect complaint_about("home/Ben")
    == "home/Ben/lawns.csv isn't a member's folder, or a .csv file in one"
  expect recertify("", new_year, []) fails :unreadable(_, _)
}

test "a file that may not be read is named" {
  write_three_members()
  Fs.denied.push("home/Ben/lawns.csv")
  expect home.complaint() == "can't read home/Ben/lawns.csv: access is denied"
}

test "a read that's stopped gives no total" {
  write_three_members()
  Fs.read.answer_next(:canceled)
  expect home.income() fails :interrupted
}

test "a read that breaks off isn't blamed on the folder" {
  write_three_members()
  simulate(replay: "error(HouseholdFolder.read, 1, malformed)", () => {
    expect home.income() fails :interrupted
  })
}

test "whatever the disk does, each caller gets the whole total or none" {
  write_three_members()
  simulate(() => tasks.each_index(3, _ => {
    result = home.income() catch e {
      expect e is :unreadable(_, _) | :interrupted
      return
    }

    expect result.total.explanation == whole_total
  }))
}

fn dividend_on(day: Str) -> Text { "Dividend,dividend,annual,120000,{day},{day}" }

test "single payments are repeats only if they share their day" {
  first = dividend_on("2027-10-01")
  expect home.cents_with([first, dividend_on("2027-03-01")]) == 240_000
  expect home.cents_with([first, dividend_on(each("2027-10-01", ""))]) fails :listed_twice(
    "Ana",
    _,
    _,
  )
}

test "a copied folder doesn't double a member, and is refused even if it's empty" {
  (first, second) = each(("Ana", "ana"), ("Mei  Li", "Mei Li"))
  home.write("{first}/job.csv", sources_header, [diner_job])
  Fs.folders["home/{second}"] = true
  if each(true, false) { home.write("{second}/job.csv", sources_header, [diner_job]) }

  expect home.complaint()
    == "the folders \"{first}\" and \"{second}\" have matching names, "
      + "so one member might be counted twice"
}

test "a member whose name begins with another's is a different person" {
  home.write("Ana/job.csv", sources_header, [diner_job])
  home.write("Ana Jr/job.csv", sources_header, [diner_job])
  expect home.cents() == 4_290_000
}

test "a hidden income file is refused, and named" {
  home.write("Ana/job.csv", sources_header, [diner_job])
  hidden = each("home/Ana/.tips.csv", "home/Ana/.TIPS.CSV", "home/.tips.csv")
  Fs.write_file(hidden, "{sources_header}Diner,tips,weekly,9000,,")
  expect home.complaint() == "{hidden} is hidden, and might hold income"
}

test "a hidden income file is named even if there's no member" {
  home.write(".tips.csv", sources_header, [diner_job])
  expect home.complaint() == "home/.tips.csv is hidden, and might hold income"
}

test "what a Mac or a spreadsheet leaves is passed over, whatever it holds" {
  home.write("Ana/job.csv", sources_header, [diner_job])
  contents = each("", "junk", "{sources_header}Diner,tips,weekly,9000,,")
  for name in ["._job.csv", ".DS_Store", ".~lock.job.csv#", ".old/job.csv"] {
    Fs.write_file("home/Ana/{name}", contents)
    Fs.write_file("home/{name}", contents)
  }

  expect home.cents() == 2_145_000
}

// There are few names and days, so that generated rows often collide or just miss.
type Member = ana | ben
type Job = diner | shop | lawns
type Kind = wages | tips | snap
type Edge = Int where 0 <= it < edges.size
type DaysAway = Int where -365 <= it <= 730
type Start = Date where 1 <= it.year < 9998

data Entry {
  member: Member,
  in_second_file: Bool,
  job: Job,
  kind: Kind,
  in_capitals: Bool,
  pay: u32,
  frequency: Frequency,
  from: Edge,
  to: Edge,
  payday_after: DaysAway?,
}

type Entries = List<Entry> where it.size <= 8

// Days after the year's first, close to each of its ends. None is a blank date.
const edges: [Int?; 9] = [none, -1, 0, 1, 200, 364, 365, 366, none]

fn Entry.dates(self, first_day: Date) -> (Date?, Date?) {
  (date_at(min(@from, @to), first_day), date_at(max(@from, @to), first_day))
}

fn date_at(edge: Edge, first_day: Date) -> Date? { first_day.plus_days(try edges[edge]) }

// Only the second file has the column, and only some frequencies may use it.
fn Entry.payday(self, first_day: Date) -> Date? {
  if not @in_second_file or @frequency is :semimonthly | :annual { return none }
  date_after(first_day, try @payday_after)
}

fn Entry.row(self, first_day: Date) -> Text {
  (started, ended) = @dates(first_day)
  dates = "{started.map(date => "{date}") else ""},{ended.map(date => "{date}") else ""}"
  payday = if @in_second_file { ",{@payday(first_day).map(date => "{date}") else ""}" } else { "" }
  row = "{@job.name},{@kind.name},{@frequency.name},{@pay},{dates}{payday}\n"
  if @in_capitals { row.upper_ascii() } else { row }
}

fn Entry.days_paid(self, calendar: [Date]) -> List<Date> {
  (started, ended) = @dates(calendar[0])
  calendar.filter(day => (started else day) <= day <= (ended else day))
}

// Steps away from the known payday in both directions, far enough to cross the whole year.
fn Entry.count_paydays(self, payday: Date, calendar: [Date]) -> Int {
  days = Set.of(@days_paid(calendar))
  var count = 0
  for step in -110..=110 {
    day = match @frequency {
      :weekly => payday.plus_days(7 * step)
      :biweekly => payday.plus_days(14 * step)
      else => payday.plus_months(step)
    }

    if day is some(date) and days.has(date) { count += 1 }
  }

  count
}

fn Entry.cents(self, calendar: [Date]) -> Int {
  payments = match @frequency {
    :weekly => 52
    :biweekly => 26
    :semimonthly => 24
    :monthly => 12
    :annual => 1
  }

  if @kind == :snap { return 0 }
  (started, ended) = @dates(calendar[0])
  if @frequency == :annual and started is some(day) and ended == day {
    return if calendar.has(day) { Int(@pay) } else { 0 }
  }

  if @payday(calendar[0]) is some(payday) {
    return Int(@pay) * min(@count_paydays(payday, calendar), payments)
  }

  Int(@pay) * payments * @days_paid(calendar).size / calendar.size
}

fn Entry.repeats(self, other: Entry, calendar: [Date]) -> Bool {
  (@member, @job, @kind) == (other.member, other.job, other.kind)
    and Set.of(@days_paid(calendar)).has_any(Set.of(other.days_paid(calendar)))
}

fn date_after(day: Date, days: Int) -> Date {
  day.plus_days(days) else panic("a Start leaves room for two years")
}

// Every date from `first_day` until its month and day come round again.
fn calendar_from(first_day: Date) -> List<Date> {
  anniversary = (first_day.year + 1, first_day.month, first_day.day)
  first_day.through(date_after(first_day, 366))
    .filter(day => (day.year, day.month, day.day) < anniversary)
}

// The proofs allow a call to say that it was stopped, and take `spelling.key` on trust. This
// does neither.
test "any household gets what a caseworker with a calendar would work out" (
  entries: Entries,
  first_day: Start,
) {
  var files = Map<Text, Text>()
  for entry in entries {
    file = "made/{entry.member.name}/{Int(entry.in_second_file)}.csv"
    columns = if entry.in_second_file { payday_header } else { sources_header }
    files.get_or_insert(file, columns).add(entry.row(first_day))
  }

  for member in Member.all { Fs.write_file("made/{member.name}/.keep", "") }
  for file, text in files { Fs.write_file(file, text) }

  calendar = calendar_from(first_day)
  for at, entry in entries {
    if entries[..at].any(earlier => earlier.repeats(entry, calendar)) {
      expect recertify("made", first_day, ["Snap"]) fails :listed_twice(_, _, _)
      return
    }
  }

  result = recertify("made", first_day, ["Snap"])
  expect result.total.cents == entries.sum(entry => entry.cents(calendar))
  for member in Member.all {
    own = entries.filter(entry => entry.member == member)
    expect result.members[member.name].sources.size == own.size
    expect result.members[member.name].total.cents == own.sum(entry => entry.cents(calendar))
  }
}

type DaysLater = Int where 0 <= it < 730

test "of two recertifications in a row, one counts all of a single payment and the other none" (
  first_day: Start,
  days_later: DaysLater,
  pay: u32,
) {
  next_first_day = date_after(first_day, calendar_from(first_day).size)
  day = date_after(first_day, each(days_later, 0, 364, 365, 366))
  home.write("Ana/job.csv", sources_header, ["Gift,gift,annual,{pay},{day},{day}"])
  totals = [first_day, next_first_day].map(start => recertify("home", start, []).total.cents)
  expect totals == if day < next_first_day { [Int(pay), 0] } else { [0, Int(pay)] }
}

test "stubs and a ledger for one source are a repeat" {
  home.write("Ana/stubs.csv", stubs_header, diner_stubs)
  home.write("Ana/books.csv", ledger_header, ["Diner,wages,10000,2026-11-02,,"])
  expect home.cents() fails :listed_twice("Ana", _, _)
}

test "a file with amount_cents has whole sources, whatever else it has" {
  columns = "source,type,frequency,amount_cents,started,ended,gross_cents,paid_on\n"
  home.write("Ana/job.csv", columns, ["Diner,wages,weekly,41250,,,99,soon"])
  expect home.cents() == 2_145_000
  expect home.listed_at("job.csv", 2).full_year.explanation
    == "$412.50 weekly x 52 = $21,450.00 a year"
}

test "a header that's for both stubs and a ledger, or lacks paid_on, is refused" {
  home.write("Ana/job.csv", "entry_cents,{stubs_header}", ["5,{diner_stubs[0]}"])
  expect home.cents() fails :bad_file("Ana", _, :both_stubs_and_ledger)

  home.write("Ana/job.csv", stubs_header.replace("paid_on", "date"), diner_stubs[..1])
  expect home.cents() fails :bad_file("Ana", _, :missing_column("paid_on"))
}

// There are few names, files and days, so that generated rows often merge, clash or just miss.
type Paper = stub | entry
type FileNumber = Int where 0 <= it < 3
type SlipDay = Int where 0 <= it < slip_days.size
type Oddity = Int where 0 <= it < 24

// Each day comes with its month, counted from the one in which a business usually starts.
const slip_days: List<(Text, Int)> = [
  ("2027-07-31", 0),
  ("2027-08-01", 1),
  ("2027-08-04", 1),
  ("2027-08-31", 1),
  ("2027-12-15", 5),
  ("2028-05-31", 10),
  ("2028-06-01", 11),
  ("2028-06-30", 11),
  ("2028-07-01", 12),
  ("2027-06-30", -1),
]

// A stub or an entry.
data Slip {
  member: Member,
  paper: Paper,
  file: FileNumber,
  is_tips: Bool,
  in_capitals: Bool,
  cents: i32,
  day: SlipDay,
  // A few of its values give the row another frequency or other dates.
  oddity: Oddity,
}

type Slips = List<Slip> where it.size <= 10

fn Slip.source(self) -> (Member, Paper, Bool) { (@member, @paper, @is_tips) }
fn Slip.month(self) -> Int { slip_days[@day].1 }
fn Slip.is_biweekly(self) -> Bool { @paper == :stub and @oddity == 7 }

fn Slip.day_number(self) -> Int { date(slip_days[@day].0).day_number() }

// Its dates, and their days in 2027. A job usually ends just before the business starts.
fn Slip.period(self) -> (Text, Int) {
  if @oddity == 11 { return (",", 365) }
  if @paper == :stub { (",2027-06-30", 181) } else { ("2027-07-01,", 184) }
}

fn Slip.row(self) -> Text {
  amount = match @paper {
    :stub => "{if @is_biweekly() { "biweekly" } else { "weekly" }},{Int(@cents).abs()}"
    :entry => "{@cents}"
  }

  row =
    "Diner,{if @is_tips { "tips" } else { "wages" }},{amount},{slip_days[@day].0},{@period().0}\n"
  if @in_capitals { row.upper_ascii() } else { row }
}

fn Slip.is_too_early(self) -> Bool { @paper == :entry and @month() < 0 and @period().0 != "," }

fn Slip.is_refused_with(self, other: Slip) -> Bool {
  if @member != other.member { return false }
  if @is_tips != other.is_tips { return @paper == :entry and other.paper == :entry }
  if @paper != other.paper { return @period().1 + other.period().1 > 365 }
  if @period() != other.period() or @is_biweekly() != other.is_biweekly() { return true }
  if @paper == :stub {
    return (@day_number() - other.day_number()).abs() <= if @is_biweekly() { 7 } else { 3 }
  }

  (@month() - other.month()).abs() >= 12 or (@month() == other.month() and @file != other.file)
}

// What the slips of one source count for in 2027.
fn cents_of_slips(slips: [Slip]) -> Int {
  full_year = if slips[0].paper == :stub {
    slips.sum(slip => Int(slip.cents).abs()) / slips.size
      * if slips[0].is_biweekly() { 26 } else { 52 }
  } else {
    months = slips.map(slip => slip.month()).sorted()
    max(slips.sum(slip => Int(slip.cents)), 0) / (months[months.size - 1] - months[0] + 1) * 12
  }

  full_year * slips[0].period().1 / 365
}

// Returns where each slip was written. `letters` begins the files' names, so it sets their order.
fn write_slips(folder: Str, slips: [Slip], letters: [Str]) -> List<Place> {
  for member in Member.all { Fs.write_file("{folder}/{member.name}/.keep", "") }
  var files = Map<Text, Text>(), places = List<Place>()
  for slip in slips {
    file = "{letters[slip.file]}-{slip.paper.name}.csv"
    columns = if slip.paper == :stub { stubs_header } else { ledger_header }
    edit text = files.get_or_insert("{folder}/{slip.member.name}/{file}", columns)
    places.push(Place { file, line: text.count("\n") + 1 })
    text.add(slip.row())
  }

  for path, text in files { Fs.write_file(path, text) }
  places
}

test "any stubs and entries get what a caseworker would work out, in any order" (
  drawn: Slips,
  seed: u32,
) {
  // Most long lists have a clash, so each is also tried without the slips that cause one.
  keeps_clashes = each(true, false)
  var slips = List<Slip>(), has_clash = false
  for slip in drawn {
    clashes = slip.is_too_early() or slips.any(earlier => earlier.is_refused_with(slip))
    if clashes and not keeps_clashes { continue }
    has_clash = has_clash or clashes
    slips.push(slip)
  }

  groups = slips.group_by(slip => slip.source()).values()
  var rng = random.new(seed), letters: List<Str> = ["a", "b", "c"]
  for folder in ["first", "shuffled"] {
    places = write_slips(folder, slips, letters)
    if slips.any(slip => slip.is_too_early()) {
      expect recertify(folder, new_year, []) fails :bad_file(_, _, :entered_before_started)
    } else if has_clash {
      expect recertify(folder, new_year, []) fails :clash(_, _, _, _)
        | :stubs_too_close(_, _, _, _)
        | :listed_twice(_, _, _)
    } else {
      result = recertify(folder, new_year, [])
      expect result.total.cents == groups.sum(group => cents_of_slips(group))
      expect result.members.values().sum(member => member.sources.size) == groups.size
      for group in groups {
        var rows = List<Place>()
        for at, slip in slips {
          if slip.source() == group[0].source() { rows.push(places[at]) }
        }

        rows.sort_by(place => (place.file[..], place.line))
        listed = result.members[group[0].member.name].sources[rows[0]]
        expect home.rows_behind(listed) == rows and listed.counted.cents == cents_of_slips(group)
      }
    }

    rng.shuffle(edit slips)
    rng.shuffle(edit letters)
  }
}

test "rows with paydays are repeats if they share any day, even one that isn't a payday" {
  before = "State,ssi,monthly,100000,,2027-06-30,2026-12-03"
  after = "State,ssi,monthly,103000,2027-07-01,,2026-12-03"
  home.write("Ana/job.csv", payday_header, [before, after])
  expect home.income().members["Ana"].total.explanation
    == "$6,000.00 (State) + $6,180.00 (State) = $12,180.00"

  home.write("Ana/job.csv", payday_header, [before, after.replace("2027-07-01", "2027-06-30")])
  expect home.cents() fails :listed_twice("Ana", _, _)
}

test "whole sources with payday twice are refused, and stubs ignore it" {
  home.write("Ana/job.csv", "payday,payday,{sources_header}", [",,{diner_job}"])
  expect home.cents() fails :bad_file("Ana", Place { line: 1, .. }, :not_csv(_))

  home.write("Ana/job.csv", stubs_header, diner_stubs)
  without = home.listed_at("job.csv", 2)
  home.write("Ana/job.csv", "payday,{stubs_header}", diner_stubs.map(row => "soon,{row}"))
  expect home.listed_at("job.csv", 2) == without
}

test "stubs and whole sources may have several types from one source" {
  home.write("Ana/stubs.csv", stubs_header, [diner_stubs[0], "Diner,tips,weekly,5000,2026-11-06,,"])
  expect home.cents() == 2_405_000
  expect home.cents_with(["Diner,bonus,annual,100,,", "Diner,gift,annual,20,,"]) == 2_405_120
}

// Three weekly jobs of $412.50, with these types and notes.
fn write_typed(notes: [Str; 3], types: [Str; 3] = ["wages", "wages", "wages"]) {
  var text = sources_header.replace("\n", ",note\n")
  for at, name in ["Diner", "Mill", "Shop"] {
    text.add("{name},{types[at]},weekly,41250,,,{notes[at]}\n")
  }

  Fs.write_file("home/Ana/job.csv", text)
}

const ditto = "\""

fn hidden_row_at(line: Int) -> Text {
  "Ana/job.csv, line {line}: a cell has a line break and enough commas to be a row, "
    + "so a ditto mark or a stray quote may be hiding one"
}

test "ditto marks that would hide a job are refused at the first of them" {
  write_typed(["verified", "verified", "verified"])
  expect home.cents() == 6_435_000

  write_typed(["verified", ditto, ditto])
  expect home.complaint([each("snap", "wages")]) == hidden_row_at(3)

  write_typed(["verified", "verified", "verified"], ["wages", ditto, ditto])
  expect home.complaint() == hidden_row_at(3)
}

test "ditto marks that would hide a stub or an entry are refused" {
  entries = ["05", "12", "19"].map(day => "Salon,business,250000,2026-09-{day},,")
  (columns, rows) = each((stubs_header, diner_stubs[..]), (ledger_header, entries[..]))
  Fs.write_file(
    "home/Ana/job.csv",
    "{columns.trim()},note\n{rows[0]},verified\n{rows[1]},{ditto}\n{rows[2]},{ditto}\n",
  )

  expect home.complaint() == hidden_row_at(3)
}

test "a note is refused only if it has both a line break and a row's commas" {
  write_typed([quoted("called on Monday\na,b,c,d,e,f"), "verified", "verified"])
  expect home.cents() == 6_435_000

  write_typed([quoted("called on Monday\na,b,c,d,e,f,g"), "verified", "verified"])
  expect home.complaint() == hidden_row_at(2)

  write_typed([quoted("a,".repeat(each(6, 100))), "verified", "verified"])
  expect home.cents() == 6_435_000
}
