// Compares households of stubs and ledgers with a slow model, which tries every pair of rows.

import random
import system { FakeDisk }
import ./helpers { Member, date, ledger_header, new_year, stubs_header }
import ./home
import ./problem { Place }
import ./recert { recertify }

with Fs, Disk, FileInfo, FileControl = FakeDisk.new()

// There are few names, files and days, so that generated rows often merge, clash or just miss.
type Paper = stub | entry
type FileNumber = Int where 0 <= it < 3
type SlipDay = Int where 0 <= it < slip_days.size
type Oddity = Int where 0 <= it < 24

// Each day comes with its month, counted from the one in which a business usually starts.
const slip_days: List<(Text, Int)> = [
  ("2027-07-31", 0),
  ("2027-08-01", 1),
  ("2027-08-04", 1),
  ("2027-08-31", 1),
  ("2027-12-15", 5),
  ("2028-05-31", 10),
  ("2028-06-01", 11),
  ("2028-06-30", 11),
  ("2028-07-01", 12),
  ("2027-06-30", -1),
]

// A stub or an entry.
data Slip {
  member: Member,
  paper: Paper,
  file: FileNumber,
  is_tips: Bool,
  in_capitals: Bool,
  cents: i32,
  day: SlipDay,
  // A few of its values give the row another frequency or other dates.
  oddity: Oddity,
}

type Slips = List<Slip> where it.size <= 10

fn Slip.source(self) -> (Member, Paper, Bool) { (@member, @paper, @is_tips) }
fn Slip.month(self) -> Int { slip_days[@day].1 }
fn Slip.is_biweekly(self) -> Bool { @paper == :stub and @oddity == 7 }

fn Slip.day_number(self) -> Int { date(slip_days[@day].0).day_number() }

// Its dates, and their days in 2027. A job usually ends just before the business starts.
fn Slip.period(self) -> (Text, Int) {
  if @oddity == 11 { return (",", 365) }
  if @paper == :stub { (",2027-06-30", 181) } else { ("2027-07-01,", 184) }
}

fn Slip.row(self) -> Text {
  amount = match @paper {
    :stub => "{if @is_biweekly() { "biweekly" } else { "weekly" }},{Int(@cents).abs()}"
    :entry => "{@cents}"
  }

  row =
    "Diner,{if @is_tips { "tips" } else { "wages" }},{amount},{slip_days[@day].0},{@period().0}\n"
  if @in_capitals { row.upper_ascii() } else { row }
}

fn Slip.is_too_early(self) -> Bool { @paper == :entry and @month() < 0 and @period().0 != "," }

fn Slip.is_refused_with(self, other: Slip) -> Bool {
  if @member != other.member { return false }
  if @is_tips != other.is_tips { return @paper == :entry and other.paper == :entry }
  if @paper != other.paper { return @period().1 + other.period().1 > 365 }
  if @period() != other.period() or @is_biweekly() != other.is_biweekly() { return true }
  if @paper == :stub {
    return (@day_number() - other.day_number()).abs() <= if @is_biweekly() { 7 } else { 3 }
  }

  (@month() - other.month()).abs() >= 12 or (@month() == other.month() and @file != other.file)
}

// What the slips of one source count for in 2027.
fn cents_of_slips(slips: [Slip]) -> Int {
  full_year = if slips[0].paper == :stub {
    slips.sum(slip => Int(slip.cents).abs()) / slips.size
      * if slips[0].is_biweekly() { 26 } else { 52 }
  } else {
    months = slips.map(slip => slip.month()).sorted()
    max(slips.sum(slip => Int(slip.cents)), 0) / (months[months.size - 1] - months[0] + 1) * 12
  }

  full_year * slips[0].period().1 / 365
}

// Returns where each slip was written. `letters` begins the files' names, so it sets their order.
fn write_slips(folder: Str, slips: [Slip], letters: [Str]) -> List<Place> {
  for member in Member.all { Fs.write_file("{folder}/{member.name}/.keep", "") }
  var files = Map<Text, Text>(), places = List<Place>()
  for slip in slips {
    file = "{letters[slip.file]}-{slip.paper.name}.csv"
    columns = if slip.paper == :stub { stubs_header } else { ledger_header }
    edit text = files.get_or_insert("{folder}/{slip.member.name}/{file}", columns)
    places.push(Place { file, line: text.count("\n") + 1 })
    text.add(slip.row())
  }

  for path, text in files { Fs.write_file(path, text) }
  places
}

test "any stubs and entries get what a caseworker would work out, in any order" (
  drawn: Slips,
  seed: u32,
) {
  // Most long lists have a clash, so each is also tried without the slips that cause one.
  keeps_clashes = each(true, false)
  var slips = List<Slip>(), has_clash = false
  for slip in drawn {
    clashes = slip.is_too_early() or slips.any(earlier => earlier.is_refused_with(slip))
    if clashes and not keeps_clashes { continue }
    has_clash = has_clash or clashes
    slips.push(slip)
  }

  groups = slips.group_by(slip => slip.source()).values()
  var rng = random.new(seed), letters: List<Str> = ["a", "b", "c"]
  for folder in ["first", "shuffled"] {
    places = write_slips(folder, slips, letters)
    if slips.any(slip => slip.is_too_early()) {
      expect recertify(folder, new_year, []) fails :bad_file(_, _, :entered_before_started)
    } else if has_clash {
      expect recertify(folder, new_year, []) fails :clash(_, _, _, _)
        | :stubs_too_close(_, _, _, _)
        | :listed_twice(_, _, _)
    } else {
      result = recertify(folder, new_year, [])
      expect result.total.cents == groups.sum(group => cents_of_slips(group))
      expect result.members.values().sum(member => member.sources.size) == groups.size
      for group in groups {
        var rows = List<Place>()
        for at, slip in slips {
          if slip.source() == group[0].source() { rows.push(places[at]) }
        }

        rows.sort_by(place => (place.file[..], place.line))
        listed = result.members[group[0].member.name].sources[rows[0]]
        expect home.rows_behind(listed) == rows and listed.counted.cents == cents_of_slips(group)
      }
    }

    rng.shuffle(edit slips)
    rng.shuffle(edit letters)
  }
}
