import system { FakeDisk }
import time { Date }
import ./helpers {
  between, date, diner_job, diner_stubs, ledger_header, line, new_year, payday_header,
  sources_header, stubs_header, year_2027,
}
import ./home

with Fs, Disk, FileInfo, FileControl = FakeDisk.new()

test "a copied file isn't counted twice" {
  home.write_three_members()
  home.write("Ana/diner2.csv", sources_header, ["Diner,wages,weekly,41250,2027-07-01,"])
  expect home.complaint()
    == "Ana/diner2.csv, line 2: this source is already at Ana/diner.csv, line 2, "
      + "for some of the same days"
}

test "a raise, and two members with one employer, aren't repeats" {
  home.write_three_members()
  home.write("Ana/before.csv", sources_header, ["Diner,wages,annual,36500,,2027-06-30"])
  home.write("Cal/diner.csv", sources_header, ["Diner,wages,annual,700,,"])
  expect home.cents() == 1_593_315 + 18_100 + 700
}

fn dividend_on(day: Str) -> Text { "Dividend,dividend,annual,120000,{day},{day}" }

test "single payments are repeats only if they share their day" {
  first = dividend_on("2027-10-01")
  expect home.cents_with([first, dividend_on("2027-03-01")]) == 240_000
  expect home.cents_with([first, dividend_on(each("2027-10-01", ""))]) fails :listed_twice(
    "Ana",
    _,
    _,
  )
}

test "rows with paydays are repeats if they share any day, even one that isn't a payday" {
  before = "State,ssi,monthly,100000,,2027-06-30,2026-12-03"
  after = "State,ssi,monthly,103000,2027-07-01,,2026-12-03"
  home.write("Ana/job.csv", payday_header, [before, after])
  expect home.income().members["Ana"].total.explanation
    == "$6,000.00 (State) + $6,180.00 (State) = $12,180.00"

  home.write("Ana/job.csv", payday_header, [before, after.replace("2027-07-01", "2027-06-30")])
  expect home.cents() fails :listed_twice("Ana", _, _)
}

test "stubs and a ledger for one source are a repeat" {
  home.write("Ana/stubs.csv", stubs_header, diner_stubs)
  home.write("Ana/books.csv", ledger_header, ["Diner,wages,10000,2026-11-02,,"])
  expect home.cents() fails :listed_twice("Ana", _, _)
}

test "stubs and whole sources may have several types from one source" {
  home.write("Ana/stubs.csv", stubs_header, [diner_stubs[0], "Diner,tips,weekly,5000,2026-11-06,,"])
  expect home.cents() == 2_405_000
  expect home.cents_with(["Diner,bonus,annual,100,,", "Diner,gift,annual,20,,"]) == 2_405_120
}

// There are few names and days, so that generated rows often collide or just miss.
type Job = diner | diner_in_capitals | diner_tips | shop
type Choice = Int where 0 <= it < 7
data Row { job: Job, from: Choice, to: Choice }

const dates: [Str; 7] = [
  "", "2026-12-31", "2027-01-01", "2027-06-30", "2027-07-01", "2028-01-01", "",
]

fn Row.source(self) -> Source {
  Source {
    name: match @job {
      :diner | :diner_tips => "Diner"
      :diner_in_capitals => "DINER"
      :shop => "Shop"
    },
    income_type: match @job {
      :diner | :shop => "wages"
      :diner_in_capitals => "WAGES"
      :diner_tips => "tips"
    },
    pay: 100,
    frequency: :weekly,
    period: between(dates[min(@from, @to)], dates[max(@from, @to)]),
  }
}

fn Row.is_paid_on(self, day: Date) -> Bool {
  period = @source().period
  (period.started else day) <= day <= (period.ended else day)
}

fn are_paid_together(a: Row, b: Row) -> Bool {
  diner = [Job.diner, :diner_in_capitals]
  (a.job == b.job or (diner.has(a.job) and diner.has(b.job)))
    and new_year.through(date("2027-12-31")).any(day => a.is_paid_on(day) and b.is_paid_on(day))
}

test "a repeat is found exactly when a calendar shows one" (rows: List<Row>) {
  var sources = Map<Place, Source>()
  for at, row in rows { sources[line(at)] = row.source() }

  if find(sources, year_2027) is some((first, second)) {
    expect first.line < second.line and are_paid_together(rows[first.line], rows[second.line])
  } else {
    for at, row in rows {
      expect not rows[..at].any(earlier => are_paid_together(earlier, row))
    }
  }
}

test "a copied folder doesn't double a member, and is refused even if it's empty" {
  (first, second) = each(("Ana", "ana"), ("Mei  Li", "Mei Li"))
  home.write("{first}/job.csv", sources_header, [diner_job])
  Fs.folders["home/{second}"] = true
  if each(true, false) { home.write("{second}/job.csv", sources_header, [diner_job]) }

  expect home.complaint()
    == "the folders \"{first}\" and \"{second}\" have matching names, "
      + "so one member might be counted twice"
}

test "a member whose name begins with another's is a different person" {
  home.write("Ana/job.csv", sources_header, [diner_job])
  home.write("Ana Jr/job.csv", sources_header, [diner_job])
  expect home.cents() == 4_290_000
}
