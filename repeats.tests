import time { Date }
import ./helpers { between, date, line, new_year, year_2027 }

// There are few names and days, so that generated rows often collide or just miss.
type Job = diner | diner_in_capitals | diner_tips | shop
type Choice = Int where 0 <= it < 7
data Row { job: Job, from: Choice, to: Choice }

const dates: [Str; 7] = [
  "", "2026-12-31", "2027-01-01", "2027-06-30", "2027-07-01", "2028-01-01", "",
]

fn Row.source(self) -> Source {
  Source {
    name: match @job {
      :diner | :diner_tips => "Diner"
      :diner_in_capitals => "DINER"
      :shop => "Shop"
    },
    income_type: match @job {
      :diner | :shop => "wages"
      :diner_in_capitals => "WAGES"
      :diner_tips => "tips"
    },
    pay: 100,
    frequency: :weekly,
    period: between(dates[min(@from, @to)], dates[max(@from, @to)]),
  }
}

fn Row.is_paid_on(self, day: Date) -> Bool {
  period = @source().period
  (period.started else day) <= day <= (period.ended else day)
}

fn are_paid_together(a: Row, b: Row) -> Bool {
  diner = [Job.diner, :diner_in_capitals]
  (a.job == b.job or (diner.has(a.job) and diner.has(b.job)))
    and new_year.through(date("2027-12-31")).any(day => a.is_paid_on(day) and b.is_paid_on(day))
}

test "a repeat is found exactly when a calendar shows one" (rows: List<Row>) {
  var sources = Map<Place, Source>()
  for at, row in rows { sources[line(at)] = row.source() }

  if find(sources, year_2027) is some((first, second)) {
    expect first.line < second.line and are_paid_together(rows[first.line], rows[second.line])
  } else {
    for at, row in rows {
      expect not rows[..at].any(earlier => are_paid_together(earlier, row))
    }
  }
}
