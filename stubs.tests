import ./helpers { date, line }
import ./item { Item }
import ./pay { max_pay }
import ./year { Period }

const payday = date("2026-11-06")

// One stub for each amount, from line 2 on. Each was paid a week before the one above it.
fn stubs_of(amounts: [Pay]) -> List<Placed> {
  List.filled_by(amounts.size, at => Placed {
    place: line(at + 2),
    item: Item {
      kind: :stub,
      name: if at == 0 { "Diner" } else { "DINER" },
      income_type: "wages",
      frequency: :weekly,
      cents: amounts[at],
      day: payday.plus_days(-7 * at) else panic("a test has few stubs"),
      period: Period {},
    },
  })
}

test "a job is spelled as its first stub, and keeps the rows and the paydays behind it" {
  expect average("Ana", stubs_of([41_250, 39_000, 43_000])) == Source {
    name: "Diner",
    income_type: "wages",
    pay: 41_083,
    frequency: :weekly,
    period: Period {},
    basis: :stubs(Stubs {
      rows: [line(2), line(3), line(4)],
      total: 123_250,
      earliest: date("2026-10-23"),
      latest: payday,
    }),
  }
}

fn pay_of(amounts: [Pay]) -> Int { average("Ana", stubs_of(amounts)).pay }

test pay_of {
  [7]                => 7
  [0]                => 0
  [1, 2]             => 1
  [10, 0]            => 5
  [max_pay, max_pay] => max_pay
}

// 52 of the largest stub leave room for 7 more cents.
test "stubs are refused only once their sum doesn't fit" {
  largest = List<Pay>.filled(52, max_pay)
  expect pay_of(largest + [7]) == Int.max_value() / 53
  expect pay_of(largest + [8]) fails :source_too_large("Ana", Place { line: 2, .. })
}

fn complaint_with_last(last: Item) -> Text {
  var group = stubs_of([1, 2, 3])
  group[2].item = last
  _ = average("Ana", group) catch e { return "{e}" }
  "accepted"
}

test "stubs that clash are both named, with the reason" {
  last = stubs_of([1, 2, 3])[2].item
  both = "Ana/a.csv, line 2 and Ana/a.csv, line 4 are for one source, but"
  expect complaint_with_last(Item { ..last, frequency: :biweekly })
    == "{both} don't agree on frequency"
  expect complaint_with_last(Item { ..last, period: Period { started: payday } })
    == "{both} don't agree on started"
  expect complaint_with_last(Item { ..last, period: Period { ended: payday } })
    == "{both} don't agree on ended"
  expect complaint_with_last(Item { ..last, day: payday })
    == "{both} have the same paid_on, so one may be a copy"
}

// Days after `payday`. There are few, so that stubs are often too close or just far enough apart.
type DaysLater = Int where 0 <= it < 40
type Schedule = List<DaysLater> where 1 <= it.size <= 5

test "stubs in any order are refused just if two are too close, and those two are named" (
  schedule: Schedule,
) {
  // A year's stubs are spread wider, in steps that can add up to its limit.
  (frequency, limit, step) = each(
    (Frequency.weekly, 3, 1),
    (Frequency.biweekly, 7, 1),
    (Frequency.semimonthly, 7, 1),
    (Frequency.monthly, 16, 1),
    (Frequency.annual, 184, 23),
  )

  days = Set.of(schedule).keys().map(count => count * step)
  var group = stubs_of(List<Pay>.filled(days.size, 100))
  for at, later in days {
    group[at].item.frequency = frequency
    group[at].item.day = payday.plus_days(later) else panic("a schedule is short")
  }

  if days.any(a => days.any(b => 0 < b - a <= limit)) {
    expect average("Ana", group) fails :stubs_too_close("Ana", first, second, named)
      and named == frequency
      and 0 < days[second.line - 2] - days[first.line - 2] <= limit
  } else {
    expect average("Ana", group).pay == 100
  }
}
