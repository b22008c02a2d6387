import ./helpers { date, line }
import ./item { Item }
import ./pay { Amount, max_pay }
import ./year { Period }

// One entry for each amount and day, from line 2 on.
fn entries_of(entries: [(Amount, Str)]) -> List<Placed> {
  List.filled_by(entries.size, at => Placed {
    place: line(at + 2),
    item: Item {
      kind: :entry,
      name: "Salon",
      income_type: "business",
      frequency: :monthly,
      cents: entries[at].0,
      day: date(entries[at].1),
      period: Period {},
    },
  })
}

test "a business keeps the rows, sums and days behind it, and an idle month counts" {
  group = entries_of([(500, "2026-11-03"), (500, "2026-11-03"), (-99, "2026-09-20")])
  expect net("Ana", group) == Source {
    name: "Salon",
    income_type: "business",
    pay: 300,
    frequency: :monthly,
    period: Period {},
    basis: :ledger(Ledger {
      rows: [line(2), line(3), line(4)],
      money_in: 1000,
      money_out: 99,
      earliest: date("2026-09-20"),
      latest: date("2026-11-03"),
    }),
  }
}

fn pay_in_one_month(amounts: [Amount]) -> Int {
  net("Ana", entries_of(amounts.map(cents => (cents, "2026-11-03")))).pay
}

test pay_in_one_month {
  [0]                  => 0
  [500, -499]          => 1
  [500, -501]          => 0
  [max_pay]            => max_pay
  [-max_pay, -max_pay] => 0
}

// 52 of the largest entry leave room for 7 more cents.
test "money in, money out and the average are each refused only once they don't fit" {
  (ins, outs) = (List<Amount>.filled(52, max_pay), List<Amount>.filled(52, -max_pay))
  expect pay_in_one_month(ins + outs + [7, -7]) == 0
  expect pay_in_one_month(ins + outs + [each(8, -8)]) fails :source_too_large("Ana", _)
  expect pay_in_one_month([max_pay, 1]) fails :source_too_large("Ana", Place { line: 2, .. })
}

fn complaint(group: [Placed]) -> Text {
  _ = net("Ana", group) catch e { return "{e}" }
  "accepted"
}

test "a thirteenth month is refused, naming the earliest entry and then the latest" {
  expect net("Ana", entries_of([(1200, "2026-11-30"), (0, "2025-12-01")])).pay == 100
  expect complaint(entries_of([
    (1, "2026-11-01"),
    (1, "2026-11-02"),
    (0, "2025-11-30"),
    (0, "2025-11-29"),
  ]))
    == "Ana/a.csv, line 5 and Ana/a.csv, line 3 are for one source, "
      + "but cover more than 12 calendar months"
}

test "two files may not share a month, even on different days" {
  var group = entries_of([(1, "2026-10-31"), (1, "2026-11-01"), (0, "2026-11-30")])
  group[0].place.file = "autumn.csv"
  expect complaint(group) == "accepted"

  group[2].place.file = "copy.csv"
  expect complaint(group)
    == "Ana/a.csv, line 3 and Ana/copy.csv, line 4 are for one source, "
      + "but are in the same month in different files, so one may be a copy"
}

test "entries have to agree on their business's dates" {
  var group = entries_of([(1, "2026-10-31"), (1, "2026-11-01")])
  group[1].item.period.started = date("2020-01-01")
  expect net("Ana", group) fails :clash(
    "Ana",
    Place { line: 2, .. },
    Place { line: 3, .. },
    :different_started,
  )
}
