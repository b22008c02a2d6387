import system { FakeDisk }
import ./helpers { date, diner_stubs, ending_on, ledger_header, line, sources_header, stubs_header }
import ./home
import ./item { Item }
import ./pay { Amount, max_pay }
import ./year { Period }

with Fs, Disk, FileInfo, FileControl = FakeDisk.new()

// One entry for each amount and day, from line 2 on.
fn entries_of(entries: [(Amount, Str)]) -> List<Placed> {
  List.filled_by(entries.size, at => Placed {
    place: line(at + 2),
    item: Item {
      kind: :entry,
      name: "Salon",
      income_type: "business",
      frequency: :monthly,
      cents: entries[at].0,
      day: date(entries[at].1),
      period: Period {},
    },
  })
}

test "a business keeps the rows, sums and days behind it, and an idle month counts" {
  group = entries_of([(500, "2026-11-03"), (500, "2026-11-03"), (-99, "2026-09-20")])
  expect net("Ana", group) == Source {
    name: "Salon",
    income_type: "business",
    pay: 300,
    frequency: :monthly,
    period: Period {},
    basis: :ledger(Ledger {
      rows: [line(2), line(3), line(4)],
      money_in: 1000,
      money_out: 99,
      earliest: date("2026-09-20"),
      latest: date("2026-11-03"),
    }),
  }
}

const books: List<Text> = [
  "Salon,business,250000,2026-09-05,,",
  "Salon,business,-40000,2026-09-20,,",
  "Salon,business,100000,2026-11-03,,",
  "Salon,business,100000,2026-11-03,,",
  "Salon,business,-130000,2026-11-28,,",
]

test "a ledger is netted over its months" {
  home.write("Ana/books.csv", ledger_header, books)
  expect home.cents() == 1_119_996
  expect home.listed_at("books.csv", 2).full_year.explanation
    == "$4,500.00 in and $1,700.00 out over 3 months (2026-09 to 2026-11) averages $933.33, "
      + "rounded down; $933.33 monthly x 12 = $11,199.96 a year"
}

test "a business that loses money or breaks even counts as zero, and lowers nothing" {
  (spent, outcome) = each(
    (90_000, "$900.00 out over 1 month (2026-11 to 2026-11) is a loss, taken as $0.00"),
    (50_000, "$500.00 out over 1 month (2026-11 to 2026-11) averages $0.00"),
  )

  home.write("Ana/stubs.csv", stubs_header, diner_stubs)
  home.write(
    "Ana/books.csv",
    ledger_header,
    books + ["Crafts,business,50000,2026-11-02,,", "Crafts,business,-{spent},2026-11-09,,"],
  )
  expect home.cents() == 3_256_312
  crafts = home.listed_at("books.csv", 7)
  expect crafts.counted.cents == 0
  expect crafts.full_year.explanation
    == "$500.00 in and {outcome}; $0.00 monthly x 12 = $0.00 a year"
}

test "a shared ledger in two members' folders counts twice" {
  for member in ["Ana", "Ben"] {
    home.write("{member}/books.csv", ledger_header, ["Shop,business,100000,2026-11-05,,"])
  }

  expect home.cents() == 2_400_000
}

fn pay_in_one_month(amounts: [Amount]) -> Int {
  net("Ana", entries_of(amounts.map(cents => (cents, "2026-11-03")))).pay
}

test pay_in_one_month {
  [0]                  => 0
  [500, -499]          => 1
  [500, -501]          => 0
  [max_pay]            => max_pay
  [-max_pay, -max_pay] => 0
}

// 52 of the largest entry leave room for 7 more cents.
test "money in, money out and the average are each refused only once they don't fit" {
  (ins, outs) = (List<Amount>.filled(52, max_pay), List<Amount>.filled(52, -max_pay))
  expect pay_in_one_month(ins + outs + [7, -7]) == 0
  expect pay_in_one_month(ins + outs + [each(8, -8)]) fails :source_too_large("Ana", _)
  expect pay_in_one_month([max_pay, 1]) fails :source_too_large("Ana", Place { line: 2, .. })
}

fn complaint(group: [Placed]) -> Text {
  _ = net("Ana", group) catch e { return "{e}" }
  "accepted"
}

test "a thirteenth month is refused, naming the earliest entry and then the latest" {
  expect net("Ana", entries_of([(1200, "2026-11-30"), (0, "2025-12-01")])).pay == 100
  expect complaint(entries_of([
    (1, "2026-11-01"),
    (1, "2026-11-02"),
    (0, "2025-11-30"),
    (0, "2025-11-29"),
  ]))
    == "Ana/a.csv, line 5 and Ana/a.csv, line 3 are for one source, "
      + "but cover more than 12 calendar months"
}

test "a ledger may have 12 months, and not 13" {
  home.write("Ana/books.csv", ledger_header, books + ["Salon,business,0,2025-12-31,,"])
  expect home.cents() == 279_996 and home.listed_at("books.csv", 2).source.pay == 23_333

  home.write("Ana/books.csv", ledger_header, books + ["Salon,business,0,2025-11-30,,"])
  expect home.complaint()
    == "Ana/books.csv, line 7 and Ana/books.csv, line 6 are for one source, "
      + "but cover more than 12 calendar months"
}

test "two files may not share a month, even on different days" {
  var group = entries_of([(1, "2026-10-31"), (1, "2026-11-01"), (0, "2026-11-30")])
  group[0].place.file = "autumn.csv"
  expect complaint(group) == "accepted"

  group[2].place.file = "copy.csv"
  expect complaint(group)
    == "Ana/a.csv, line 3 and Ana/copy.csv, line 4 are for one source, "
      + "but are in the same month in different files, so one may be a copy"
}

test "a ledger may be split between months, and not within one" {
  home.write("Ana/books.csv", ledger_header, books[..2])
  home.write("Ana/more.csv", ledger_header, books[2..])
  expect home.cents() == 1_119_996

  (first, second) = each((books[..4], books[4..]), (books[..], books[..]))
  home.write("Ana/books.csv", ledger_header, first)
  home.write("Ana/more.csv", ledger_header, second)
  expect home.cents() fails :clash(
    "Ana",
    Place { file: "books.csv", .. },
    Place { file: "more.csv", .. },
    :same_month,
  )
}

const sale = "Bike repair,sales,300000,2026-11-05,,"
const expense = "Bike repair,expense,-200000,2026-11-20,,"

const two_types =
  "are for one source, but don't agree on type, which all of a business's entries need to share"

test "a ledger with two types for one business is refused, even if one is excluded" {
  home.write("Ana/books.csv", ledger_header, [sale, expense])
  expect home.complaint() == "Ana/books.csv, line 2 and Ana/books.csv, line 3 {two_types}"
  expect home.income([each("expense", "sales")]) fails :clash("Ana", _, _, _)

  home.write("Ana/books.csv", ledger_header, [sale])
  home.write("Ana/more.csv", ledger_header, [
    expense.replace("2026-11-20", each("2026-11-20", "2026-12-20")),
  ])
  expect home.complaint() == "Ana/books.csv, line 2 and Ana/more.csv, line 2 {two_types}"
}

test "two spellings of a ledger's type agree" {
  home.write("Ana/books.csv", ledger_header, [sale, expense.replace("expense", "SALES")])
  expect home.cents() == 1_200_000
}

test "another member's ledger may have another type" {
  home.write("Ana/books.csv", ledger_header, [sale])
  home.write("Ben/books.csv", ledger_header, [expense])
  expect home.cents() == 3_600_000
}

test "a ledger may stand beside a whole-source row with its name and another type" {
  home.write("Ana/job.csv", sources_header, ["Bike repair,sales,monthly,300000,,"])
  home.write("Ana/books.csv", ledger_header, [expense])
  expect home.income().members["Ana"].sources.size == 2
  expect home.listed_at("job.csv", 2).counted.cents == 3_600_000
  expect home.listed_at("books.csv", 2).counted.cents == 0
}

test "a second type is reported ahead of dates that don't agree" {
  home.write("Ana/books.csv", ledger_header, [
    "Shop,sales,100,2026-11-05,,",
    "Shop,sales,100,2026-11-06,,2027-06-30",
    "Shop,expense,-50,2026-11-07,,",
  ])
  expect home.complaint() == "Ana/books.csv, line 2 and Ana/books.csv, line 4 {two_types}"
}

test "entries have to agree on their business's dates" {
  var group = entries_of([(1, "2026-10-31"), (1, "2026-11-01")])
  group[1].item.period.started = date("2020-01-01")
  expect net("Ana", group) fails :clash(
    "Ana",
    Place { line: 2, .. },
    Place { line: 3, .. },
    :different_started,
  )
}

test "a ledger is prorated by its business's dates, which every entry has to give" {
  home.write("Ana/books.csv", ledger_header, ending_on("2027-03-31", books))
  expect home.cents() == 276_163

  var rows = copy books
  rows[each(0..5)].add("2027-03-31")
  home.write("Ana/books.csv", ledger_header, rows)
  expect home.cents() fails :clash("Ana", _, _, :different_ended)
}

const shop: List<Text> = [
  "Shop,business,200000,2026-11-15,2026-11-10,",
  "Shop,business,200000,2026-12-15,2026-11-10,",
]

const not_running = "so the business wasn't running in that month"

fn shop_with_expense_on(day: Str) -> List<Text> { shop + ["Shop,business,-1000,{day},2026-11-10,"] }

test "an entry from a month before its business started is refused, even if it's excluded" {
  home.write("Ana/books.csv", ledger_header, shop_with_expense_on(each("2026-01-15", "2026-10-31")))
  expect home.complaint([each("snap", "business")])
    == "Ana/books.csv, line 4: entered_on is in a month before started, {not_running}"
}

test "an entry from a month after its business ended is refused" {
  home.write("Ana/books.csv", ledger_header, ["Shop,business,200000,2027-02-01,,2027-01-10"])
  expect home.complaint()
    == "Ana/books.csv, line 2: entered_on is in a month after ended, {not_running}"
}

test "an entry may be on any day of its business's first or last month" {
  home.write("Ana/books.csv", ledger_header, shop)
  expect home.cents() == 2_400_000

  home.write("Ana/books.csv", ledger_header, shop_with_expense_on("2026-11-01"))
  expect home.cents() == 2_394_000

  home.write("Ana/books.csv", ledger_header, ["Shop,business,200000,2027-01-31,,2027-01-10"])
  expect home.cents() == 65_753
}

test "a seasonal business takes zero entries, and not its season's dates" {
  summer = ["06", "07", "08"].map(month => "Lawn,business,300000,2026-{month}-15")
  idle: List<Text> = ["Lawn,business,0,2026-01-01", "Lawn,business,0,2026-12-31"]
  home.write("Ana/books.csv", ledger_header, ending_on(",,", idle + summer))
  expect home.cents() == 900_000

  home.write(
    "Ana/books.csv",
    ledger_header,
    ending_on(",2027-06-01,2027-08-31", each(idle + summer, summer)),
  )
  expect home.complaint()
    == "Ana/books.csv, line 2: entered_on is in a month before started, {not_running}"
}
