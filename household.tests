import ./helpers { line, year_2027 }
import ./pay { Frequency, Pay, max_pay }
import ./year { Period }

fn in_2027(household: Household) -> HouseholdIncome { add_up(household, year_2027, ["snap"]) }

fn source(name: Str, income_type: Str, pay: Pay, frequency: Frequency) -> Source {
  Source { name, income_type, pay, frequency, period: Period {} }
}

fn in_one_file(sources: [Source]) -> Sources {
  var placed = Map<Place, Source>()
  for index, each in sources { placed[line(index + 2)] = each }
  placed
}

test "each total lists what went into it" {
  result = in_2027(Map.of_pairs([
    (
      "Ana",
      in_one_file([
        source("Diner", "wages", 41_250, :weekly),
        source("Food aid", "snap", 29_100, :monthly),
      ]),
    ),
    ("Ben", in_one_file([source("Pension", "pension", 100_001, :monthly)])),
    ("Cal\nJr", in_one_file([])),
  ]))

  expect result.members["Ana"].total == Figure {
    cents: 2_145_000,
    explanation: "$21,450.00 (Diner) + $0.00 (Food aid) = $21,450.00",
  }

  expect result.members["Cal\nJr"].total == Figure { cents: 0, explanation: "no income = $0.00" }
  expect result.total == Figure {
    cents: 3_345_012,
    explanation: "$21,450.00 (Ana) + $12,000.12 (Ben) + $0.00 (Cal Jr) = $33,450.12",
  }
}

// The largest weekly pay leaves room for 7 more cents.
test "a total is refused only once it doesn't fit" {
  huge = source("Huge", "wages", max_pay, :weekly)
  fits = source("Gift", "gift", 7, :annual)
  too_much = source("Gift", "gift", 8, :annual)

  expect in_2027(Map.of_pairs([("Ana", in_one_file([huge, fits]))])).total.cents == Int.max_value()
  expect in_2027(Map.of_pairs([("Ana", in_one_file([huge, too_much]))])) fails :total_too_large
  expect in_2027(Map.of_pairs([
    ("Ana", in_one_file([huge])),
    ("Ben", in_one_file([too_much])),
  ])) fails :total_too_large
}
