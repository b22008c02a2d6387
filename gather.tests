import time { Date }
import ./helpers { line }
import ./pay { Pay }
import ./year { Period }

fn item_row(kind: Kind, name: Str, income_type: Str, cents: Pay, day: time.Day) -> Row {
  :item(Item {
    kind,
    name,
    income_type,
    frequency: :monthly,
    cents,
    day: Date { year: 2026, month: 1, day },
    period: Period {},
  })
}

fn from_line_2(rows: [Row]) -> Rows {
  var placed = Map<Place, Row>()
  for at, row in rows { placed[line(at + 2)] = row }
  placed
}

fn listing(sources: Sources) -> List<Text> {
  sources.map((place, source) => "{place.line}: {source.name} {source.pay}")
}

test "items make one source only if their kind, name and a stub's type match, at the first of them" {
  whole = Source {
    name: "Diner",
    income_type: "wages",
    pay: 9,
    frequency: :monthly,
    period: Period {},
  }

  sources = gather_member("Ana", from_line_2([
    item_row(:stub, "DINER", "wages", 100, 1),
    :whole(whole),
    item_row(:entry, "diner", "wages", 40, 1),
    item_row(:stub, "Diner", "tips", 5, 1),
    item_row(:stub, "Shop", "wages", 7, 1),
    item_row(:stub, "Diner\u{200b}", "Wages", 200, 31),
    item_row(:entry, "Diner", "wages", 40, 1),
  ]))

  expect listing(sources)
    == ["2: DINER 150", "3: Diner 9", "4: diner 80", "5: Diner 5", "6: Shop 7"]
  expect sources[line(3)] == whole
  expect sources[line(2)].basis is :stubs(job) and job.rows == [line(2), line(7)]
  expect sources[line(4)].basis is :ledger(business) and business.rows == [line(4), line(8)]
}

test "two members' stubs are never mixed, and a clash names its own member" {
  stub = item_row(:stub, "Diner", "wages", 100, 1)
  var members =
    Map<Text, Rows>.of_pairs([("Ana", from_line_2([stub])), ("Ben", from_line_2([stub]))])
  expect gather_household(members).all((_, sources) => listing(sources) == ["2: Diner 100"])

  members["Ben"] = from_line_2([stub, stub])
  expect gather_household(members) fails :clash("Ben", _, _, :same_payday)
}
