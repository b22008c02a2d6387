// Refuses what would be counted twice: a member whose folder was copied, or a source that a
// member's files list twice, as a copied file would, or a whole-source row beside the same job's
// stubs.

must only panic explicitly

import ./household { Household, Sources }
import ./income { Source }
import ./problem { Place, Problem }
import ./spelling
import ./year { Days, Year }

data Listing { place: Place, days: Days }

// Counting both would count some day's income twice.
spec fn are_repeats(a: Source, b: Source, year: Year) -> Bool {
  spelling.key(a.name) == spelling.key(b.name)
    and spelling.key(a.income_type) == spelling.key(b.income_type)
    and any day in year.first..=year.last { a.period.covers(day) and b.period.covers(day) }
}

spec fn is_repeat_at(sources: Sources, first: Place, second: Place, year: Year) -> Bool {
  first != second
    and sources.get(first) is some(a)
    and sources.get(second) is some(b)
    and are_repeats(a, b, year)
}

spec fn has_no_repeat(sources: Sources, year: Year) -> Bool {
  every first, a in sources {
    every second, b in sources { first == second or not are_repeats(a, b, year) }
  }
}

spec fn has_distinct_members(household: Household) -> Bool {
  every first, _ in household {
    every second, _ in household {
      first == second or spelling.key(first) != spelling.key(second)
    }
  }
}

spec fn are_same_member(household: Household, first: Text, second: Text) -> Bool {
  first != second
    and household.has(first)
    and household.has(second)
    and spelling.key(first) == spelling.key(second)
}

pub spec fn has_none(household: Household, year: Year) -> Bool {
  has_distinct_members(household) and every _, sources in household { has_no_repeat(sources, year) }
}

pub fn check(household: Household, year: Year) {
  claim succeeds == has_none(household, year)

  // A caseworker is sent to two rows, or two folders, that really do repeat each other.
  claim if fails Problem.listed_twice(name, first, second) {
    household.get(name) is some(sources) and is_repeat_at(sources, first, second, year)
  }

  claim if fails Problem.same_member(first, second) { are_same_member(household, first, second) }

  if find_member(household) is some((first, second)) { fail Problem.same_member(first, second) }
  for name, sources in household {
    if find(sources, year) is some((first, second)) {
      fail Problem.listed_twice(name, first, second)
    }
  }
}

// Returns two members whose names match.
fn find_member(household: Household) -> (Text, Text)? {
  claim if result is some((first, second)) { are_same_member(household, first, second) }
  claim if result is none { has_distinct_members(household) }

  var names_by_key = Map<Text, Text>()
  for name, _ in household {
    // `names_by_key` has just the names that are done.
    invariant every key, done in names_by_key {
      household.has(done) and not _rest.has(done) and spelling.key(done) == key
    }

    invariant every done, _ in household {
      _rest.has(done) or names_by_key.get(spelling.key(done)) == done
    }

    key = spelling.key(name)
    if names_by_key.get(key) is some(earlier) { return (earlier, name) }
    names_by_key[key] = name
  }

  none
}

spec fn key_of(source: Source) -> (Text, Text) {
  (spelling.key(source.name), spelling.key(source.income_type))
}

// Returns two sources that have the same name and type, and share a day of the year. Those that
// don't share one are fine, since that's how a raise or a return to a job is written.
fn find(sources: Sources, year: Year) -> (Place, Place)? {
  claim if result is some((first, second)) { is_repeat_at(sources, first, second, year) }
  claim if result is none { has_no_repeat(sources, year) }

  // The listings under one key share no day, so there are at most 366 to search.
  var seen = Map<(Text, Text), List<Listing>>()
  for place, source in sources {
    // `seen` lists just the rows that are done and have a day in the year.
    invariant every key, listings in seen {
      every listing in listings {
        not _rest.has(listing.place)
          and sources.get(listing.place) is some(done)
          and key_of(done) == key
          and year.days_in(done.period) == listing.days
      }
    }

    invariant every at, done in sources {
      if not _rest.has(at) and year.days_in(done.period) is some(days) {
        seen.get(key_of(done)) is some(listings) and listings.has(Listing { place: at, days })
      }
    }

    invariant every first, a in sources {
      every second, b in sources {
        _rest.has(first) or _rest.has(second) or first == second or not are_repeats(a, b, year)
      }
    }

    days = year.days_in(source.period) else continue
    key = (spelling.key(source.name), spelling.key(source.income_type))
    edit listings = seen.get_or_insert(key, [])
    if listings.first_where(listing => overlap(listing.days, days)) is some(earlier) {
      // The later of their first days is one that they share.
      spec day = max(earlier.days.first, days.first)
      prove sources[earlier.place].period.covers(day) and source.period.covers(day)
      return (earlier.place, place)
    }

    listings.push(Listing { place, days })
  }

  none
}

fn overlap(a: Days, b: Days) -> Bool { a.first <= b.last and b.first <= a.last }
