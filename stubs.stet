// Averages a job's pay stubs into one source.

must only panic explicitly

import time { Date }
import ./basis { Stubs }
import ./income { Source }
import ./item { Placed }
import ./pay { Cents, Frequency, Pay, full_year_of }
import ./problem { Place, Problem }

spec fn total_of(group: [Placed]) -> Int { group.sum(stub => stub.item.cents) }

spec fn days_between(a: Placed, b: Placed) -> Int {
  (a.item.day.day_number() - b.item.day.day_number()).abs()
}

// The rule for spacing, kept apart from `least_days_apart` so that it checks it.
spec fn is_too_close(days: Int, frequency: Frequency) -> Bool {
  match frequency {
    :weekly => days <= 3
    :biweekly | :semimonthly => days <= 7
    :monthly => days <= 16
    :annual => days <= 184
  }
}

spec fn are_spaced(group: [Placed], frequency: Frequency) -> Bool {
  every at, stub in group {
    every before in 0..at {
      not is_too_close(days_between(group[before], stub), frequency)
    }
  }
}

pub spec fn are_good(group: [Placed]) -> Bool {
  item.agree(group)
    and (group.first() is some(first) and are_spaced(group, first.item.frequency))
    and total_of(group) <= Int.max_value()
}

pub spec fn is_average_of(source: Source, group: [Placed]) -> Bool {
  item.is_named_for(source, group)
    and source.pay == total_of(group) / group.size
    and source.basis is :stubs(stubs)
    and stubs.rows == group.map(stub => stub.place)
    and stubs.total == total_of(group)
    and item.is_range_of(stubs.earliest, stubs.latest, group)
}

pub fn average(member: Str, group: [Placed]) -> Source {
  proved require item.is_group_of(group, :stub)
  claim succeeds == are_good(group)
  claim if succeeds { is_average_of(result, group) }

  // Nobody is put down for less than their smallest paycheck, or for more than their largest.
  claim if succeeds {
    (any stub in group { stub.item.cents <= result.pay })
      and any stub in group { result.pay <= stub.item.cents }
  }

  // Each stub stands for a pay period of its own: any two are more than half of one apart.
  claim if succeeds {
    every at, stub in group {
      every before in 0..at {
        2 * full_year_of(days_between(group[before], stub), result.frequency) > 365
      }
    }
  }

  item.check_agreement(member, group)
  check_no_copy(member, group)
  first = group[0]
  check_spacing(member, group, first.item.frequency)
  total = Cents.of(group.sum(stub => i128(stub.item.cents)))
    else fail Problem.source_too_large(member, first.place)
  (earliest, latest) = item.ends(group)
  Source {
    name: first.item.name,
    income_type: first.item.income_type,
    pay: Pay(total / group.size),
    frequency: first.item.frequency,
    period: first.item.period,
    basis: :stubs(Stubs {
      rows: group.map(stub => stub.place),
      total,
      earliest: earliest.item.day,
      latest: latest.item.day,
    }),
  }
}

// `check_spacing` would refuse two stubs with the same paid_on too. This only runs ahead of it so
// that they're reported first, and as a likely copy.
fn check_no_copy(member: Str, group: [Placed]) {
  claim succeeds == every at, stub in group {
    every before in 0..at { group[before].item.day != stub.item.day }
  }

  var seen = Map<Date, Place>()
  for at, stub in group {
    // `seen` has just the days that are done.
    invariant every day, _ in seen {
      any done in 0..at { group[done].item.day == day }
    }

    invariant every done in 0..at { seen.has(group[done].item.day) }

    if seen.get(stub.item.day) is some(earlier) {
      fail Problem.clash(member, earlier, stub.place, :same_payday)
    }

    seen[stub.item.day] = stub.place
  }
}

// Two stubs this close aren't both regular paychecks at this frequency. There's no upper limit,
// since some stubs may be missing.
fn check_spacing(member: Str, group: [Placed], frequency: Frequency) {
  proved require group.size > 0
  claim succeeds == are_spaced(group, frequency)

  var by_day = copy group
  by_day.sort_by_int(stub => stub.item.day.day_number())
  for at in 1..by_day.size {
    invariant are_spaced(by_day[..at], frequency)

    (earlier, later) = (by_day[at - 1], by_day[at])
    if later.item.day.day_number() - earlier.item.day.day_number() < least_days_apart(frequency) {
      fail Problem.stubs_too_close(member, earlier.place, later.place, frequency)
    }
  }
}

table least_days_apart(frequency: Frequency) -> Int {
  :weekly                   => 4
  :biweekly or :semimonthly => 8
  :monthly                  => 17
  :annual                   => 185
}

// Stubs can be put in any order and any files, and their average is the same.
pub proof fn order_is_ignored(a: [Placed], b: [Placed], of_a: Source, of_b: Source) {
  require is_permutation(a.map(stub => stub.item), b.map(stub => stub.item))
  require is_average_of(of_a, a), is_average_of(of_b, b)
  claim of_a.pay == of_b.pay

  permutation_sum(a.map(stub => stub.item), b.map(stub => stub.item), each => each.cents)
}
