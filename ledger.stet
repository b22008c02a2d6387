// Nets a business's ledger entries into one source.

must only panic explicitly

import time { YearMonth }
import ./basis { Ledger, count_months }
import ./income { Source }
import ./item { Placed }
import ./pay { Cents, Pay }
import ./problem { Place, Problem }
import ./spelling

const max_months = 12

spec fn money_in_of(group: [Placed]) -> Int {
  group.filter(entry => entry.item.cents > 0).sum(entry => entry.item.cents)
}

spec fn money_out_of(group: [Placed]) -> Int {
  -group.filter(entry => entry.item.cents < 0).sum(entry => entry.item.cents)
}

spec fn month_of(entry: Placed) -> Int { entry.item.day.year * 12 + entry.item.day.month }

// The calendar months from the earliest entry through the latest, with any idle ones between.
spec fn months_of(group: [Placed]) -> Int {
  months = group.map(entry => month_of(entry))
  (months.max() else 0) - (months.min() else 0) + 1
}

spec fn pay_of(group: [Placed]) -> Int {
  net = group.sum(entry => entry.item.cents)
  if net < 0 { 0 } else { net / months_of(group) }
}

spec fn has_each_month_in_one_file(group: [Placed]) -> Bool {
  every a in group {
    every b in group { month_of(a) != month_of(b) or a.place.file == b.place.file }
  }
}

spec fn has_one_type(group: [Placed]) -> Bool {
  every entry in group {
    spelling.key(entry.item.income_type) == spelling.key(group[0].item.income_type)
  }
}

pub spec fn is_good(group: [Placed]) -> Bool {
  has_one_type(group)
    and item.agree(group)
    and has_each_month_in_one_file(group)
    and months_of(group) <= 12
    and money_in_of(group) <= Int.max_value()
    and money_out_of(group) <= Int.max_value()
    and pay_of(group) * 52 <= Int.max_value()
}

pub spec fn is_net_of(source: Source, group: [Placed]) -> Bool {
  item.is_named_for(source, group)
    and source.pay == pay_of(group)
    and source.basis is :ledger(ledger)
    and ledger.rows == group.map(entry => entry.place)
    and ledger.money_in == money_in_of(group)
    and ledger.money_out == money_out_of(group)
    and item.is_range_of(ledger.earliest, ledger.latest, group)
}

pub fn net(member: Str, group: [Placed]) -> Source {
  proved require item.is_group_of(group, :entry)
  claim succeeds == is_good(group)
  claim if succeeds { is_net_of(result, group) }

  // A loss has nothing to take off other income, and nobody is put down for more in a month than
  // the business made in all.
  claim if succeeds {
    0 <= result.pay <= max(group.sum(entry => entry.item.cents), 0)
  }

  check_types(member, group)
  item.check_agreement(member, group)
  check_files(member, group)
  (earliest, latest) = item.ends(group)
  months = count_months(earliest.item.day, latest.item.day)
  prove months == months_of(group) by {
    prove every entry in group { month_of(earliest) <= month_of(entry) <= month_of(latest) } by {
      months_follow_days(earliest, entry)
      months_follow_days(entry, latest)
    }
  }

  if months > max_months {
    fail Problem.clash(member, earliest.place, latest.place, :too_many_months)
  }

  first = group[0]
  proof sums_add_up(group)
  too_large = Problem.source_too_large(member, first.place)
  money_in = Cents.of(group.sum(entry => i128(max(entry.item.cents, 0)))) else fail too_large
  money_out = Cents.of(group.sum(entry => i128(max(-entry.item.cents, 0)))) else fail too_large
  average = if money_in < money_out { 0 } else { (money_in - money_out) / months }
  prove average == pay_of(group)
  Source {
    name: first.item.name,
    income_type: first.item.income_type,
    pay: Pay.of(average) else fail too_large,
    frequency: first.item.frequency,
    period: first.item.period,
    basis: :ledger(Ledger {
      rows: group.map(entry => entry.place),
      money_in,
      money_out,
      earliest: earliest.item.day,
      latest: latest.item.day,
    }),
  }
}

// With two types, there's no telling which to look up in the exclusion list.
fn check_types(member: Str, group: [Placed]) {
  proved require group.size > 0
  claim succeeds == has_one_type(group)

  first = group[0]
  income_type = spelling.key(first.item.income_type)
  for entry in group {
    if spelling.key(entry.item.income_type) != income_type {
      fail Problem.clash(member, first.place, entry.place, :different_type)
    }
  }
}

// Identical entries can be real, so a copied file can only be told by the months that it shares.
fn check_files(member: Str, group: [Placed]) {
  claim succeeds == has_each_month_in_one_file(group)

  var firsts = Map<YearMonth, Place>()
  for at, entry in group {
    // `firsts` has just the months that are done, each with the file that has all of it so far.
    invariant every month, place in firsts {
      any done in group[..at] { done.item.day.year_month() == month and done.place == place }
    }

    invariant every done in group[..at] {
      firsts.get(done.item.day.year_month()) is some(place) and place.file == done.place.file
    }

    first = firsts.get_or_insert(entry.item.day.year_month(), entry.place)
    if first.file != entry.place.file {
      fail Problem.clash(member, first, entry.place, :same_month)
    }
  }
}

proof fn months_follow_days(a: Placed, b: Placed) {
  claim if a.item.day.day_number() <= b.item.day.day_number() { month_of(a) <= month_of(b) }
}

proof fn sums_add_up(group: [Placed]) {
  claim group.sum(entry => max(entry.item.cents, 0)) == money_in_of(group)
  claim group.sum(entry => max(-entry.item.cents, 0)) == money_out_of(group)
  claim group.sum(entry => entry.item.cents) == money_in_of(group) - money_out_of(group)
}

// Entries can be put in any order and any files, and any pay amount that they get is the same.
pub proof fn order_is_ignored(a: [Placed], b: [Placed], of_a: Source, of_b: Source) {
  require is_permutation(a.map(entry => entry.item), b.map(entry => entry.item))
  require is_net_of(of_a, a), is_net_of(of_b, b)
  claim of_a.pay == of_b.pay

  permutation_sum(a.map(entry => entry.item), b.map(entry => entry.item), each => each.cents)
  prove every entry in a { b.map(other => month_of(other)).has(month_of(entry)) }
  prove every entry in b { a.map(other => month_of(other)).has(month_of(entry)) }
  prove months_of(a) == months_of(b)
}
