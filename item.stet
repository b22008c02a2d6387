// An item is a pay stub or a ledger entry. This has the rules that are the same for both.

must only panic explicitly

import time { Date }
import ./income { Source }
import ./pay { Amount, Frequency }
import ./problem { Clash, Place, Problem }
import ./year { Period }

pub type Kind = stub | entry

pub data Item {
  kind: Kind,
  name: Text,
  income_type: Text,
  // A ledger's entries are all monthly.
  frequency: Frequency,
  cents: Amount,
  // Its paid_on or entered_on.
  day: Date,
  period: Period,
}
  where match kind {
    :stub => cents >= 0
    // A business is divided by the months of its entries, so it has to have been running in each.
    :entry => period.has_a_day_in(day.year_month())
  }

pub data Placed { place: Place, item: Item }

// The items of one source, by file name and then line. There's always a first.
pub spec fn is_group_of(group: [Placed], kind: Kind) -> Bool {
  group.size > 0 and every each in group { each.item.kind == kind }
}

pub spec fn agree(group: [Placed]) -> Bool {
  every each in group {
    each.item.frequency == group[0].item.frequency and each.item.period == group[0].item.period
  }
}

// The source is spelled as its first item is, and has the frequency and dates that they all give.
// It has no payday, so it's prorated by its days.
pub spec fn is_named_for(source: Source, group: [Placed]) -> Bool {
  group.size > 0
    and source.name == group[0].item.name
    and source.income_type == group[0].item.income_type
    and source.payday is none
    and every each in group {
      source.frequency == each.item.frequency and source.period == each.item.period
    }
}

pub spec fn is_range_of(earliest: Date, latest: Date, group: [Placed]) -> Bool {
  (any each in group { each.item.day == earliest })
    and (any each in group { each.item.day == latest })
    and every each in group {
      earliest.day_number() <= each.item.day.day_number() <= latest.day_number()
    }
}

pub fn check_agreement(member: Str, group: [Placed]) {
  proved require group.size > 0
  claim succeeds == agree(group)

  first = group[0]
  for each in group {
    if disagreement(first.item, each.item) is some(reason) {
      fail Problem.clash(member, first.place, each.place, reason)
    }
  }
}

fn disagreement(a: Item, b: Item) -> Clash? {
  if a.frequency != b.frequency { return :different_frequency }
  if a.period.started != b.period.started { return :different_started }
  if a.period.ended != b.period.ended { return :different_ended }
  none
}

// Returns the earliest item and the latest. Of several on one day, it takes the first.
pub fn ends(group: [Placed]) -> (Placed, Placed) {
  proved require group.size > 0
  claim is_range_of(result.0.item.day, result.1.item.day, group)

  earliest = group.min_by(each => each.item.day.day_number()) else never
  latest = group.max_by(each => each.item.day.day_number()) else never
  (earliest, latest)
}
