// Gathers a member's rows into sources. A whole-source row is one by itself, and each job's stubs
// and each business's entries make one.

must only panic explicitly

import ./household { Household, Sources }
import ./income { Source }
import ./item { Item, Kind, Placed, is_group_of }
import ./ledger
import ./problem { Place }
import ./spelling
import ./stubs

pub type Row = whole(Source) | item(Item)

// A member's rows, by file name and then line.
pub type Rows = Map<Place, Row>

spec fn belong_together(a: Item, b: Item) -> Bool {
  a.kind == b.kind
    and spelling.key(a.name) == spelling.key(b.name)
    and spelling.key(a.income_type) == spelling.key(b.income_type)
}

// All the items that are for the same source as `item`.
spec fn group_of(item: Item, items: [Placed]) -> [Placed] {
  items.filter(each => belong_together(each.item, item))
}

spec fn is_good_group(group: [Placed], kind: Kind) -> Bool {
  opaque

  match kind {
    :stub => stubs.are_good(group)
    :entry => ledger.is_good(group)
  }
}

spec fn is_made_from(source: Source, group: [Placed], kind: Kind) -> Bool {
  opaque

  match kind {
    :stub => stubs.is_average_of(source, group)
    :entry => ledger.is_net_of(source, group)
  }
}

pub spec fn can_gather(rows: Rows) -> Bool {
  every _, row in rows {
    if row is :item(item) { is_good_group(group_of(item, items_in(rows)), item.kind) }
  }
}

// Each source is listed once, at its first row, and is made from just its own rows.
spec fn are_sources_of(sources: Sources, rows: Rows) -> Bool {
  (every place, _ in sources { rows.has(place) }) and every place, row in rows {
    is_listing_of(sources.get(place), place, row, items_in(rows))
  }
}

// Whether `listed` is what belongs at the place of `row`.
spec fn is_listing_of(listed: Source?, place: Place, row: Row, items: [Placed]) -> Bool {
  match row {
    :whole(source) => listed == source
    :item(item) => {
      group = group_of(item, items)
      if group.first() is some(first) and first.place == place {
        listed is some(source) and is_made_from(source, group, item.kind)
      } else {
        listed is none
      }
    }
  }
}

// The same members, each with the sources that their own rows make.
pub spec fn is_gathered_from(household: Household, members: Map<Text, Rows>) -> Bool {
  (every name, _ in household { members.has(name) }) and every name, rows in members {
    household.get(name) is some(sources) and can_gather(rows) and are_sources_of(sources, rows)
  }
}

pub fn gather_household(members: Map<Text, Rows>) -> Household {
  claim succeeds == every _, rows in members { can_gather(rows) }
  claim if succeeds { is_gathered_from(result, members) }

  var household = Map<Text, Sources>()
  for name, rows in members { household[name] = gather_member(name, rows) }
  household
}

fn gather_member(member: Str, rows: Rows) -> Sources {
  claim succeeds == can_gather(rows)
  claim if succeeds { are_sources_of(result, rows) }

  groups = items_in(rows).group_by(each => key_of(each.item))
  var sources = Map<Place, Source>()
  for place, row in rows {
    match row {
      :whole(source) => sources[place] = source
      :item(item) => {
        group = groups[key_of(item)]
        if group[0].place == place { sources[place] = combine(member, group, item.kind) }
      }
    }
  }

  sources
}

fn items_in(rows: Rows) -> List<Placed> {
  rows.filter_map((place, row) => if row is :item(item) { Placed { place, item } } else { none })
}

fn key_of(item: Item) -> (Kind, Text, Text) {
  (item.kind, spelling.key(item.name), spelling.key(item.income_type))
}

fn combine(member: Str, group: [Placed], kind: Kind) -> Source {
  proved require is_group_of(group, kind)
  claim succeeds == is_good_group(group, kind)
  claim if succeeds { is_made_from(result, group, kind) }

  match kind {
    :stub => stubs.average(member, group)
    :entry => ledger.net(member, group)
  }
}
