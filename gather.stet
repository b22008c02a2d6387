// Gathers a member's rows into sources. A whole-source row is one by itself, and each job's stubs
// and each business's entries make one.

part proofs/gather

must only panic explicitly

import ./household { Household, Sources }
import ./income { Source }
import ./item { Item, Kind, Placed, is_group_of }
import ./ledger
import ./problem { Place }
import ./row { Row, Rows }
import ./spelling
import ./stubs

// Stubs are for the same job if their names and types match. Entries are for the same business if
// their names do, so that a second type can't take its money out away from its money in.
type Identity = job(name: Text, income_type: Text) | business(name: Text)

pub fn gather_household(members: Map<Text, Rows>) -> Household {
  claim succeeds == every _, rows in members { can_gather(rows) }
  claim if succeeds { is_gathered_from(result, members) }

  var household = Map<Text, Sources>()
  for name, rows in members { household[name] = gather_member(name, rows) }
  household
}

fn gather_member(member: Str, rows: Rows) -> Sources {
  claim succeeds == can_gather(rows)
  claim if succeeds { are_sources_of(result, rows) }

  items = items_in(rows)
  groups = group_items(items)
  var sources = Map<Place, Source>()
  for place, row in rows {
    invariant every done, _ in sources { rows.has(done) and not _rest.has(done) }
    invariant every done, done_row in rows {
      _rest.has(done) or is_listing_of(sources.get(done), done, done_row, items)
    }

    // A group is checked at its first row.
    invariant every done, done_row in rows {
      if not _rest.has(done) and done_row is :item(item) and starts_group(done, item, items) {
        is_good_group(group_of(item, items), item.kind)
      }
    }

    match row {
      :whole(source) => sources[place] = source
      :item(item) => {
        group = groups[key_of(item)]
        prove group == group_of(item, items)
        if group[0].place == place { sources[place] = combine(member, group, item.kind) }
      }
    }
  }

  prove every _, row in rows {
    if row is :item(item) { is_good_group(group_of(item, items), item.kind) }
  } by {
    if row is :item(each) { has_a_first_row(each, rows) }
  }

  sources
}

fn items_in(rows: Rows) -> List<Placed> {
  claim every place: Place { result.count(each => each.place == place) <= 1 }
  claim every each in result { rows.get(each.place) == :item(each.item) }
  claim every place, row in rows {
    if row is :item(item) { result.has(Placed { place, item }) }
  }

  rows.filter_map((place, row) => if row is :item(item) { Placed { place, item } } else { none })
}

fn group_items(items: [Placed]) -> Map<Identity, List<Placed>> {
  claim every each in items {
    result.get(identity_of(each.item)) == group_of(each.item, items)
  }

  var groups = Map<Identity, List<Placed>>()
  for at, each in items {
    invariant every key: Identity {
      (groups.get(key) else []) == items[..at].filter(done => identity_of(done.item) == key)
    }

    groups.get_or_insert(key_of(each.item), []).push(each)
  }

  groups
}

fn key_of(item: Item) -> Identity {
  claim result == identity_of(item)

  name = spelling.key(item.name)
  match item.kind {
    :stub => :job(name, spelling.key(item.income_type))
    :entry => :business(name)
  }
}

fn combine(member: Str, group: [Placed], kind: Kind) -> Source {
  proved require is_group_of(group, kind)
  claim succeeds == is_good_group(group, kind)
  claim if succeeds { is_made_from(result, group, kind) }

  match kind {
    :stub => stubs.average(member, group)
    :entry => ledger.net(member, group)
  }
}

// The rest of this file is the rules that the code above is proved to follow.

// The same members, each with the sources that their own rows make.
pub spec fn is_gathered_from(household: Household, members: Map<Text, Rows>) -> Bool {
  (every name, _ in household { members.has(name) }) and every name, rows in members {
    household.get(name) is some(sources) and can_gather(rows) and are_sources_of(sources, rows)
  }
}

pub spec fn can_gather(rows: Rows) -> Bool {
  every _, row in rows {
    if row is :item(item) { is_good_group(group_of(item, items_in(rows)), item.kind) }
  }
}

// Each source is listed once, at its first row, and is made from just its own rows.
spec fn are_sources_of(sources: Sources, rows: Rows) -> Bool {
  (every place, _ in sources { rows.has(place) }) and every place, row in rows {
    is_listing_of(sources.get(place), place, row, items_in(rows))
  }
}

// Whether `listed` is what belongs at the place of `row`.
spec fn is_listing_of(listed: Source?, place: Place, row: Row, items: [Placed]) -> Bool {
  match row {
    :whole(source) => listed == source
    :item(item) => {
      if starts_group(place, item, items) {
        listed is some(source) and is_made_from(source, group_of(item, items), item.kind)
      } else {
        listed is none
      }
    }
  }
}

spec fn identity_of(item: Item) -> Identity {
  opaque

  claim (result is :job(_, _)) == (item.kind == :stub)

  match item.kind {
    :stub => :job(spelling.key(item.name), spelling.key(item.income_type))
    :entry => :business(spelling.key(item.name))
  }
}

spec fn belong_together(a: Item, b: Item) -> Bool { identity_of(a) == identity_of(b) }

// All the items that are for the same source as `item`.
spec fn group_of(item: Item, items: [Placed]) -> [Placed] {
  opaque

  claim every each in result { items.has(each) and belong_together(each.item, item) }
  claim every each in items {
    if belong_together(each.item, item) { result.has(each) }
  }

  claim result.size <= items.size

  items.filter(each => belong_together(each.item, item))
}

spec fn starts_group(place: Place, item: Item, items: [Placed]) -> Bool {
  group_of(item, items).first() is some(first) and first.place == place
}

spec fn is_good_group(group: [Placed], kind: Kind) -> Bool {
  opaque

  match kind {
    :stub => stubs.are_good(group)
    :entry => ledger.is_good(group)
  }
}

spec fn is_made_from(source: Source, group: [Placed], kind: Kind) -> Bool {
  opaque

  claim if result { rows_behind(source) == group.map(each => each.place) }

  match kind {
    :stub => stubs.is_average_of(source, group)
    :entry => ledger.is_net_of(source, group)
  }
}

spec fn rows_behind(source: Source) -> [Place] {
  match source.basis {
    :whole_source => []
    :stubs(job) => job.rows
    :ledger(business) => business.rows
  }
}
