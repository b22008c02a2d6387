// What follows from the way that rows are gathered, and the lemmas that show it.

part of gather

// However items are matched, no stub or entry is lost or counted twice.
pub proof fn each_item_is_in_one_source(sources: Sources, rows: Rows, place: Place, item: Item) {
  require are_sources_of(sources, rows), rows.get(place) == :item(item)
  claim is_in_one_source(place, sources)

  spec items = items_in(rows)
  spec group = group_of(item, items)

  // The source that has this item is the one that's listed at its group's first row.
  has_a_first_row(item, rows)
  spec at = group[0].place
  prove starts_group(at, group[0].item, items)
  prove sources.get(at) is some(source) and is_made_from(source, group, item.kind)
  prove group.has(Placed { place, item })
  prove group.count(each => each.place == place) <= 1 by { unfold group_of(item, items) }
  prove rows_behind(sources[at]).count_of(place) == 1
  prove every other_at, other in sources {
    other_at == at or not rows_behind(other).has(place)
  } by {
    if rows_behind(other).has(place) { is_listed_at_first(sources, rows, place, item, other_at) }
  }
}

// A business is the net of all its member's entries that have its name, so none of its money out is
// left to make a loss somewhere else.
pub proof fn each_business_is_netted_whole(sources: Sources, rows: Rows, at: Place) {
  require are_sources_of(sources, rows), sources.has(at), sources[at].basis is :ledger(_)

  spec name = spelling.key(sources[at].name)
  spec entries =
    items_in(rows).filter(each => each.item.kind == :entry and spelling.key(each.item.name) == name)
  claim ledger.is_net_of(sources[at], entries)

  spec items = items_in(rows)
  if rows[at] is :item(first) {
    prove first.kind == :entry and ledger.is_net_of(sources[at], group_of(first, items))
    filter_same(
      items,
      each => belong_together(each.item, first),
      each => each.item.kind == :entry and spelling.key(each.item.name) == name,
    )
  }
}

// One source has this row behind it, once, and no other has it at all.
spec fn is_in_one_source(place: Place, sources: Sources) -> Bool {
  any at, source in sources {
    rows_behind(source).count_of(place) == 1
      and every other_at, other in sources { other_at == at or not rows_behind(other).has(place) }
  }
}

// A source that has an item behind it is the one at the start of that item's group.
proof fn is_listed_at_first(sources: Sources, rows: Rows, place: Place, item: Item, at: Place) {
  require are_sources_of(sources, rows), rows.get(place) == :item(item)
  require sources.get(at) is some(source) and rows_behind(source).has(place)

  spec items = items_in(rows)
  claim starts_group(at, item, items)

  prove is_listing_of(sources.get(at), at, rows[at], items)
  if rows[at] is :item(first) {
    prove any each in group_of(first, items) { each.place == place }
    share_a_group(item, first, items)
  }
}

// An item's group starts at a row of the same kind, which has the same group.
proof fn has_a_first_row(item: Item, rows: Rows) {
  require any _, row in rows { row == :item(item) }

  spec items = items_in(rows)
  spec group = group_of(item, items)
  claim group.first() is some(first)
    and rows.get(first.place) == :item(first.item)
    and first.item.kind == item.kind
    and group_of(first.item, items) == group

  share_a_group(group[0].item, item, items)
}

proof fn share_a_group(a: Item, b: Item, items: [Placed]) {
  require belong_together(a, b)
  claim group_of(a, items) == group_of(b, items)

  filter_same(items, each => belong_together(each.item, a), each => belong_together(each.item, b))
}
