// A selection takes the keys of a scan in order, and misses none.

part of search

// Whether a scan has just the keys that a search wants.
pub spec fn is_scan_of<V: Owned>(
  scan: Scan,
  tree: Tree<V>,
  filter: Filter,
  keys: KeyRange,
) -> Bool {
  scan.keys.size <= tree.contents.size() and every key: u64 {
    wants(tree, filter, keys, key) == (scan.position(key) != absent)
  }
}

// Whether the rest of the range has just the rest of the scan, unless the limit has been reached.
spec fn Selection.is_on_course<V: Owned>(self, tree: Tree<V>) -> Bool {
  can_search(tree, @filter)
    and 0 <= @count <= min(@limit, @scan.keys.size)
    and if @count < @limit {
      @has_rest(tree) and misses_none(tree, @filter, @keys, @cursor.branch, @cursor.unvisited)
    }
}

spec fn Selection.has_rest<V: Owned>(self, tree: Tree<V>) -> Bool {
  every key: u64 {
    wants(tree, @filter, @keys, key) == (@scan.position(key) >= @count)
      and if @scan.has_between(0, @count, key) { not @keys.has(key) }
  }
}

spec fn Selection.follows(self, before: Selection) -> Bool {
  @filter == before.filter and @limit == before.limit and identical(@scan, before.scan)
}

// Whether a step has selected some entries of a leaf, which are the next keys of the scan.
spec fn Selection.has_taken<V: Owned>(
  self,
  before: Selection,
  tree: Tree<V>,
  found: LeafMatches,
  entries: SlotSet,
) -> Bool {
  node = found.link.node()
  before.count < @count <= @scan.keys.size
    and is_leaf_at(tree, found.place, found.slot_key)
    and node == tree.node_at(found.place)
    and tree.leaves.are_entries(node, entries)
    and every key: u64 {
      @scan.has_between(before.count, @count, key)
        == (has_bit(entries, tree.leaves.bit(node, key))
          and key_in(tree, node, found.slot_key, tree.leaves.bit(node, key)) == key)
    }
}

// A leaf's matches below a position are the next keys of the scan.
proof fn counts_matches<V: Owned>(
  selection: Selection,
  tree: Tree<V>,
  found: LeafMatches,
  end: Int,
) {
  require tree.is_valid(), found.is_first(tree, selection.filter, selection.keys)
  require selection.has_rest(tree), 0 <= selection.count <= selection.scan.keys.size
  require 0 <= end <= slot_count

  spec (scan, node) = (selection.scan, found.link.node())
  spec counted = selection.count + members_below(found.entries, end)
  claim counted <= scan.keys.size
  claim every key: u64 {
    if scan.position(key) >= selection.count {
      (scan.position(key) < counted)
        == (key <= last_key_in(tree, node, found.slot_key) and tree.leaves.bit(node, key) < end)
    }
  }

  decreases end

  reads_leaf(tree, found.place, found.slot_key)
  orders_matches(tree, selection.filter, selection.keys, found)
  if end > 0 {
    counts_matches(selection, tree, found, end - 1)
    slots.counts_one_more(found.entries, end - 1)
    if has_bit(found.entries, end - 1) {
      key = key_in(tree, node, found.slot_key, end - 1)
      prove tree.leaves.bit(node, key) == end - 1 and scan.position(key) >= counted - 1
      prove scan.position(scan.keys[counted - 1]) == counted - 1
      prove scan.keys[counted - 1] == key
    }
  }
}

// The wanted keys up to a leaf's last are its matches, and their ranks are their places in the
// scan.
proof fn ranks_matches<V: Owned>(selection: Selection, tree: Tree<V>, found: LeafMatches) {
  require tree.is_valid(), found.is_first(tree, selection.filter, selection.keys)
  require selection.has_rest(tree), 0 <= selection.count <= selection.scan.keys.size

  spec (scan, node) = (selection.scan, found.link.node())
  spec counted = selection.count + members_below(found.entries, slot_count)
  claim selection.count < counted <= scan.keys.size
  claim every key: u64 {
    position = tree.leaves.bit(node, key)
    if has_bit(found.entries, position) and key_in(tree, node, found.slot_key, position) == key {
      scan.position(key) == selection.count + members_below(found.entries, position)
        and scan.position(key) < counted
        and key <= last_key_in(tree, node, found.slot_key)
    } else {
      scan.position(key) < selection.count
        or (scan.position(key) >= counted and key > last_key_in(tree, node, found.slot_key))
    }
  } by {
    position = tree.leaves.bit(node, key)
    if has_bit(found.entries, position) {
      counts_matches(selection, tree, found, position)
      counts_matches(selection, tree, found, position + 1)
      slots.counts_one_more(found.entries, position)
    }
  }

  reads_leaf(tree, found.place, found.slot_key)
  orders_matches(tree, selection.filter, selection.keys, found)
  counts_matches(selection, tree, found, slot_count)
  slots.ranks_rise(found.entries, slots.lowest(found.entries), slot_count)
}

// Whether the range and the cursor have moved on to just after a leaf.
spec fn Selection.has_passed<V: Owned>(
  self,
  before: Selection,
  tree: Tree<V>,
  found: LeafMatches,
) -> Bool {
  last = last_key_in(tree, found.link.node(), found.slot_key)
  tree.has_place(found.place)
    and @cursor.branch == found.place / slot_count
    and @cursor.unvisited == slots.above(tree.branch_at(found.place).span.digit(last))
    and every key: u64 { @keys.has(key) == (before.keys.has(key) and key > last) }
}

proof fn passes_leaf<V: Owned>(
  selection: Selection,
  before: Selection,
  tree: Tree<V>,
  found: LeafMatches,
) {
  require before.is_on_course(tree),
    before.count < before.limit,
    found.is_first(tree, before.filter, before.keys)
  require selection.follows(before), selection.has_passed(before, tree, found)
  require selection.count == before.count + members_below(found.entries, slot_count),
    selection.count < selection.limit
  claim selection.is_on_course(tree)

  reads_leaf(tree, found.place, found.slot_key)
  ranks_matches(before, tree, found)
  prove selection.has_rest(tree)
}

proof fn starts_block<V: Owned>(tree: Tree<V>, place: Int, slot_key: u64) {
  require tree.is_valid(), tree.has_place(place), tree.node_at(place) is :block(_)

  spec span = tree.branch_at(place).span

  require slot_key == span.first_key | (u64(place % slot_count) << slot_bits)

  claim is_leaf_at(tree, place, slot_key)

  has_a_key(tree, place, stale: nowhere)
  prove span.level == 1
  prove every key: u64 {
    if tree.leads(place, key) { tree.leads(place, slot_key) and slot_key <= key }
  } by {
    if tree.leads(place, key) { starts_slot(span, place % slot_count, key) }
  }
}
