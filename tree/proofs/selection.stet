// A selection takes the keys of a scan in order, and misses none.

part of search

// Whether a scan has just the keys that a search wants.
pub spec fn is_scan_of<V: Owned>(
  scan: Scan,
  tree: Tree<V>,
  filter: Filter,
  keys: KeyRange,
) -> Bool {
  scan.keys.size <= tree.contents.size() and every key: u64 {
    wants(tree, filter, keys, key) == (scan.position(key) != absent)
  }
}

// Whether the rest of the range has just the rest of the scan, unless the limit has been reached.
spec fn Selection.is_on_course<V: Owned>(self, tree: Tree<V>) -> Bool {
  can_search(tree, @filter)
    and 0 <= @count <= min(@limit, @scan.keys.size)
    and if @count < @limit {
      @has_rest(tree) and misses_none(tree, @filter, @keys, @cursor.branch, @cursor.unvisited)
    }
}

spec fn Selection.has_rest<V: Owned>(self, tree: Tree<V>) -> Bool {
  every key: u64 {
    wants(tree, @filter, @keys, key) == (@scan.position(key) >= @count)
      and if @scan.has_between(0, @count, key) { not @keys.has(key) }
  }
}

spec fn Selection.follows(self, before: Selection) -> Bool {
  @filter == before.filter and @limit == before.limit and identical(@scan, before.scan)
}

// Whether some entries of a leaf are the keys of the scan that a step has just selected.
spec fn Selection.has_taken<V: Owned>(
  self,
  start: Int,
  tree: Tree<V>,
  found: LeafMatches,
  entries: SlotSet,
) -> Bool {
  node = found.link.node()
  start < @count <= @scan.keys.size
    and tree.has_place(found.place)
    and tree.has_leaf_at(found.place)
    and node == tree.node_at(found.place)
    and (node is :bucket(_) or tree.starts_digits(found.place, found.slot_key))
    and entries != 0
    and tree.leaves.are_entries(node, entries)
    and key_in(tree, node, found.slot_key, slots.highest(entries)) == @scan.keys[@count - 1]
    and every key: u64 {
      @scan.has_between(start, @count, key) == tree.picks(found.place, entries, key)
    }
}

// Only the keys of a leaf's entries lead to them.
proof fn picks_entries<V: Owned>(tree: Tree<V>, place: Int, slot_key: u64, entries: SlotSet) {
  spec node = tree.node_at(place)

  require tree.is_valid(), is_leaf_at(tree, place, slot_key), tree.leaves.are_entries(node, entries)

  claim node is :bucket(_) or tree.starts_digits(place, slot_key)
  claim every key: u64 {
    position = tree.leaves.bit(node, key)
    tree.picks(place, entries, key)
      == (has_bit(entries, position) and key_in(tree, node, slot_key, position) == key)
  }

  has_a_key(tree, place, stale: nowhere)
  if node is not :bucket(_) {
    span = tree.branch_at(place).span
    is_lowest(span)
    has_every_digit(span, place % slot_count, 0)
    prove every key: u64 {
      tree.picks(place, entries, key)
        == (tree.leads(place, key) and has_bit(entries, last_digit(key)))
    }
  }
}

// A step may select any number of a leaf's matches, if it takes the lowest.
proof fn takes_matches<V: Owned>(
  selection: Selection,
  before: Selection,
  tree: Tree<V>,
  found: LeafMatches,
  entries: SlotSet,
) {
  require tree.is_valid(), found.is_first(tree, before.filter, before.keys)
  require before.has_rest(tree),
    0 <= before.count <= before.scan.keys.size,
    selection.follows(before)

  spec taken = selection.count - before.count

  require 0 < taken <= members_below(found.entries, slot_count)
  require every position: Slot {
    has_bit(entries, position)
      == (has_bit(found.entries, position) and members_below(found.entries, position) < taken)
  }

  claim selection.has_taken(before.count, tree, found, entries)

  (scan, node) = (before.scan, found.link.node())
  ranks_matches(before, tree, found)
  picks_entries(tree, found.place, found.slot_key, entries)

  // The last key that's taken is in this leaf, so it's that of the highest entry.
  last = scan.keys[selection.count - 1]
  prove tree.picks(found.place, entries, last)
}

// Whether a mark has been written on one stretch of a scan, and nothing else has changed.
pub spec fn has_written<V: Owned>(
  contents: Contents<V>,
  before: Contents<V>,
  scan: Scan,
  start: Int,
  end: Int,
  mark: MarkIndex,
  is_set: Bool,
) -> Bool {
  opaque

  contents.has_same_values(before) and every key: u64 {
    contents.is_written_at(key, before, mark, is_set, scan.has_between(start, end, key))
  }
}

proof fn writes_stretch<V: Owned>(
  contents: Contents<V>,
  before: Contents<V>,
  original: Contents<V>,
  scan: Scan,
  start: Int,
  end: Int,
  mark: MarkIndex,
  is_set: Bool,
) {
  require 0 <= start <= end, has_written(before, original, scan, 0, start, mark, is_set)
  require has_written(contents, before, scan, start, end, mark, is_set)
  claim has_written(contents, original, scan, 0, end, mark, is_set)
  claim every key: u64 {
    scan.has_between(0, end, key) or contents.is_alike_at(key, before)
  }
}

// An edit of the entries that are selected so far doesn't alter what's left to find.
proof fn stays_on_course<V: Owned>(selection: Selection, tree: Tree<V>, before: Tree<V>) {
  require selection.is_on_course(before), tree.only_marks_differ(before)
  require every key: u64 {
    selection.scan.has_between(0, selection.count, key)
      or tree.contents.is_alike_at(key, before.contents)
  }

  claim selection.is_on_course(tree)

  if selection.count < selection.limit { keeps_rest(selection, tree, before) }
}

proof fn keeps_rest<V: Owned>(selection: Selection, tree: Tree<V>, before: Tree<V>) {
  require selection.has_rest(before)
  require every key: u64 {
    selection.scan.has_between(0, selection.count, key)
      or tree.contents.is_alike_at(key, before.contents)
  }

  claim selection.has_rest(tree)
  claim every key: u64 {
    wants(tree, selection.filter, selection.keys, key)
      == wants(before, selection.filter, selection.keys, key)
  }
}

// A leaf's matches below a position are the next keys of the scan.
proof fn counts_matches<V: Owned>(
  selection: Selection,
  tree: Tree<V>,
  found: LeafMatches,
  end: Int,
) {
  require tree.is_valid(), found.is_first(tree, selection.filter, selection.keys)
  require selection.has_rest(tree), 0 <= selection.count <= selection.scan.keys.size
  require 0 <= end <= slot_count

  spec (scan, node) = (selection.scan, found.link.node())
  spec counted = selection.count + members_below(found.entries, end)
  claim counted <= scan.keys.size
  claim every key: u64 {
    if scan.position(key) >= selection.count {
      (scan.position(key) < counted)
        == (key <= last_key_in(tree, node, found.slot_key) and tree.leaves.bit(node, key) < end)
    }
  }

  decreases end

  reads_leaf(tree, found.place, found.slot_key)
  orders_matches(tree, selection.filter, selection.keys, found)
  if end > 0 {
    counts_matches(selection, tree, found, end - 1)
    slots.counts_one_more(found.entries, end - 1)
    if has_bit(found.entries, end - 1) {
      key = key_in(tree, node, found.slot_key, end - 1)
      prove tree.leaves.bit(node, key) == end - 1 and scan.position(key) >= counted - 1
      prove scan.position(scan.keys[counted - 1]) == counted - 1
    }
  }
}

// The wanted keys up to a leaf's last are its matches, and their ranks are their places in the
// scan.
proof fn ranks_matches<V: Owned>(selection: Selection, tree: Tree<V>, found: LeafMatches) {
  require tree.is_valid(), found.is_first(tree, selection.filter, selection.keys)
  require selection.has_rest(tree), 0 <= selection.count <= selection.scan.keys.size

  spec (scan, node) = (selection.scan, found.link.node())
  spec counted = selection.count + members_below(found.entries, slot_count)
  claim selection.count < counted <= scan.keys.size
  claim every key: u64 {
    position = tree.leaves.bit(node, key)
    if has_bit(found.entries, position) and key_in(tree, node, found.slot_key, position) == key {
      scan.position(key) == selection.count + members_below(found.entries, position)
        and scan.position(key) < counted
        and key <= last_key_in(tree, node, found.slot_key)
    } else {
      scan.position(key) < selection.count
        or (scan.position(key) >= counted and key > last_key_in(tree, node, found.slot_key))
    }
  } by {
    position = tree.leaves.bit(node, key)
    if has_bit(found.entries, position) {
      counts_matches(selection, tree, found, position)
      counts_matches(selection, tree, found, position + 1)
      slots.counts_one_more(found.entries, position)
    }
  }

  orders_matches(tree, selection.filter, selection.keys, found)
  counts_matches(selection, tree, found, slot_count)
}

// Whether the range and the cursor have moved on to just after a leaf.
spec fn Selection.has_passed<V: Owned>(
  self,
  before: Selection,
  tree: Tree<V>,
  found: LeafMatches,
) -> Bool {
  last = last_key_in(tree, found.link.node(), found.slot_key)
  tree.has_place(found.place)
    and @cursor.branch == found.place / slot_count
    and @cursor.unvisited == slots.above(tree.branch_at(found.place).span.digit(last))
    and every key: u64 { @keys.has(key) == (before.keys.has(key) and key > last) }
}

proof fn passes_leaf<V: Owned>(
  selection: Selection,
  before: Selection,
  tree: Tree<V>,
  found: LeafMatches,
) {
  require before.is_on_course(tree),
    before.count < before.limit,
    found.is_first(tree, before.filter, before.keys)
  require selection.follows(before), selection.has_passed(before, tree, found)
  require selection.count == before.count + members_below(found.entries, slot_count),
    selection.count < selection.limit
  claim selection.is_on_course(tree)

  reads_leaf(tree, found.place, found.slot_key)
  ranks_matches(before, tree, found)
}

proof fn starts_block<V: Owned>(tree: Tree<V>, place: Int, slot_key: u64) {
  require tree.is_valid(), tree.has_place(place), tree.node_at(place) is :block(_)

  spec span = tree.branch_at(place).span

  require slot_key == span.first_key | (u64(place % slot_count) << slot_bits)

  claim is_leaf_at(tree, place, slot_key)

  has_a_key(tree, place, stale: nowhere)
  prove every key: u64 {
    if tree.leads(place, key) { tree.leads(place, slot_key) and slot_key <= key }
  } by {
    if tree.leads(place, key) { starts_slot(span, place % slot_count, key) }
  }
}

// Whether the cursor is in a slot's branch, and its slots come after the latest key selected.
spec fn Selection.is_past<V: Owned>(self, tree: Tree<V>, place: Int) -> Bool {
  @cursor.branch == place / slot_count and tree.has_place(place) and every key: u64 {
    span = tree.branch_at(place).span
    if span.holds(key) and has_bit(@cursor.unvisited, span.digit(key)) {
      key > (@scan.last_of(@count) else 0)
    }
  }
}

proof fn is_past_leaf<V: Owned>(
  selection: Selection,
  before: Selection,
  tree: Tree<V>,
  found: LeafMatches,
) {
  require tree.is_valid(), found.is_first(tree, before.filter, before.keys)
  require selection.has_passed(before, tree, found),
    selection.has_taken(before.count, tree, found, found.entries)
  require before.count >= 0
  claim selection.is_past(tree, found.place)

  (node, span) = (found.link.node(), tree.branch_at(found.place).span)
  (latest, last) =
    (selection.scan.keys[selection.count - 1], last_key_in(tree, node, found.slot_key))
  reads_leaf(tree, found.place, found.slot_key)

  prove latest <= last and span.holds(last)
  prove every key: u64 {
    if span.holds(key) and key <= last { span.digit(key) <= span.digit(last) }
  } by {
    if span.holds(key) and key <= last { is_in_order(span, key, last) }
  }
}

// What's left to find is as it was, so it's nothing if the tree is now empty.
proof fn leaves_rest<V: Owned>(
  selection: Selection,
  tree: Tree<V>,
  before: Tree<V>,
  removal: Removal<V>,
  earlier: [(u64, V)],
  removed: [(u64, V)],
) {
  require selection.is_on_course(before), tree.is_valid(), identical(removal.scan, selection.scan)
  require removal.has_moved(before.contents, earlier), removal.has_moved(tree.contents, removed)
  require earlier.size <= removed.size, removed.size == selection.count
  claim if selection.count < selection.limit {
    selection.has_rest(tree) and every key: u64 {
      wants(tree, selection.filter, selection.keys, key)
        == wants(before, selection.filter, selection.keys, key)
    }
  }

  claim if tree.is_empty() {
    selection.count == min(selection.limit, selection.scan.keys.size)
  }

  if selection.count < selection.limit {
    keeps_rest(selection, tree, before)
    if selection.count < selection.scan.keys.size {
      next = selection.scan.keys[selection.count]
      prove wants(tree, selection.filter, selection.keys, next)
    }
  }
}

// An occupied slot that the cursor has yet to visit has a later entry.
proof fn finds_later_entry<V: Owned>(selection: Selection, tree: Tree<V>, place: Int) {
  require tree.is_valid(), selection.is_past(tree, place)

  spec later = tree.branch_at(place).summary.occupied() & selection.cursor.unvisited
  claim later == 0
    or tree.has_entry_after(place / slot_count, selection.scan.last_of(selection.count) else 0)

  if later != 0 {
    slot = slots.lowest(later)
    summary_is_exact(tree, place / slot_count * slot_count + slot, any_entry)
  }
}
