// Acts on the first few entries that a search finds, a leaf at a time.

part of search

// The most entries that a call may select.
pub type Limit = Int where it >= 0

pub const no_limit: Limit = Int.max_value()

// What a call selected. The next batch can go on from `keys.after(last_key)`.
pub data Batch { count: Size, last_key: u64? }

// A search that goes a leaf at a time. It borrows nothing, so the tree can change between its
// steps.
type Selection {
  filter: Filter,
  // The part of the range that comes after the latest leaf.
  keys: KeyRange,
  cursor: Cursor,
  limit: Limit,
  // How many entries have been selected so far.
  count: Int = 0,
  // What the search would have found when the call began.
  scan: ProofOnly<Scan>,
}

inline fn Selection.new<V: Owned>(
  tree: Tree<V>,
  filter: Filter,
  keys: KeyRange,
  limit: Limit,
  scan: ProofOnly<Scan>,
) -> Selection {
  proved require can_search(tree, filter), is_scan_of(scan, tree, filter, keys)
  claim result.is_on_course(tree) and result.count == 0
  claim result.filter == filter and result.limit == limit and identical(result.scan, scan)

  cursor = Cursor.at_root(tree, keys)
  proof starts_at_root(tree, filter, keys, cursor.unvisited)
  Selection { filter, keys, cursor, limit, scan }
}

// The next leaf that has any selected entries, and which those are.
inline fn Selection.next_leaf<V: Owned>(edit self, tree: Tree<V>) -> LeafMatches? {
  proved require @is_on_course(tree)
  claim @is_on_course(tree) and @follows(old self)
  claim if result is some(found) {
    @has_taken(old @count, tree, found, found.entries)
      and if @count < @limit { @is_past(tree, found.place) }
  } else {
    @count == old @count and @count == min(@limit, @scan.keys.size)
  }

  if @count == @limit { return none }
  proof if @count < @scan.keys.size { prove wants(tree, @filter, @keys, @scan.keys[@count]) }
  found = try first_matches(tree, @cursor, @filter, @keys)
  LeafMatches { ..found, entries: @select(tree, found) }
}

// Selects as many of a leaf's matches as the limit allows, and moves past that leaf.
inline fn Selection.select<V: Owned>(edit self, tree: Tree<V>, found: LeafMatches) -> SlotSet {
  proved require @is_on_course(tree), @count < @limit, found.is_first(tree, @filter, @keys)
  claim @is_on_course(tree) and @follows(old self) and @has_taken(old @count, tree, found, result)
  claim if @count < @limit {
    @has_passed(old self, tree, found) and @is_past(tree, found.place)
  }

  proof {
    reads_leaf(tree, found.place, found.slot_key)
    ranks_matches(self, tree, found)
  }

  prove found.entries.count_ones() == members_below(found.entries, slot_count)
  room = @limit - @count
  if found.entries.count_ones() >= room {
    @count = @limit
    few = slots.lowest_few(found.entries, room)
    proof takes_matches(self, old self, tree, found, few)
    return few
  }

  var end = found.end_of_slot()
  if found.link.is_bucket() { end = found.end_of_bucket(tree) }
  proof ends_leaf(tree, found, end)
  @count += found.entries.count_ones()
  found.step_past(end, edit @keys, edit @cursor)
  proof {
    passes_leaf(self, old self, tree, found)
    takes_matches(self, old self, tree, found, found.entries)
    is_past_leaf(self, old self, tree, found)
  }

  found.entries
}

// Selects from the blocks that come next in the cursor's branch. A count does so little for each
// leaf that it takes half the time without a new search for each.
inline fn Selection.select_blocks<V: Owned>(edit self, tree: Tree<V>) {
  proved require @is_on_course(tree)
  claim @is_on_course(tree) and @follows(old self)

  index = @cursor.branch
  branch = tree.branches.items.get(index) else return
  proof if @count < @limit { keeps_candidates(tree, @filter, index) }
  var pending = candidates(branch, @filter) & @cursor.unvisited
  while pending != 0 and @count < @limit {
    invariant @is_on_course(tree) and @follows(old self)
    invariant if @count < @limit {
      tree.branches.has(index) and misses_none(tree, @filter, @keys, index, pending)
    }

    decreases pending

    spec left = pending
    slot = slots.pop_lowest(edit pending)
    place = place_at(index, slot)
    link = tree.links[place]
    slot_key = branch.span.first_key | (u64(slot) << slot_bits)
    if not link.is_block() or slot_key > @keys.last { return }

    prove link.node() == tree.node_at(place)
    proof {
      starts_block(tree, place, slot_key)
      takes_slot(tree, @filter, @keys, place, left, slot_key)
      reads_leaf(tree, place, slot_key)
    }

    entries = matches_in(tree, link, slot_key, @filter, @keys, proof_only(place))
    if entries != 0 {
      _ = @select(tree, LeafMatches { place, link, slot_key, entries })
    }

    prove every key: u64 {
      if @count < @limit and tree.leads(place, key) { not wants(tree, @filter, @keys, key) }
    }
  }
}

internal inline fn count_selected<V: Owned>(
  tree: Tree<V>,
  filter: Filter,
  keys: KeyRange,
  limit: Limit,
  scan: ProofOnly<Scan>,
) -> Size {
  proved require can_search(tree, filter), is_scan_of(scan, tree, filter, keys)
  claim result == min(limit, scan.keys.size)

  var selection = Selection.new(tree, filter, keys, limit, scan)
  while selection.next_leaf(tree) is some(found) {
    invariant selection.is_on_course(tree)
      and selection.limit == limit
      and identical(selection.scan, scan)

    if found.link.is_block() { selection.select_blocks(tree) }
  }

  selection.count
}

// Changing one leaf doesn't alter what matches in the next, so this may select by the mark that it
// writes.
internal inline fn mark_selected<V: Owned>(
  edit tree: Tree<V>,
  filter: Filter,
  keys: KeyRange,
  limit: Limit,
  mark: MarkIndex,
  is_set: Bool,
  scan: ProofOnly<Scan>,
) -> Batch {
  proved require can_search(tree, filter),
    is_scan_of(scan, tree, filter, keys),
    mark < tree.mark_count
  claim result.count == min(limit, scan.keys.size) and result.last_key == scan.last_of(result.count)
  claim tree.is_valid() and tree.mark_count == old tree.mark_count
  claim has_written(tree.contents, old tree.contents, scan, 0, result.count, mark, is_set)

  var selection = Selection.new(tree, filter, keys, limit, scan), last_key: u64? = none
  spec var start = 0
  while selection.next_leaf(tree) is some(found) {
    invariant selection.is_on_course(tree)
      and selection.limit == limit
      and identical(selection.scan, scan)
    invariant tree.mark_count == old tree.mark_count
    invariant last_key == scan.last_of(selection.count) and start == selection.count
    invariant has_written(tree.contents, old tree.contents, scan, 0, start, mark, is_set)

    spec before = tree
    last_key = found.key_at(tree, slots.highest(found.entries))
    tree.write_marks(found.place, found.link, found.entries, mark, is_set)
    proof {
      writes_stretch(
        tree.contents,
        before.contents,
        old tree.contents,
        scan,
        start,
        selection.count,
        mark,
        is_set,
      )
      stays_on_course(selection, tree, before)
    }

    spec start = selection.count
  }

  Batch { count: selection.count, last_key }
}

internal inline fn remove_selected<V: Owned>(
  edit tree: Tree<V>,
  filter: Filter,
  keys: KeyRange,
  limit: Limit,
  scan: ProofOnly<Scan>,
) -> List<(u64, V)> {
  spec whole = Removal { original: old tree.contents, scan, end: min(limit, scan.keys.size) }
  proved require can_search(tree, filter), is_scan_of(scan, tree, filter, keys)
  claim tree.is_valid() and tree.mark_count == old tree.mark_count
  claim result.size == whole.end and whole.has_moved(tree.contents, result)

  var selection = Selection.new(tree, filter, keys, limit, scan), removed = List<(u64, V)>()
  while selection.next_leaf(tree) is some(found) {
    invariant selection.is_on_course(tree)
      and selection.limit == limit
      and identical(selection.scan, scan)
    invariant tree.mark_count == old tree.mark_count and removed.size == selection.count
    invariant whole.has_moved(tree.contents, removed)

    // Growing from nothing would take longer than removing a handful of entries saves.
    if removed.is_empty() { removed.reserve(min(limit, 16)) }

    // If no later entry keeps the cursor's branch in the tree, the removal may release it.
    occupied = tree.branches.items[branch_of(found.place)].summary.occupied()
    is_kept = occupied & selection.cursor.unvisited != 0
    proof if selection.count < limit { finds_later_entry(selection, tree, found.place) }
    spec (before, earlier, removal) = (tree, removed, Removal { ..whole, end: selection.count })
    if found.link.is_bucket() {
      tree.remove_from_bucket(
        found.place,
        found.link,
        found.entries,
        edit removed,
        proof_only(removal),
      )
    } else {
      tree.remove_from_block_or_cluster(
        found.place,
        found.slot_key,
        found.entries,
        edit removed,
        proof_only(removal),
      )
    }

    proof leaves_rest(selection, tree, before, removal, earlier, removed)
    prove whole.has_moved(tree.contents, removed)
    if tree.is_empty() { break }
    if not is_kept {
      selection.cursor = Cursor.at_root(tree, selection.keys)
      proof starts_at_root(tree, selection.filter, selection.keys, selection.cursor.unvisited)
    }
  }

  tree.forget_copy_if_empty()
  removed
}
