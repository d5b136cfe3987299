// A removal of several entries moves the keys of a scan to a list, one after another.

part of tree

// What the tree held when a removal began, the keys that it found, and how many it has selected.
pub spec data Removal<V: Owned> { original: Contents<V>, scan: Scan, end: Int }

// Whether the first keys of the scan have moved to a list with their values, and the rest are as
// they were.
pub spec fn Removal.has_moved(self, contents: Contents<V>, removed: [(u64, V)]) -> Bool {
  opaque

  removed.size <= @scan.keys.size
    and contents.size() == @original.size() - removed.size
    and (every position, (key, value) in removed {
      key == @scan.keys[position] and identical(some(value), @original.value(key))
    })
    and every key: u64 {
      if @scan.has_between(0, removed.size, key) {
        not contents.has(key)
      } else {
        contents.is_alike_at(key, @original)
      }
    }
}

// Whether some entries of a leaf are those that a removal has selected, and has yet to move.
pub spec fn Tree.can_remove(
  self,
  place: Int,
  chosen: SlotSet,
  removal: Removal<V>,
  removed: [(u64, V)],
) -> Bool {
  @is_valid()
    and @has_leaf_at(place)
    and @leaves.are_entries(@node_at(place), chosen)
    and removal.has_moved(@contents, removed)
    and removed.size < removal.end <= removal.scan.keys.size
    and every key: u64 {
      removal.scan.has_between(removed.size, removal.end, key) == @picks(place, chosen, key)
    }
}

// Whether a removal has got as far as a list shows, and a branch is still there if it has a later
// entry.
pub spec fn Tree.has_removed(
  self,
  before: Tree<V>,
  branch: Int,
  removal: Removal<V>,
  removed: [(u64, V)],
) -> Bool {
  @mark_count == before.mark_count
    and @last_copy == before.last_copy
    and removal.has_moved(@contents, removed)
    and removed.size <= removal.end
    and if before.has_entry_after(branch, removal.last_key()) {
      @keeps_span(before, branch) and @has_entry_after(branch, removal.last_key()) and @is_short()
    }
}

pub spec fn Removal.last_key(self) -> u64 { @scan.last_of(@end) else 0 }

pub spec fn Tree.has_entry_after(self, branch: Int, key: u64) -> Bool {
  any later: u64 {
    later > key and @holds(branch, later) and @contents.has(later)
  }
}

pub spec fn Tree.keeps_span(self, before: Tree<V>, branch: Int) -> Bool {
  @branches.has(branch)
    and before.branches.has(branch)
    and @branches.items[branch].span == before.branches.items[branch].span
}

// Whether the last entry under a slot has gone, though the slot still has its link.
spec fn Tree.is_vacant(self, place: Int) -> Bool {
  @is_sound_but(place)
    and @is_full()
    and @has_place(place)
    and @says_no_marks(place)
    and @node_at(place) is :bucket(_) | :cluster(_)
    and every key: u64 {
      if @leads(place, key) { not @contents.has(key) }
    }
}

// Whether a branch has an entry, and the root is needed, so that no branch has to be released.
spec fn Tree.needs_branch(self, branch: Int) -> Bool {
  @is_short() and any key: u64 { @holds(branch, key) and @contents.has(key) }
}

// Whether only one slot has lost its link, and any bucket of its that's in use is as it was.
spec fn Tree.only_unlinks(self, before: Tree<V>, place: Int) -> Bool {
  @keeps_span(before, place / slot_count)
    and @relinks_only(place, before)
    and if before.node_at(place) is :bucket(index)
        and before.leaves.has(:bucket(index))
        and before.leaves.keys_in(index).size > 0 {
          identical(@leaves, before.leaves)
        }
}

proof fn has_other_slot<V: Owned>(tree: Tree<V>, place: Int) {
  require tree.is_vacant(place), tree.needs_branch(place / slot_count)

  spec occupied = tree.branch_at(place).summary.occupied()
  claim occupied & ~slots.only(place % slot_count) != 0

  prove every key: u64 {
    if tree.holds(place / slot_count, key) and tree.contents.has(key) {
      occupied & ~slots.only(place % slot_count) != 0
    }
  } by {
    if tree.holds(place / slot_count, key) and tree.contents.has(key) {
      other = tree.place_for(place / slot_count, key)
      prove tree.leads(other, key) and other != place
      if tree.node_at(other) == :empty { reaches_entry(tree, other, key) }
      prove tree.says(other, any_entry)
      prove has_bit(occupied & ~slots.only(place % slot_count), other % slot_count)
    }
  }
}

// A root that some key needs has more than its first slot.
proof fn keeps_root<V: Owned>(tree: Tree<V>) {
  require tree.is_sound(), tree.is_short(), tree.branches.has(tree.root)

  spec root = tree.branches.items[tree.root]
  claim root.span.level == 1 or root.summary.occupied() != slots.only(0)

  prove every key: u64 {
    if tree.contents.has(key) and root.span.holds(key) {
      has_bit(root.summary.occupied(), root.span.digit(key))
    }
  } by {
    summary_is_exact(tree, tree.place_for(tree.root, key), any_entry)
  }
}

// A later key needs as tall a root as an earlier one does.
proof fn stays_short<V: Owned>(tree: Tree<V>, before: Tree<V>, branch: Int, key: u64) {
  require before.is_valid(), tree.has_same_links(before)
  require identical(tree.contents, before.contents.with_value(key, none))
  claim if before.has_entry_after(branch, key) { tree.is_short() }

  prove every later: u64 {
    if later > key and before.contents.has(later) and before.needs_root(key) {
      tree.needs_root(later)
    }
  } by {
    if later > key and before.contents.has(later) and before.needs_root(key) {
      is_in_order(before.branches.items[before.root].span, key, later)
    }
  }
}

proof fn moves_entry<V: Owned>(
  removal: Removal<V>,
  contents: Contents<V>,
  earlier: [(u64, V)],
  removed: [(u64, V)],
  key: u64,
) {
  require removal.has_moved(contents, earlier), removal.scan.position(key) == earlier.size
  require removed.size == earlier.size + 1, identical(removed[..earlier.size], earlier)
  require removed[earlier.size].0 == key,
    identical(some(removed[earlier.size].1), contents.value(key))
  claim removal.has_moved(contents.with_value(key, none), removed)
}

// A removal doesn't reach a branch's entries that come after its last key.
proof fn keeps_later_entry<V: Owned>(
  tree: Tree<V>,
  before: Tree<V>,
  first: Tree<V>,
  branch: Int,
  removal: Removal<V>,
  earlier: [(u64, V)],
  removed: [(u64, V)],
  key: u64,
) {
  require before.is_valid(),
    before.contents.has(key),
    before.has_removed(first, branch, removal, earlier)
  require tree.has_same_links(before), tree.last_copy == before.last_copy
  require identical(tree.contents, before.contents.with_value(key, none))
  require removal.scan.has_between(0, removal.end, key), removal.end <= removal.scan.keys.size
  require removal.has_moved(tree.contents, removed), removed.size <= removal.end
  claim tree.has_removed(first, branch, removal, removed)

  stays_short(tree, before, branch, key)
}

// Whether the keys that have yet to move are some of those that count up from one.
spec fn Removal.has_digits(self, slot_key: u64, digits: SlotSet, start: Int) -> Bool {
  slot_key % slot_count == 0 and 0 <= start <= @end <= @scan.keys.size and every key: u64 {
    @scan.has_between(start, @end, key)
      == (slot_key <= key < slot_key + slot_count and has_bit(digits, key - slot_key))
  }
}

proof fn takes_digit<V: Owned>(
  removal: Removal<V>,
  slot_key: u64,
  digits: SlotSet,
  digit: Slot,
  start: Int,
) {
  require removal.has_digits(slot_key, digits, start), has_bit(digits, digit)
  require every lower in 0..digit { not has_bit(digits, lower) }

  spec key = slot_key | u64(digit)
  claim key == slot_key + digit and removal.scan.position(key) == start and start < removal.end
  claim removal.has_digits(slot_key, digits & ~slots.only(digit), start + 1)

  prove key == slot_key + digit
  prove removal.scan.has_between(start, removal.end, removal.scan.keys[start])
}

proof fn ends_digits<V: Owned>(removal: Removal<V>, slot_key: u64, start: Int) {
  require removal.has_digits(slot_key, 0, start)
  claim start == removal.end

  if start < removal.end {
    prove removal.scan.has_between(start, removal.end, removal.scan.keys[start])
  }
}

// The entries that a removal leaves under a cluster's slot keep their bits.
proof fn lists_others<V: Owned>(
  tree: Tree<V>,
  before: Tree<V>,
  place: Int,
  key: u64,
  others: SlotSet,
) {
  require before.is_valid(), tree.is_valid(), tree.has_same_links(before)
  require before.node_at(place) is :cluster(_), before.leads(place, key)
  require before.lists_entries(place, others | slots.only(last_digit(key)), before.contents)
  require not has_bit(others, last_digit(key))
  require identical(tree.contents, before.contents.with_value(key, none))
  claim tree.lists_entries(place, others, tree.contents)

  keeps_links(tree, before)
  has_one_owner(before, place, key)
  prove every other: u64 {
    if tree.leads(place, other) { tree.agrees_at(tree.node_at(place), other) }
  }
}

// Whether some entries of a bucket are the keys in one stretch of a scan.
spec fn Tree.has_pending(
  self,
  branch: Int,
  bucket: Int,
  pending: SlotSet,
  scan: Scan,
  start: Int,
  end: Int,
) -> Bool {
  opaque

  @leaves.has(:bucket(bucket))
    and @leaves.are_entries(:bucket(bucket), pending)
    and (every key: u64 {
      scan.has_between(start, end, key) == has_bit(pending, @leaves.keys_in(bucket).position(key))
    })
    and every key: u64 {
      if scan.has_between(start, end, key) {
        @contents.has(key)
          and @holds(branch, key)
          and @node_at(@place_for(branch, key)) == :bucket(bucket)
      }
    }
}

proof fn starts_pending<V: Owned>(
  tree: Tree<V>,
  first: Int,
  bucket: Int,
  chosen: SlotSet,
  removal: Removal<V>,
  removed: [(u64, V)],
) {
  require tree.can_remove(first, chosen, removal, removed), tree.node_at(first) == :bucket(bucket)
  claim tree.has_place(first) and tree.leaves.has(:bucket(bucket))
  claim tree.has_pending(
    first / slot_count,
    bucket,
    chosen,
    removal.scan,
    removed.size,
    removal.end,
  )
  claim chosen != 0

  has_a_key(tree, first, stale: nowhere)
  prove every key: u64 {
    if has_bit(chosen, tree.leaves.keys_in(bucket).position(key)) {
      tree.picks(first, chosen, key) and tree.contents.has(key)
    }
  } by {
    if has_bit(chosen, tree.leaves.keys_in(bucket).position(key)) {
      places_entry(tree, first, bucket, tree.leaves.keys_in(bucket).position(key))
    }
  }

  prove tree.picks(first, chosen, removal.scan.keys[removed.size])
}

// The lowest entry that's pending is the next key of the scan.
proof fn takes_lowest<V: Owned>(
  tree: Tree<V>,
  branch: Int,
  bucket: Int,
  pending: SlotSet,
  scan: Scan,
  start: Int,
  end: Int,
) {
  require tree.is_valid(), tree.has_pending(branch, bucket, pending, scan, start, end)
  require pending != 0, 0 <= start, end <= scan.keys.size
  claim tree.leaves.has_entry(:bucket(bucket), slots.lowest(pending)) and tree.branches.has(branch)

  spec key = tree.leaves.keys_in(bucket).key(slots.lowest(pending))
  spec place = tree.place_for(branch, key)
  claim scan.position(key) == start and start < end and tree.contents.has(key)
  claim tree.leads(place, key)
    and tree.node_at(place) == :bucket(bucket)
    and tree.has_keys_at(place)
  claim start + 1 == end or tree.has_entry_after(branch, key)

  prove scan.has_between(start, end, key)
  prove scan.has_between(start, end, scan.keys[start])
  prove key <= scan.keys[start]
  places_entry(tree, place, bucket, slots.lowest(pending))
  if start + 1 < end { prove scan.has_between(start, end, scan.keys[start + 1]) }
}

// The rest of the entries that are pending move down by one position.
proof fn shifts_pending<V: Owned>(
  tree: Tree<V>,
  before: Tree<V>,
  branch: Int,
  bucket: Int,
  pending: SlotSet,
  scan: Scan,
  start: Int,
  end: Int,
) {
  require before.is_valid(), before.has_pending(branch, bucket, pending, scan, start, end)
  require pending != 0, 0 <= start < end <= scan.keys.size, tree.has_same_links(before)
  require tree.leaves.has_closed_gap(before.leaves, bucket, slots.lowest(pending))
  require identical(tree.contents, before.contents.with_value(scan.keys[start], none))

  spec rest = slots.close_gap(pending, slots.lowest(pending))
  claim tree.has_pending(branch, bucket, rest, scan, start + 1, end)
  claim (rest == 0) == (start + 1 == end)
  claim rest == 0 or tree.leaves.keys_in(bucket).size > 0

  takes_lowest(before, branch, bucket, pending, scan, start, end)
  prove every key: u64 {
    scan.has_between(start + 1, end, key)
      == has_bit(rest, tree.leaves.keys_in(bucket).position(key))
  }

  prove tree.has_pending(branch, bucket, rest, scan, start + 1, end)
  if rest != 0 {
    prove scan.has_between(start + 1, end, tree.leaves.keys_in(bucket).key(slots.lowest(rest)))
  }

  if start + 1 < end { prove scan.has_between(start + 1, end, scan.keys[start + 1]) }
}

proof fn keeps_pending<V: Owned>(
  tree: Tree<V>,
  before: Tree<V>,
  place: Int,
  bucket: Int,
  pending: SlotSet,
  scan: Scan,
  start: Int,
  end: Int,
) {
  require before.has_pending(place / slot_count, bucket, pending, scan, start, end)
  require before.is_vacant(place), tree.only_unlinks(before, place)
  require identical(tree.leaves, before.leaves), identical(tree.contents, before.contents)
  claim tree.has_pending(place / slot_count, bucket, pending, scan, start, end)
}

// Whether a key's entry is gone, and its value and its marks have been returned.
pub spec fn Tree.has_taken_out(self, before: Tree<V>, key: u64, removed: (V, MarkSet)?) -> Bool {
  @is_valid()
    and @mark_count == before.mark_count
    and identical(removed?.0, before.contents.value(key))
    and @contents.is_stored_in(before.contents, key, none)
    and if removed is some((_, marks)) {
      every mark: Slot {
        has_bit(marks, mark) == (mark < @mark_count and before.contents.has_mark(key, mark))
      }
    }
}

// A removal makes no entry late, and leaves none under its slot unless one of the others is.
proof fn needs_no_new_note<V: Owned>(
  tree: Tree<V>,
  before: Tree<V>,
  place: Int,
  key: u64,
  others: SlotSet,
) {
  spec node = before.node_at(place)
  spec position = before.leaves.bit(node, key)

  require before.is_sound(),
    before.has_leaf_at(place),
    before.leads(place, key),
    0 <= position < slot_count
  require before.lists_entries(place, others | slots.only(position), before.contents)
  require tree.has_same_links(before),
    tree.has_same_notes(before),
    tree.last_copy == before.last_copy
  require identical(tree.contents, before.contents.with_value(key, none))

  claim tree.has_every_note()
  claim if before.late_positions(node) & others == 0 { not tree.leads_to_late(place) }

  has_one_owner(before, place, key)
  prove every other: u64 {
    if before.late_positions(node) & others == 0 and before.leads(place, other) and other != key {
      not before.is_late(other)
    }
  }
}
