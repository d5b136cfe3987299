// Reads, stores and removes one entry, or removes several of one leaf.

part of tree

internal inline fn Tree.get(self, key: u64) -> read V? {
  proved require @stores_contents()
  claim identical(result, @contents.value(key))

  (_, link) = try @locate(key)
  @leaves.get(link, key)
}

// Starts to fetch a key's value and marks, if a shortcut leads to them in a block.
internal inline fn Tree.prefetch(self, key: u64) {
  if @links.get(@shortcuts.place_of(key)) is some(link) and link.is_block() {
    @leaves.blocks.values.prefetch(link.value_index(key))
    @leaves.blocks.prefetch_marks(link.index())
  }
}

// Returns false if there's no such entry.
internal inline fn Tree.update<V: Owned, E>(
  edit self,
  key: u64,
  edit_value: fn(edit V) fails E,
) -> Bool fails E {
  proved require @is_valid()
  claim @is_valid() and if succeeds { result == (old @contents).has(key) }
  claim @contents.has(key) == (old @contents).has(key)
    and @contents.is_stored_in(old @contents, key, @contents.value(key))

  (place, link) = @locate(key) else return false
  is_found = @leaves.update(link, key, edit_value) catch failure {
    @contents = proof_only(@contents.with_value(key, @leaves.value(link.node(), key)))
    proof stores_one_value(self, old self, place, key)
    fail failure
  }

  @contents = proof_only(@contents.with_value(key, @leaves.value(link.node(), key)))
  proof stores_one_value(self, old self, place, key)
  is_found
}

// Stores a value, and returns the one that it replaces. If marks are given, the entry then has just
// those. Otherwise a new entry has none, and one that was already there keeps its own.
internal inline fn Tree.put(edit self, key: u64, take value: V, marks: MarkSet? = none) -> V? {
  proved require @is_valid(), are_in_use(marks else 0, @mark_count)
  claim @has_put(old self, key, value, marks, result)

  place = @shortcuts.place_of(key)
  proof takes_shortcut(self, key, place)
  if @links.get(place) is some(link) {
    proof reaches_entry(self, place, key)
    if link.is_block() {
      return @replace(place, link, last_digit(key), key, value, marks)
    }

    if link.is_cluster() { return @put_in_cluster(place, link, key, value, marks) }
  }

  if marks is none {
    @put_anywhere_without_marks(key, value)
  } else {
    @put_anywhere(key, value, marks)
  }
}

inline fn Tree.replace(
  edit self,
  place: Place,
  leaf: Link,
  position: Slot,
  key: u64,
  take value: V,
  marks: MarkSet?,
) -> V {
  proved require @is_valid(), @ends_at(place, key), leaf.node() == @node_at(place)
  proved require @leaves.has_key(leaf.node(), key), position == @leaves.bit(leaf.node(), key)
  proved require are_in_use(marks else 0, @mark_count)
  claim @has_put(old self, key, value, marks, some(result))

  proof reaches_entry(self, place, key)
  @contents = proof_only(@contents.with_value(key, some(value)))
  replaced = @leaves.replace(leaf, position, key, value)
  proof stores_one_value(self, old self, place, key)
  if marks is some(given) {
    @replace_marks(place, leaf, position, given, proof_only(key))
  }

  replaced
}

inline fn Tree.put_in_cluster(
  edit self,
  place: Place,
  link: Link,
  key: u64,
  take value: V,
  marks: MarkSet?,
) -> V? {
  proved require @is_ready_for(key),
    @ends_at(place, key),
    link.node() == @node_at(place),
    link.is_cluster()
  proved require are_in_use(marks else 0, @mark_count)
  claim @has_put(old self, key, value, marks, result)

  proof {
    reaches_entry(self, place, key)
    is_ready_at(self, place, key)
  }

  cluster = @leaves.clusters.items[link.index()]
  if slots.has(cluster.entries, last_digit(key)) {
    return @replace(place, link, last_digit(key), key, value, marks)
  }

  given = marks else 0
  may_change_summary = cluster.would_stand_out(given, @mark_count)
  proof if not may_change_summary { knows_of_marks(self, place, link.index(), given) }
  @insert(place, link, last_digit(key), key, value, given, may_change_summary)
  if @leaves.clusters.items[link.index()].entries == all_slots { @pack(place) }
  none
}

// Adds an entry to a leaf that has room. If the caller knows that the slot's summary already has
// every condition that the entry meets, it can save a walk for each mark by saying that it won't
// change.
inline fn Tree.insert(
  edit self,
  place: Place,
  leaf: Link,
  position: Slot,
  key: u64,
  take value: V,
  marks: MarkSet,
  may_change_summary: Bool,
) {
  proved require @is_ready_for(key), @ends_at(place, key), leaf.node() == @node_at(place)
  proved require @leaves.has_gap_for(leaf.node(), position, key), are_in_use(marks, @mark_count)
  proved require may_change_summary or every condition: Condition {
    if is_met_by_new_entry(condition, marks, @mark_count) { @says(place, condition) }
  }

  claim @has_put(old self, key, value, marks, none) and @links == old @links and @has_place(place)

  proof reaches_entry(self, place, key)
  @contents = proof_only(@contents.with_value(key, some(value)).with_marks(key, marks))
  @leaves.insert(leaf, position, key, value)
  spec unmarked = @leaves
  @leaves.give_marks(leaf, position, marks)
  proof leaves.gives_to_one_entry(@leaves, unmarked, old @leaves, leaf.node(), key, marks)
  if may_change_summary { @record_new_entry(place, marks) }
  proof adds_one_entry(self, old self, place, key, marks)
  spec recorded = self
  @note_insertion(place, marks, proof_only(key))
  proof keeps_entries(self, recorded)
}

// This is here for speed. `put_anywhere` is inlined into it with no marks, so the work on marks is
// compiled out, and it isn't inline itself, so each caller of `put` stays small.
fn Tree.put_anywhere_without_marks(edit self, key: u64, take value: V) -> V? {
  proved require @is_valid()
  claim @has_put(old self, key, value, none, result)

  @put_anywhere(key, value, marks: none)
}

// The slow path of `put`, which works for any key, and adds the nodes that the key needs.
inline fn Tree.put_anywhere(edit self, key: u64, take value: V, marks: MarkSet?) -> V? {
  proved require @is_valid(), are_in_use(marks else 0, @mark_count)
  claim @has_put(old self, key, value, marks, result)

  // Each pass that doesn't return makes the tree a little more ready for the key.
  loop {
    invariant @is_ready_for(key) and identical(@contents, old @contents)

    (place, link) = @locate(key) else {
      prove every place: Place { not @leads(place, key) } by {
        if @has_place(place) { is_under_root(self, place / slot_count) }
      }

      @grow_to(key)
      continue
    }

    proof {
      reaches_entry(self, place, key)
      is_ready_at(self, place, key)
    }

    if link.is_block() {
      return @replace(place, link, last_digit(key), key, value, marks)
    }

    if link.is_cluster() { return @put_in_cluster(place, link, key, value, marks) }
    if not link.is_bucket() {
      @give_leaf(place)
      continue
    }

    bucket = @leaves.buckets.items[link.index()]
    bucket.prefetch()
    position = bucket.keys.count_below(key)
    if position < bucket.keys.size and bucket.keys.at(position) == key {
      return @replace(place, link, position, key, value, marks)
    }

    if has_room(bucket, @span_at(place), key) {
      @insert(place, link, position, key, value, marks else 0, may_change_summary: true)
      return none
    }

    @make_room(place)
  }
}

internal fn Tree.remove(edit self, key: u64) -> V? {
  proved require @is_valid()
  claim @is_valid()
    and @mark_count == old @mark_count
    and identical(result, (old @contents).value(key))
  claim @contents.is_stored_in(old @contents, key, none)

  (value, _) = try @remove_with_marks(key)
  @forget_copy_if_empty()
  value
}

// Unlike `remove`, this keeps the last copy even if no entry is left, since a move puts one back.
internal inline fn Tree.remove_with_marks(edit self, key: u64) -> (V, MarkSet)? {
  proved require @is_valid()
  claim @has_taken_out(old self, key, result) and @last_copy == old @last_copy

  (place, found) = try @locate(key)
  link = if found.is_block() { @unpack(place) } else { found }
  (position, entries) = try @find_in(place, link, key)
  others = entries & ~slots.only(position)
  proof reaches_entry(self, place, key)
  marks = @leaves.marks_at(link, position)
  value = @remove_at(place, link, position, others, proof_only(key))
  if others == 0 { @vacate(place) }
  (value, marks)
}

// Removes some entries of a block or a cluster, and adds them to a list in key order.
internal inline fn Tree.remove_from_block_or_cluster(
  edit self,
  place: Place,
  slot_key: u64,
  chosen: SlotSet,
  edit removed: List<(u64, V)>,
  removal: ProofOnly<Removal<V>>,
) {
  spec branch = place / slot_count
  proved require @can_remove(place, chosen, removal, removed)
  proved require @node_at(place) is not :bucket(_), @starts_digits(place, slot_key)
  claim @is_valid()
    and @has_removed(old self, branch, removal, removed)
    and removed.size == removal.end

  proof has_a_key(self, place, stale: nowhere)
  prove every key: u64 {
    @picks(place, chosen, key) == (@leads(place, key) and has_bit(chosen, last_digit(key)))
  }

  prove every digit: Slot {
    if has_bit(chosen, digit) { @contents.has(u64(slot_key + digit)) }
  } by {
    reaches_entry(self, place, u64(slot_key + digit))
  }

  cluster = if @links[place].is_block() { @unpack(place) } else { @links[place] }
  spec unpacked = self
  prove cluster.node() == @node_at(place)
    and cluster.is_cluster()
    and @starts_digits(place, slot_key)
  proof has_a_key(self, place, stale: nowhere)
  prove @has_keys_at(place)
  var pending = chosen, others = @entries_at(place, cluster)
  prove every digit: Slot {
    if has_bit(chosen, digit) { has_bit(others, digit) }
  } by {
    prove @leads(place, u64(slot_key + digit))
  }

  while pending != 0 {
    invariant @has_same_links(unpacked) and @last_copy == old @last_copy and pending & ~others == 0
    invariant if others == 0 {
      @is_vacant(place)
    } else {
      @is_valid() and @lists_entries(place, others, @contents)
    }

    invariant @has_removed(old self, branch, removal, removed)
    invariant removal.has_digits(slot_key, pending, removed.size)
    decreases pending

    spec (before, earlier, left) = (self, removed, pending)
    digit = slots.pop_lowest(edit pending)
    key = slot_key | u64(digit)
    proof takes_digit(removal, slot_key, left, digit, removed.size)
    prove @leads(place, key) and last_digit(key) == digit and has_bit(others, digit)
    prove @contents.has(key) by { picks_only_under(self, place, others) }
    prove (others & ~slots.only(digit)) | slots.only(digit) == others
    others &= ~slots.only(digit)
    removed.push((key, @remove_at(place, cluster, digit, others, proof_only(key))))
    proof {
      moves_entry(removal, before.contents, earlier, removed, key)
      keeps_later_entry(self, before, old self, branch, removal, earlier, removed, key)
      if others != 0 { lists_others(self, before, place, key, others) }
    }
  }

  proof ends_digits(removal, slot_key, removed.size)
  if others == 0 { @vacate(place) }
}

// The same for a bucket, which `first` and some of its neighbors lead to.
internal fn Tree.remove_from_bucket(
  edit self,
  first: Place,
  bucket: Link,
  chosen: SlotSet,
  edit removed: List<(u64, V)>,
  removal: ProofOnly<Removal<V>>,
) {
  spec branch = first / slot_count
  proved require @can_remove(first, chosen, removal, removed)
  proved require bucket.node() == @node_at(first), bucket.is_bucket()
  claim @is_valid()
    and @has_removed(old self, branch, removal, removed)
    and removed.size == removal.end

  spec (index, end) = (bucket.index(), removal.end)
  proof starts_pending(self, first, index, chosen, removal, removed)
  @leaves.buckets.items[bucket.index()].prefetch()
  var pending = chosen
  while pending != 0 {
    invariant @is_valid() and @has_removed(old self, branch, removal, removed)
    invariant (pending == 0) == (removed.size == removal.end)
    invariant pending == 0
      or @has_pending(branch, index, pending, removal.scan, removed.size, removal.end)
    decreases end - removed.size

    spec (before, earlier) = (self, removed)
    proof takes_lowest(self, branch, index, pending, removal.scan, removed.size, removal.end)
    position = slots.lowest(pending)
    key = @leaves.buckets.items[bucket.index()].keys.at(position)
    place = @place_beside(first, key)
    entries = @entries_at(place, bucket)
    prove has_bit(entries, position)
    others = entries & ~slots.only(position)
    prove others | slots.only(position) == entries
    removed.push((key, @remove_at(place, bucket, position, others, proof_only(key))))
    proof {
      moves_entry(removal, before.contents, earlier, removed, key)
      keeps_later_entry(self, before, old self, branch, removal, earlier, removed, key)
      stays_short(self, before, branch, key)
      shifts_pending(self, before, branch, index, pending, removal.scan, earlier.size, removal.end)
    }

    pending = slots.close_gap(pending, position)
    if others != 0 { continue }

    spec vacant = self
    prove place / slot_count == branch and if pending != 0 { @needs_branch(branch) }
    @vacate(place)
    proof if pending != 0 {
      keeps_pending(self, vacant, place, index, pending, removal.scan, removed.size, removal.end)
    }
  }
}

// Removes an entry from a cluster or a bucket, which leaves some others under its slot. If there
// are none, the caller has to vacate that slot.
inline fn Tree.remove_at(
  edit self,
  place: Place,
  leaf: Link,
  position: Slot,
  others: SlotSet,
  key: ProofOnly<u64>,
) -> V {
  spec node = leaf.node()
  spec entries = others | slots.only(position)
  proved require @is_valid(), @leads(place, key), @contents.has(key)
  proved require node == @node_at(place), node is :bucket(_) | :cluster(_)
  proved require position == @leaves.bit(node, key), not has_bit(others, position)
  proved require @lists_entries(place, entries, @contents)
  claim identical(some(result), (old @contents).value(key))
  claim identical(@contents, (old @contents).with_value(key, none))
  claim @has_same_links(old self) and @last_copy == old @last_copy
  claim if others == 0 { @is_vacant(place) } else { @is_valid() }
  claim if node is :bucket(index) { @leaves.has_closed_gap(old @leaves, index, position) }

  proof reaches_entry(self, place, key)
  @record_removal(place, leaf, position, others)
  @contents = proof_only(@contents.with_value(key, none))
  proof needs_no_new_note(self, old self, place, key, others)
  spec recorded = self
  @note_removal(place, leaf, others)
  value = @leaves.remove(leaf, position, key)

  // Apart from its notes, the tree is now this one.
  spec removed = Tree { ..recorded, leaves: @leaves }
  prove entries & ~slots.only(position) == others
  proof removes_one_entry(removed, old self, place, key, entries)
  proof keeps_entries(self, removed)
  value
}
