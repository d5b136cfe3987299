// Reads and changes marks, and keeps the summaries above them true.

part of tree

internal fn Tree.has_mark(self, key: u64, mark: MarkIndex) -> Bool {
  proved require @stores_contents(), mark < @mark_count
  claim result == @contents.has_mark(key, mark)

  (place, link) = @locate(key) else return false
  (position, _) = @find_in(place, link, key) else return false
  slots.has(@leaves.marked_in(link, mark), position)
}

// Sets or clears a mark on one entry. Returns false if there's no such entry.
internal inline fn Tree.write_mark(edit self, key: u64, mark: MarkIndex, is_set: Bool) -> Bool {
  proved require @is_valid(), mark < @mark_count
  claim @only_marks_differ(old self) and result == (old @contents).has(key)
  claim every other: u64 {
    @contents.is_written_at(other, old @contents, mark, is_set, other == key)
  }

  (place, link) = @locate(key) else return false
  (position, entries) = @find_in(place, link, key) else return false
  proof picks_one_entry(self, place, key)
  @write_marks_under(place, link, entries, slots.only(position), mark, is_set)
  true
}

// Sets or clears a mark on some entries of the leaf that a slot leads to.
internal inline fn Tree.write_marks(
  edit self,
  first: Place,
  leaf: Link,
  chosen: SlotSet,
  mark: MarkIndex,
  is_set: Bool,
) {
  proved require @is_valid(),
    @has_leaf_at(first),
    leaf.node() == @node_at(first),
    mark < @mark_count
  proved require chosen != 0, @leaves.are_entries(leaf.node(), chosen)
  claim @only_marks_differ(old self)
  claim every key: u64 {
    @contents.is_written_at(key, old @contents, mark, is_set, (old self).picks(first, chosen, key))
  }

  proof has_a_key(self, first, stale: nowhere)
  if not leaf.is_bucket() {
    prove every key: u64 {
      @picks(first, chosen, key) == @picks_under(first, chosen, key)
    }

    prove every key: u64 {
      if @leads(first, key) { @agrees_at(leaf.node(), key) }
    }

    return @write_marks_under(first, leaf, @entries_at(first, leaf), chosen, mark, is_set)
  }

  // A bucket may be shared, and each of its slots has a summary of its own.
  @leaves.buckets.items[leaf.index()].keys.prefetch()
  var pending = chosen
  while pending != 0 {
    invariant @only_marks_differ(old self) and pending & ~chosen == 0
    invariant every other: u64 {
      is_done = (old self).picks(first, chosen & ~pending, other)
      @contents.is_written_at(other, old @contents, mark, is_set, is_done)
    }

    decreases pending

    proof places_entry(self, first, leaf.index(), slots.lowest(pending))
    key = @leaves.buckets.items[leaf.index()].keys.at(slots.lowest(pending))
    place = @place_beside(first, key)
    entries = @entries_at(place, leaf)
    proof {
      keeps_links(self, old self)
      picks_only_under(self, place, entries)
    }

    prove has_bit(pending & entries, slots.lowest(pending))
    prove every other: u64 {
      @picks_under(place, pending & entries, other)
        == (old self).picks(first, pending & entries, other)
    }

    @write_marks_under(place, leaf, entries, pending & entries, mark, is_set)
    pending &= ~entries
  }
}

// Sets or clears a mark on a chosen few of the entries under one slot, and mends the summaries and
// the notes above them. Both the calls on one key and the `_where` calls write their marks here.
inline fn Tree.write_marks_under(
  edit self,
  place: Place,
  leaf: Link,
  entries: SlotSet,
  chosen: SlotSet,
  mark: MarkIndex,
  is_set: Bool,
) {
  proved require @is_valid(),
    @has_leaf_at(place),
    leaf.node() == @node_at(place),
    mark < @mark_count
  proved require @lists_entries(place, entries, @contents), chosen != 0, chosen & ~entries == 0
  claim @only_marks_differ(old self)
  claim every key: u64 {
    @contents.is_written_at(
      key,
      old @contents,
      mark,
      is_set,
      (old self).picks_under(place, chosen, key),
    )
  }

  proof picks_only_under(self, place, entries)
  spec keys = @keys_picked(place, chosen)
  marked = @leaves.apply(leaf, Change.writing(mark, is_set), chosen)
  @contents = proof_only(@contents.with_mark(keys, mark, is_set))

  written = having_or_lacking(mark, is_set)
  is_unanimous = entries & (if is_set { ~marked } else { marked }) == 0
  @record_met(place, written)
  if is_unanimous { @record_unmet(place, opposite(written)) }
  proof writes_marks(self, old self, place, entries, chosen, mark, is_set)
  spec recorded = self
  @note_write(place, leaf, entries, chosen, mark)
  proof keeps_entries(self, recorded)
}

// Gives an entry some marks, and takes the rest from it.
fn Tree.replace_marks(
  edit self,
  place: Place,
  leaf: Link,
  position: Slot,
  marks: MarkSet,
  key: ProofOnly<u64>,
) {
  proved require @is_valid(),
    @ends_at(place, key),
    @contents.has(key),
    are_in_use(marks, @mark_count)
  proved require leaf.node() == @node_at(place), position == @leaves.bit(leaf.node(), key)
  claim @only_marks_differ(old self) and @contents.is_alike_but_at(key, old @contents)
  claim every mark in 0..@mark_count { @contents.has_mark(key, mark) == has_bit(marks, mark) }

  proof reaches_entry(self, place, key)
  var pending = marks ^ @leaves.marks_at(leaf, position)
  if pending == 0 { return }

  entries = @entries_at(place, leaf)
  proof has_one_owner(self, place, key)
  while pending != 0 {
    invariant @only_marks_differ(old self) and @contents.is_alike_but_at(key, old @contents)
    invariant are_in_use(pending, @mark_count)
    invariant every mark in 0..@mark_count {
      has_bit(pending, mark) == (@contents.has_mark(key, mark) != has_bit(marks, mark))
    }

    decreases pending

    proof keeps_links(self, old self)
    prove @lists_entries(place, entries, @contents)
    prove every other: u64 {
      @picks_under(place, slots.only(position), other) == (other == key)
    }

    mark = slots.pop_lowest(edit pending)
    @write_marks_under(place, leaf, entries, slots.only(position), mark, slots.has(marks, mark))
  }
}

fn Tree.conditions_in_use(self) -> Int { 2 + 2 * @mark_count }

fn Tree.record_new_entry(edit self, place: Place, marks: MarkSet) {
  proved require @is_linked(), @sums_up_branches(except: nowhere), @has_leaf_at(place)
  claim @has_same_entries(old self) and @only_records_at(place, old self)
  claim @is_linked() and @sums_up_branches(except: nowhere)
  claim every condition: Condition {
    @says(place, condition)
      == ((old self).says(place, condition) or is_met_by_new_entry(condition, marks, @mark_count))
  }

  for mark in 0..@mark_count {
    invariant every condition: Condition {
      @says(place, condition)
        == ((old self).says(place, condition)
          or (mark > 0 and is_met_by_new_entry(condition, marks, mark)))
    }

    @record_met(place, having_or_lacking(mark, slots.has(marks, mark)))
  }
}

// Records that an entry is about to go, and leave only some others under its slot.
inline fn Tree.record_removal(
  edit self,
  place: Place,
  leaf: Link,
  position: Slot,
  others: SlotSet,
) {
  proved require @is_linked(), @sums_up_branches(except: nowhere), @has_leaf_at(place)
  proved require @leaves.has(leaf.node()), @leaves.blocks.mark_count == @mark_count
  claim @has_same_entries(old self) and @only_records_at(place, old self)
  claim @is_linked() and @sums_up_branches(except: nowhere)
  claim every condition: Condition {
    @says(place, condition)
      == ((old self).says(place, condition)
        and not (condition < @conditions_in_use()
          and @is_lost(condition, leaf.node(), position, others)))
  }

  for mark in 0..@mark_count {
    // Only summaries change, and this slot has lost what it should for the marks so far.
    invariant @has_same_entries(old self) and @only_records_at(place, old self)
    invariant every condition: Condition {
      @says(place, condition)
        == ((old self).says(place, condition)
          and not (condition < 2 + 2 * mark and @is_lost(condition, leaf.node(), position, others)))
    }

    marked = @leaves.marked_in(leaf, mark)
    was_marked = slots.has(marked, position)
    if others & (if was_marked { marked } else { ~marked }) == 0 {
      @record_unmet(place, having_or_lacking(mark, was_marked))
    }
  }
}

// Records that an entry under a slot meets a condition, as far up as that's news.
inline fn Tree.record_met(edit self, lowest: Place, condition: Condition) {
  proved require condition < @conditions_in_use()
  proved require @is_linked(), @sums_up_branches(except: nowhere), @has_leaf_at(lowest)
  claim @has_same_entries(old self) and @only_records_at(lowest, old self)
  claim @is_linked() and @sums_up_branches(except: nowhere)
  claim every other: Condition {
    @says(lowest, other)
      == (other == condition or other == any_entry or (old self).says(lowest, other))
  }

  var place = lowest
  while edit @branches.items.get(branch_of(place)) is some(branch) {
    invariant @has_same_entries(old self) and @only_records_at(lowest, old self)
    invariant @is_linked() and @sums_up_branches(except: place)
    invariant place == lowest or @awaits(place, condition, is_met: true)
    invariant every other: Condition {
      @says(lowest, other)
        == ((old self).says(lowest, other)
          or (place != lowest and (other == condition or other == any_entry)))
    }

    decreases (old self).levels_above(place)

    proof if place != nowhere { climbs_a_level(old self, place) }
    if branch.summary.has(slot_of(place), condition) { return }
    branch.summary.add(slot_of(place), condition)
    place = branch.parent
  }
}

// Records that no entry under a slot meets a condition, as far up as that's true.
inline fn Tree.record_unmet(edit self, lowest: Place, condition: Condition) {
  proved require condition < @conditions_in_use()
  proved require @is_linked(),
    @sums_up_branches(except: nowhere),
    @has_leaf_at(lowest),
    condition != any_entry
  claim @has_same_entries(old self) and @only_records_at(lowest, old self)
  claim @is_linked() and @sums_up_branches(except: nowhere)
  claim every other: Condition {
    @says(lowest, other) == (other != condition and (old self).says(lowest, other))
  }

  var place = lowest
  while edit @branches.items.get(branch_of(place)) is some(branch) {
    invariant @is_linked() and @sums_up_branches(except: place)
    invariant place == lowest or @awaits(place, condition, is_met: false)
    invariant every other: Condition {
      @says(lowest, other)
        == ((old self).says(lowest, other) and (place == lowest or other != condition))
    }

    decreases (old self).levels_above(place)

    branch.summary.discard(slot_of(place), condition)
    if branch.summary.has_anywhere(condition) { return }
    place = branch.parent
  }
}
