// Changes a mark on every entry in a range, a whole leaf at a time.

part of tree

internal fn Tree.copy_mark(edit self, keys: KeyRange, source: MarkIndex, target: MarkIndex) {
  proved require @is_valid(), source < @mark_count, target < @mark_count
  claim @is_valid()
    and identical(@contents, (old self).goal(keys, Change { mark: target, source: having(source) }))

  change = Change { mark: target, source: having(source) }
  if keys != KeyRange.all() or @is_empty() { return @change_marks(keys, change) }

  // No entry is late for the new copy, so the sweep takes back every note as it goes.
  @last_copy = MarkCopy { source, target }
  proof starts_copy(self, old self, keys, change)
  @change_covered(@root, all_slots, keys, change)
  spec changed = self
  @contents = proof_only(@goal(keys, change))
  proof ends_change(self, changed, old self, keys, change)
}

internal fn Tree.change_marks(edit self, keys: KeyRange, change: Change) {
  proved require @is_valid(), change.fits(@mark_count)
  claim @is_valid() and identical(@contents, (old self).goal(keys, change))

  proof starts_change(self, keys, change)
  if not @is_empty() { @change_edges(@root, keys, change) }
  spec changed = self
  @contents = proof_only(@goal(keys, change))
  proof ends_change(self, changed, old self, keys, change)
}

// Goes down both ends of the range, and then changes the slots between them.
fn Tree.change_edges(edit self, branch: Size, keys: KeyRange, change: Change) {
  spec goal = (old self).goal(keys, change)
  spec level = (old self).level_of(branch)
  proved require @is_changing(keys, change), @branches.has(branch)
  proved require every key: u64 {
    if @holds(branch, key) { @is_untouched(key, level) }
  }

  claim never panics except ["deep recursion"]
  claim @is_changing(keys, change) and @advances(old self, branch, all_slots, goal)
  claim every key: u64 {
    if @holds(branch, key) { @is_finished(key, level, goal) }
  }

  decreases @branches.items[branch].span.level

  span = @branches.items[branch].span
  affected = change.affected(@branches.items[branch].summary)
  var pending = affected & span.slots_in(keys), covered: SlotSet = 0
  proof skips_slots(self, branch, affected, pending, keys, change)
  while pending != 0 {
    invariant @is_changing(keys, change) and @advances(old self, branch, all_slots, goal)
    invariant @has_left(branch, pending | covered, goal) and pending & covered == 0
    invariant every slot: Slot {
      if has_bit(covered, slot) { @is_covered(branch * slot_count + slot, keys) }
    }

    invariant every slot: Slot {
      if has_bit(pending, slot) { @is_in_use(branch * slot_count + slot) }
    }

    decreases pending

    spec (before, left) = (self, pending | covered)
    slot = slots.pop_lowest(edit pending)
    place = branch * slot_count + slot
    link = @links[place]
    prove link.node() == @node_at(place) and @is_in_use(place)

    // A bucket may also hold a neighbor's entries, which may be out of range.
    if keys.covers(span.keys_under(slot)) and not link.is_bucket() {
      prove @is_covered(place, keys)
      covered |= slots.only(slot)
      continue
    }

    outcome = if link.is_branch() {
      proof enters_child(self, place, link.index(), left, goal)

      // allow(may-not-terminate): each call goes down one of at most eleven levels.
      @change_edges(link.index(), keys, change)
      proof changes_child(self, before, place, link.index(), keys, change)
      @branches.items[link.index()].outcome(change.mark)
    } else {
      @change_edge_leaf(place, link, keys, change)
    }

    spec changed = self
    edit node = @branches.items[branch]
    node.summary.record(slot, change.mark, outcome.has_marked, outcome.has_unmarked)
    node.set_note(slot, outcome.has_late)
    proof finishes_slot(self, changed, before, place, left, keys, change)
    proof advances_on(self, before, old self, branch, slots.only(slot), branch, all_slots, goal)
  }

  if covered == 0 { return }

  spec before = self
  @change_covered(branch, covered, keys, change)
  proof keeps_untouched(self, before, branch, covered, goal)
  proof advances_on(self, before, old self, branch, covered, branch, all_slots, goal)
}

// What's under a slot after a change: whether any entry has the mark, whether any lacks it, and
// whether any is late.
data Outcome { has_marked: Bool, has_unmarked: Bool, has_late: Bool }

inline fn Branch.outcome(self, mark: MarkIndex) -> Outcome {
  Outcome {
    has_marked: @summary.has_anywhere(having(mark)),
    has_unmarked: @summary.has_anywhere(lacking(mark)),
    has_late: @has_late(),
  }
}

inline fn Tree.change_edge_leaf(
  edit self,
  place: Place,
  leaf: Link,
  keys: KeyRange,
  change: Change,
) -> Outcome {
  proved require @is_changing(keys, change),
    @is_in_use(place),
    @has_leaf_at(place),
    leaf.node() == @node_at(place)
  claim @has_changed_under(old self, place, keys, change)
  claim result.has_marked == @should_say(place, having(change.mark), keys, change)
  claim result.has_unmarked == @should_say(place, lacking(change.mark), keys, change)
  claim if @should_note(place, keys, change) { result.has_late }

  prove @fits_leaf(place) and every key: u64 {
    if @leads(place, key) { @lags_at(leaf.node(), key, @goal(keys, change)) }
  }

  entries = @entries_at(place, leaf)
  changed = entries & @entries_in(place, leaf, keys)
  marked = @leaves.apply(leaf, change, changed)
  proof {
    changes_leaf(self, old self, place, changed, keys, change)
    finishes_leaf(self, old self, place, keys, change)
    prove @lists_entries(place, entries, @goal(keys, change))

    reads_sets(self, place, entries, @goal(keys, change), change.mark)
    finds_late_entry(self, place, entries, @goal(keys, change))
  }

  Outcome {
    has_marked: entries & marked != 0,
    has_unmarked: entries & ~marked != 0,
    has_late: entries & @late_entries_in(leaf) != 0,
  }
}

// Changes every entry under some slots. It goes a level at a time, so that the processor can fetch
// many nodes at once. No summary has to wait for those below it, since the outcome is known.
fn Tree.change_covered(edit self, top: Int, covered: SlotSet, keys: KeyRange, change: Change) {
  spec goal = (old self).goal(keys, change)
  spec sweep = Sweep { top, covered, keys, change }
  proved require @can_change_slots(top, covered, keys, change)
  claim @is_changing(keys, change) and @advances(old self, top, covered, goal)
  claim every key: u64 {
    if @is_under(top, covered, key) { @is_finished(key, @level_of(top), goal) }
  }

  // For proofs, `waiting` has the slot that leads to each node from `next` onward.
  var queue = List<Link>(), next = 0, waiting: ProofOnly<List<Place>> = proof_only([])
  is_last_copy = @is_last_copy(change)
  affected = @change_slots(top, covered, keys, change, is_last_copy)
  @enqueue(top, affected, edit queue, edit waiting, proof_only(0))
  proof steps_down(self, old self, sweep, [], waiting, top, covered, affected)
  while next < queue.size {
    // The rest of the queue has the links of the slots that are waiting.
    invariant 0 <= next and @is_queued(queue, next, waiting)
    invariant @is_changing(keys, change) and @advances(old self, top, covered, goal)

    // Each key is finished, or else is under just one slot that's waiting.
    invariant @is_waiting(sweep, waiting) and @has_lost_none(sweep, waiting)

    spec (before, place, was_waiting) = (self, waiting[0], waiting)
    link = queue[next]
    next += 1
    waiting = proof_only(waiting[1..])
    prove @is_queued(queue, next, waiting) and link.node() == @node_at(place)
    proof takes_next(self, sweep, was_waiting)
    if link.is_branch() {
      below = @change_slots(link.index(), all_slots, keys, change, is_last_copy)
      @enqueue(link.index(), below, edit queue, edit waiting, proof_only(next))
      proof steps_down(
        self,
        before,
        sweep,
        was_waiting[1..],
        waiting,
        link.index(),
        all_slots,
        below,
      )
      proof advances_on(self, before, old self, link.index(), all_slots, top, covered, goal)
    } else {
      entries = @leaves.entries_of(link)
      _ = @leaves.apply(link, change, entries)
      proof sweeps_leaf(self, before, sweep, was_waiting, entries)
    }
  }
}

// Changes the summaries of some slots, and returns those under which an entry or a note may have to
// change.
inline fn Tree.change_slots(
  edit self,
  index: Int,
  covered: SlotSet,
  keys: KeyRange,
  change: Change,
  is_last_copy: Bool,
) -> SlotSet {
  proved require @can_change_slots(index, covered, keys, change)
  proved require is_last_copy == @is_last_copy(change)
  claim @has_changed_slots(old self, index, covered, result, keys, change)

  affected = change.affected(@branches.items[index].summary)
  notes = @notes_after_change(@branches.items[index], change, covered, is_last_copy)
  edit branch = @branches.items[index]
  cleared = branch.notes & ~notes & branch.summary.occupied()
  branch.summary.copy_to(change.mark, change.source, covered)
  branch.notes = notes
  proof copies_summaries(self, old self, index, covered, affected | cleared, keys, change)
  (affected | cleared) & covered
}

inline fn Tree.enqueue(
  self,
  branch: Int,
  affected: SlotSet,
  edit queue: List<Link>,
  edit waiting: ProofOnly<List<Place>>,
  next: ProofOnly<Int>,
) {
  proved require @is_linked(), @branches.has(branch), next >= 0, @is_queued(queue, next, waiting)
  claim @is_queued(queue, next, waiting) and adds_slots(waiting, old waiting, branch, affected)

  var pending = affected
  while pending != 0 {
    invariant pending & ~affected == 0 and @is_queued(queue, next, waiting)
    invariant adds_slots(waiting, old waiting, branch, affected & ~pending)
    decreases pending

    place = place_at(branch, slots.pop_lowest(edit pending))
    queue.push(@links[place])
    waiting = proof_only(waiting + [place])
  }
}
