// An edit across a range takes the tree from its contents to new ones, which are called `goal`. On
// the way, each summary and each entry's marks agree with one or the other.

part of tree

spec fn Tree.goal(self, keys: KeyRange, change: Change) -> Contents<V> {
  @contents.with_change(keys, change)
}

spec fn Tree.is_changing(self, keys: KeyRange, change: Change) -> Bool {
  change.fits(@mark_count)
    and @has_shape()
    and @leaves_lag(@goal(keys, change))
    and @summaries_lag(@goal(keys, change))
    and @fits_copy()
    and @notes_lag(@goal(keys, change))
}

spec fn Tree.leaves_lag(self, goal: Contents<V>) -> Bool {
  opaque

  every place: Place, key: u64 {
    if @ends_at(place, key) { @lags_at(@node_at(place), key, goal) }
  }
}

spec fn Tree.lags_at(self, node: Node, key: u64, goal: Contents<V>) -> Bool {
  identical(@leaves.value(node, key), @contents.value(key)) and every mark in 0..@mark_count {
    is_marked = @leaves.has_mark(node, key, mark)
    is_marked == @contents.has_mark(key, mark) or is_marked == goal.has_mark(key, mark)
  }
}

spec fn Tree.summaries_lag(self, goal: Contents<V>) -> Bool {
  opaque

  every place: Place {
    if @has_place(place) { @is_exact(place, @contents) or @is_exact(place, goal) }
  }
}

spec fn Tree.notes_lag(self, goal: Contents<V>) -> Bool {
  opaque

  every place: Place, key: u64 {
    if @leads(place, key) {
      @notes_key(place, key, @contents) or @notes_key(place, key, goal)
    }
  }
}

// Whether a key's marks are as the goal has them.
spec fn Tree.is_changed_at(self, key: u64, goal: Contents<V>) -> Bool {
  opaque

  every place: Place {
    if @ends_at(place, key) {
      every mark in 0..@mark_count {
        @leaves.has_mark(@node_at(place), key, mark) == goal.has_mark(key, mark)
      }
    }
  }
}

// Whether a slot is noted, if a key would be late with some contents.
spec fn Tree.notes_key(self, place: Int, key: u64, contents: Contents<V>) -> Bool {
  if @would_be_late(contents, key) { @is_noted(place) }
}

spec fn Tree.is_noted(self, place: Int) -> Bool {
  @has_place(place) and has_bit(@branch_at(place).notes, place % slot_count)
}

// Whether a slot's summary is as it was, and it hasn't lost a note that matters.
spec fn Tree.keeps_slot(self, before: Tree<V>, place: Int) -> Bool {
  (every condition: Condition { @says(place, condition) == before.says(place, condition) })
    and @keeps_note(before, place)
}

spec fn Tree.keeps_note(self, before: Tree<V>, place: Int) -> Bool {
  if before.is_noted(place) { @is_noted(place) }
}

// Whether the summaries and the notes on the way to a key are right for some contents, from above
// one level up to another. `notes_lag` sees to the notes of a key that was late to begin with.
spec fn Tree.is_exact_on(self, key: u64, above: Int, up_to: Int, contents: Contents<V>) -> Bool {
  opaque

  every place: Place {
    if @leads(place, key) and above < @branch_at(place).span.level <= up_to {
      @is_exact(place, contents) and (@is_late(key) or @notes_key(place, key, contents))
    }
  }
}

// Whether the edit has yet to touch the summaries on the way to a key, from a level down.
spec fn Tree.is_untouched(self, key: u64, level: Int) -> Bool {
  @is_exact_on(key, 0, level, @contents)
}

// Whether the edit has finished with a key, from a level down.
spec fn Tree.is_finished(self, key: u64, level: Int, goal: Contents<V>) -> Bool {
  @is_exact_on(key, 0, level, goal) and @is_changed_at(key, goal)
}

// Whether the edit has only moved on, and has only touched summaries at or under some of a branch's
// slots.
spec fn Tree.advances(
  self,
  before: Tree<V>,
  branch: Int,
  touched: SlotSet,
  goal: Contents<V>,
) -> Bool {
  @has_same_links(before)
    and identical(@contents, before.contents)
    and @last_copy == before.last_copy
    and (every key: u64 {
      if before.is_changed_at(key, goal) { @is_changed_at(key, goal) }
    })
    and @only_touches(before, branch, touched)
}

spec fn Tree.only_touches(self, before: Tree<V>, branch: Int, touched: SlotSet) -> Bool {
  opaque

  every place: Place, key: u64 {
    if before.leads(place, key)
        and not (before.is_under(branch, touched, key)
          and before.branch_at(place).span.level <= before.level_of(branch)) {
      @keeps_slot(before, place)
    }
  }
}

spec fn Tree.is_under(self, branch: Int, some_slots: SlotSet, key: u64) -> Bool {
  @holds(branch, key) and has_bit(some_slots, @branches.items[branch].span.digit(key))
}

spec fn Tree.level_of(self, branch: Int) -> Int {
  if @branches.has(branch) { @branches.items[branch].span.level } else { 0 }
}

// Whether all that a slot leads to is in a range. A bucket may also hold its neighbors' keys.
spec fn Tree.is_covered(self, place: Int, keys: KeyRange) -> Bool {
  @has_place(place) and every key: u64 {
    if @leads(place, key) or (@node_at(place) is :bucket(_) and @branch_at(place).span.holds(key)) {
      keys.has(key)
    }
  }
}

// A higher slot that's on the way to one of a branch's keys is on the way to all of them.
proof fn nests<V: Owned>(tree: Tree<V>, low: Int, high: Int, key: u64) {
  require tree.is_linked(),
    tree.holds(low, key),
    tree.leads(high, key),
    tree.level_of(low) < tree.branch_at(high).span.level
  claim every other: u64 {
    if tree.holds(low, other) { tree.leads(high, other) }
  }

  decreases 10 - tree.level_of(low)

  goes_up(tree, tree.place_for(low, key), key)
  parent = tree.branches.items[low].parent
  prove tree.node_at(parent) == :branch(low) and tree.leads(parent, key)
  has_one_path(tree, parent, key)
  if parent != high { nests(tree, parent / slot_count, high, key) }
}

// What the edit hasn't touched is as right as it was.
proof fn keeps_untouched<V: Owned>(
  tree: Tree<V>,
  before: Tree<V>,
  branch: Int,
  touched: SlotSet,
  contents: Contents<V>,
) {
  require before.is_linked(),
    tree.has_same_links(before),
    identical(tree.contents, before.contents),
    tree.last_copy == before.last_copy,
    tree.only_touches(before, branch, touched)
  claim every key: u64, above: Int, up_to: Int {
    if before.is_exact_on(key, above, up_to, contents)
        and (not before.is_under(branch, touched, key) or above >= before.level_of(branch)) {
      tree.is_exact_on(key, above, up_to, contents)
    }
  }

  keeps_links(tree, before)
}

// There's nothing to do under a slot where no entry changes.
proof fn skips_slot<V: Owned>(tree: Tree<V>, place: Int, keys: KeyRange, change: Change) {
  spec goal = tree.goal(keys, change)

  require tree.is_changing(keys, change), tree.has_place(place)
  require every key: u64 {
    if tree.leads(place, key) { goal.is_alike_at(key, tree.contents) }
  }

  spec level = tree.branch_at(place).span.level
  claim every key: u64 {
    if tree.leads(place, key) { tree.is_finished(key, level, goal) }
  } by {
    if tree.leads(place, key) {
      has_one_path(tree, place, key)
      prove every lower: Place {
        if tree.leads(lower, key) and tree.branch_at(lower).span.level <= level {
          tree.is_exact(lower, goal)
        }
      } by {
        if tree.leads(lower, key) and tree.branch_at(lower).span.level <= level {
          if lower != place { nests(tree, lower / slot_count, place, key) }
          contents.are_alike_under(
            goal,
            tree.contents,
            tree.branch_at(lower).span,
            lower % slot_count,
          )
        }
      }
    }
  }
}

// A slot that a change can't affect has no entry to change, and one that's occupied has an entry.
proof fn reads_affected<V: Owned>(tree: Tree<V>, place: Int, keys: KeyRange, change: Change) {
  require tree.is_changing(keys, change), tree.has_place(place), tree.is_exact(place, tree.contents)

  spec branch = tree.branch_at(place)
  claim if branch.summary.has(place % slot_count, any_entry) {
    tree.node_at(place) != :empty
      and tree.says(place, any_entry)
      and any key: u64 { tree.leads(place, key) and tree.contents.has(key) }
  }

  claim if change.may_alter(branch.summary, place % slot_count) {
    branch.summary.has(place % slot_count, any_entry)
  } else {
    every key: u64 {
      if tree.leads(place, key) { tree.goal(keys, change).is_alike_at(key, tree.contents) }
    }
  }

  (slot, has_it, lacks_it) = (place % slot_count, having(change.mark), lacking(change.mark))
  prove every condition: Condition {
    if condition < tree.conditions_in_use() {
      branch.summary.has(slot, condition) == tree.contents.meets_under(branch.span, slot, condition)
    }
  }

  if branch.summary.has(slot, any_entry) {
    prove tree.contents.meets_under(branch.span, slot, any_entry)
    prove every key: u64 {
      if tree.ends_at(place, key) {
        tree.lags_at(tree.node_at(place), key, tree.goal(keys, change))
      }
    }
  }

  if not change.may_alter(branch.summary, slot) {
    prove every key: u64 {
      if tree.leads(place, key) {
        tree.contents.meets(key, change.source) == tree.contents.has_mark(key, change.mark)
      }
    } by {
      prove tree.contents.meets(key, has_it) == tree.contents.has_mark(key, change.mark)
      prove tree.contents.meets(key, lacks_it)
        == (tree.contents.has(key) and not tree.contents.has_mark(key, change.mark))
      prove tree.contents.meets(key, opposite(change.source))
        == (tree.contents.has(key) and not tree.contents.meets(key, change.source))
    }
  }
}

// Some summaries have been made right for the goal, and nothing else has changed.
proof fn records_goal<V: Owned>(
  tree: Tree<V>,
  before: Tree<V>,
  branch: Int,
  touched: SlotSet,
  keys: KeyRange,
  change: Change,
) {
  spec goal = before.goal(keys, change)

  require before.is_changing(keys, change),
    before.branches.has(branch),
    tree.has_same_entries(before)
  require every key: u64 {
    if before.is_under(branch, touched, key) {
      tree.notes_key(before.place_for(branch, key), key, goal)
    }
  }

  require every place: Place {
    if tree.has_place(place) {
      if place / slot_count == branch and has_bit(touched, place % slot_count) {
        tree.is_exact(place, goal)
      } else {
        tree.keeps_slot(before, place)
      }
    }
  }

  spec level = before.level_of(branch)
  claim tree.is_changing(keys, change) and tree.advances(before, branch, touched, goal)
  claim every key: u64 {
    if before.is_under(branch, touched, key) { tree.is_exact_on(key, level - 1, level, goal) }
  } by {
    if before.holds(branch, key) { has_one_path(before, before.place_for(branch, key), key) }
  }

  claim every key: u64 {
    if before.is_exact_on(key, 0, level - 1, goal) { tree.is_exact_on(key, 0, level - 1, goal) }
  }

  claim every key: u64 {
    if before.is_untouched(key, level - 1) { tree.is_untouched(key, level - 1) }
  }

  keeps_links(tree, before)
  prove tree.has_shape()
  prove tree.leaves_lag(goal)
  prove tree.only_touches(before, branch, touched)
}

// Whether some of a leaf's entries have been changed, and nothing else has.
spec fn Tree.has_applied(
  self,
  before: Tree<V>,
  node: Node,
  entries: SlotSet,
  change: Change,
) -> Bool {
  identical(self, Tree { ..before, leaves: @leaves })
    and @leaves.changes_one_mark(before.leaves, node, change.mark)
    and every position: Slot {
      has_bit(@leaves.marked(node, change.mark), position)
        == if has_bit(entries, position) {
          before.leaves.meets(node, position, change.source)
        } else {
          has_bit(before.leaves.marked(node, change.mark), position)
        }
    }
}

proof fn changes_leaf<V: Owned>(
  tree: Tree<V>,
  before: Tree<V>,
  place: Int,
  entries: SlotSet,
  keys: KeyRange,
  change: Change,
) {
  spec goal = before.goal(keys, change)
  spec node = before.node_at(place)

  require before.is_changing(keys, change),
    before.has_leaf_at(place),
    before.picks_in_range(place, entries, keys)
  require tree.has_applied(before, node, entries, change)

  claim tree.is_changing(keys, change)
  claim every key: u64 {
    if before.is_changed_at(key, goal) or before.leads(place, key) { tree.is_changed_at(key, goal) }
  } by {
    if before.leads(place, key) { has_one_path(before, place, key) }
  }

  keeps_links(tree, before)
  prove every other: Place {
    if tree.has_leaf_at(other) { tree.has_place(other) and tree.fits_leaf(other) }
  } by {
    if tree.has_leaf_at(other) { prove before.has_place(other) and before.fits_leaf(other) }
  }

  prove tree.has_shape()
  prove every other: Place, key: u64, mark: MarkIndex {
    if before.ends_at(other, key) and mark < tree.mark_count {
      is_marked = tree.leaves.has_mark(before.node_at(other), key, mark)
      is_marked == goal.has_mark(key, mark)
        or (other != place
          and is_marked == before.leaves.has_mark(before.node_at(other), key, mark))
    }
  } by {
    if before.ends_at(other, key) and mark < tree.mark_count {
      prove before.lags_at(before.node_at(other), key, goal)
    }
  }

  prove every other: Place, key: u64 {
    if tree.ends_at(other, key) { tree.lags_at(tree.node_at(other), key, goal) }
  }

  prove tree.summaries_lag(goal)
}

// Whether a set of a leaf's entries has none that's out of range, and has all the rest that are
// under one slot.
spec fn Tree.picks_in_range(self, place: Int, entries: SlotSet, keys: KeyRange) -> Bool {
  node = @node_at(place)
  @leaves.are_entries(node, entries)
    and (every key: u64 {
      if @leads(place, key) and keys.has(key) and @leaves.has_key(node, key) {
        has_bit(entries, @leaves.bit(node, key))
      }
    })
    and every other: Place, key: u64 {
      if @leads(other, key)
          and @node_at(other) == node
          and has_bit(entries, @leaves.bit(node, key)) {
        keys.has(key)
      }
    }
}

proof fn starts_change<V: Owned>(tree: Tree<V>, keys: KeyRange, change: Change) {
  require tree.is_sound(), change.fits(tree.mark_count)
  claim tree.is_changing(keys, change)
    and every key: u64 { tree.is_untouched(key, tree.level_of(tree.root)) }

  prove every place: Place, condition: Condition {
    if tree.has_place(place) and condition < tree.conditions_in_use() {
      tree.says(place, condition)
        == tree.contents.meets_under(tree.branch_at(place).span, place % slot_count, condition)
    }
  } by {
    if tree.has_place(place) and condition < tree.conditions_in_use() {
      summary_is_exact(tree, place, condition)
    }
  }

  prove tree.leaves_lag(tree.goal(keys, change))
}

// No note is missing for a new copy, since no entry will be late once it has reached every key.
proof fn starts_copy<V: Owned>(tree: Tree<V>, before: Tree<V>, keys: KeyRange, change: Change) {
  require before.is_sound(), change.fits(before.mark_count), keys == KeyRange.all()
  require identical(tree, Tree { ..before, last_copy: tree.last_copy })
  require tree.is_last_copy(change)

  claim tree.is_changing(keys, change)
    and every key: u64 { tree.is_untouched(key, tree.level_of(tree.root)) }

  starts_change(before, keys, change)
  keeps_links(tree, before)
}

// Once every key is finished, the goal can take the place of the contents.
proof fn ends_change<V: Owned>(
  tree: Tree<V>,
  changed: Tree<V>,
  before: Tree<V>,
  keys: KeyRange,
  change: Change,
) {
  spec goal = before.goal(keys, change)

  require before.is_valid(),
    changed.is_changing(keys, change),
    changed.has_same_links(before),
    identical(changed.contents, before.contents)
  require every key: u64 {
    if before.holds(before.root, key) {
      changed.is_finished(key, before.level_of(before.root), goal)
    }
  }

  require identical(tree, Tree { ..changed, contents: tree.contents }),
    identical(tree.contents, goal)

  claim tree.is_valid()

  keeps_links(tree, before)
  prove tree.has_shape()
  prove every place: Place, key: u64 {
    if changed.leads(place, key) {
      changed.is_exact(place, goal)
        and changed.notes_key(place, key, goal)
        and changed.is_changed_at(key, goal)
    }
  } by {
    if changed.leads(place, key) { is_under_root(before, place / slot_count) }
  }

  prove every place: Place, key: u64 {
    if tree.ends_at(place, key) { tree.agrees_at(tree.node_at(place), key) }
  }

  prove tree.agrees_with_contents()
  prove every place: Place {
    if tree.has_place(place) { tree.is_exact(place, goal) }
  } by {
    if tree.has_place(place) and not changed.is_exact(place, goal) {
      contents.are_alike_under(
        goal,
        before.contents,
        tree.branch_at(place).span,
        place % slot_count,
      )
    }
  }

  prove every place: Place, condition: Condition {
    if condition < tree.conditions_in_use() and tree.node_at(place) is :branch(child) {
      tree.says(place, condition) == tree.says_anywhere(child, condition)
    }
  } by {
    if condition < tree.conditions_in_use() and tree.node_at(place) is :branch(child) {
      sums_up_slots(tree, place, child, goal, condition)
    }
  }

  prove tree.has_every_note()
  prove every place: Place { tree.node_at(place) == :empty or tree.says(place, any_entry) } by {
    if tree.node_at(place) != :empty {
      summary_is_exact(before, place, any_entry)
      contents.meet_alike(
        goal,
        before.contents,
        tree.branch_at(place).span,
        place % slot_count,
        any_entry,
      )
    }
  }
}
