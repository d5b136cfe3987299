// The slots at the ends of a range are changed from the bottom up.

part of tree

// Whether a slot has a link, and an entry under it.
spec fn Tree.is_in_use(self, place: Int) -> Bool {
  @has_place(place)
    and @node_at(place) != :empty
    and any key: u64 { @leads(place, key) and @contents.has(key) }
}

// Whether some slots of a branch are untouched, and the rest are finished.
spec fn Tree.has_left(self, branch: Int, left: SlotSet, goal: Contents<V>) -> Bool {
  every key: u64 {
    if @holds(branch, key) {
      if @is_under(branch, left, key) {
        @is_untouched(key, @level_of(branch))
      } else {
        @is_finished(key, @level_of(branch), goal)
      }
    }
  }
}

spec fn Tree.should_say(
  self,
  place: Int,
  condition: Condition,
  keys: KeyRange,
  change: Change,
) -> Bool {
  @has_place(place)
    and @goal(keys, change).meets_under(@branch_at(place).span, place % slot_count, condition)
}

spec fn Tree.should_note(self, place: Int, keys: KeyRange, change: Change) -> Bool {
  any key: u64 {
    @leads(place, key) and @would_be_late(@goal(keys, change), key)
  }
}

// Whether all that's under a slot is finished, though its own summary is as it was.
spec fn Tree.has_changed_under(
  self,
  before: Tree<V>,
  place: Int,
  keys: KeyRange,
  change: Change,
) -> Bool {
  goal = before.goal(keys, change)
  @is_changing(keys, change)
    and @has_place(place)
    and @advances(before, place / slot_count, slots.only(place % slot_count), goal)
    and (every condition: Condition { @says(place, condition) == before.says(place, condition) })
    and every key: u64 {
      if @leads(place, key) { @is_finished(key, @branch_at(place).span.level - 1, goal) }
    }
}

proof fn advances_on<V: Owned>(
  tree: Tree<V>,
  middle: Tree<V>,
  before: Tree<V>,
  inner: Int,
  inner_slots: SlotSet,
  outer: Int,
  outer_slots: SlotSet,
  goal: Contents<V>,
) {
  require before.is_linked(),
    middle.advances(before, outer, outer_slots, goal),
    tree.advances(middle, inner, inner_slots, goal)
  require middle.level_of(inner) <= middle.level_of(outer)
  require every key: u64 {
    if middle.is_under(inner, inner_slots, key) { middle.is_under(outer, outer_slots, key) }
  }

  claim tree.advances(before, outer, outer_slots, goal)

  keeps_links(middle, before)
}

// A slot that's out of range, or that the change can't affect, is finished from the start.
proof fn skips_slots<V: Owned>(
  tree: Tree<V>,
  branch: Int,
  affected: SlotSet,
  pending: SlotSet,
  keys: KeyRange,
  change: Change,
) {
  require tree.is_changing(keys, change), tree.branches.has(branch)
  require every key: u64 {
    if tree.holds(branch, key) { tree.is_untouched(key, tree.level_of(branch)) }
  }

  require every slot: Slot {
    has_bit(affected, slot) == change.may_alter(tree.branches.items[branch].summary, slot)
  }

  require every slot: Slot {
    if has_bit(pending, slot) { has_bit(affected, slot) }
  }

  require every key: u64 {
    if keys.has(key) and tree.is_under(branch, affected, key) {
      tree.is_under(branch, pending, key)
    }
  }

  claim tree.has_left(branch, pending, tree.goal(keys, change))
  claim every slot: Slot {
    if has_bit(pending, slot) { tree.is_in_use(branch * slot_count + slot) }
  } by {
    is_untouched_at(tree, branch * slot_count + slot, keys, change)
    reads_affected(tree, branch * slot_count + slot, keys, change)
  }

  prove every key: u64 {
    if tree.holds(branch, key) and not tree.is_under(branch, pending, key) {
      tree.is_finished(key, tree.level_of(branch), tree.goal(keys, change))
    }
  } by {
    if tree.holds(branch, key) and not tree.is_under(branch, pending, key) {
      place = tree.place_for(branch, key)
      reads_affected(tree, place, keys, change)
      skips_slot(tree, place, keys, change)
    }
  }
}

// This also covers the top level's slots that no key reaches.
proof fn is_untouched_at<V: Owned>(tree: Tree<V>, place: Int, keys: KeyRange, change: Change) {
  require tree.is_changing(keys, change), tree.has_place(place)
  require every key: u64 {
    if tree.leads(place, key) { tree.is_untouched(key, tree.branch_at(place).span.level) }
  }

  claim tree.is_exact(place, tree.contents)

  if not tree.is_exact(place, tree.contents) {
    contents.are_alike_under(
      tree.goal(keys, change),
      tree.contents,
      tree.branch_at(place).span,
      place % slot_count,
    )
  }
}

proof fn enters_child<V: Owned>(
  tree: Tree<V>,
  place: Int,
  child: Int,
  left: SlotSet,
  goal: Contents<V>,
) {
  require tree.is_linked(), tree.has_place(place), tree.node_at(place) == :branch(child)
  require tree.has_left(place / slot_count, left, goal), has_bit(left, place % slot_count)
  claim tree.branches.has(child) and tree.level_of(child) < tree.branch_at(place).span.level
  claim every key: u64 {
    if tree.holds(child, key) { tree.is_untouched(key, tree.level_of(child)) }
  }
}

proof fn finishes_leaf<V: Owned>(
  tree: Tree<V>,
  before: Tree<V>,
  place: Int,
  keys: KeyRange,
  change: Change,
) {
  spec goal = before.goal(keys, change)

  require before.is_linked(),
    before.has_place(place),
    before.has_leaf_at(place),
    tree.is_changing(keys, change)
  require identical(tree, Tree { ..before, leaves: tree.leaves })
  require every key: u64 {
    if before.is_changed_at(key, goal) or before.leads(place, key) { tree.is_changed_at(key, goal) }
  }

  claim tree.has_changed_under(before, place, keys, change)

  prove tree.only_touches(before, place / slot_count, slots.only(place % slot_count))
  prove every key: u64 {
    if tree.leads(place, key) {
      tree.is_exact_on(key, 0, tree.branch_at(place).span.level - 1, goal)
    }
  } by {
    if tree.leads(place, key) { has_one_path(before, place, key) }
  }
}

proof fn finds_late_entry<V: Owned>(
  tree: Tree<V>,
  place: Int,
  entries: SlotSet,
  goal: Contents<V>,
) {
  require tree.has_leaf_at(place), tree.fits_copy(), tree.lists_entries(place, entries, goal)
  require every key: u64 {
    if tree.leads(place, key) { tree.is_changed_at(key, goal) }
  }

  spec late = entries & tree.late_positions(tree.node_at(place))
  claim every key: u64 {
    if tree.leads(place, key) and tree.would_be_late(goal, key) { late != 0 }
  }
}

proof fn changes_child<V: Owned>(
  tree: Tree<V>,
  before: Tree<V>,
  place: Int,
  child: Int,
  keys: KeyRange,
  change: Change,
) {
  spec goal = before.goal(keys, change)

  require before.is_linked(), before.node_at(place) == :branch(child), before.is_in_use(place)
  require tree.is_changing(keys, change), tree.advances(before, child, all_slots, goal)
  require every key: u64 {
    if tree.holds(child, key) { tree.is_finished(key, before.level_of(child), goal) }
  }

  claim tree.has_changed_under(before, place, keys, change)
  claim tree.says_anywhere(child, having(change.mark))
    == tree.should_say(place, having(change.mark), keys, change)
  claim tree.says_anywhere(child, lacking(change.mark))
    == tree.should_say(place, lacking(change.mark), keys, change)
  claim if tree.should_note(place, keys, change) { tree.branches.items[child].notes != 0 }

  keeps_links(tree, before)
  prove tree.branches.has(child)
    and before.level_of(child) == before.branch_at(place).span.level - 1
  prove every key: u64 { before.holds(child, key) == before.leads(place, key) }
  prove tree.only_touches(before, place / slot_count, slots.only(place % slot_count))
  span = tree.branches.items[child].span
  prove every slot: Slot { tree.is_exact(child * slot_count + slot, goal) } by {
    if not tree.is_exact(child * slot_count + slot, goal) {
      contents.are_alike_under(goal, tree.contents, span, slot)
    }
  }

  sums_up_slots(tree, place, child, goal, having(change.mark))
  prove every key: u64 {
    if tree.leads(place, key) and tree.would_be_late(goal, key) {
      tree.branches.items[child].notes != 0
    }
  } by {
    if tree.leads(place, key) {
      prove tree.leads(tree.place_for(child, key), key)
      prove tree.notes_key(tree.place_for(child, key), key, goal)
    }
  }
}

// Recording the mark for a slot finishes it, once all that's under it is finished.
proof fn finishes_slot<V: Owned>(
  tree: Tree<V>,
  changed: Tree<V>,
  before: Tree<V>,
  place: Int,
  left: SlotSet,
  keys: KeyRange,
  change: Change,
) {
  spec goal = before.goal(keys, change)
  spec branch = place / slot_count

  require before.is_changing(keys, change),
    before.is_in_use(place),
    before.has_left(branch, left, goal),
    has_bit(left, place % slot_count)

  spec just_this = slots.only(place % slot_count)

  require changed.has_changed_under(before, place, keys, change), tree.has_same_entries(changed)
  require if changed.should_note(place, keys, change) { tree.is_noted(place) }
  require every other: Place { other == place or tree.keeps_note(changed, other) }
  require every other: Place, condition: Condition {
    tree.says(other, condition)
      == if other == place and condition / 2 - 1 == change.mark {
        changed.should_say(place, condition, keys, change)
      } else {
        changed.says(other, condition) or (other == place and condition == any_entry)
      }
  }

  claim tree.is_changing(keys, change) and tree.advances(before, branch, just_this, goal)
  claim tree.has_left(branch, left & ~just_this, goal)

  keeps_links(changed, before)
  keeps_links(tree, changed)
  (span, level) = (before.branch_at(place).span, before.level_of(branch))
  prove every condition: Condition {
    if condition < tree.conditions_in_use() {
      tree.says(place, condition) == goal.meets_under(span, place % slot_count, condition)
    }
  } by {
    if condition / 2 - 1 != change.mark {
      contents.meet_alike(goal, before.contents, span, place % slot_count, condition)
    }
  }

  prove tree.is_exact(place, goal) and identical(goal, changed.goal(keys, change))

  records_goal(tree, changed, branch, just_this, keys, change)
  advances_on(tree, changed, before, branch, just_this, branch, just_this, goal)
  keeps_untouched(tree, before, branch, just_this, goal)
  keeps_untouched(tree, before, branch, just_this, before.contents)
  prove every key: u64 {
    if tree.leads(place, key) { tree.is_finished(key, level, goal) }
  } by {
    if tree.leads(place, key) {
      prove tree.is_exact_on(key, 0, level - 1, goal)
        and tree.is_exact_on(key, level - 1, level, goal)
    }
  }
}
