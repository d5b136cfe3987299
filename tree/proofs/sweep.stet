// The slots inside a range are changed from the top down, through a queue. A slot that's waiting
// has its own summary changed, and nothing under it yet.

part of tree

// A change of everything under some slots of one branch.
spec data Sweep { top: Int, covered: SlotSet, keys: KeyRange, change: Change }

spec fn Tree.is_queued(self, queue: [Link], next: Int, waiting: [Place]) -> Bool {
  next >= 0
    and queue.size == next + waiting.size
    and every at, place in waiting { queue[next + at].node() == @node_at(place) }
}

// Whether a list is an earlier one, followed by some of a branch's slots, once each.
spec fn adds_slots(waiting: [Place], before: [Place], branch: Int, added: SlotSet) -> Bool {
  waiting.size >= before.size
    and (every at, place in before { waiting[at] == place })
    and (every at in before.size..waiting.size {
      waiting[at] >= 0
        and waiting[at] / slot_count == branch
        and has_bit(added, waiting[at] % slot_count)
        and every earlier in before.size..at { waiting[earlier] != waiting[at] }
    })
    and every slot: Slot {
      if has_bit(added, slot) { waiting.has(branch * slot_count + slot) }
    }
}

spec fn Tree.is_waiting(self, sweep: Sweep, waiting: [Place]) -> Bool {
  (every place in waiting { @waits_at(place, sweep) }) and every later in 0..waiting.size {
    every earlier in 0..later { @are_apart(waiting[earlier], waiting[later]) }
  }
}

spec fn Tree.are_apart(self, place: Int, other: Int) -> Bool {
  opaque

  every key: u64 { not (@leads(place, key) and @leads(other, key)) }
}

spec fn Tree.waits_at(self, place: Int, sweep: Sweep) -> Bool {
  opaque

  if not @is_covered(place, sweep.keys) or @node_at(place) == :empty { return false }
  (level, top_level) = (@branch_at(place).span.level, @level_of(sweep.top))
  level <= top_level and every key: u64 {
    if @leads(place, key) {
      @is_under(sweep.top, sweep.covered, key)
        and @is_untouched(key, level - 1)
        and @is_exact_on(key, level - 1, top_level, @goal(sweep.keys, sweep.change))
    }
  }
}

// Whether each key that isn't finished is under a slot that's waiting.
spec fn Tree.has_lost_none(self, sweep: Sweep, waiting: [Place]) -> Bool {
  every key: u64 {
    if @is_under(sweep.top, sweep.covered, key) { @is_seen_to(key, sweep, waiting) }
  }
}

spec fn Tree.is_seen_to(self, key: u64, sweep: Sweep, waiting: [Place]) -> Bool {
  @is_finished(key, @level_of(sweep.top), @goal(sweep.keys, sweep.change))
    or any place in waiting { @leads(place, key) }
}

spec fn Tree.can_change_slots(
  self,
  branch: Int,
  covered: SlotSet,
  keys: KeyRange,
  change: Change,
) -> Bool {
  @is_changing(keys, change)
    and @branches.has(branch)
    and (every slot: Slot {
      if has_bit(covered, slot) { @is_covered(branch * slot_count + slot, keys) }
    })
    and every key: u64 {
      if @is_under(branch, covered, key) { @is_untouched(key, @level_of(branch)) }
    }
}

spec fn Tree.has_changed_slots(
  self,
  before: Tree<V>,
  branch: Int,
  covered: SlotSet,
  affected: SlotSet,
  keys: KeyRange,
  change: Change,
) -> Bool {
  (goal, level) = (before.goal(keys, change), before.level_of(branch))
  @is_changing(keys, change)
    and @advances(before, branch, covered, goal)
    and (every slot: Slot {
      if has_bit(affected, slot) {
        has_bit(covered, slot) and @node_at(branch * slot_count + slot) != :empty
      }
    })
    and every key: u64 {
      if before.is_under(branch, covered, key) {
        if before.is_under(branch, affected, key) {
          @is_exact_on(key, level - 1, level, goal) and @is_untouched(key, level - 1)
        } else {
          @is_finished(key, level, goal)
        }
      }
    }
}

// Whether the sweep has reached some slots, and is up to date everywhere else.
spec fn Tree.has_reached(
  self,
  sweep: Sweep,
  waiting: [Place],
  branch: Int,
  reached: SlotSet,
) -> Bool {
  @can_change_slots(branch, reached, sweep.keys, sweep.change)
    and @is_waiting(sweep, waiting)
    and @level_of(branch) <= @level_of(sweep.top)
    and every key: u64 {
      if @is_under(branch, reached, key) {
        @is_under(sweep.top, sweep.covered, key)
          and @is_exact_on(
            key,
            @level_of(branch),
            @level_of(sweep.top),
            @goal(sweep.keys, sweep.change),
          )
          and every place in waiting { not @leads(place, key) }
      } else {
        if @is_under(sweep.top, sweep.covered, key) { @is_seen_to(key, sweep, waiting) }
      }
    }
}

// If an entry will be late, the summary from before the change shows that it may.
proof fn foresees_late_entry<V: Owned>(
  tree: Tree<V>,
  branch: Int,
  covered: SlotSet,
  keys: KeyRange,
  change: Change,
  key: u64,
) {
  require tree.can_change_slots(branch, covered, keys, change), tree.is_under(branch, covered, key)

  spec was = tree.branches.items[branch]
  claim if tree.would_be_late(tree.goal(keys, change), key) {
    has_bit(
      tree.notes_after_change(was, change, covered, tree.is_last_copy(change)),
      was.span.digit(key),
    )
  }

  place = tree.place_for(branch, key)
  prove tree.leads(place, key) and tree.is_covered(place, keys) and keys.has(key)
  prove tree.is_exact(place, tree.contents)
  prove every condition: Condition {
    if condition < tree.conditions_in_use() and tree.contents.meets(key, condition) {
      has_bit(was.summary.meeting[condition], was.span.digit(key))
    }
  }

  if tree.last_copy is some(copied) and tree.would_be_late(tree.goal(keys, change), key) {
    prove tree.contents.meets(key, change.origin_of(having(copied.source)))
    prove tree.contents.meets(key, change.origin_of(lacking(copied.target)))
  }
}

proof fn copies_summaries<V: Owned>(
  tree: Tree<V>,
  before: Tree<V>,
  branch: Int,
  covered: SlotSet,
  affected: SlotSet,
  keys: KeyRange,
  change: Change,
) {
  spec goal = before.goal(keys, change)

  require before.can_change_slots(branch, covered, keys, change), tree.has_same_entries(before)

  spec was = before.branches.items[branch]

  require tree.branches.items[branch].notes
    == before.notes_after_change(was, change, covered, before.is_last_copy(change))
  require every place: Place {
    place / slot_count == branch or tree.keeps_note(before, place)
  }

  require affected & ~was.summary.occupied() == 0
  require every slot: Slot {
    if change.may_alter(was.summary, slot) { has_bit(affected, slot) }
  }

  require every place: Place, condition: Condition {
    is_copied = place / slot_count == branch and has_bit(covered, place % slot_count)
    tree.says(place, condition)
      == before.says(place, if is_copied { change.origin_of(condition) } else { condition })
  }

  claim tree.has_changed_slots(before, branch, covered, affected & covered, keys, change)

  keeps_links(tree, before)
  (span, level) = (before.branches.items[branch].span, before.level_of(branch))
  prove every slot: Slot {
    if has_bit(covered, slot) { before.is_exact(branch * slot_count + slot, before.contents) }
  } by {
    if has_bit(covered, slot) {
      is_untouched_at(before, branch * slot_count + slot, keys, change)
    }
  }

  prove every place: Place, condition: Condition {
    if tree.has_place(place)
        and place / slot_count == branch
        and has_bit(covered, place % slot_count)
        and condition < tree.conditions_in_use() {
      tree.says(place, condition) == goal.meets_under(span, place % slot_count, condition)
    }
  } by {
    if tree.has_place(place)
        and place / slot_count == branch
        and has_bit(covered, place % slot_count) {
      contents.meet_after_change(before.contents, keys, change, span, place % slot_count, condition)
    }
  }

  prove every key: u64 {
    if before.is_under(branch, covered, key) {
      tree.notes_key(before.place_for(branch, key), key, goal)
    }
  } by {
    if before.is_under(branch, covered, key) {
      foresees_late_entry(before, branch, covered, keys, change, key)
    }
  }

  records_goal(tree, before, branch, covered, keys, change)
  prove every slot: Slot {
    if has_bit(affected & covered, slot) { tree.node_at(branch * slot_count + slot) != :empty }
  } by {
    if has_bit(affected & covered, slot) {
      reads_affected(before, branch * slot_count + slot, keys, change)
    }
  }

  prove every key: u64 {
    if before.is_under(branch, covered, key) { before.is_untouched(key, level - 1) }
  }

  prove every key: u64 {
    if before.is_under(branch, covered, key) and not before.is_under(branch, affected, key) {
      tree.is_finished(key, level, goal)
    }
  } by {
    if before.is_under(branch, covered, key) and not before.is_under(branch, affected, key) {
      place = before.place_for(branch, key)
      reads_affected(before, place, keys, change)
      skips_slot(tree, place, keys, change)
    }
  }
}

proof fn takes_next<V: Owned>(tree: Tree<V>, sweep: Sweep, waiting: [Place]) {
  require waiting.size > 0,
    tree.is_changing(sweep.keys, sweep.change),
    tree.is_waiting(sweep, waiting),
    tree.has_lost_none(sweep, waiting)

  spec node = tree.node_at(waiting[0])
  claim if node is :branch(child) {
    tree.has_reached(sweep, waiting[1..], child, all_slots)
  } else {
    tree.leaves.has(node)
  }

  claim tree.leaves.blocks.mark_count == tree.mark_count

  (place, rest) = (waiting[0], waiting[1..])
  prove tree.waits_at(place, sweep) and tree.is_covered(place, sweep.keys) and node != :empty
  prove tree.is_waiting(sweep, rest)
  prove every other in rest { tree.are_apart(place, other) }
  if node is :branch(child) {
    prove tree.branches.has(child) and tree.level_of(child) == tree.branch_at(place).span.level - 1
    prove every key: u64 {
      tree.is_under(child, all_slots, key) == tree.leads(place, key)
    }

    prove every slot: Slot { tree.is_covered(child * slot_count + slot, sweep.keys) }
    prove every key: u64 {
      if tree.is_under(sweep.top, sweep.covered, key) and not tree.leads(place, key) {
        tree.is_seen_to(key, sweep, rest)
      }
    }
  }
}

proof fn steps_down<V: Owned>(
  tree: Tree<V>,
  before: Tree<V>,
  sweep: Sweep,
  rest: [Place],
  waiting: [Place],
  branch: Int,
  reached: SlotSet,
  affected: SlotSet,
) {
  require before.has_reached(sweep, rest, branch, reached),
    adds_slots(waiting, rest, branch, affected)
  require tree.has_changed_slots(before, branch, reached, affected, sweep.keys, sweep.change)
  claim tree.is_waiting(sweep, waiting) and tree.has_lost_none(sweep, waiting)

  (goal, level, top_level) =
    (before.goal(sweep.keys, sweep.change), before.level_of(branch), before.level_of(sweep.top))
  keeps_untouched(tree, before, branch, reached, goal)
  keeps_untouched(tree, before, branch, reached, before.contents)

  prove every at, place in waiting { tree.waits_at(place, sweep) } by {
    if at < rest.size {
      prove before.waits_at(rest[at], sweep)
      prove every key: u64 {
        if before.leads(place, key) { not before.is_under(branch, reached, key) }
      }
    } else {
      prove place == branch * slot_count + place % slot_count
        and has_bit(affected, place % slot_count)
      prove before.is_covered(place, sweep.keys)

      prove every key: u64 {
        if tree.leads(place, key) { tree.is_exact_on(key, level - 1, top_level, goal) }
      }
    }
  }

  prove every later in 0..waiting.size {
    every earlier in 0..later { tree.are_apart(waiting[earlier], waiting[later]) }
  } by {
    if later < rest.size { prove before.are_apart(rest[earlier], rest[later]) }
  }

  prove every key: u64 {
    if tree.is_under(sweep.top, sweep.covered, key) { tree.is_seen_to(key, sweep, waiting) }
  } by {
    if before.is_under(branch, affected, key) {
      prove waiting.has(before.place_for(branch, key))
        and tree.leads(before.place_for(branch, key), key)
    } else if before.is_under(branch, reached, key) {
      joins_levels(tree, key, 0, level, top_level, goal)
    } else if before.is_under(sweep.top, sweep.covered, key) {
      prove before.is_seen_to(key, sweep, rest)
    }
  }
}

proof fn joins_levels<V: Owned>(
  tree: Tree<V>,
  key: u64,
  low: Int,
  middle: Int,
  high: Int,
  contents: Contents<V>,
) {
  require tree.is_exact_on(key, low, middle, contents),
    tree.is_exact_on(key, middle, high, contents)
  claim tree.is_exact_on(key, low, high, contents)
}

proof fn sweeps_leaf<V: Owned>(
  tree: Tree<V>,
  before: Tree<V>,
  sweep: Sweep,
  waiting: [Place],
  entries: SlotSet,
) {
  spec goal = before.goal(sweep.keys, sweep.change)

  require waiting.size > 0,
    before.is_changing(sweep.keys, sweep.change),
    before.is_waiting(sweep, waiting),
    before.has_lost_none(sweep, waiting)

  spec node = before.node_at(waiting[0])

  require node is not :branch(_),
    every position: Slot {
      has_bit(entries, position) == before.leaves.has_entry(node, position)
    }

  require tree.has_applied(before, node, entries, sweep.change)

  claim tree.is_changing(sweep.keys, sweep.change) and tree.advances(before, sweep.top, 0, goal)
  claim tree.is_waiting(sweep, waiting[1..]) and tree.has_lost_none(sweep, waiting[1..])

  (place, rest) = (waiting[0], waiting[1..])
  prove before.waits_at(place, sweep)
    and before.is_covered(place, sweep.keys)
    and before.has_leaf_at(place)
  changes_leaf(tree, before, place, entries, sweep.keys, sweep.change)
  keeps_untouched(tree, before, sweep.top, 0, goal)
  keeps_untouched(tree, before, sweep.top, 0, before.contents)
  prove every other in rest { tree.waits_at(other, sweep) } by {
    prove before.waits_at(other, sweep)
  }

  prove every later in 0..rest.size {
    every earlier in 0..later { tree.are_apart(rest[earlier], rest[later]) }
  } by {
    prove before.are_apart(waiting[earlier + 1], waiting[later + 1])
  }

  prove every key: u64 {
    if tree.is_under(sweep.top, sweep.covered, key) { tree.is_seen_to(key, sweep, rest) }
  } by {
    if before.leads(place, key) {
      has_one_path(before, place, key)
      level = before.branch_at(place).span.level
      joins_levels(tree, key, 0, level - 1, before.level_of(sweep.top), goal)
    } else if before.is_under(sweep.top, sweep.covered, key) {}
  }
}
