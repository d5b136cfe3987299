// Adding or dropping a branch leaves every entry as it was.

part of tree

// The part of a tree's order that still holds while a branch isn't linked in.
spec fn Tree.has_branch_list(self) -> Bool {
  @branches.is_valid() and @links.size == @branches.items.size * slot_count and @has_shortcuts()
}

spec fn Tree.keeps_branches_but(self, before: Tree<V>, first: Int, second: Int) -> Bool {
  every index: Int {
    if index != first and index != second {
      @branches.has(index) == before.branches.has(index)
        and if @branches.has(index) { @branches.items[index] == before.branches.items[index] }
    }
  }
}

spec fn Tree.has_same_leaves(self, before: Tree<V>) -> Bool {
  identical(@leaves, before.leaves)
    and identical(@contents, before.contents)
    and @last_copy == before.last_copy
    and @mark_count == before.mark_count
}

spec fn Tree.has_same_root(self, before: Tree<V>) -> Bool {
  @root == before.root
    and @branches.has(@root)
    and before.branches.has(@root)
    and @branches.items[@root].span == before.branches.items[@root].span
}

spec fn Tree.has_entries(self) -> Bool {
  any key: u64 { @contents.has(key) }
}

spec fn Tree.is_blank(self, branch: Int) -> Bool {
  every place: Place {
    if place >= 0 and place / slot_count == branch { @node_at(place) == :empty }
  }
}

proof fn plants_root<V: Owned>(tree: Tree<V>, before: Tree<V>) {
  require before.is_sound(),
    before.links.size == 0,
    tree.has_branch_list(),
    tree.has_same_leaves(before)
  require every place: Place { tree.node_at(place) == :empty }
  require every index: Int { tree.branches.has(index) == (index == tree.root) }
  require tree.branches.has(tree.root)

  spec root = tree.branches.items[tree.root]

  require root.parent == nowhere,
    root.span.first_key == 0,
    root.span.level >= 1,
    root.summary.occupied() == 0

  claim tree.is_sound() and tree.is_full()

  prove not before.has_entries() and before.leaves.blocks.places.size == 0

  prove tree.agrees_with_contents()
}

proof fn raises_root<V: Owned>(tree: Tree<V>, before: Tree<V>) {
  require before.is_sound(),
    before.is_full(),
    before.has_entries(),
    tree.has_branch_list(),
    tree.has_same_leaves(before)
  require before.branches.has(before.root),
    not before.branches.has(tree.root),
    tree.branches.has(tree.root),
    tree.branches.has(before.root)

  spec root = tree.branches.items[tree.root]
  spec child = before.branches.items[before.root]
  spec top = tree.root * slot_count

  require tree.keeps_branches_but(before, tree.root, before.root),
    tree.branches.items[before.root] == Branch { ..child, parent: top }
  require tree.node_at(top) == :branch(before.root), tree.relinks_only(top, before)
  require root.parent == nowhere,
    child.notes == 0 or has_bit(root.notes, 0),
    root.span.first_key == 0,
    root.span.is_parent_of(0, child.span)
  require root.summary.is_above(child.summary, tree.conditions_in_use())

  claim tree.is_sound() and tree.is_full()

  prove before.is_blank(tree.root)
  prove every place: Place {
    if before.has_place(place) {
      tree.has_place(place)
        and tree.branch_at(place).span == before.branch_at(place).span
        and tree.branch_at(place).summary == before.branch_at(place).summary
        and tree.branch_at(place).notes == before.branch_at(place).notes
    }
  }

  prove tree.is_linked()
  keeps_leaves(tree, before)
  prove every key: u64 {
    if tree.contents.has(key) { root.span.leads(0, key) }
  }

  prove every place: Place, key: u64 {
    if tree.ends_at(place, key) { tree.agrees_at(tree.node_at(place), key) }
  } by {
    if tree.ends_at(place, key) and before.has_place(place) {
      prove before.agrees_at(before.node_at(place), key)
    }
  }

  prove tree.agrees_with_contents()
  prove every place: Place {
    if tree.has_place(place) and tree.node_at(place) is not :branch(_) {
      tree.is_exact(place, tree.contents)
    }
  }

  prove tree.sums_up_leaves(except: nowhere)
  prove tree.sums_up_branches(except: nowhere)
  prove every key: u64 {
    if before.is_late(key) { root.span.leads(0, key) and child.notes != 0 }
  } by {
    if before.is_late(key) {
      prove before.leads(before.place_for(before.root, key), key)
      prove has_bit(child.notes, child.span.digit(key))
    }
  }

  prove tree.has_every_note()
  root_is_occupied(before)
}

// Leaves stay in order as branches come and go, if their own slots don't change.
proof fn keeps_leaves<V: Owned>(tree: Tree<V>, before: Tree<V>) {
  require before.has_leaves(), before.shares_in_order(), tree.has_same_leaves(before)
  require every place: Place {
    if tree.has_leaf_at(place) or before.has_leaf_at(place) {
      tree.node_at(place) == before.node_at(place)
        and tree.has_place(place)
        and before.has_place(place)
        and tree.branch_at(place).span == before.branch_at(place).span
    }
  }

  require every low: Place, middle: Place, high: Place {
    if low < middle < high
        and before.has_leaf_at(low)
        and before.node_at(low) == before.node_at(high) {
      tree.node_at(middle) == before.node_at(middle)
    }
  }

  claim tree.has_leaves() and tree.shares_in_order()
}

// The root's occupied slots are those that lead to an entry.
proof fn root_is_occupied<V: Owned>(tree: Tree<V>) {
  require tree.is_sound(), tree.branches.has(tree.root)

  spec root = tree.branches.items[tree.root]
  claim every slot: Slot {
    has_bit(root.summary.occupied(), slot) == tree.contents.meets_under(root.span, slot, any_entry)
  } by {
    summary_is_exact(tree, tree.root * slot_count + slot, any_entry)
  }

  claim every key: u64 {
    if tree.contents.has(key) {
      root.span.holds(key) and has_bit(root.summary.occupied(), root.span.digit(key))
    }
  }

  claim if tree.has_entries() { root.summary.occupied() != 0 }
}

proof fn lowers_root<V: Owned>(tree: Tree<V>, before: Tree<V>) {
  spec top = before.root * slot_count

  require before.is_sound(), before.is_full(), tree.has_branch_list(), tree.has_same_leaves(before)
  require before.branches.has(before.root),
    before.branches.items[before.root].summary.occupied() == slots.only(0)
  require before.node_at(top) == :branch(tree.root),
    tree.node_at(top) == :empty,
    tree.relinks_only(top, before)
  require not tree.branches.has(before.root),
    tree.branches.has(tree.root),
    before.branches.has(tree.root),
    tree.keeps_branches_but(before, tree.root, before.root)
  require tree.branches.items[tree.root]
    == Branch { ..before.branches.items[tree.root], parent: nowhere }

  claim tree.is_sound() and tree.is_full()

  (was, root) = (before.branches.items[before.root], tree.branches.items[tree.root])

  prove tree.is_blank(before.root)
  prove was.span.is_parent_of(0, root.span)
  starts_at_first_key(was.span)
  starts_at_first_key(root.span)
  prove every place: Place {
    if tree.has_place(place) {
      before.has_place(place)
        and tree.branch_at(place).span == before.branch_at(place).span
        and tree.branch_at(place).summary == before.branch_at(place).summary
        and tree.branch_at(place).notes == before.branch_at(place).notes
    }
  }

  prove tree.is_linked()
  keeps_leaves(tree, before)
  root_is_occupied(before)
  prove every key: u64 {
    if tree.contents.has(key) { root.span.holds(key) }
  }

  prove tree.agrees_with_contents()
  prove tree.sums_up_branches(except: nowhere)
  prove tree.has_every_note()
}

// A bucket that one slot has to itself moves down into a new branch.
proof fn deepens_bucket<V: Owned>(
  tree: Tree<V>,
  before: Tree<V>,
  place: Int,
  index: Int,
  added: Int,
) {
  require before.is_sound(),
    before.is_full(),
    before.node_at(place) == :bucket(index),
    before.has_place(place),
    before.leaves.has(:bucket(index))
  require before.has_bucket_at(place, is_shared: false),
    tree.has_branch_list(),
    tree.has_same_leaves(before),
    tree.root == before.root
  require not before.branches.has(added),
    tree.branches.has(added),
    tree.keeps_branches_but(before, added, added)

  spec branch = tree.branches.items[added]
  spec bucket = before.leaves.buckets.items[index]

  require branch.parent == place, branch.span.level >= 1
  require has_slots_of(
    branch.notes,
    bucket.keys,
    before.late_positions(:bucket(index)) & bucket.entries(),
    branch.span,
  )
  require before.branch_at(place).span.is_parent_of(place % slot_count, branch.span)
  require summarizes(branch.summary, bucket, branch.span, tree.conditions_in_use())
  require tree.node_at(place) == :branch(added)
  require every other: Place {
    is_moved = other >= 0
      and other / slot_count == added
      and has_bit(branch.summary.occupied(), other % slot_count)
    other == place
      or tree.node_at(other) == if is_moved { :bucket(index) } else { before.node_at(other) }
  }

  claim tree.is_sound() and tree.is_full()

  node = Node.bucket(index)
  spans_bucket(before, place, index)
  prove before.is_blank(added)
  prove every other: Place {
    if before.node_at(other) == node { other == place }
  }

  prove every other: Place {
    if before.has_place(other) {
      tree.has_place(other) and tree.branch_at(other) == before.branch_at(other)
    }
  }

  prove tree.is_linked()
  prove every key: u64 {
    if before.leaves.has_key(node, key) {
      branch.span.holds(key) and has_bit(branch.summary.occupied(), branch.span.digit(key))
    }
  } by {
    if before.leaves.has_key(node, key) {
      prove meets_in(bucket, branch.span, branch.span.digit(key), any_entry)
    }
  }

  prove every other: Place {
    if tree.has_leaf_at(other) { tree.has_place(other) and tree.fits_leaf(other) }
  } by {
    if tree.has_leaf_at(other) and other / slot_count != added {
      prove before.has_place(other) and before.fits_leaf(other)
    }
  }

  prove tree.has_leaves()
  prove tree.shares_in_order()
  prove every key: u64 {
    if branch.span.holds(key) { before.agrees_at(node, key) }
  }

  prove every other: Place, key: u64 {
    if tree.ends_at(other, key) { tree.agrees_at(tree.node_at(other), key) }
  } by {
    if tree.ends_at(other, key) and before.has_place(other) {
      prove before.agrees_at(before.node_at(other), key)
    }
  }

  prove tree.agrees_with_contents()
  prove every slot: Slot, condition: Condition {
    if condition < tree.conditions_in_use() {
      tree.says(added * slot_count + slot, condition)
        == tree.contents.meets_under(branch.span, slot, condition)
    }
  } by {
    if condition < tree.conditions_in_use() {
      bucket_meets(before, index, branch.span, slot, condition)
    }
  }

  prove every other: Place {
    if tree.has_place(other) and tree.node_at(other) is not :branch(_) {
      tree.is_exact(other, tree.contents)
    }
  }

  prove every condition: Condition {
    if condition < tree.conditions_in_use() {
      tree.says(place, condition) == tree.says_anywhere(added, condition)
    }
  } by {
    if condition < tree.conditions_in_use() {
      sums_up_slots(tree, place, added, tree.contents, condition)
    }
  }

  prove tree.sums_up_branches(except: nowhere)
  notes_bucket(before, index, branch.span, branch.notes)
  prove tree.has_every_note()
}

spec fn has_slots_of(found: SlotSet, keys: Keys, entries: SlotSet, span: Span) -> Bool {
  every position in 0..keys.size {
    if has_bit(entries, position) { has_bit(found, span.digit(keys.key(position))) }
  }
}

proof fn notes_bucket<V: Owned>(tree: Tree<V>, index: Int, span: Span, noted: SlotSet) {
  require tree.leaves.has(:bucket(index)), tree.fits_copy()
  require every key: u64 {
    if span.holds(key) { tree.agrees_at(:bucket(index), key) }
  }

  spec bucket = tree.leaves.buckets.items[index]

  require has_slots_of(
    noted,
    bucket.keys,
    tree.late_positions(:bucket(index)) & bucket.entries(),
    span,
  )

  claim every key: u64 {
    if span.holds(key) and tree.is_late(key) { has_bit(noted, span.digit(key)) }
  }
}

proof fn bucket_meets<V: Owned>(
  tree: Tree<V>,
  index: Int,
  span: Span,
  slot: Slot,
  condition: Condition,
) {
  require tree.leaves.has(:bucket(index)),
    condition < tree.conditions_in_use(),
    tree.leaves.blocks.mark_count == tree.mark_count
  require every key: u64 {
    if span.holds(key) { tree.agrees_at(:bucket(index), key) }
  }

  spec bucket = tree.leaves.buckets.items[index]
  claim meets_in(bucket, span, slot, condition) == tree.contents.meets_under(span, slot, condition)

  prove every key: u64 {
    if span.holds(key) {
      tree.contents.meets(key, condition)
        == (bucket.has(key) and is_met(condition, bucket.marks, bucket.keys.position(key)))
    }
  }
}

// Whether any of a bucket's entries under a slot meets a condition.
spec fn meets_in<V: Owned>(bucket: Bucket<V>, span: Span, slot: Int, condition: Condition) -> Bool {
  opaque

  any key: u64 {
    span.leads(slot, key)
      and bucket.has(key)
      and is_met(condition, bucket.marks, bucket.keys.position(key))
  }
}

spec fn summarizes<V: Owned>(summary: Summary, bucket: Bucket<V>, span: Span, count: Int) -> Bool {
  every slot: Slot, condition: Condition {
    if condition < count {
      has_bit(summary.meeting[condition], slot) == meets_in(bucket, span, slot, condition)
    }
  }
}

// Whether a slot has lost its link, and its summary has yet to say that it's empty.
spec fn Tree.is_emptied_at(self, place: Int) -> Bool {
  @is_sound_but(place)
    and @is_full()
    and @has_place(place)
    and @node_at(place) == :empty
    and @says_no_marks(place)
}

spec fn Tree.says_no_marks(self, place: Int) -> Bool {
  every condition: Condition {
    if any_entry < condition < @conditions_in_use() { not @says(place, condition) }
  }
}

proof fn unlinks_leaf<V: Owned>(tree: Tree<V>, before: Tree<V>, place: Int) {
  spec node = before.node_at(place)

  require before.is_sound_but(place),
    before.is_full(),
    before.has_place(place),
    node is :bucket(_) | :cluster(_)
  require every key: u64 {
    if before.leads(place, key) { not before.contents.has(key) }
  }

  require tree.has_same_branches(before),
    tree.relinks_only(place, before),
    tree.node_at(place) == :empty
  require identical(tree.leaves, before.leaves)
    or (tree.leaves.keeps_all_but(before.leaves, node)
      and (node is :cluster(_) or every key: u64 { not before.leaves.has_key(node, key) }))

  claim tree.is_sound_but(place) and tree.is_full()

  keeps_branches(tree, before, place)
  prove every other: Place {
    if tree.has_leaf_at(other) {
      tree.has_place(other)
        and tree.fits_leaf(other)
        and tree.leaves.keeps(tree.node_at(other), before.leaves, tree.node_at(other))
    }
  } by {
    if tree.has_leaf_at(other) {
      has_a_key(before, other, stale: place)
      prove every key: u64 {
        if before.leads(place, key) {
          before.agrees_at(node, key) and not before.leaves.has_key(node, key)
        }
      }
    }
  }

  prove tree.has_leaves()
  prove tree.shares_in_order()
  prove every other: Place, key: u64 {
    if tree.ends_at(other, key) { tree.agrees_at(tree.node_at(other), key) }
  } by {
    if tree.ends_at(other, key) { prove before.agrees_at(before.node_at(other), key) }
  }

  prove tree.agrees_with_contents()
}

// A branch whose only occupied slot has been emptied holds nothing.
proof fn holds_nothing<V: Owned>(tree: Tree<V>, place: Int) {
  require tree.is_emptied_at(place), tree.has_place(place)

  spec branch = tree.branch_at(place)

  require branch.summary.occupied() & ~slots.only(place % slot_count) == 0

  claim tree.is_blank(place / slot_count)
  claim if branch.parent == nowhere { not tree.has_entries() }
  claim every key: u64 {
    if branch.span.holds(key) { not tree.contents.has(key) }
  }

  claim every condition: Condition {
    if any_entry < condition < tree.conditions_in_use() { branch.summary.meeting[condition] == 0 }
  }

  prove every slot: Slot {
    slot == place % slot_count or not has_bit(branch.summary.occupied(), slot)
  }

  prove tree.is_blank(place / slot_count)
  prove every key: u64 {
    if branch.span.holds(key) { not tree.contents.has(key) }
  } by {
    if branch.span.holds(key) {
      reaches_entry(tree, tree.place_for(place / slot_count, key), key)
    }
  }
}

proof fn drops_branch<V: Owned>(tree: Tree<V>, before: Tree<V>, place: Int) {
  require before.is_emptied_at(place), before.has_place(place)

  spec dropped = place / slot_count
  spec parent = before.branch_at(place).parent

  require before.branch_at(place).summary.occupied() & ~slots.only(place % slot_count) == 0,
    parent != nowhere
  require tree.has_branch_list(), tree.has_same_leaves(before), tree.root == before.root
  require not tree.branches.has(dropped), tree.keeps_branches_but(before, dropped, dropped)
  require tree.node_at(parent) == :empty, tree.relinks_only(parent, before)

  claim tree.is_emptied_at(parent)
    and tree.branch_at(parent).span.level > before.branch_at(place).span.level

  holds_nothing(before, place)
  prove before.node_at(parent) == :branch(dropped) and tree.has_place(parent)
  prove every other: Place {
    if tree.has_place(other) {
      before.has_place(other) and tree.branch_at(other) == before.branch_at(other)
    }
  }

  prove tree.is_linked()
  keeps_leaves(tree, before)
  prove every other: Place, key: u64 {
    if tree.ends_at(other, key) { tree.agrees_at(tree.node_at(other), key) }
  } by {
    if tree.ends_at(other, key) and other != parent {
      prove before.agrees_at(before.node_at(other), key)
    }
  }

  prove tree.agrees_with_contents()
  prove tree.sums_up_leaves(except: parent)
  prove tree.sums_up_branches(except: nowhere)
  prove tree.has_every_note()
  prove tree.is_full()
}

proof fn vacates_slot<V: Owned>(tree: Tree<V>, before: Tree<V>, place: Int) {
  require before.is_emptied_at(place),
    before.has_place(place),
    tree.has_same_entries(before),
    tree.has_same_notes(before)

  spec index = place / slot_count
  spec summary = before.branch_at(place).summary

  require summary.occupied() & ~slots.only(place % slot_count) != 0
  require every other, branch in tree.branches.items {
    other == index or branch.summary == before.branches.items[other].summary
  }

  require every condition: Condition {
    tree.branches.items[index].summary.meeting[condition]
      == summary.meeting[condition] & ~slots.only(place % slot_count)
  }

  claim tree.is_sound() and tree.is_full() and tree.has_entries()

  keeps_entries(tree, before)
  keeps_links(tree, before)
  prove every other: Place, condition: Condition {
    tree.says(other, condition) == (other != place and before.says(other, condition))
  }

  prove every key: u64 {
    if before.leads(place, key) { before.agrees_at(:empty, key) }
  }

  prove tree.is_exact(place, tree.contents)
  prove tree.sums_up_leaves(except: nowhere)
  prove every condition: Condition {
    if condition < tree.conditions_in_use() {
      tree.says_anywhere(index, condition) == before.says_anywhere(index, condition)
    }
  } by {
    if any_entry < condition < tree.conditions_in_use() {
      prove summary.meeting[condition] & ~slots.only(place % slot_count)
        == summary.meeting[condition]
    }
  }

  prove tree.sums_up_branches(except: nowhere)
  prove tree.has_every_note()
  summary_is_exact(
    tree,
    index * slot_count + slots.lowest(tree.branches.items[index].summary.occupied()),
    any_entry,
  )
}

proof fn root_needs_a_key<V: Owned>(tree: Tree<V>) {
  require tree.is_sound(), tree.has_entries(), tree.branches.has(tree.root)

  spec root = tree.branches.items[tree.root]

  require root.span.level <= 1 or root.summary.occupied() != slots.only(0)

  claim tree.is_short()

  root_is_occupied(tree)
  if root.span.level > 1 {
    slot = slots.highest(root.summary.occupied())
    prove slot != 0 and tree.contents.meets_under(root.span, slot, any_entry)
  }
}

proof fn finds_meeting<V: Owned>(
  bucket: Bucket<V>,
  span: Span,
  slot: Slot,
  condition: Condition,
  meeting: SlotSet,
) {
  require every position: Slot {
    has_bit(meeting, position)
      == (position < bucket.keys.size
        and span.leads(slot, bucket.keys.key(position))
        and is_met(condition, bucket.marks, position))
  }

  claim (meeting != 0) == meets_in(bucket, span, slot, condition)
}
