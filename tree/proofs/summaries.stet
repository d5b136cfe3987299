// Each summary agrees with the one level below it, and so with all of the entries under it.

part of tree

// If a branch's slots are right, so is what it reports to its parent.
proof fn sums_up_slots<V: Owned>(
  tree: Tree<V>,
  place: Int,
  child: Int,
  contents: Contents<V>,
  condition: Condition,
) {
  require tree.is_linked(),
    tree.node_at(place) == :branch(child),
    tree.has_place(place),
    tree.branches.has(child)
  require every slot: Slot {
    tree.says(child * slot_count + slot, condition)
      == contents.meets_under(tree.branches.items[child].span, slot, condition)
  }

  spec span = tree.branch_at(place).span
  claim tree.says_anywhere(child, condition)
    == contents.meets_under(span, place % slot_count, condition)

  below = tree.branches.items[child]
  prove span.is_parent_of(place % slot_count, below.span)
  prove every slot: Slot {
    has_bit(below.summary.meeting[condition], slot)
      == tree.says(child * slot_count + slot, condition)
  }

  prove every key: u64 {
    if span.leads(place % slot_count, key) and contents.meets(key, condition) {
      tree.says_anywhere(child, condition)
    }
  } by {
    prove contents.meets_under(below.span, below.span.digit(key), condition)
  }

  if tree.says_anywhere(child, condition) {
    prove contents.meets_under(
      below.span,
      below.summary.meeting[condition].trailing_zeros(),
      condition,
    )
  }
}

internal proof fn summary_is_exact<V: Owned>(tree: Tree<V>, place: Int, condition: Condition) {
  require tree.is_linked(),
    tree.sums_up_leaves(except: nowhere),
    tree.sums_up_branches(except: nowhere)
  require tree.has_place(place), condition < tree.conditions_in_use()
  claim tree.says(place, condition)
    == tree.contents.meets_under(tree.branch_at(place).span, place % slot_count, condition)
  decreases tree.branch_at(place).span.level

  if tree.node_at(place) is :branch(child) {
    prove every slot: Slot {
      tree.says(child * slot_count + slot, condition)
        == tree.contents.meets_under(tree.branches.items[child].span, slot, condition)
    } by {
      summary_is_exact(tree, child * slot_count + slot, condition)
    }

    sums_up_slots(tree, place, child, tree.contents, condition)
  }
}

spec fn Tree.has_keys_at(self, place: Int) -> Bool {
  every key: u64 {
    if @leads(place, key) { @contents.has(key) == @leaves.has_key(@node_at(place), key) }
  }
}

proof fn lists_leaf<V: Owned>(tree: Tree<V>, place: Int, entries: SlotSet) {
  spec node = tree.node_at(place)

  require tree.has_leaves(), tree.has_leaf_at(place), tree.has_keys_at(place)
  require every position: Slot {
    has_bit(entries, position)
      == (tree.leaves.has_entry(node, position)
        and if node is :bucket(index) {
          tree.leads(place, tree.leaves.keys_in(index).key(position))
        })
  }

  claim tree.lists_entries(place, entries, tree.contents)

  prove every position: Slot {
    if has_bit(entries, position) {
      any key: u64 {
        tree.leads(place, key) and tree.contents.has(key) and tree.leaves.bit(node, key) == position
      }
    }
  } by {
    if node is :bucket(index) {} else {
      span.has_every_digit(tree.branch_at(place).span, place % slot_count, position)
    }
  }
}

// Whether the branch under a slot has news of one condition that the slot has yet to record.
spec fn Tree.awaits(self, place: Int, condition: Condition, is_met: Bool) -> Bool {
  place == nowhere
    or (@node_at(place) is :branch(child)
      and @says_anywhere(child, condition) == is_met
      and (if is_met { @says_anywhere(child, any_entry) })
      and every other: Condition {
        if other < @conditions_in_use()
            and other != condition
            and not (is_met and other == any_entry) {
          @says(place, other) == @says_anywhere(child, other)
        }
      })
}
