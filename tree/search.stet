// Finds the entries that match a filter, in key order.

part selection, proofs/search, proofs/selection

import ./condition { Condition, MarkIndex, any_entry }
import ./contents { Contents }
import ./filter { Filter }
import ./key_range { KeyRange }
import ./keys { Keys, absent }
import ./link { Link, Node, Place, branch_of, nowhere, place_at, slot_of }
import ./scan { Scan }
import ./slots { Slot, SlotSet, all_slots, last_digit, members_below, slot_bits, slot_count }
import ./span { has_every_digit, is_in_order, is_lowest, starts_at_first_key, starts_slot }
import ./tree {
  Branch, Removal, Tree, has_a_key, links_occupied_slots, reaches_entry, spans_bucket,
  summary_is_exact,
}

// How far ahead of a scan the blocks are fetched. A run that was put in order is stored in order.
const blocks_ahead = 4

// The same for a bucket and its values, in slots. The bucket has to arrive before its values can be
// found, so it's fetched twice as far ahead.
const value_slots_ahead = 3
const bucket_slots_ahead = 2 * value_slots_ahead

pub data Entry<V: Owned> { key: u64, value: read V }

// An iterator over the entries that a search finds. It only looks as far as it's asked to, and it
// borrows the map, so the map can't change while it's in use.
pub type Search<V: Owned> {
  tree: read Tree<V>,
  filter: Filter,
  // The part of the range that comes after the current leaf.
  keys: KeyRange,
  cursor: Cursor,
  leaf: Leaf<V> = Leaf {},
  // The matches in the current leaf that haven't been returned yet.
  pending: SlotSet = 0,
  // If a whole block matches, its values are here instead, since counting is quicker.
  run: [V] = [],
  next_in_run: Size = 0,
}
  claim can_search(@tree, @filter)
    and misses_none(@tree, @filter, @keys, @cursor.branch, @cursor.unvisited)
  claim @has_leaf_in_order()

// Only a bucket has a list of keys. In any other leaf, they count up from the first.
data Leaf<V: Owned> {
  values: [V] = [],
  entries: SlotSet = all_slots,
  keys: read Keys? = none,
  first_key: u64 = 0,
}

// Where a search goes on: in some of a branch's slots, and then to the right of that branch.
data Cursor { branch: Int, unvisited: SlotSet }

// The slot's key is the lowest that it leads to.
data LeafMatches { place: Place, link: Link, slot_key: u64, entries: SlotSet }

// No key of a leaf is above this one, and no later slot leads to it.
data LeafEnd { key: u64, slot: Slot }

inline fn Cursor.at_root<V: Owned>(tree: Tree<V>, keys: KeyRange) -> Cursor {
  proved require tree.is_valid()
  claim result.branch == tree.root
  claim if tree.holds(tree.root, keys.first) {
    every slot: Slot {
      has_bit(result.unvisited, slot)
        == (slot >= tree.branches.items[tree.root].span.digit(keys.first))
    }
  }

  unvisited = if tree.branches.items.get(tree.root) is some(root) and root.span.has(keys.first) {
    slots.between(root.span.slot_of(keys.first), slot_count - 1)
  } else {
    0
  }

  Cursor { branch: tree.root, unvisited }
}

internal inline fn start<V: Owned>(tree: Tree<V>, filter: Filter, keys: KeyRange) -> Search<V> {
  proved require can_search(tree, filter)
  claim every key: u64 { result.has_left(key) == wants(tree, filter, keys, key) }
  claim every key: u64 { identical(result.value(key), tree.contents.value(key)) }

  cursor = Cursor.at_root(tree, keys)
  proof starts_at_root(tree, filter, keys, cursor.unvisited)
  Search { tree, filter, keys, cursor }
}

pub Search<V> is Iterator {
  inline fn next(edit self) -> Entry<V>? {
    claim @has_yielded(old self, result)

    if @next_in_run >= @run.size {
      if @pending == 0 and not @enter_next_leaf() { return none }
      if @pending != 0 { return @next_pending() }
    }

    @next_in_block()
  }
}

inline fn Search.next_in_block(edit self) -> Entry<V> {
  proved require @next_in_run < @run.size
  claim @has_yielded(old self, result)

  position = @next_in_run
  @next_in_run += 1
  proof takes_first(self, old self, position)
  Entry { key: @leaf.first_key | u64(position), value: @run[position] }
}

inline fn Search.next_pending(edit self) -> Entry<V> {
  proved require @pending != 0
  claim @has_yielded(old self, result)

  position = slots.pop_lowest(edit @pending)
  prove (old self).is_pending(position)
  key = if @leaf.keys is some(keys) { keys.at(position) } else { @leaf.first_key | u64(position) }
  prove key == @leaf.key(position)
  proof takes_first(self, old self, position)
  Entry { key, value: @leaf.values[slots.rank(@leaf.entries, position)] }
}

// Returns false if there are no more matches.
inline fn Search.enter_next_leaf(edit self) -> Bool {
  proved require @pending == 0, @next_in_run >= @run.size
  claim if result {
    @pending != 0 or @next_in_run < @run.size
  } else {
    every key: u64 { not @has_left(key) }
  }

  claim every key: u64 { @has_left(key) == (old self).has_left(key) }
  claim identical(@tree.contents, old @tree.contents)

  found = first_matches(@tree, @cursor, @filter, @keys) else return false
  proof reads_leaf(@tree, found.place, found.slot_key)
  var end = found.end_of_slot()
  @leaf = found.open(@tree)
  @pending = found.entries

  // A search that wants all of one leaf probably wants the next few, so those are fetched. Testing
  // the kinds in the same order as `open` does makes a search up to a tenth quicker.
  if found.link.is_block() {
    if found.entries == all_slots {
      (@run, @next_in_run, @pending) = (@leaf.values, 0, 0)
      prefetch_blocks(@tree, after: found.link)
    }
  } else if not found.link.is_cluster() {
    end = found.end_of_bucket(@tree)
    if found.entries == @tree.leaves.buckets.items[found.link.index()].entries() {
      prefetch_buckets(@tree, after: place_at(branch_of(found.place), end.slot))
    }
  }

  proof ends_leaf(@tree, found, end)
  found.step_past(end, edit @keys, edit @cursor)
  proof enters_leaf(@tree, @filter, old @keys, @keys, found, @leaf)
  prove every position: Slot { @is_pending(position) == has_bit(found.entries, position) }
  true
}

// Borrows the leaf's keys and values, whichever kind it is.
inline fn LeafMatches.open<V: Owned>(self, tree: Tree<V>) -> Leaf<V> {
  from tree
  proved require @link.node() == tree.node_at(@place), is_stretch(tree, @place, @slot_key)
  claim result.shows(tree, @link.node(), @slot_key)
  claim if @link.is_block() {
    result.values.size == slot_count and result.keys is none and result.entries == all_slots
  }

  leaf: Leaf<V> = if @link.is_block() {
    values = tree.leaves.blocks.values[@link.value_index(0)..][..slot_count]
    Leaf { values, first_key: @slot_key }
  } else if @link.is_cluster() {
    cluster = tree.leaves.clusters.items[@link.index()]
    Leaf { values: cluster.values, entries: cluster.entries, first_key: @slot_key }
  } else {
    bucket = tree.leaves.buckets.items[@link.index()]
    Leaf { values: bucket.values, keys: bucket.keys }
  }

  proof shows_leaf(tree, leaf, @link.node(), @slot_key)
  leaf
}

// A block or a cluster ends where its one slot does.
inline fn LeafMatches.end_of_slot(self) -> LeafEnd {
  LeafEnd { key: @slot_key | (slot_count - 1), slot: slot_of(@place) }
}

// A bucket ends at its last key, which may be under a later slot that shares it.
inline fn LeafMatches.end_of_bucket<V: Owned>(self, tree: Tree<V>) -> LeafEnd {
  proved require tree.is_valid(), is_leaf_at(tree, @place, @slot_key)
  proved require @link.is_bucket(), @link.node() == tree.node_at(@place)
  claim @ends_at(tree, result)

  proof reads_leaf(tree, @place, @slot_key)
  key = tree.leaves.buckets.items[@link.index()].keys.last()
  LeafEnd { key, slot: tree.span_at(@place).slot_of(key) }
}

// Moves a search's range and its cursor past this leaf.
inline fn LeafMatches.step_past(self, end: LeafEnd, edit keys: KeyRange, edit cursor: Cursor) {
  keys = keys.after(end.key)
  cursor = Cursor { branch: branch_of(@place), unvisited: slots.above(end.slot) }
}

inline fn prefetch_blocks<V: Owned>(tree: Tree<V>, after: Link) {
  prefetch_leaf(tree.leaves.blocks.values, after.value_index(0) + blocks_ahead * slot_count)
}

inline fn prefetch_buckets<V: Owned>(tree: Tree<V>, after: Place) {
  proved require tree.is_valid(), 0 <= after < tree.links.size
  claim never panics

  if tree.links.get(after + bucket_slots_ahead) is some(link) and link.is_bucket() {
    tree.leaves.buckets.items.prefetch(link.index())
  }

  if tree.links.get(after + value_slots_ahead) is some(link) and link.is_bucket() {
    proof has_a_key(tree, after + value_slots_ahead, stale: nowhere)
    prefetch_leaf(tree.leaves.buckets.items[link.index()].values, 0)
  }
}

// One value in eight reaches every cache line, if a value is a word.
inline fn prefetch_leaf<V: Owned>(values: [V], start: Int) {
  for offset in 0..slot_count by 8 { values.prefetch(min(start + offset, values.size - 1)) }
}

internal inline fn first_key<V: Owned>(tree: Tree<V>, filter: Filter, keys: KeyRange) -> u64? {
  proved require can_search(tree, filter)
  claim if result is some(first) { wants(tree, filter, keys, first) }
  claim every key: u64 {
    if wants(tree, filter, keys, key) { result is some(first) and first <= key }
  }

  cursor = Cursor.at_root(tree, keys)
  proof starts_at_root(tree, filter, keys, cursor.unvisited)
  found = try first_matches(tree, cursor, filter, keys)
  proof {
    reads_leaf(tree, found.place, found.slot_key)
    orders_matches(tree, filter, keys, found)
  }

  found.key_at(tree, slots.lowest(found.entries))
}

inline fn LeafMatches.key_at<V: Owned>(self, tree: Tree<V>, position: Slot) -> u64 {
  proved require tree.leaves.has_entry(@link.node(), position),
    @link.is_bucket() or @slot_key % slot_count == 0
  claim result == key_in(tree, @link.node(), @slot_key, position)

  if @link.is_bucket() {
    tree.leaves.buckets.items[@link.index()].keys.at(position)
  } else {
    @slot_key | u64(position)
  }
}

// Finds the first leaf from a cursor onward that has a match in the range.
inline fn first_matches<V: Owned>(
  tree: Tree<V>,
  cursor: Cursor,
  filter: Filter,
  keys: KeyRange,
) -> LeafMatches? {
  proved require can_search(tree, filter),
    misses_none(tree, filter, keys, cursor.branch, cursor.unvisited)
  claim if result is some(found) {
    found.is_first(tree, filter, keys)
  } else {
    every key: u64 { not wants(tree, filter, keys, key) }
  }

  var index = cursor.branch, branch: read Branch = try tree.branches.items.get(index)
  proof keeps_candidates(tree, filter, index)
  var pending = candidates(branch, filter) & cursor.unvisited

  // The branch knows this too, but then each step down would wait for it to be read.
  var shift = branch.span.level * slot_bits
  loop {
    // Whether it goes up or down, `branch` and `shift` stay those of `index`.
    invariant tree.branches.has(index)
      and branch == tree.branches.items[index]
      and shift == branch.span.level * slot_bits
    invariant misses_none(tree, filter, keys, index, pending) and are_linked(tree, index, pending)

    while pending == 0 {
      invariant tree.branches.has(index)
        and branch == tree.branches.items[index]
        and shift == branch.span.level * slot_bits
      invariant misses_none(tree, filter, keys, index, pending) and are_linked(tree, index, pending)
      decreases 10 - branch.span.level

      proof climbs(tree, filter, keys, index)
      slot = slot_of(branch.parent)
      index = branch_of(branch.parent)
      branch = try tree.branches.items.get(index)
      shift += slot_bits
      proof keeps_candidates(tree, filter, index)
      pending = candidates(branch, filter) & slots.above(slot)
    }

    spec left = pending
    slot = slots.pop_lowest(edit pending)
    place = place_at(index, slot)
    link = tree.links[place]
    prove link.node() == tree.node_at(place) and link.node() != :empty
    if link.is_branch() {
      proof descends(tree, filter, keys, place, left, link.index())
      index = link.index()
      branch = tree.branches.items[index]
      shift -= slot_bits
      if branch.span.first_key > keys.last { return none }
      first_slot = last_digit(max(keys.first, branch.span.first_key) >> shift)
      prove first_slot == branch.span.digit(max(keys.first, branch.span.first_key))
      proof keeps_candidates(tree, filter, index)
      pending = candidates(branch, filter) & slots.between(first_slot, slot_count - 1)
      continue
    }

    slot_key = branch.span.first_key | (u64(slot) <<% shift)
    proof {
      has_a_key(tree, place, stale: nowhere)
      prove every key: u64 {
        if tree.leads(place, key) { tree.leads(place, slot_key) and slot_key <= key }
      } by {
        if tree.leads(place, key) { starts_slot(branch.span, slot, key) }
      }

      takes_slot(tree, filter, keys, place, left, slot_key)
      reads_leaf(tree, place, slot_key)
    }

    if slot_key > keys.last { return none }
    found = LeafMatches {
      place,
      link,
      slot_key,
      entries: matches_in(tree, link, slot_key, filter, keys, proof_only(place)),
    }

    if found.entries != 0 { return found }
    prove every key: u64 {
      if tree.leads(place, key) { not wants(tree, filter, keys, key) }
    }
  }
}

inline fn matches_in<V: Owned>(
  tree: Tree<V>,
  leaf: Link,
  slot_key: u64,
  filter: Filter,
  keys: KeyRange,
  place: ProofOnly<Place>,
) -> SlotSet {
  spec node = leaf.node()
  proved require filter.mark_count == tree.mark_count,
    node == tree.node_at(place),
    is_stretch(tree, place, slot_key),
    slot_key <= keys.last
  claim are_wanted(tree, filter, keys, node, slot_key, result)

  prove every position: Slot {
    if tree.leaves.has_entry(node, position) {
      is_match(tree.contents, filter, key_in(tree, node, slot_key, position))
        == every condition: Condition {
          if filter.has(condition) { tree.leaves.meets(node, position, condition) }
        }
    }
  } by {
    if tree.leaves.has_entry(node, position) {
      reads_matches(tree, filter, node, key_in(tree, node, slot_key, position), position)
    }
  }

  if leaf.is_block() {
    marks = tree.leaves.blocks.marks_of(leaf.index())
    filter.matches(digits_in(keys, slot_key), marks)
  } else if leaf.is_cluster() {
    cluster = tree.leaves.clusters.items[leaf.index()]
    prove every mark in 0..tree.mark_count { cluster.marks[mark] == tree.leaves.marked(node, mark) }
    filter.matches(cluster.entries & digits_in(keys, slot_key), cluster.marks)
  } else {
    bucket = tree.leaves.buckets.items[leaf.index()]
    prove every mark in 0..tree.mark_count { bucket.marks[mark] == tree.leaves.marked(node, mark) }
    filter.matches(bucket.entries_in(keys), bucket.marks)
  }
}

inline fn candidates(branch: Branch, filter: Filter) -> SlotSet {
  claim every slot: Slot { has_bit(result, slot) == is_candidate(branch, filter, slot) }

  filter.candidates(branch.summary) & if filter.skips_by_notes { branch.notes } else { all_slots }
}

// The last digits of a block's or a cluster's keys that are in a range, which can't end before it.
inline fn digits_in(keys: KeyRange, first_key: u64) -> SlotSet {
  proved require first_key % slot_count == 0, first_key <= keys.last
  claim every digit: Slot { has_bit(result, digit) == keys.has(first_key + u64(digit)) }

  last_key = first_key + (slot_count - 1)
  if keys.first <= first_key and last_key <= keys.last { return all_slots }
  if keys.first > last_key { return 0 }
  slots.between(last_digit(max(keys.first, first_key)), last_digit(min(keys.last, last_key)))
}

// Whether the search has yet to return a key.
pub spec fn Search.has_left(self, key: u64) -> Bool {
  wants(@tree, @filter, @keys, key)
    or any position: Slot { @is_pending(position) and @leaf.key(position) == key }
}

// A key's value in the map that's being searched.
pub spec fn Search.value(self, key: u64) -> V? { @tree.contents.value(key) }

// Whether a step returned the least key that was left, with its value, or none if there wasn't one.
pub spec fn Search.has_yielded(self, before: Search<V>, step: Entry<V>?) -> Bool {
  (every key: u64 { identical(@value(key), before.value(key)) })
    and if step is some(entry) {
      before.has_left(entry.key)
        and identical(some(entry.value), @value(entry.key))
        and (every key: u64 {
          if before.has_left(key) { key >= entry.key }
        })
        and every key: u64 {
          @has_left(key) == (before.has_left(key) and key != entry.key)
        }
    } else {
      every key: u64 { not before.has_left(key) and not @has_left(key) }
    }
}
