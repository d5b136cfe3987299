// All of a tree's leaves, which are found by their links. Only the tree knows where each one hangs.

import ./blocks { Blocks }
import ./bucket { Bucket }
import ./change { Change }
import ./cluster { Cluster }
import ./condition { MarkCount, MarkIndex, MarkSet, are_in_use, max_marks }
import ./keys { Keys }
import ./link { Link, Node, Place }
import ./pool { Pool }
import ./slots { Slot, SlotSet, all_slots, last_digit, members_below, slot_count }

pub type Leaves<V: Owned> {
  pub readonly buckets: Pool<Bucket<V>> = Pool.new(),
  pub readonly clusters: Pool<Cluster<V>> = Pool.new(),
  pub readonly blocks: Blocks<V>,
}
  claim are_valid(@buckets, @clusters, @blocks)

pub fn Leaves.new(mark_count: MarkCount) -> Leaves<V> {
  claim result.blocks.mark_count == mark_count and result.blocks.places.size == 0

  Leaves { blocks: Blocks.new(mark_count) }
}

internal inline fn Leaves.get(self, link: Link, key: u64) -> read V? {
  proved require link.node() == :empty or @has(link.node())
  claim identical(result, @value(link.node(), key))

  @value_in(link, key)
}

// Returns false if there's no such entry.
internal inline fn Leaves.update<V: Owned, E>(
  edit self,
  link: Link,
  key: u64,
  edit_value: fn(edit V) fails E,
) -> Bool fails E {
  proved require link.node() == :empty or @has(link.node())
  claim if succeeds { result == (@value(link.node(), key) is not none) }
  claim @changes_one_entry(old self, link.node(), key) and @has_same_keys(old self)
  claim every node: Node, mark: MarkIndex { @marked(node, mark) == (old self).marked(node, mark) }

  edit value = @value_in(link, key) else return false
  edit_value(edit value)
  true
}

inline fn Leaves.value_in(self, link: Link, key: u64) -> edit V? {
  if link.is_block() {
    @blocks.values[link.value_index(key)]
  } else if link.is_bucket() {
    @buckets.items[link.index()].get(key)
  } else if link.is_cluster() {
    @clusters.items[link.index()].get(last_digit(key))
  } else {
    none
  }
}

internal inline fn Leaves.entries_of(self, leaf: Link) -> SlotSet {
  proved require @has(leaf.node())
  claim every position: Slot {
    has_bit(result, position) == @has_entry(leaf.node(), position)
  }

  if leaf.is_block() { return all_slots }
  if leaf.is_cluster() {
    @clusters.items[leaf.index()].entries
  } else {
    @buckets.items[leaf.index()].entries()
  }
}

// The set of a leaf's entries that have a mark.
internal inline fn Leaves.marked_in(self, leaf: Link, mark: MarkIndex) -> SlotSet {
  proved require @has(leaf.node()), mark < @blocks.mark_count
  claim result == @marked(leaf.node(), mark)

  @marks_of(leaf)[mark]
}

// The marks of one of a leaf's entries.
internal inline fn Leaves.marks_at(self, leaf: Link, position: Slot) -> MarkSet {
  spec node = leaf.node()
  proved require @has(node)
  claim every mark: Slot {
    has_bit(result, mark) == (mark < @blocks.mark_count and has_bit(@marked(node, mark), position))
  }

  var found: MarkSet = 0
  for mark, marked in @marks_of(leaf)[..@blocks.mark_count] {
    invariant every other: Slot {
      has_bit(found, other) == (other < mark and has_bit(@marked(node, other), position))
    }

    found |= u64(slots.has(marked, position)) << mark
  }

  found
}

inline fn Leaves.marks_of(self, leaf: Link) -> edit [SlotSet] {
  if leaf.is_block() {
    @blocks.marks_of(leaf.index())
  } else if leaf.is_cluster() {
    @clusters.items[leaf.index()].marks[..]
  } else {
    @buckets.items[leaf.index()].marks[..]
  }
}

// Sets or clears a mark on one entry, and returns all those that then have it.
internal inline fn Leaves.write_mark(
  edit self,
  leaf: Link,
  position: Slot,
  mark: MarkIndex,
  is_set: Bool,
) -> SlotSet {
  spec node = leaf.node()
  proved require @has(node), mark < @blocks.mark_count, @has_entry(node, position)
  claim @changes_one_mark(old self, node, mark) and result == @marked(node, mark)
  claim result == slots.with_membership((old self).marked(node, mark), position, is_set)

  edit marked = @marks_of(leaf)[mark]
  marked = slots.with_membership(marked, position, is_set)
  marked
}

// Gives some marks to an entry that has none.
internal inline fn Leaves.give_marks(edit self, leaf: Link, position: Slot, given: MarkSet) {
  spec node = leaf.node()
  proved require @has(node), @has_entry(node, position), are_in_use(given, @blocks.mark_count)
  claim @has_given(old self, node, position, given)

  var pending = given
  while pending != 0 {
    invariant pending & ~given == 0 and @has_given(old self, node, position, given & ~pending)
    decreases pending

    _ = @write_mark(leaf, position, slots.pop_lowest(edit pending), is_set: true)
  }
}

// Changes some of a leaf's entries, and returns all those that then have the mark.
internal inline fn Leaves.apply(
  edit self,
  leaf: Link,
  change: Change,
  entries: SlotSet,
) -> SlotSet {
  spec node = leaf.node()
  proved require @has(node), change.fits(@blocks.mark_count), @are_entries(node, entries)
  claim @changes_one_mark(old self, node, change.mark) and result == @marked(node, change.mark)
  claim every position: Slot {
    has_bit(result, position)
      == if has_bit(entries, position) {
        (old self).meets(node, position, change.source)
      } else {
        has_bit((old self).marked(node, change.mark), position)
      }
  }

  change.apply(edit @marks_of(leaf), entries)
}

// The position is the key's bit in the leaf's sets.
internal inline fn Leaves.replace(
  edit self,
  leaf: Link,
  position: Slot,
  key: u64,
  take value: V,
) -> V {
  spec node = leaf.node()
  proved require @has(node), @has_key(node, key), position == @bit(node, key)
  claim identical(some(result), (old self).value(node, key))
    and identical(@value(node, key), some(value))
  claim @changes_one_entry(old self, node, key) and @has_same_keys(old self)
  claim every other: Node, mark: MarkIndex {
    @marked(other, mark) == (old self).marked(other, mark)
  }

  if leaf.is_block() {
    return replace(edit @blocks.values[leaf.value_index(key)], value)
  }

  if leaf.is_bucket() {
    return replace(edit @buckets.items[leaf.index()].values[position], value)
  }

  edit cluster = @clusters.items[leaf.index()]
  replace(edit cluster.values[slots.rank(cluster.entries, position)], value)
}

// Adds an entry, which has no marks, to a cluster or a bucket.
internal inline fn Leaves.insert(edit self, leaf: Link, position: Slot, key: u64, take value: V) {
  spec node = leaf.node()
  proved require @has(node), @has_gap_for(node, position, key)
  claim identical(@value(node, key), some(value)) and @changes_one_entry(old self, node, key)
  claim every mark in 0..@blocks.mark_count { not @has_mark(node, key, mark) }
  claim @bit(node, key) == position

  if leaf.is_cluster() {
    @clusters.items[leaf.index()].insert(position, value)
  } else {
    @buckets.items[leaf.index()].insert(position, key, value)
  }
}

// Removes an entry from a cluster or a bucket.
internal inline fn Leaves.remove(edit self, leaf: Link, position: Slot, key: ProofOnly<u64>) -> V {
  spec node = leaf.node()
  proved require @has(node), not leaf.is_block(), @has_key(node, key), position == @bit(node, key)
  claim identical(some(result), (old self).value(node, key))
  claim @value(node, key) is none and @changes_one_entry(old self, node, key)
  claim every mark in 0..@blocks.mark_count { not @has_mark(node, key, mark) }
  claim if node is :bucket(index) { @has_closed_gap(old self, index, position) }

  if leaf.is_bucket() { return @buckets.items[leaf.index()].remove(position) }

  value = @clusters.items[leaf.index()].remove(position)
  prove every mark: MarkIndex, digit: Slot {
    has_bit(@marked(node, mark), digit)
      == (digit != position and has_bit((old self).marked(node, mark), digit))
  }

  value
}

pub fn Leaves.add_bucket(edit self) -> Link {
  claim result.node() is :bucket(index) and @keys_in(index).size == 0
  claim @adds(old self, result.node(), instead_of: :empty) and @is_blank(result.node())

  Link.to_bucket(@buckets.add(Bucket.new()))
}

// The cluster has room for all 64 values.
pub fn Leaves.add_cluster(edit self) -> Link {
  claim result.is_cluster()
  claim @adds(old self, result.node(), instead_of: :empty) and @is_blank(result.node())

  var values = List<V>()
  values.reserve_exact(slot_count)
  Link.to_cluster(@clusters.add(Cluster { values }))
}

// Releases a cluster or a bucket.
internal fn Leaves.release(edit self, leaf: Link) {
  proved require @has(leaf.node()), not leaf.is_block()
  claim @keeps_all_but(old self, leaf.node())

  if leaf.is_cluster() { @clusters.release(leaf.index()) } else { @buckets.release(leaf.index()) }
}

// Moves a bucket's entries from a position onward into a new one.
internal fn Leaves.split(edit self, bucket: Link, position: Slot) -> Link {
  spec node = bucket.node()
  proved require @has(node), node is :bucket(index) and position <= @keys_in(index).size
  claim result.is_bucket() and @has(node) and @adds(old self, result.node(), instead_of: node)
  claim every key: u64 {
    if (old self).bit(node, key) < position {
      @is_alike_at(node, key, old self, node) and @is_blank_at(result.node(), key)
    } else {
      @is_alike_at(result.node(), key, old self, node) and @is_blank_at(node, key)
    }
  }

  rest = @buckets.items[bucket.index()].split_off(position)
  Link.to_bucket(@buckets.add(rest))
}

// Turns a bucket into a cluster.
internal fn Leaves.gather(edit self, bucket: Link) -> Link {
  spec node = bucket.node()
  spec keys = (old self).keys_in(bucket.index())
  proved require @has(node), bucket.is_bucket(), keys.size > 0
  proved require keys.key(0) / slot_count == keys.key(keys.size - 1) / slot_count
  claim result.is_cluster() and @adds(old self, result.node(), instead_of: node)
  claim every key: u64 {
    if key / slot_count == keys.key(0) / slot_count {
      @is_alike_at(result.node(), key, old self, node)
    }
  }

  cluster = replace(edit @buckets.items[bucket.index()], Bucket.new()).into_cluster()
  @buckets.release(bucket.index())
  Link.to_cluster(@clusters.add(cluster))
}

// Turns a full cluster into a block.
internal fn Leaves.pack(edit self, full: Link, place: Place) -> Link {
  spec node = full.node()
  proved require @has(node), node is :cluster(index) and @clusters.items[index].entries == all_slots
  claim result.node() == :block(old @blocks.places.size)
    and @blocks.places == old @blocks.places + [place]
  claim @keeps(result.node(), old self, node)
  claim every other: Node {
    if other != node and (old self).has(other) { @keeps(other, old self, other) }
  }

  edit cluster = @clusters.items[full.index()]
  block = Link.to_block(@blocks.add(place, cluster.values.take(), cluster.marks))
  @clusters.release(full.index())
  prove every key: u64 {
    identical(@value(block.node(), key), (old self).value(node, key))
  } by {
    slots.ranks_across(all_slots, 0, last_digit(key), is_member: true)
  }

  block
}

// Turns a block back into a cluster. The last block takes its index.
internal fn Leaves.unpack(edit self, block: Link) -> Link {
  spec node = block.node()
  proved require @has(node), block.is_block()
  claim result.is_cluster() and @has_unpacked(old self, block.index(), result.node())

  var marks = [u64(0); max_marks]
  marks[..@blocks.mark_count].copy_from(@blocks.marks_of(block.index()))
  values = @blocks.remove(block.index())
  prove every digit in 0..=slot_count { members_below(all_slots, digit) == digit } by {
    slots.ranks_across(all_slots, 0, digit, is_member: true)
  }

  Link.to_cluster(@clusters.add(Cluster { entries: all_slots, values, marks }))
}

// The rest of this file defines the words that those claims use.

spec fn are_valid<V: Owned>(
  buckets: Pool<Bucket<V>>,
  clusters: Pool<Cluster<V>>,
  blocks: Blocks<V>,
) -> Bool {
  opaque

  buckets.is_valid()
    and clusters.is_valid()
    and blocks.is_valid()
    and (every index, bucket in buckets.items {
      if buckets.has(index) { bucket.is_valid() }
    })
    and every index, cluster in clusters.items {
      if clusters.has(index) { cluster.is_valid() }
    }
}

// Whether a node is a leaf that's in use.
pub spec fn Leaves.has(self, node: Node) -> Bool {
  match node {
    :bucket(index) => @buckets.has(index)
    :cluster(index) => @clusters.has(index)
    :block(index) => 0 <= index < @blocks.places.size
    else => false
  }
}

pub spec fn Leaves.keys_in(self, bucket: Int) -> Keys {
  require 0 <= bucket < @buckets.items.size

  @buckets.items[bucket].keys
}

// A key's bit in a leaf's sets. A block or a cluster only looks at the key's last digit.
pub spec fn Leaves.bit(self, node: Node, key: u64) -> Int {
  if node is :bucket(index) and @has(node) {
    @keys_in(index).position(key)
  } else {
    last_digit(key)
  }
}

pub spec fn Leaves.has_key(self, node: Node, key: u64) -> Bool { @has_entry(node, @bit(node, key)) }

pub spec fn Leaves.value(self, node: Node, key: u64) -> V? {
  opaque

  claim (result is not none) == @has_key(node, key)

  if not @has(node) { return none }
  match node {
    :bucket(index) => @buckets.items[index].value(key)
    :cluster(index) => @clusters.items[index].value(last_digit(key))
    :block(index) => @blocks.value(index, last_digit(key))
    else => none
  }
}

pub spec fn Leaves.marked(self, node: Node, mark: Int) -> SlotSet {
  opaque

  claim @has(node) or result == 0

  if not @has(node) or not 0 <= mark < @blocks.mark_count { return 0 }
  match node {
    :bucket(index) => @buckets.items[index].marks[mark]
    :cluster(index) => @clusters.items[index].marks[mark]
    :block(index) => @blocks.marked(index, mark)
    else => 0
  }
}

pub spec fn Leaves.has_mark(self, node: Node, key: u64, mark: Int) -> Bool {
  has_bit(@marked(node, mark), @bit(node, key))
}

// Whether the entry at a position meets a condition, if there is one.
pub spec fn Leaves.meets(self, node: Node, position: Int, condition: Int) -> Bool {
  (condition / 2 == 0 or has_bit(@marked(node, condition / 2 - 1), position))
    == (condition % 2 == 0)
}

// Whether a set has only entries of a leaf.
pub spec fn Leaves.are_entries(self, node: Node, set: SlotSet) -> Bool {
  every position: Slot {
    if has_bit(set, position) { @has_entry(node, position) }
  }
}

pub spec fn Leaves.has_entry(self, node: Node, position: Int) -> Bool {
  @has(node) and match node {
    :bucket(index) => 0 <= position < @keys_in(index).size
    :cluster(index) => has_bit(@clusters.items[index].entries, position)
    else => true
  }
}

pub spec fn Leaves.has_gap_for(self, node: Node, position: Int, key: u64) -> Bool {
  if node is :bucket(index) and @has(node) {
    @keys_in(index).has_room_for(key) and @keys_in(index).is_gap_for(position, key)
  } else {
    node is :cluster(_) and position == last_digit(key) and not @has_key(node, key)
  }
}

pub spec fn Leaves.has_closed_gap(self, before: Leaves<V>, bucket: Int, gap: Int) -> Bool {
  @has(:bucket(bucket))
    and before.has(:bucket(bucket))
    and @keys_in(bucket).has_closed_gap(before.keys_in(bucket), gap)
}

pub spec fn Leaves.is_blank_at(self, node: Node, key: u64) -> Bool {
  @value(node, key) is none
    and every mark in 0..@blocks.mark_count { not @has_mark(node, key, mark) }
}

pub spec fn Leaves.is_blank(self, node: Node) -> Bool {
  every key: u64 { @is_blank_at(node, key) }
}

// Whether a leaf has the value and the marks under a key that some leaf had before.
pub spec fn Leaves.is_alike_at(self, node: Node, key: u64, before: Leaves<V>, was: Node) -> Bool {
  identical(@value(node, key), before.value(was, key)) and every mark in 0..@blocks.mark_count {
    @has_mark(node, key, mark) == before.has_mark(was, key, mark)
  }
}

pub spec fn Leaves.keeps(self, node: Node, before: Leaves<V>, was: Node) -> Bool {
  @has(node) and every key: u64 { @is_alike_at(node, key, before, was) }
}

pub spec fn Leaves.keeps_all_but(self, before: Leaves<V>, node: Node) -> Bool {
  @blocks.places == before.blocks.places
    and @blocks.mark_count == before.blocks.mark_count
    and every other: Node {
      if other != node and before.has(other) { @keeps(other, before, other) }
    }
}

pub spec fn Leaves.adds(self, before: Leaves<V>, node: Node, instead_of: Node) -> Bool {
  @has(node) and not before.has(node) and @keeps_all_but(before, instead_of)
}

pub spec fn Leaves.changes_one_entry(self, before: Leaves<V>, node: Node, key: u64) -> Bool {
  @has(node) == before.has(node) and @keeps_all_but(before, node) and every other: u64 {
    is_same = if node is :bucket(_) { other == key } else { last_digit(other) == last_digit(key) }
    is_same or @is_alike_at(node, other, before, node)
  }
}

pub spec fn Leaves.has_same_keys(self, before: Leaves<V>) -> Bool {
  @blocks.places == before.blocks.places
    and @blocks.mark_count == before.blocks.mark_count
    and (every node: Node { @has(node) == before.has(node) })
    and (every node: Node, key: u64 { @bit(node, key) == before.bit(node, key) })
    and every node: Node, position: Int {
      @has_entry(node, position) == before.has_entry(node, position)
    }
}

pub spec fn Leaves.changes_one_mark(self, before: Leaves<V>, leaf: Node, changed: Int) -> Bool {
  @has_same_keys(before)
    and (every node: Node, key: u64 { identical(@value(node, key), before.value(node, key)) })
    and every node: Node, mark: MarkIndex {
      (node == leaf and mark == changed) or @marked(node, mark) == before.marked(node, mark)
    }
}

// Whether one entry has gained some marks, and nothing else has changed.
pub spec fn Leaves.has_given(
  self,
  before: Leaves<V>,
  leaf: Node,
  entry: Int,
  given: MarkSet,
) -> Bool {
  @has_same_keys(before)
    and (every node: Node, key: u64 { identical(@value(node, key), before.value(node, key)) })
    and every node: Node, mark: MarkIndex, position: Int {
      has_bit(@marked(node, mark), position)
        == (has_bit(before.marked(node, mark), position)
          or (node == leaf and position == entry and has_bit(given, mark)))
    }
}

pub spec fn Leaves.has_unpacked(self, before: Leaves<V>, block: Int, cluster: Node) -> Bool {
  last = before.blocks.places.size - 1
  not before.has(cluster)
    and @keeps(cluster, before, :block(block))
    and @blocks.places.size == last
    and @blocks.mark_count == before.blocks.mark_count
    and (every index in 0..last {
      was = if index == block { last } else { index }
      @blocks.places[index] == before.blocks.places[was]
        and @keeps(:block(index), before, :block(was))
    })
    and every other: Node {
      if other is not :block(_) and before.has(other) { @keeps(other, before, other) }
    }
}

internal proof fn marks_only_entries<V: Owned>(leaves: Leaves<V>, index: Int, mark: MarkIndex) {
  require leaves.has(:cluster(index)), mark < leaves.blocks.mark_count

  spec cluster = leaves.clusters.items[index]
  claim leaves.marked(:cluster(index), mark) == cluster.marks[mark]
  claim every digit: Slot {
    if has_bit(cluster.marks[mark], digit) { has_bit(cluster.entries, digit) }
  }
}

// Giving marks to an entry that was just changed still leaves the others alone.
internal proof fn gives_to_one_entry<V: Owned>(
  leaves: Leaves<V>,
  unmarked: Leaves<V>,
  before: Leaves<V>,
  node: Node,
  key: u64,
  given: MarkSet,
) {
  require unmarked.changes_one_entry(before, node, key), unmarked.has_key(node, key)
  require leaves.has_given(unmarked, node, unmarked.bit(node, key), given)
  claim leaves.changes_one_entry(before, node, key)

  prove every other: u64 {
    if node is :bucket(_) and other != key { unmarked.bit(node, other) != unmarked.bit(node, key) }
  }
}
