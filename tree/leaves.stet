// All of a tree's leaves, which are found by their links. Only the tree knows where each one hangs.

import ./blocks { Blocks }
import ./bucket { Bucket }
import ./change { Change }
import ./cluster { Cluster }
import ./condition { MarkCount, MarkIndex, max_marks }
import ./link { Link, Place }
import ./pool { Pool }
import ./slots { Slot, SlotSet, all_slots, last_digit, slot_count }

pub type Leaves<V: Owned> {
  pub readonly buckets: Pool<Bucket<V>> = Pool.new(),
  pub readonly clusters: Pool<Cluster<V>> = Pool.new(),
  pub readonly blocks: Blocks<V>,
}

pub fn Leaves.new(mark_count: MarkCount) -> Leaves<V> { Leaves { blocks: Blocks.new(mark_count) } }

pub inline fn Leaves.get(self, link: Link, key: u64) -> read V? { @value_in(link, key) }

// Returns false if there's no such entry.
pub inline fn Leaves.update<V: Owned, E>(
  edit self,
  link: Link,
  key: u64,
  edit_value: fn(edit V) fails E,
) -> Bool fails E {
  edit value = @value_in(link, key) else return false
  edit_value(edit value)
  true
}

inline fn Leaves.value_in(self, link: Link, key: u64) -> edit V? {
  if link.is_block() {
    @blocks.values[link.value_index(key)]
  } else if link.is_bucket() {
    @buckets.items[link.index()].get(key)
  } else if link.is_cluster() {
    @clusters.items[link.index()].get(last_digit(key))
  } else {
    none
  }
}

pub inline fn Leaves.entries_of(self, leaf: Link) -> SlotSet {
  if leaf.is_block() { return all_slots }
  if leaf.is_cluster() {
    @clusters.items[leaf.index()].entries
  } else {
    @buckets.items[leaf.index()].entries()
  }
}

// The set of a leaf's entries that have a mark.
pub inline fn Leaves.marked_in(self, leaf: Link, mark: MarkIndex) -> SlotSet {
  @marks_of(leaf)[mark]
}

inline fn Leaves.marks_of(self, leaf: Link) -> edit [SlotSet] {
  if leaf.is_block() {
    @blocks.marks_of(leaf.index())
  } else if leaf.is_cluster() {
    @clusters.items[leaf.index()].marks[..]
  } else {
    @buckets.items[leaf.index()].marks[..]
  }
}

// Sets or clears a mark on one entry, and returns all those that then have it.
pub inline fn Leaves.write_mark(
  edit self,
  leaf: Link,
  position: Slot,
  mark: MarkIndex,
  is_set: Bool,
) -> SlotSet {
  edit marked = @marks_of(leaf)[mark]
  marked = slots.with_membership(marked, position, is_set)
  marked
}

// Changes some of a leaf's entries, and returns all those that then have the mark.
pub inline fn Leaves.apply(edit self, leaf: Link, change: Change, entries: SlotSet) -> SlotSet {
  change.apply(edit @marks_of(leaf), entries)
}

// The position is the key's bit in the leaf's sets.
pub inline fn Leaves.replace(edit self, leaf: Link, position: Slot, key: u64, take value: V) -> V {
  if leaf.is_block() {
    return replace(edit @blocks.values[leaf.value_index(key)], value)
  }

  if leaf.is_bucket() {
    return replace(edit @buckets.items[leaf.index()].values[position], value)
  }

  edit cluster = @clusters.items[leaf.index()]
  replace(edit cluster.values[slots.rank(cluster.entries, position)], value)
}

// Adds an entry, which has no marks, to a cluster or a bucket.
pub inline fn Leaves.insert(edit self, leaf: Link, position: Slot, key: u64, take value: V) {
  if leaf.is_cluster() {
    @clusters.items[leaf.index()].insert(position, value)
  } else {
    @buckets.items[leaf.index()].insert(position, key, value)
  }
}

// Removes an entry from a cluster or a bucket.
pub inline fn Leaves.remove(edit self, leaf: Link, position: Slot) -> V {
  if leaf.is_cluster() {
    @clusters.items[leaf.index()].remove(position)
  } else {
    @buckets.items[leaf.index()].remove(position)
  }
}

pub fn Leaves.add_bucket(edit self) -> Link { Link.to_bucket(@buckets.add(Bucket.new())) }

// The cluster has room for all 64 values.
pub fn Leaves.add_cluster(edit self) -> Link {
  var values = List<V>()
  values.reserve_exact(slot_count)
  Link.to_cluster(@clusters.add(Cluster { values }))
}

// Releases a cluster or a bucket.
pub fn Leaves.release(edit self, leaf: Link) {
  if leaf.is_cluster() { @clusters.release(leaf.index()) } else { @buckets.release(leaf.index()) }
}

// Moves a bucket's entries from a position onward into a new one.
pub fn Leaves.split(edit self, bucket: Link, position: Slot) -> Link {
  rest = @buckets.items[bucket.index()].split_off(position)
  Link.to_bucket(@buckets.add(rest))
}

// Turns a bucket into a cluster.
pub fn Leaves.gather(edit self, bucket: Link) -> Link {
  cluster = replace(edit @buckets.items[bucket.index()], Bucket.new()).into_cluster()
  @buckets.release(bucket.index())
  Link.to_cluster(@clusters.add(cluster))
}

// Turns a full cluster into a block.
pub fn Leaves.pack(edit self, full: Link, place: Place) -> Link {
  edit cluster = @clusters.items[full.index()]
  block = Link.to_block(@blocks.add(place, cluster.values.take(), cluster.marks))
  @clusters.release(full.index())
  block
}

// Turns a block back into a cluster. The last block takes its index.
pub fn Leaves.unpack(edit self, block: Link) -> Link {
  var marks = [u64(0); max_marks]
  marks[..@blocks.mark_count].copy_from(@blocks.marks_of(block.index()))
  values = @blocks.remove(block.index())
  Link.to_cluster(@clusters.add(Cluster { entries: all_slots, values, marks }))
}
