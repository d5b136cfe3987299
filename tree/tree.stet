// The radix tree. Its branches have 64 slots, and a slot leads to another branch or to a leaf. Of
// the 64 keys that differ only in their last digit, a block holds all and a cluster some. A bucket
// holds keys that are further apart.
//
// A bucket hangs as high as it can, and neighboring slots may share one, so keys that are far apart
// don't need nodes of their own. No slot between two that share a bucket leads anywhere else, so
// the leaves are in key order.
//
// Nodes are kept in lists and found by index. That lets a walk go up as well as down, and keeps the
// links, which every call reads, together in the processor's cache.

part entries, shape, marks, ranges, late, valid
part proofs/paths, proofs/summaries, proofs/entries, proofs/leaves, proofs/branches
part proofs/ranges, proofs/edges, proofs/sweep, proofs/writes, proofs/removals

import ./bucket { Bucket }
import ./change { Change }
import ./condition {
  Condition, MarkCount, MarkIndex, MarkSet, any_entry, are_in_use, condition_count, having,
  having_or_lacking, is_met, lacking, no_entry, opposite,
}
import ./contents { Contents }
import ./filter { Filter }
import ./key_range { KeyRange }
import ./keys { Keys, absent, max_far_keys }
import ./leaves { Leaves }
import ./link { Link, Node, Place, branch_of, nowhere, place_at, slot_of }
import ./pool { Pool }
import ./scan { Scan }
import ./shortcuts { Shortcuts }
import ./slots { Slot, SlotSet, all_slots, last_digit, slot_bits, slot_count }
import ./span { Span, is_in_order, is_lowest, starts_at_first_key }
import ./summary { Summary }

pub data Branch {
  span: Span,
  parent: Place,
  // The slots that lead to a late entry. It may have too many, but never too few. See late.stet.
  notes: SlotSet = 0,
  summary: Summary = Summary.new(),
}

pub data MarkCopy { source: MarkIndex, target: MarkIndex }

// An empty tree has no nodes. Otherwise the root is a branch, and no node is empty.
pub type Tree<V: Owned> {
  pub readonly root: Int = 0,
  // There are 64 of these for each branch.
  pub readonly links: List<Link> = [],
  pub readonly branches: Pool<Branch> = Pool.new(),
  pub readonly leaves: Leaves<V>,
  pub readonly shortcuts: Shortcuts = Shortcuts.new(0),
  // The latest copy across all keys, which decides which entries are late. See late.stet.
  pub readonly last_copy: MarkCopy? = none,
  pub readonly mark_count: MarkCount,
  // What all of that stands for. See valid.stet.
  pub readonly contents: ProofOnly<Contents<V>>,
}

pub fn Tree.new(mark_count: MarkCount) -> Tree<V> {
  claim result.is_valid() and result.mark_count == mark_count and result.contents.size() == 0
  claim every key: u64 { not result.contents.has(key) }

  Tree { leaves: Leaves.new(mark_count), mark_count, contents: proof_only(Contents<V>.new()) }
}

pub fn Tree.is_empty(self) -> Bool { @links.is_empty() }

// The number of digits in the largest key. The root stops at two, since it has to be a branch.
internal fn Tree.height(self) -> Int {
  proved require @is_valid()
  claim @contents.has_height(result)

  root = @branches.items.get(@root) else return 0
  proof {
    span.is_root(root.span)
    root_is_occupied(self)
  }

  if root.summary.occupied() == slots.only(0) { 1 } else { root.span.level + 1 }
}

// Follows a key's digits to the first slot that doesn't lead to a branch. Returns none if the key
// is too large for the root.
inline fn Tree.locate(self, key: u64) -> (Place, Link)? {
  proved require @is_linked(), @has_shortcuts()
  claim if result is some((place, link)) {
    @ends_at(place, key) and link.node() == @node_at(place)
  } else {
    not @holds(@root, key)
  }

  shortcut = @shortcuts.place_of(key)
  proof takes_shortcut(self, key, shortcut)
  if @links.get(shortcut) is some(link) { return (shortcut, link) }

  span = (try @branches.items.get(@root)).span
  if not span.has(key) { return none }

  var place = place_at(@root, span.slot_of(key)), shift = span.level * slot_bits
  loop {
    invariant @leads(place, key) and shift == @branch_at(place).span.level * slot_bits
    decreases shift

    link = @links[place]
    if not link.is_branch() { return (place, link) }
    shift -= slot_bits
    place = link.place(last_digit(key >> shift))
  }
}

pub inline fn Tree.span_at(self, place: Place) -> Span { @branches.items[branch_of(place)].span }

// The slot that leads to a key, in the same branch as another slot.
inline fn Tree.place_beside(self, place: Place, key: u64) -> Place {
  proved require @is_linked(), @has_place(place)
  claim result == @place_for(place / slot_count, key)

  place_at(branch_of(place), @span_at(place).slot_of(key))
}

// The entries of a slot's leaf that are under that slot, and not under a neighbor.
inline fn Tree.entries_at(self, place: Place, leaf: Link) -> SlotSet {
  proved require @has_leaves(),
    @has_leaf_at(place),
    leaf.node() == @node_at(place),
    @has_keys_at(place)
  proved require any key: u64 { @leads(place, key) }
  proved require if leaf.node() is :bucket(index) {
    @leaves.has(leaf.node()) and @leaves.keys_in(index).size > 0
  }

  claim @lists_entries(place, result, @contents)
  claim if leaf.node() is :cluster(index) { result == @leaves.clusters.items[index].entries }

  entries = if leaf.is_bucket() {
    @leaves.buckets.items[leaf.index()].entries_in(@span_at(place).keys_under(slot_of(place)))
  } else {
    @leaves.entries_of(leaf)
  }

  proof lists_leaf(self, place, entries)
  entries
}

// The entries of a slot's leaf that are in a range.
inline fn Tree.entries_in(self, place: Place, leaf: Link, keys: KeyRange) -> SlotSet {
  spec node = leaf.node()
  proved require @has_place(place), node == @node_at(place), @fits_leaf(place)
  proved require if node is :bucket(index) { @leaves.keys_in(index).size > 0 }
  claim every key: u64 {
    if @leaves.has_key(node, key) and (leaf.is_bucket() or @leads(place, key)) {
      has_bit(result, @leaves.bit(node, key)) == keys.has(key)
    }
  }

  if leaf.is_bucket() { return @leaves.buckets.items[leaf.index()].entries_in(keys) }
  @leaves.entries_of(leaf) & @span_at(place).child(slot_of(place)).slots_in(keys)
}

// A key's bit in its leaf's sets, and the set of all the entries under its slot.
inline fn Tree.find_in(self, place: Place, link: Link, key: u64) -> (Slot, SlotSet)? {
  proved require @stores_contents(), @ends_at(place, key), link.node() == @node_at(place)
  claim (result is not none) == @contents.has(key)
  claim if result is some((position, entries)) {
    position == @leaves.bit(link.node(), key) and @lists_entries(place, entries, @contents)
  }

  prove @agrees_at(link.node(), key) and if @has_leaf_at(place) { @fits_leaf(place) }
  if link.is_block() { return (last_digit(key), @entries_at(place, link)) }
  if link.is_bucket() {
    return (try @leaves.buckets.items[link.index()].keys.position_of(key), @entries_at(place, link))
  }

  if not link.is_cluster() { return none }

  entries = @entries_at(place, link)
  if slots.has(entries, last_digit(key)) { (last_digit(key), entries) } else { none }
}
