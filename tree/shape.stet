// Adds and drops nodes as entries come and go.

part of tree

// A bucket only grows past this if it has one slot to itself, which is quicker to summarize.
const max_shared_entries = max_far_keys

inline fn has_room<V: Owned>(bucket: Bucket<V>, span: Span, key: u64) -> Bool {
  if bucket.keys.size < max_shared_entries { return true }
  span.level > 1 and bucket.keys.has_room_for(key) and not is_shared(bucket, span)
}

inline fn is_shared<V: Owned>(bucket: Bucket<V>, span: Span) -> Bool {
  proved require bucket.keys.size > 0
  claim result
    == (span.digit(bucket.keys.key(0)) != span.digit(bucket.keys.key(bucket.keys.size - 1)))

  span.slot_of(bucket.keys.first()) != span.slot_of(bucket.keys.last())
}

// Makes the root tall enough to hold a key.
fn Tree.grow_to(edit self, key: u64) {
  proved require @is_valid(), not @holds(@root, key)
  claim @is_sound() and @is_full() and @needs_root(key)

  if @is_empty() {
    @root = @add_branch(Branch { span: Span.up_to(max(key, slot_count)), parent: nowhere })
    proof plants_root(self, old self)
    return
  }

  while not @branches.items[@root].span.has(key) {
    // The tree is whole after each new root, though it's taller than its keys need.
    invariant @is_sound() and @is_full() and @has_entries() and @branches.has(@root)
    invariant not @holds(@root, key) or @needs_root(key)
    decreases 10 - @branches.items[@root].span.level

    @raise_root()
  }
}

inline fn Tree.raise_root(edit self) {
  proved require @is_sound(), @is_full(), @has_entries(), @branches.has(@root)
  claim @is_sound() and @is_full() and @branches.has(@root)
  claim @branches.items[@root].span.is_parent_of(0, (old @branches).items[old @root].span)

  child = @root
  span = @branches.items[child].span.above_root()
  summary = @branches.items[child].summary.above(@conditions_in_use())
  notes = @branches.items[child].notes_above()
  @root = @add_branch(Branch { span, parent: nowhere, notes, summary })
  @link(place_at(@root, 0), Link.to_branch(child))
  @set_parent(child, place_at(@root, 0))
  proof raises_root(self, old self)
}

// Drops the levels of the root that the largest key doesn't need.
fn Tree.shrink(edit self) {
  proved require @is_sound(), @is_full(), @has_entries()
  claim @is_valid() and if (old self).is_short() { identical(self, old self) }

  proof if @is_short() { keeps_root(self) }
  while @branches.items[@root].summary.occupied() == slots.only(0)
      and @branches.items[@root].span.level > 1 {
    // The tree is whole at each height on the way down.
    invariant @is_sound() and @is_full() and @branches.has(@root)
    decreases @branches.items[@root].span.level

    place = place_at(@root, 0)
    proof links_occupied_slots(self, @root)
    proof if @has_leaf_at(place) { has_a_key(self, place, stale: nowhere) }
    if @links[place].is_bucket() {
      proof spans_bucket(self, place, @links[place].index())
      @deepen(place)
    }

    @lower_root()
  }

  proof root_needs_a_key(self)
}

inline fn Tree.lower_root(edit self) {
  proved require @is_sound(),
    @is_full(),
    @branches.has(@root),
    @node_at(@root * slot_count) is :branch(_)
  proved require @branches.items[@root].summary.occupied() == slots.only(0)
  claim @is_sound() and @is_full() and @branches.has(@root)
  claim @branches.items[@root].span.level < (old @branches).items[old @root].span.level

  place = place_at(@root, 0)
  @release_branch(@root)
  @root = @links[place].index()
  @link(place, Link.empty())
  @set_parent(@root, nowhere)
  proof lowers_root(self, old self)
}

inline fn Tree.set_parent(edit self, index: Int, parent: Place) {
  proved require @branches.has(index)
  claim @branches.has(index) and @keeps_branches_but(old self, index, index)
  claim @branches.items[index] == Branch { ..(old @branches).items[index], parent }
  claim if (old self).has_branch_list() { @has_branch_list() }

  @branches.items[index].parent = parent
}

// A branch that's released leaves its links empty for the next one.
fn Tree.add_branch(edit self, branch: Branch) -> Int {
  proved require @has_branch_list()
  claim never panics
  claim @has_branch_list() and @keeps_branches_but(old self, result, result)
  claim not (old @branches).has(result)
    and @branches.has(result)
    and @branches.items[result] == branch
  claim every place: Place { @node_at(place) == (old self).node_at(place) }

  span = branch.span
  index = @branches.add(branch)
  @links.grow_to(@branches.items.size * slot_count, Link.empty())
  if @shortcuts.is_too_small_for(@branches.items.size) { @rebuild_shortcuts() }
  if span.level == 1 { @add_shortcut(index) }
  index
}

fn Tree.release_branch(edit self, index: Int) {
  proved require @has_branch_list(), @branches.has(index)
  claim @has_branch_list()
    and @keeps_branches_but(old self, index, index)
    and not @branches.has(index)

  span = @branches.items[index].span
  if span.level == 1 {
    proof is_lowest(span)
    @shortcuts.remove(span.first_key, index)
  }

  @branches.release(index)
}

// The list only grows when no branch in it is released, so all of these are in the tree.
fn Tree.rebuild_shortcuts(edit self) {
  proved require every index in 0..@branches.items.size { @branches.has(index) }
  claim @has_shortcuts()

  @shortcuts = Shortcuts.new(@branches.items.size)
  for index in 0..@branches.items.size {
    invariant @has_shortcuts()

    if @branches.items[index].span.level == 1 { @add_shortcut(index) }
  }
}

inline fn Tree.add_shortcut(edit self, index: Int) {
  proved require @has_shortcuts(), @branches.has(index), @branches.items[index].span.level == 1
  claim @has_shortcuts()

  span = @branches.items[index].span
  proof is_lowest(span)
  @shortcuts.add(span.first_key, index)
}

// Links an empty slot to the bucket of a neighbor that has room, or else to a new leaf. If the slot
// is in the middle of a bucket that has no room, this splits that bucket instead.
fn Tree.give_leaf(edit self, place: Place) {
  proved require @is_sound(), @is_full(), @has_place(place), @node_at(place) == :empty
  claim @is_sound() and @has_same_branches(old self) and @is_full_but(place)
  claim @node_at(place) == :empty or @is_roomy(place)

  // A slot that follows a block is likely to fill up too.
  if slot_of(place) > 0 and @links[place - 1].is_block() {
    prove @node_at(place - 1) is :block(_) and @fits_leaf(place - 1)
    prove @is_between_leaves(place)
    @link(place, @leaves.add_cluster())
    proof swaps_leaf(self, old self, place)
    return
  }

  (lower, higher) = @neighbors(place)
  if @try_sharing(place, lower) or @try_sharing(place, higher) { return }

  if @links.get(lower) is some(link) and link.is_bucket() and link == @links.get(higher) {
    prove @node_at(lower) == link.node() and @node_at(higher) == link.node() and @fits_leaf(lower)
    proof spans_bucket(self, lower, link.index())
    return @split(lower)
  }

  prove every low: Place, high: Place {
    if low < place < high and @node_at(low) is :bucket(_) { @node_at(high) != @node_at(low) }
  } by {
    if low < place < high and @node_at(low) is :bucket(_) and @node_at(high) == @node_at(low) {
      prove @node_at(lower) == @node_at(low) and @node_at(higher) == @node_at(low)
    }
  }

  @link(place, @leaves.add_bucket())
  proof swaps_leaf(self, old self, place)
}

// The nearest slots with links on each side of an empty one, or nowhere if its branch has none
// there.
fn Tree.neighbors(self, place: Place) -> (Place, Place) {
  spec start = place / slot_count * slot_count
  proved require @is_sound(), @is_full(), @has_place(place), @node_at(place) == :empty
  claim @is_next_to(place, if result.0 == nowhere { start - 1 } else { result.0 })
  claim @is_next_to(place, if result.1 == nowhere { start + slot_count } else { result.1 })
  claim result.0 == nowhere or (start <= result.0 < place and @node_at(result.0) != :empty)
  claim result.1 == nowhere
    or (place < result.1 < start + slot_count and @node_at(result.1) != :empty)

  branch = branch_of(place)
  occupied = @branches.items[branch].summary.occupied()
  proof links_occupied_slots(self, branch)
  prove every other: Place {
    if start <= other < start + slot_count {
      has_bit(occupied, other - start) == (@node_at(other) != :empty)
    }
  }

  lower = occupied & slots.below(slot_of(place))
  higher = occupied & ~lower
  (
    if lower == 0 { nowhere } else { place_at(branch, slots.highest(lower)) },
    if higher == 0 { nowhere } else { place_at(branch, slots.lowest(higher)) },
  )
}

// Links an empty slot to a neighbor's bucket, or returns false if that has none with room.
inline fn Tree.try_sharing(edit self, place: Place, neighbor: Place) -> Bool {
  proved require @is_sound(), @is_full(), @has_place(place), @node_at(place) == :empty
  proved require neighbor == nowhere
    or (neighbor >= 0
      and neighbor / slot_count == place / slot_count
      and @is_next_to(place, neighbor))
  claim if result {
    @is_sound() and @has_same_branches(old self) and @is_full_but(place) and @is_roomy(place)
  } else {
    identical(self, old self)
  }

  link = @links.get(neighbor) else return false
  if not link.is_bucket() { return false }
  if @leaves.buckets.items[link.index()].keys.size >= max_shared_entries { return false }

  @link(place, link)
  proof shares_bucket(self, old self, place, neighbor)
  true
}

inline fn Tree.link(edit self, place: Place, link: Link) {
  proved require 0 <= place < @links.size
  claim @links.size == old @links.size
    and @node_at(place) == link.node()
    and @relinks_only(place, old self)

  @links[place] = link
}

fn Tree.make_room(edit self, place: Place) {
  proved require @is_sound(), @is_full(), @node_at(place) is :bucket(_)
  claim @is_sound() and @is_full() and @has_same_root(old self)

  link = @links[place]
  proof {
    has_a_key(self, place, stale: nowhere)
    spans_bucket(self, place, link.index())
  }

  if is_shared(@leaves.buckets.items[link.index()], @span_at(place)) {
    @split(place)
  } else if @span_at(place).level == 1 {
    @try_cluster(place)
  } else {
    @deepen(place)
  }
}

// Cuts a shared bucket in two.
fn Tree.split(edit self, place: Place) {
  proved require @is_sound(), @is_full(), @has_bucket_at(place, is_shared: true)
  claim @is_sound() and @is_full() and @has_same_branches(old self)
  claim every other: Place {
    (@node_at(other) == :empty) == ((old self).node_at(other) == :empty)
  }

  (first_kept, first_moved) = @cut_bucket(place)
  @try_cluster(first_kept)
  @try_cluster(first_moved)
}

// Returns the first slot of each half.
inline fn Tree.cut_bucket(edit self, place: Place) -> (Place, Place) {
  proved require @is_sound(), @is_full(), @has_bucket_at(place, is_shared: true)
  claim @is_sound() and @is_full() and @has_same_branches(old self)
  claim every other: Place {
    (@node_at(other) == :empty) == ((old self).node_at(other) == :empty)
  }

  claim @node_at(result.0) is :bucket(_)
    and @node_at(result.1) is :bucket(_)
    and result.0 != result.1

  (branch, link, span) = (branch_of(place), @links[place], @span_at(place))
  proof {
    spans_bucket(self, place, link.index())
    links_occupied_slots(self, branch)
  }

  bucket = @leaves.buckets.items[link.index()]
  cut = middle_edge(bucket, span)
  first_slot = span.slot_of(bucket.keys.first())
  first_moved = span.slot_of(bucket.keys.at(cut))
  last_slot = span.slot_of(bucket.keys.last())
  moved = slots.between(first_moved, last_slot) & @branches.items[branch].summary.occupied()
  (low, high) = (place_at(branch, first_slot), place_at(branch, first_moved))
  prove @node_at(low) == link.node()
    and @node_at(high) == link.node()
    and @node_at(branch * slot_count + last_slot) == link.node()
  prove every other: Place {
    (other >= 0 and other / slot_count == branch and has_bit(moved, other % slot_count))
      == (@node_at(other) == link.node() and other % slot_count >= first_moved)
  } by {
    prove has_bit(@branches.items[branch].summary.occupied(), other % slot_count)
        == (@node_at(branch * slot_count + other % slot_count) != :empty)
      or other < 0
  }

  rest = @leaves.split(link, cut)
  @relink(branch, moved, rest)
  proof splits_bucket(self, old self, place, rest.node(), first_moved)
  (low, high)
}

// The position nearest to a shared bucket's middle where one slot's keys end and another's begin.
inline fn middle_edge<V: Owned>(bucket: Bucket<V>, span: Span) -> Slot {
  spec keys = bucket.keys
  proved require keys.size > 0, every position in 0..keys.size { span.holds(keys.key(position)) }
  proved require span.digit(keys.key(0)) != span.digit(keys.key(keys.size - 1))
  claim never panics
  claim 0 < result < keys.size
  claim every position in 0..keys.size {
    (position < result) == (span.digit(keys.key(position)) < span.digit(keys.key(result)))
  }

  prove every later in 0..keys.size {
    every earlier in 0..later { span.digit(keys.key(earlier)) <= span.digit(keys.key(later)) }
  } by {
    is_in_order(span, keys.key(earlier), keys.key(later))
  }

  size = bucket.keys.size
  slot = span.slot_of(bucket.keys.at(size / 2))
  middle = bucket.entries_in(span.keys_under(slot))
  (start, end) = (slots.lowest(middle), slots.highest(middle) + 1)
  if start > size - end { start } else { end }
}

inline fn Tree.relink(edit self, branch: Int, moved: SlotSet, link: Link) {
  proved require branch >= 0, (branch + 1) * slot_count <= @links.size
  claim @links.size == old @links.size
  claim every place: Place {
    is_moved = place >= 0 and place / slot_count == branch and has_bit(moved, place % slot_count)
    @node_at(place) == if is_moved { link.node() } else { (old self).node_at(place) }
  }

  var pending = moved
  while pending != 0 {
    invariant @links.size == old @links.size and pending & ~moved == 0
    invariant every place: Place {
      is_moved = place >= 0
        and place / slot_count == branch
        and has_bit(moved & ~pending, place % slot_count)
      @node_at(place) == if is_moved { link.node() } else { (old self).node_at(place) }
    }

    @link(place_at(branch, slots.pop_lowest(edit pending)), link)
  }
}

// Puts a new branch between a slot and the bucket that it has to itself.
fn Tree.deepen(edit self, place: Place) {
  proved require @is_sound(),
    @is_full(),
    @has_bucket_at(place, is_shared: false),
    @branch_at(place).span.level > 1
  claim @is_sound() and @is_full() and @has_same_root(old self) and @node_at(place) is :branch(_)
  claim @has_place(place) and @branch_at(place) == (old self).branch_at(place)

  span = @span_at(place).child(slot_of(place))
  link = @links[place]
  proof spans_bucket(self, place, link.index())
  bucket = @leaves.buckets.items[link.index()]
  first_slot = span.slot_of(bucket.keys.first())
  summary = summarize(bucket, span, @conditions_in_use())
  prove bucket.has(bucket.keys.key(0)) and meets_in(bucket, span, first_slot, any_entry)
  notes = @notes_for_bucket(link, span)
  branch = @add_branch(Branch { span, parent: place, notes, summary })
  @link(place, Link.to_branch(branch))
  @relink(branch, summary.occupied(), link)
  proof deepens_bucket(self, old self, place, link.index(), branch)
  @try_cluster(place_at(branch, first_slot))
}

// The summary of a branch that has only this bucket's entries.
fn summarize<V: Owned>(bucket: Bucket<V>, span: Span, count: Int) -> Summary {
  spec keys = bucket.keys
  proved require 0 < count <= condition_count,
    every position in 0..keys.size { span.holds(keys.key(position)) }
  claim summarizes(result, bucket, span, count)

  var summary = Summary.new(), pending = bucket.entries()
  while pending != 0 {
    invariant every position: Slot {
      has_bit(pending, position)
        == (position < keys.size
          and not has_bit(summary.occupied(), span.digit(keys.key(position))))
    }

    invariant every slot: Slot, condition: Condition {
      if condition < count and has_bit(summary.occupied(), slot) {
        has_bit(summary.meeting[condition], slot) == meets_in(bucket, span, slot, condition)
      }
    }

    decreases pending

    first = slots.lowest(pending)
    slot = span.slot_of(bucket.keys.at(first))
    entries = bucket.entries_in(span.keys_under(slot))
    prove bucket.has(keys.key(first)) and meets_in(bucket, span, slot, any_entry)
    spec before = summary
    for condition in 0..count {
      invariant every other: Slot, recorded: Condition {
        has_bit(summary.meeting[recorded], other)
          == if other == slot {
            recorded < condition and meets_in(bucket, span, slot, recorded)
          } else {
            has_bit(before.meeting[recorded], other)
          }
      }

      meeting = bucket.meeting(condition) & entries
      proof finds_meeting(bucket, span, slot, condition, meeting)
      if meeting != 0 { summary.add(slot, condition) }
    }

    pending &= ~entries
  }

  summary
}

// Turns a bucket into a cluster, if it has a slot of one of the lowest branches to itself.
fn Tree.try_cluster(edit self, place: Place) {
  proved require @is_sound(), @is_full(), @node_at(place) is :bucket(_)
  claim @is_sound() and @is_full() and @has_same_branches(old self)
  claim @has_leaf_at(place) and @relinks_only(place, old self)

  link = @links[place]
  proof {
    has_a_key(self, place, stale: nowhere)
    spans_bucket(self, place, link.index())
  }

  span = @span_at(place)
  if span.level > 1 or is_shared(@leaves.buckets.items[link.index()], span) { return }

  proof is_lowest(span)
  spec first = @leaves.keys_in(link.index()).key(0)
  prove every key: u64 {
    if span.holds(key) {
      (span.digit(key) == span.digit(first)) == (key / slot_count == first / slot_count)
    }
  }

  @link(place, @leaves.gather(link))
  proof swaps_leaf(self, old self, place)
}

// Turns a full cluster into a block.
fn Tree.pack(edit self, place: Place) {
  proved require @is_valid()
  proved require @node_at(place) is :cluster(index)
    and @leaves.has(:cluster(index))
    and @leaves.clusters.items[index].entries == all_slots
  claim @is_valid()

  proof has_a_key(self, place, stale: nowhere)
  @link(place, @leaves.pack(@links[place], place))
  proof swaps_leaf(self, old self, place)
}

// Turns a block back into a cluster, so that an entry can be removed from it.
fn Tree.unpack(edit self, place: Place) -> Link {
  proved require @is_valid(), @node_at(place) is :block(_)
  claim @is_valid()
    and @has_same_branches(old self)
    and result.is_cluster()
    and result.node() == @node_at(place)

  block = @links[place]
  proof has_a_key(self, place, stale: nowhere)
  spec last = @leaves.blocks.places.size - 1
  prove every other: Place {
    (@node_at(other) == :block(last)) == (other == @leaves.blocks.places[last])
  }

  cluster = @leaves.unpack(block)
  if @leaves.blocks.places.get(block.index()) is some(moved) { @link(moved, block) }
  @link(place, cluster)
  proof unpacks_block(self, old self, place, block.index())
  cluster
}

// Unlinks a slot whose last entry is gone, and releases each node that this leaves empty.
fn Tree.vacate(edit self, emptied: Place) {
  spec is_needed = (old self).needs_branch(emptied / slot_count)
  proved require @is_vacant(emptied)
  claim @is_valid() and identical(@contents, old @contents) and @mark_count == old @mark_count
  claim @last_copy == old @last_copy
  claim if is_needed { @only_unlinks(old self, emptied) }

  proof if is_needed { has_other_slot(self, emptied) }
  leaf = @links[emptied]
  prove @fits_leaf(emptied)
  @link(emptied, Link.empty())
  if leaf.is_cluster() or @leaves.buckets.items[leaf.index()].keys.size == 0 {
    @leaves.release(leaf)
  }

  proof unlinks_leaf(self, old self, emptied)

  spec unlinked = self
  var place = emptied
  while @branches.items[branch_of(place)].summary.occupied() & ~slots.only(slot_of(place)) == 0 {
    invariant @is_emptied_at(place)
      and identical(@contents, old @contents)
      and @mark_count == old @mark_count
      and @last_copy == old @last_copy
    invariant if is_needed { place == emptied and identical(self, unlinked) }
    decreases 10 - @branches.items[place / slot_count].span.level

    parent = @branches.items[branch_of(place)].parent
    if parent == nowhere {
      proof holds_nothing(self, place)
      return @free_nodes()
    }

    spec before = self
    prove @node_at(parent) == :branch(place / slot_count)
    @release_branch(branch_of(place))
    @link(parent, Link.empty())
    proof drops_branch(self, before, place)
    place = parent
  }

  spec before = self
  @branches.items[branch_of(place)].summary.vacate(slot_of(place))
  proof vacates_slot(self, before, place)
  prove if is_needed { @is_short() and @only_unlinks(old self, emptied) }
  @shrink()
}

inline fn Tree.free_nodes(edit self) {
  proved require not @has_entries(), @fits_copy()
  claim @is_valid() and identical(@contents, old @contents) and @mark_count == old @mark_count
  claim @is_empty() and @last_copy == old @last_copy

  self = Tree {
    leaves: Leaves.new(@mark_count),
    last_copy: @last_copy,
    mark_count: @mark_count,
    contents: @contents,
  }
}
