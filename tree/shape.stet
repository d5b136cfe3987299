// Adds and drops nodes as entries come and go.

part of tree

// A bucket only grows past this if it has one slot to itself, which is quicker to summarize.
const max_shared_entries = max_far_keys

inline fn has_room<V: Owned>(bucket: Bucket<V>, span: Span, key: u64) -> Bool {
  if bucket.keys.size < max_shared_entries { return true }
  span.level > 1 and bucket.keys.has_room_for(key) and not is_shared(bucket, span)
}

inline fn is_shared<V: Owned>(bucket: Bucket<V>, span: Span) -> Bool {
  span.slot_of(bucket.keys.first()) != span.slot_of(bucket.keys.last())
}

// Makes the root tall enough to hold a key.
fn Tree.grow_to(edit self, key: u64) {
  if @is_empty() {
    @root = @add_branch(Span.up_to(max(key, slot_count)), parent: nowhere)
  }

  while not @branches.items[@root].span.has(key) {
    child = @root
    @root = @add_branch(@branches.items[child].span.above_root(), parent: nowhere)
    place = place_at(@root, 0)
    @links[place] = Link.to_branch(child)
    @branches.items[child].parent = place
    for condition in 0..@conditions_in_use() {
      if @branches.items[child].summary.has_anywhere(condition) { @record_met(place, condition) }
    }
  }
}

// Drops the levels of the root that the largest key doesn't need.
fn Tree.shrink(edit self) {
  while @branches.items[@root].summary.occupied() == slots.only(0)
      and @branches.items[@root].span.level > 1 {
    place = place_at(@root, 0)
    if @links[place].is_bucket() { @deepen(place) }
    @release_branch(@root)
    @root = replace(edit @links[place], Link.empty()).index()
    @branches.items[@root].parent = nowhere
  }
}

// A branch that's released leaves its links empty for the next one.
fn Tree.add_branch(edit self, span: Span, parent: Place) -> Int {
  index = @branches.add(Branch { span, parent })
  @links.grow_to(@branches.items.size * slot_count, Link.empty())
  if @shortcuts.is_too_small_for(@branches.items.size) { @rebuild_shortcuts() }
  if span.level == 1 { @shortcuts.add(span.first_key, index) }
  index
}

fn Tree.release_branch(edit self, index: Int) {
  span = @branches.items[index].span
  if span.level == 1 { @shortcuts.remove(span.first_key, index) }
  @branches.release(index)
}

// The list only grows when no branch in it is released, so all of these are in the tree.
fn Tree.rebuild_shortcuts(edit self) {
  @shortcuts = Shortcuts.new(@branches.items.size)
  for index, branch in @branches.items {
    if branch.span.level == 1 { @shortcuts.add(branch.span.first_key, index) }
  }
}

// Links an empty slot to the bucket of a neighbor that has room, or else to a new leaf. If the slot
// is in the middle of a bucket that has no room, this splits that bucket instead.
fn Tree.give_leaf(edit self, place: Place) {
  // A slot that follows a block is likely to fill up too.
  if slot_of(place) > 0 and @links[place - 1].is_block() {
    var values = List<V>()
    values.reserve_exact(slot_count)
    @links[place] = Link.to_cluster(@clusters.add(Cluster { values }))
    return
  }

  (before, after) = @neighbors(place)
  for neighbor in [before, after] {
    if neighbor.is_bucket() and @buckets.items[neighbor.index()].keys.size < max_shared_entries {
      @links[place] = neighbor
      return
    }
  }

  if before.is_bucket() and before == after { return @split(branch_of(place), before) }
  @links[place] = Link.to_bucket(@buckets.add(Bucket.new()))
}

// The nearest links on each side of an empty slot, which are empty if the branch has none there.
fn Tree.neighbors(self, place: Place) -> (Link, Link) {
  branch = branch_of(place)
  occupied = @branches.items[branch].summary.occupied()
  lower = occupied & slots.below(slot_of(place))
  higher = occupied & ~lower
  (
    if lower == 0 { Link.empty() } else { @links[place_at(branch, lower.bit_width() - 1)] },
    if higher == 0 { Link.empty() } else { @links[place_at(branch, higher.trailing_zeros())] },
  )
}

fn Tree.make_room(edit self, place: Place) {
  link = @links[place]
  if is_shared(@buckets.items[link.index()], @span_at(place)) {
    @split(branch_of(place), link)
  } else if @span_at(place).level == 1 {
    @try_cluster(place)
  } else {
    @deepen(place)
  }
}

// Cuts a shared bucket in two, at the edge of a slot that's nearest to its middle.
fn Tree.split(edit self, branch: Int, link: Link) {
  span = @branches.items[branch].span
  edit bucket = @buckets.items[link.index()]
  size = bucket.keys.size
  first_slot = span.slot_of(bucket.keys.first())
  middle = bucket.entries_in(span.keys_under(span.slot_of(bucket.keys.at(size / 2))))
  (start, end) = (middle.trailing_zeros(), middle.bit_width())
  rest = bucket.split_off(if start > size - end { start } else { end })

  moved = span.slots_in(KeyRange(rest.keys.first(), rest.keys.last()))
  rest_link = Link.to_bucket(@buckets.add(rest))
  var pending = moved & @branches.items[branch].summary.occupied()
  while pending != 0 {
    @links[place_at(branch, slots.pop_lowest(edit pending))] = rest_link
  }

  @try_cluster(place_at(branch, first_slot))
  @try_cluster(place_at(branch, moved.trailing_zeros()))
}

// Puts a new branch between a slot and the bucket that it has to itself.
fn Tree.deepen(edit self, place: Place) {
  span = @span_at(place).child(slot_of(place))
  branch = @add_branch(span, parent: place)
  link = replace(edit @links[place], Link.to_branch(branch))
  var pending = @buckets.items[link.index()].entries()
  while pending != 0 {
    bucket = @buckets.items[link.index()]
    slot = span.slot_of(bucket.keys.at(pending.trailing_zeros()))
    entries = bucket.entries_in(span.keys_under(slot))
    @links[place_at(branch, slot)] = link
    for condition in 0..@conditions_in_use() {
      if bucket.meeting(condition) & entries != 0 {
        @branches.items[branch].summary.add(slot, condition)
      }
    }

    pending &= ~entries
    @try_cluster(place_at(branch, slot))
  }
}

// Turns a bucket into a cluster, if it has a slot of one of the lowest branches to itself.
fn Tree.try_cluster(edit self, place: Place) {
  index = @links[place].index()
  span = @span_at(place)
  if span.level > 1 or is_shared(@buckets.items[index], span) { return }

  cluster = replace(edit @buckets.items[index], Bucket.new()).into_cluster()
  @buckets.release(index)
  @links[place] = Link.to_cluster(@clusters.add(cluster))
}

// Turns a full cluster into a block.
fn Tree.pack(edit self, place: Place) {
  index = @links[place].index()
  edit cluster = @clusters.items[index]
  @links[place] = Link.to_block(@blocks.add(place, cluster.values.take(), cluster.marks))
  @clusters.release(index)
}

// Turns a block back into a cluster, so that an entry can be removed from it.
fn Tree.unpack(edit self, place: Place) -> Link {
  index = @links[place].index()
  var marks = [u64(0); max_marks]
  marks[..@mark_count].copy_from(@blocks.marks_of(index))
  values = @blocks.remove(index)
  if @blocks.places.get(index) is some(moved) { @links[moved] = Link.to_block(index) }

  link = Link.to_cluster(@clusters.add(Cluster { entries: all_slots, values, marks }))
  @links[place] = link
  link
}

// Unlinks a slot whose last entry is gone, and releases each node that this leaves empty.
fn Tree.vacate(edit self, emptied: Place) {
  leaf = @links[emptied]
  if leaf.is_cluster() {
    @clusters.release(leaf.index())
  } else if @buckets.items[leaf.index()].keys.size == 0 {
    @buckets.release(leaf.index())
  }

  var place = emptied
  while place != nowhere {
    @links[place] = Link.empty()
    edit branch = @branches.items[branch_of(place)]
    branch.summary.vacate(slot_of(place))
    if branch.summary.occupied() != 0 { return @shrink() }

    parent = branch.parent
    @release_branch(branch_of(place))
    place = parent
  }

  self = Tree.new(@mark_count)
}
