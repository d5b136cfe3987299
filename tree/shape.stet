// Adds and drops nodes as entries come and go.

part of tree

// A bucket only grows past this if it has one slot to itself, which is quicker to summarize.
const max_shared_entries = max_far_keys

inline fn has_room<V: Owned>(bucket: Bucket<V>, span: Span, key: u64) -> Bool {
  if bucket.keys.size < max_shared_entries { return true }
  span.level > 1 and bucket.keys.has_room_for(key) and not is_shared(bucket, span)
}

inline fn is_shared<V: Owned>(bucket: Bucket<V>, span: Span) -> Bool {
  span.slot_of(bucket.keys.first()) != span.slot_of(bucket.keys.last())
}

// Makes the root tall enough to hold a key.
fn Tree.grow_to(edit self, key: u64) {
  if @is_empty() {
    @root = @add_branch(Branch { span: Span.up_to(max(key, slot_count)), parent: nowhere })
    return
  }

  while not @branches.items[@root].span.has(key) { @raise_root() }
}

inline fn Tree.raise_root(edit self) {
  child = @root
  var root = Branch { span: @branches.items[child].span.above_root(), parent: nowhere }
  for condition in 0..@conditions_in_use() {
    if @branches.items[child].summary.has_anywhere(condition) { root.summary.add(0, condition) }
  }

  @root = @add_branch(root)
  @links[place_at(@root, 0)] = Link.to_branch(child)
  @branches.items[child].parent = place_at(@root, 0)
}

// Drops the levels of the root that the largest key doesn't need.
fn Tree.shrink(edit self) {
  while @branches.items[@root].summary.occupied() == slots.only(0)
      and @branches.items[@root].span.level > 1 {
    if @links[place_at(@root, 0)].is_bucket() { @deepen(place_at(@root, 0)) }
    @lower_root()
  }
}

inline fn Tree.lower_root(edit self) {
  @release_branch(@root)
  @root = replace(edit @links[place_at(@root, 0)], Link.empty()).index()
  @branches.items[@root].parent = nowhere
}

// A branch that's released leaves its links empty for the next one.
fn Tree.add_branch(edit self, branch: Branch) -> Int {
  span = branch.span
  index = @branches.add(branch)
  @links.grow_to(@branches.items.size * slot_count, Link.empty())
  if @shortcuts.is_too_small_for(@branches.items.size) { @rebuild_shortcuts() }
  if span.level == 1 { @shortcuts.add(span.first_key, index) }
  index
}

fn Tree.release_branch(edit self, index: Int) {
  span = @branches.items[index].span
  if span.level == 1 { @shortcuts.remove(span.first_key, index) }
  @branches.release(index)
}

// The list only grows when no branch in it is released, so all of these are in the tree.
fn Tree.rebuild_shortcuts(edit self) {
  @shortcuts = Shortcuts.new(@branches.items.size)
  for index, branch in @branches.items {
    if branch.span.level == 1 { @shortcuts.add(branch.span.first_key, index) }
  }
}

// Links an empty slot to the bucket of a neighbor that has room, or else to a new leaf. If the slot
// is in the middle of a bucket that has no room, this splits that bucket instead.
fn Tree.give_leaf(edit self, place: Place) {
  // A slot that follows a block is likely to fill up too.
  if slot_of(place) > 0 and @links[place - 1].is_block() {
    @links[place] = @leaves.add_cluster()
    return
  }

  (before, after) = @neighbors(place)
  for neighbor in [before, after] {
    if neighbor.is_bucket()
        and @leaves.buckets.items[neighbor.index()].keys.size < max_shared_entries {
      @links[place] = neighbor
      return
    }
  }

  if before.is_bucket() and before == after { return @split(branch_of(place), before) }
  @links[place] = @leaves.add_bucket()
}

// The nearest links on each side of an empty slot, which are empty if the branch has none there.
fn Tree.neighbors(self, place: Place) -> (Link, Link) {
  branch = branch_of(place)
  occupied = @branches.items[branch].summary.occupied()
  lower = occupied & slots.below(slot_of(place))
  higher = occupied & ~lower
  (
    if lower == 0 { Link.empty() } else { @links[place_at(branch, lower.bit_width() - 1)] },
    if higher == 0 { Link.empty() } else { @links[place_at(branch, higher.trailing_zeros())] },
  )
}

fn Tree.make_room(edit self, place: Place) {
  link = @links[place]
  if is_shared(@leaves.buckets.items[link.index()], @span_at(place)) {
    @split(branch_of(place), link)
  } else if @span_at(place).level == 1 {
    @try_cluster(place)
  } else {
    @deepen(place)
  }
}

// Cuts a shared bucket in two.
fn Tree.split(edit self, branch: Int, link: Link) {
  span = @branches.items[branch].span
  bucket = @leaves.buckets.items[link.index()]
  cut = middle_edge(bucket, span)
  first_slot = span.slot_of(bucket.keys.first())
  first_moved = span.slot_of(bucket.keys.at(cut))
  moved = slots.between(first_moved, span.slot_of(bucket.keys.last()))
  rest = @leaves.split(link, cut)
  @relink(branch, moved & @branches.items[branch].summary.occupied(), rest)

  @try_cluster(place_at(branch, first_slot))
  @try_cluster(place_at(branch, first_moved))
}

// The position nearest to a shared bucket's middle where one slot's keys end and another's begin.
inline fn middle_edge<V: Owned>(bucket: Bucket<V>, span: Span) -> Slot {
  size = bucket.keys.size
  middle = bucket.entries_in(span.keys_under(span.slot_of(bucket.keys.at(size / 2))))
  (start, end) = (middle.trailing_zeros(), middle.bit_width())
  if start > size - end { start } else { end }
}

inline fn Tree.relink(edit self, branch: Int, moved: SlotSet, link: Link) {
  var pending = moved
  while pending != 0 {
    @links[place_at(branch, slots.pop_lowest(edit pending))] = link
  }
}

// Puts a new branch between a slot and the bucket that it has to itself.
fn Tree.deepen(edit self, place: Place) {
  span = @span_at(place).child(slot_of(place))
  link = @links[place]
  bucket = @leaves.buckets.items[link.index()]
  first_slot = span.slot_of(bucket.keys.first())
  summary = summarize(bucket, span, @conditions_in_use())
  branch = @add_branch(Branch { span, parent: place, summary })
  @links[place] = Link.to_branch(branch)
  @relink(branch, summary.occupied(), link)
  @try_cluster(place_at(branch, first_slot))
}

// The summary of a branch that has only this bucket's entries.
fn summarize<V: Owned>(bucket: Bucket<V>, span: Span, condition_count: Int) -> Summary {
  var summary = Summary.new(), pending = bucket.entries()
  while pending != 0 {
    slot = span.slot_of(bucket.keys.at(pending.trailing_zeros()))
    entries = bucket.entries_in(span.keys_under(slot))
    for condition in 0..condition_count {
      if bucket.meeting(condition) & entries != 0 { summary.add(slot, condition) }
    }

    pending &= ~entries
  }

  summary
}

// Turns a bucket into a cluster, if it has a slot of one of the lowest branches to itself.
fn Tree.try_cluster(edit self, place: Place) {
  link = @links[place]
  span = @span_at(place)
  if span.level > 1 or is_shared(@leaves.buckets.items[link.index()], span) { return }

  @links[place] = @leaves.gather(link)
}

// Turns a full cluster into a block.
fn Tree.pack(edit self, place: Place) { @links[place] = @leaves.pack(@links[place], place) }

// Turns a block back into a cluster, so that an entry can be removed from it.
fn Tree.unpack(edit self, place: Place) -> Link {
  block = @links[place]
  cluster = @leaves.unpack(block)
  if @leaves.blocks.places.get(block.index()) is some(moved) { @links[moved] = block }
  @links[place] = cluster
  cluster
}

// Unlinks a slot whose last entry is gone, and releases each node that this leaves empty.
fn Tree.vacate(edit self, emptied: Place) {
  @unlink_leaf(emptied)
  var place = emptied
  loop {
    edit branch = @branches.items[branch_of(place)]
    branch.summary.vacate(slot_of(place))
    if branch.summary.occupied() != 0 { return @shrink() }

    parent = branch.parent
    if parent == nowhere { break }
    @release_branch(branch_of(place))
    @links[parent] = Link.empty()
    place = parent
  }

  self = Tree.new(@mark_count)
}

inline fn Tree.unlink_leaf(edit self, place: Place) {
  leaf = replace(edit @links[place], Link.empty())
  if leaf.is_cluster() or @leaves.buckets.items[leaf.index()].keys.size == 0 {
    @leaves.release(leaf)
  }
}
