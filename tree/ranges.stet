// Changes a mark on every entry in a range, a whole leaf at a time.

part of tree

pub fn Tree.copy_mark(edit self, keys: KeyRange, source: MarkIndex, target: MarkIndex) {
  change = Change { mark: target, source: having(source) }
  if keys != KeyRange.all() or @is_empty() { return @change_marks(keys, change) }

  @last_copy = MarkCopy { source, target }
  @change_covered(change, [Link.to_branch(@root)])
}

pub fn Tree.change_marks(edit self, keys: KeyRange, change: Change) {
  @last_copy = none
  if @is_empty() { return }

  var covered = List<Link>()
  @change_edges(@root, keys, change, edit covered)
  @change_covered(change, covered)
}

// Goes down both ends of the range, and collects the nodes between them that the change affects.
fn Tree.change_edges(
  edit self,
  branch: Int,
  keys: KeyRange,
  change: Change,
  edit covered: List<Link>,
) {
  span = @branches.items[branch].span
  var pending = change.affected(@branches.items[branch].summary) & span.slots_in(keys)
  while pending != 0 {
    slot = slots.pop_lowest(edit pending)
    place = place_at(branch, slot)
    link = @links[place]

    // A bucket may also hold a neighbor's entries, which may be out of range.
    if keys.covers(span.keys_under(slot)) and not link.is_bucket() {
      @branches.items[branch].summary.copy_to(change.mark, change.source, slots.only(slot))
      covered.push(link)
    } else if link.is_branch() {
      // allow(may-not-terminate): each call goes down one of at most eleven levels.
      @change_edges(link.index(), keys, change, edit covered)
      for condition in [having(change.mark), lacking(change.mark)] {
        @record(place, condition, @branches.items[link.index()].summary.has_anywhere(condition))
      }
    } else {
      entries = @entries_at(place, link)
      changed = entries & @entries_in(place, link, keys)
      marked = @leaves.apply(link, change, changed)
      @record(place, having(change.mark), entries & marked != 0)
      @record(place, lacking(change.mark), entries & ~marked != 0)
    }
  }
}

// Changes every entry under some nodes. It goes a level at a time, so that the processor can fetch
// many nodes at once. No summary has to wait for those below it, since the outcome is known.
fn Tree.change_covered(edit self, change: Change, take queue: List<Link>) {
  var next = 0
  while next < queue.size {
    link = queue[next]
    next += 1
    if not link.is_branch() {
      entries = @leaves.entries_of(link)
      _ = @leaves.apply(link, change, entries)
      continue
    }

    edit branch = @branches.items[link.index()]
    var pending = change.affected(branch.summary)
    branch.summary.copy_to(change.mark, change.source, all_slots)

    // If this isn't a copy across the whole tree, nothing reads this until after the next one.
    branch.drifted = 0
    while pending != 0 {
      queue.push(@links[link.place(slots.pop_lowest(edit pending))])
    }
  }
}

fn Tree.record(edit self, place: Place, condition: Condition, is_met: Bool) {
  if is_met { @record_met(place, condition) } else { @record_unmet(place, condition) }
}
