// Reads and changes marks, and keeps the summaries above them true.

part of tree

pub fn Tree.has_mark(self, key: u64, mark: MarkIndex) -> Bool {
  (_, link) = @locate(key) else return false
  if link.is_block() {
    return slots.has(@blocks.marks_of(link.index())[mark], last_digit(key))
  }

  if not link.is_bucket() { return false }

  bucket = @buckets.items[link.index()]
  bucket.keys.position_of(key) is some(position) and slots.has(bucket.marks[mark], position)
}

// Sets or clears a mark on one entry. Returns false if there's no such entry.
pub inline fn Tree.write_mark(edit self, key: u64, mark: MarkIndex, is_set: Bool) -> Bool {
  (place, link) = @locate(key) else return false
  var entries = all_slots, marked: SlotSet = 0
  if link.is_block() {
    marked = write_member(edit @blocks.marks_of(link.index())[mark], last_digit(key), is_set)
  } else {
    if not link.is_bucket() { return false }

    position = @buckets.items[link.index()].keys.position_of(key) else return false
    entries = @entries_at(place, @buckets.items[link.index()])
    marked = write_member(edit @buckets.items[link.index()].marks[mark], position, is_set)
  }

  written = if is_set { having(mark) } else { lacking(mark) }
  is_unanimous = entries & (if is_set { ~marked } else { marked }) == 0
  @record_met(place, written)
  if is_unanimous { @record_unmet(place, opposite(written)) }
  true
}

// Returns the set as it's left.
inline fn write_member(edit set: SlotSet, slot: Slot, is_member: Bool) -> SlotSet {
  set = slots.with_membership(set, slot, is_member)
  set
}

// Changes a mark on every entry in a range, a whole leaf at a time.
pub fn Tree.change_marks(edit self, keys: KeyRange, change: Change) {
  if not @is_empty() { @change_under(@root, keys, change) }
}

fn Tree.change_under(edit self, branch: Int, keys: KeyRange, change: Change) {
  span = @branches.items[branch].span
  var pending = change.affected(@branches.items[branch].summary) & span.slots_in(keys)
  while pending != 0 {
    place = place_at(branch, slots.pop_lowest(edit pending))
    link = @links[place]
    if link.is_branch() {
      // allow(may-not-terminate): each call goes down one of at most eleven levels.
      @change_under(link.index(), keys, change)
      continue
    }

    var entries = all_slots, marked: SlotSet = 0
    if link.is_block() {
      changed = span.child(slot_of(place)).slots_in(keys)
      marked = change.apply(edit @blocks.marks_of(link.index()), changed)
    } else {
      entries = @entries_at(place, @buckets.items[link.index()])
      edit bucket = @buckets.items[link.index()]
      changed = entries & bucket.entries_in(keys)
      marked = change.apply(edit bucket.marks, changed)
    }

    @record(place, having(change.mark), entries & marked != 0)
    @record(place, lacking(change.mark), entries & ~marked != 0)
  }
}

fn Tree.conditions_in_use(self) -> Int { 2 + 2 * @mark_count }

// A new entry has no marks.
inline fn Tree.record_new_entry(edit self, place: Place) {
  for mark in 0..@mark_count { @record_met(place, lacking(mark)) }
}

fn Tree.record(edit self, place: Place, condition: Condition, is_met: Bool) {
  if is_met { @record_met(place, condition) } else { @record_unmet(place, condition) }
}

// Records that an entry under a slot meets a condition, as far up as that's news.
inline fn Tree.record_met(edit self, lowest: Place, condition: Condition) {
  var place = lowest
  while edit @branches.items.get(branch_of(place)) is some(branch) {
    if branch.summary.has(slot_of(place), condition) { return }
    branch.summary.add(slot_of(place), condition)
    place = branch.parent
  }
}

// Records that no entry under a slot meets a condition, as far up as that's true.
inline fn Tree.record_unmet(edit self, lowest: Place, condition: Condition) {
  var place = lowest
  while edit @branches.items.get(branch_of(place)) is some(branch) {
    branch.summary.discard(slot_of(place), condition)
    if branch.summary.has_anywhere(condition) { return }
    place = branch.parent
  }
}
