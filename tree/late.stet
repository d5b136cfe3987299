// The skipping after a copy. An entry is late if it has the source of the last copy across all
// keys, and lacks its target.
//
// Just after `dirty` is copied to `saving`, no entry is late. The summaries can't show that, since
// a branch has both dirty entries and ones that aren't saving. So each branch also notes the slots
// that lead to a late entry. Every edit gets its new notes from this file.
//
// A missing note would lose an entry, and a needless one loses the skipping. So a note follows the
// marks that the entries have, and not the calls that were made. Only `notes_after_change` ever
// guesses.

part of tree

// Whether every entry that a filter matches is late, so that its search can skip by the notes.
pub inline fn Tree.finds_only_late(self, filter: Filter) -> Bool {
  @last_copy is some(copied)
    and filter.has(having(copied.source))
    and filter.has(lacking(copied.target))
}

// Whether an entry with these marks is late.
inline fn Tree.are_late_marks(self, marks: MarkSet) -> Bool {
  @last_copy is some(copied)
    and slots.has(marks, copied.source)
    and not slots.has(marks, copied.target)
}

// The late entries of a whole leaf, even if other slots share it.
inline fn Tree.late_entries_in(self, leaf: Link) -> SlotSet {
  proved require @leaves.has(leaf.node()), @leaves.blocks.mark_count == @mark_count, @fits_copy()
  claim result == @late_positions(leaf.node())

  copied = @last_copy else return 0
  @leaves.marked_in(leaf, copied.source) & ~@leaves.marked_in(leaf, copied.target)
}

// Whether a branch may have a late entry anywhere under it.
fn Branch.has_late(self) -> Bool { @notes != 0 }

// The last copy, if a mark is its source or its target.
inline fn Tree.copy_naming(self, mark: MarkIndex) -> MarkCopy? {
  copied = try @last_copy
  if mark == copied.source or mark == copied.target { copied } else { none }
}

// Whether a change copies the last copy's source to its target, which leaves no entry late.
fn Tree.is_last_copy(self, change: Change) -> Bool {
  @last_copy is some(copied)
    and change.mark == copied.target
    and change.source == having(copied.source)
}

// A branch's notes, once a change has reached every entry under some of its slots.
//
// This is exact unless the change copies a third mark. Then different entries may meet the two
// conditions, and only reading every leaf's keys could tell.
inline fn Tree.notes_after_change(
  self,
  branch: Branch,
  change: Change,
  covered: SlotSet,
  is_last_copy: Bool,
) -> SlotSet {
  // The rule below gives this too, but asking once for a whole sweep makes a copy a tenth quicker.
  if is_last_copy { return branch.notes & ~covered }
  copied = @copy_naming(change.mark) else return branch.notes

  has_source = change.origin_of(having(copied.source))
  lacks_target = change.origin_of(lacking(copied.target))
  possible = if has_source == opposite(lacks_target) {
    0
  } else {
    branch.summary.meeting[has_source] & branch.summary.meeting[lacks_target]
  }

  (branch.notes & ~covered) | (possible & covered)
}

// The notes of a new branch that has only a bucket's entries.
inline fn Tree.notes_for_bucket(self, leaf: Link, span: Span) -> SlotSet {
  spec index = leaf.index()
  spec keys = @leaves.keys_in(index)
  proved require leaf.is_bucket(), @leaves.has(leaf.node())
  proved require @leaves.blocks.mark_count == @mark_count, @fits_copy()
  proved require every position in 0..keys.size { span.holds(keys.key(position)) }
  claim has_slots_of(
    result,
    keys,
    @late_positions(:bucket(index)) & @leaves.buckets.items[index].entries(),
    span,
  )

  bucket = @leaves.buckets.items[leaf.index()]
  slots_of(bucket, @late_entries_in(leaf) & bucket.entries(), span)
}

// The slots that lead to some of a bucket's entries.
fn slots_of<V: Owned>(bucket: Bucket<V>, entries: SlotSet, span: Span) -> SlotSet {
  spec keys = bucket.keys
  proved require every position: Slot {
    if has_bit(entries, position) { position < keys.size and span.holds(keys.key(position)) }
  }

  claim has_slots_of(result, keys, entries, span)

  var found: SlotSet = 0, pending = entries
  while pending != 0 {
    invariant pending & ~entries == 0 and has_slots_of(found, keys, entries & ~pending, span)
    decreases pending

    found |= slots.only(span.slot_of(bucket.keys.at(slots.pop_lowest(edit pending))))
  }

  found
}

// The notes of a new root, which has this branch in slot 0.
fn Branch.notes_above(self) -> SlotSet {
  if @has_late() { slots.only(0) } else { 0 }
}

// Call this once a slot's entries are known to include a late one, or not to. The caller has to do
// the same for the slots above it.
inline fn Branch.set_note(edit self, slot: Slot, has_late: Bool) {
  @notes = slots.with_membership(@notes, slot, has_late)
}

// Call this after an entry has been added.
inline fn Tree.note_insertion(edit self, place: Place, marks: MarkSet, key: ProofOnly<u64>) {
  proved require @is_linked(), @has_leaf_at(place), @leads(place, key), @contents.has(key)
  proved require @has_every_note_but(key), @are_late_marks(marks) or @has_every_note()
  claim @only_notes_differ(old self)

  if not @are_late_marks(marks) { return }
  @note_path(place)
  proof mends_notes(self, old self, key)
}

// Call this before an entry leaves its leaf, while the others under its slot have the same bits.
inline fn Tree.note_removal(edit self, place: Place, leaf: Link, others: SlotSet) {
  proved require @is_linked(), @has_place(place), @has_every_note()
  proved require @leaves.has(leaf.node()), @leaves.blocks.mark_count == @mark_count
  proved require if @late_positions(leaf.node()) & others == 0 { not @leads_to_late(place) }
  claim @only_notes_differ(old self)

  if @last_copy is not none and @late_entries_in(leaf) & others == 0 { @unnote_path(place) }
}

// Call this after a mark has been written on the chosen few of a slot's entries.
inline fn Tree.note_write(
  edit self,
  place: Place,
  leaf: Link,
  entries: SlotSet,
  chosen: SlotSet,
  mark: MarkIndex,
) {
  proved require @stores_contents(), @has_leaf_at(place), leaf.node() == @node_at(place)
  proved require @is_in_use(place), @lists_entries(place, entries, @contents)
  proved require @has_every_note_unless_picked(place, chosen)
  proved require @has_every_note() or @copy_naming(mark) is not none
  claim @only_notes_differ(old self)

  if @copy_naming(mark) is none { return }
  proof reads_late_entries(self, place, entries, chosen)

  // If any other entry is late, the path is noted already.
  late = @late_entries_in(leaf) & entries
  if late & ~chosen != 0 { return }
  if late == 0 { return @unnote_path(place) }

  @note_path(place)
  proof keeps_links(self, old self)
}

// Call this at the end of a removal. A map that has been emptied starts afresh.
internal inline fn Tree.forget_copy_if_empty(edit self) {
  proved require @is_valid()
  claim @is_valid() and identical(self, Tree { ..old self, last_copy: @last_copy })
  claim @last_copy == if @is_empty() { none } else { old @last_copy }

  if not @is_empty() { return }
  @last_copy = none
}

// Notes a leaf's slot, and every slot above it.
inline fn Tree.note_path(edit self, lowest: Place) {
  spec key = (old self).key_under(lowest)
  proved require @is_linked(), @has_leaf_at(lowest), @is_in_use(lowest)
  claim @only_adds_notes(old self)
  claim every other: u64 {
    if @leads(lowest, other) { @notes_path(other) }
  }

  var place = lowest
  proof has_one_path(self, lowest, key)
  while edit @branches.items.get(branch_of(place)) is some(branch) {
    invariant @only_adds_notes(old self)
    invariant place == nowhere or (old self).leads(place, key)
    invariant every other: Place {
      if (old self).leads(other, key)
          and (place == nowhere or @branch_at(other).span.level < @branch_at(place).span.level) {
        has_bit(@branch_at(other).notes, other % slot_count)
      }
    }

    decreases @levels_above(place)

    proof goes_up(old self, place, key)
    branch.notes |= slots.only(slot_of(place))
    place = branch.parent
  }

  proof shares_path(self, lowest, key)
}

// Takes back the note on a slot where nothing is late any more, as far up as that's true.
inline fn Tree.unnote_path(edit self, lowest: Place) {
  proved require @is_linked(), @has_place(lowest), @has_every_note(), not @leads_to_late(lowest)
  claim @only_notes_differ(old self)

  var place = lowest
  while edit @branches.items.get(branch_of(place)) is some(branch) {
    // No note is missing at any step, since nothing under the next slot is late.
    invariant @only_notes_differ(old self)
    invariant place == nowhere or (@has_place(place) and not @leads_to_late(place))
    decreases (old self).levels_above(place)

    proof climbs_a_level(old self, place)
    if not slots.has(branch.notes, slot_of(place)) { return }
    spec before = self
    branch.notes &= ~slots.only(slot_of(place))
    proof {
      keeps_links(before, old self)
      clears_note(self, before, place)
    }

    if branch.notes != 0 { return }
    place = branch.parent
  }
}
