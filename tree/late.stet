// The skipping after a copy. An entry is late if it has the source of the last copy across all
// keys, and lacks its target.
//
// Just after `dirty` is copied to `saving`, no entry is late. The summaries can't show that, since
// a branch has both dirty entries and ones that aren't saving. So each branch also notes the slots
// that lead to a late entry.
//
// A missing note would lose an entry, and a needless one loses the skipping. So a note follows the
// marks that the entries have, and not the calls that were made. Only `notes_after_change` ever
// guesses.

part of tree

// Whether every entry that a filter matches is late, so that its search can skip by the notes.
pub inline fn Tree.finds_only_late(self, filter: Filter) -> Bool {
  @last_copy is some(copied)
    and filter.has(having(copied.source))
    and filter.has(lacking(copied.target))
}

// Whether an entry with these marks is late.
inline fn Tree.are_late_marks(self, marks: MarkSet) -> Bool {
  @last_copy is some(copied)
    and slots.has(marks, copied.source)
    and not slots.has(marks, copied.target)
}

// The late entries of a whole leaf, even if other slots share it.
inline fn Tree.late_entries_in(self, leaf: Link) -> SlotSet {
  proved require @leaves.has(leaf.node()), @leaves.blocks.mark_count == @mark_count, @fits_copy()
  claim result == @late_positions(leaf.node())

  copied = @last_copy else return 0
  @leaves.marked_in(leaf, copied.source) & ~@leaves.marked_in(leaf, copied.target)
}

// The last copy, if a mark is its source or its target.
inline fn Tree.copy_naming(self, mark: MarkIndex) -> MarkCopy? {
  copied = try @last_copy
  if mark == copied.source or mark == copied.target { copied } else { none }
}

// A branch's notes, once a change has reached every entry under some of its slots. With no copy to
// follow, they're cleared for the next one.
//
// This is exact unless the change copies a third mark. Then different entries may meet the two
// conditions, and only reading every leaf's keys could tell.
inline fn Tree.notes_after_change(
  self,
  branch: Branch,
  change: Change,
  covered: SlotSet,
) -> SlotSet {
  if @last_copy is none { return 0 }
  copied = @copy_naming(change.mark) else return branch.notes

  has_source = change.origin_of(having(copied.source))
  lacks_target = change.origin_of(lacking(copied.target))
  possible = if has_source == opposite(lacks_target) {
    0
  } else {
    branch.summary.meeting[has_source] & branch.summary.meeting[lacks_target]
  }

  (branch.notes & ~covered) | (possible & covered)
}

// Call this after a mark has been written on the chosen few of a slot's entries.
inline fn Tree.note_write(
  edit self,
  place: Place,
  leaf: Link,
  entries: SlotSet,
  chosen: SlotSet,
  mark: MarkIndex,
) {
  proved require @stores_contents(), @has_leaf_at(place), leaf.node() == @node_at(place)
  proved require @is_in_use(place), @lists_entries(place, entries, @contents)
  proved require @has_every_note_unless_picked(place, chosen)
  proved require @has_every_note() or @copy_naming(mark) is not none
  claim @only_notes_differ(old self)

  if @copy_naming(mark) is none { return }
  proof reads_late_entries(self, place, entries, chosen)

  // If any other entry is late, the path is noted already.
  late = @late_entries_in(leaf) & entries
  if late & ~chosen != 0 { return }
  if late == 0 { return @unnote_path(place) }

  @note_path(place)
  proof keeps_links(self, old self)
}

// Notes a leaf's slot, and every slot above it.
inline fn Tree.note_path(edit self, lowest: Place) {
  spec key = (old self).key_under(lowest)
  proved require @is_linked(), @has_leaf_at(lowest), @is_in_use(lowest)
  claim @only_adds_notes(old self)
  claim every other: u64 {
    if @leads(lowest, other) { @notes_path(other) }
  }

  var place = lowest
  proof has_one_path(self, lowest, key)
  while edit @branches.items.get(branch_of(place)) is some(branch) {
    invariant @only_adds_notes(old self)
    invariant place == nowhere or (old self).leads(place, key)
    invariant every other: Place {
      if (old self).leads(other, key)
          and (place == nowhere or @branch_at(other).span.level < @branch_at(place).span.level) {
        has_bit(@branch_at(other).notes, other % slot_count)
      }
    }

    decreases @levels_above(place)

    proof goes_up(old self, place, key)
    branch.notes |= slots.only(slot_of(place))
    place = branch.parent
  }

  proof shares_path(self, lowest, key)
}

// Takes back the note on a slot where nothing is late any more, as far up as that's true.
inline fn Tree.unnote_path(edit self, lowest: Place) {
  proved require @is_linked(), @has_place(lowest), @has_every_note(), not @leads_to_late(lowest)
  claim @only_notes_differ(old self)

  var place = lowest
  while edit @branches.items.get(branch_of(place)) is some(branch) {
    // No note is missing at any step, since nothing under the next slot is late.
    invariant @only_notes_differ(old self)
    invariant place == nowhere or (@has_place(place) and not @leads_to_late(place))
    decreases (old self).levels_above(place)

    proof climbs_a_level(old self, place)
    if not slots.has(branch.notes, slot_of(place)) { return }
    spec before = self
    branch.notes &= ~slots.only(slot_of(place))
    proof {
      keeps_links(before, old self)
      clears_note(self, before, place)
    }

    if branch.notes != 0 { return }
    place = branch.parent
  }
}
