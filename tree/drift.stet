// Remembers where one mark may have drifted from its copy.
//
// Just after `dirty` is copied to `saving`, no entry is dirty and not saving. The summaries can't
// show that, since a branch has both dirty entries and ones that aren't saving. So after a copy
// across the whole tree, each branch notes the slots where such an entry may have appeared since.

part of tree

// Whether a filter only matches entries that have the last copy's source and lack its target.
pub inline fn Tree.is_drift(self, filter: Filter) -> Bool {
  @last_copy is some(copied)
    and filter.has(having(copied.source))
    and filter.has(lacking(copied.target))
}

// Whether an entry with these marks has the last copy's source and lacks its target.
inline fn Tree.drifts_with(self, marks: MarkSet) -> Bool {
  @last_copy is some(copied)
    and slots.has(marks, copied.source)
    and not slots.has(marks, copied.target)
}

// The entries of a leaf that have the last copy's source and lack its target.
inline fn Tree.drifted_in(self, leaf: Link) -> SlotSet {
  copied = @last_copy else return 0
  @leaves.marked_in(leaf, copied.source) & ~@leaves.marked_in(leaf, copied.target)
}

// A branch's notes, once a change may have altered the entries under some of its slots. With no
// copy to drift from, they're cleared for the next one.
inline fn Tree.drifted_after(self, branch: Int, change: Change, altered: SlotSet) -> SlotSet {
  copied = @last_copy else return 0
  @branches.items[branch].drifted | if may_drift(change, copied) { altered } else { 0 }
}

// Whether a change can give an entry a copy's source, or take the target from one that has that.
fn may_drift(change: Change, copied: MarkCopy) -> Bool {
  Change { mark, source } = change
  (mark == copied.source and source != no_entry)
    or (mark == copied.target and source != any_entry and source != having(copied.source))
}

// Call this after a mark of one entry has been set or cleared.
inline fn Tree.record_drift(
  edit self,
  lowest: Place,
  leaf: Link,
  position: Slot,
  written: Condition,
  key: ProofOnly<u64>,
) {
  proved require @stores_contents(),
    @ends_at(lowest, key),
    @contents.has(key),
    @notes_drift_but(key)
  proved require leaf.node() == @node_at(lowest), position == @leaves.bit(leaf.node(), key)
  proved require @notes_drift()
    or (@has_drifted(key)
      and @last_copy is some(copied)
      and (written == having(copied.source) or written == lacking(copied.target)))
  claim @has_same_entries(old self) and @has_same_summaries(old self) and @notes_drift()

  copied = @last_copy else return
  prove @agrees_at(leaf.node(), key) and @fits_leaf(lowest)
  has_drifted = written == having(copied.source)
    or (written == lacking(copied.target)
      and slots.has(@leaves.marked_in(leaf, copied.source), position))
  if has_drifted { @note_path(lowest, key) }
}

// Call this before some entries under a slot are made to meet a condition. It only notes the slot
// if one of them will then have drifted.
inline fn Tree.note_drift_of(
  edit self,
  place: Place,
  leaf: Link,
  chosen: SlotSet,
  written: Condition,
) {
  proved require @is_valid(), @has_leaf_at(place), leaf.node() == @node_at(place)
  claim @only_notes_differ(old self)
  claim every key: u64 {
    if (old self).picks_under(place, chosen, key) and (old self).drifts_by(key, written) {
      @notes_path(key)
    }
  }

  copied = @last_copy else return
  proof has_a_key(self, place, stale: nowhere)
  prove every key: u64 {
    if @leads(place, key) { @agrees_at(leaf.node(), key) }
  }

  drifting = if written == having(copied.source) {
    chosen & ~@leaves.marked_in(leaf, copied.target)
  } else if written == lacking(copied.target) {
    chosen & @leaves.marked_in(leaf, copied.source)
  } else {
    0
  }

  if drifting == 0 { return }

  spec key = @key_under(place)
  @note_path(place, proof_only(key))
  proof {
    keeps_links(self, old self)
    shares_path(self, place, key)
  }
}

// Notes every slot on the way to a key.
inline fn Tree.note_path(edit self, lowest: Place, key: ProofOnly<u64>) {
  proved require @is_linked(), @ends_at(lowest, key), @notes_drift_but(key)
  claim @only_notes_differ(old self) and @notes_path(key)

  var place = lowest
  proof has_one_path(self, lowest, key)
  while edit @branches.items.get(branch_of(place)) is some(branch) {
    invariant @has_same_entries(old self)
      and @has_same_summaries(old self)
      and @notes_drift_but(key)
    invariant place == nowhere or (old self).leads(place, key)
    invariant every other: Place {
      if (old self).leads(other, key)
          and (place == nowhere or @branch_at(other).span.level < @branch_at(place).span.level) {
        has_bit(@branch_at(other).drifted, other % slot_count)
      }
    }

    decreases @levels_above(place)

    proof goes_up(old self, place, key)
    branch.drifted |= slots.only(slot_of(place))
    place = branch.parent
  }
}

// Takes back the note on a slot where nothing has drifted any more, as far up as that's true.
inline fn Tree.clear_path(edit self, lowest: Place) {
  var place = lowest
  while edit @branches.items.get(branch_of(place)) is some(branch) {
    if not slots.has(branch.drifted, slot_of(place)) { return }
    branch.drifted &= ~slots.only(slot_of(place))
    if branch.drifted != 0 { return }
    place = branch.parent
  }
}
