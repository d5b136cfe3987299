// Finds the entries that match a filter, in key order.

import ./filter { Filter }
import ./key_range { KeyRange }
import ./link { Link, Place, branch_of, nowhere, place_at, slot_of }
import ./slots { SlotSet }
import ./tree { Tree }

pub data Entry<V: Owned> { key: u64, value: read V }

// An iterator over the entries that a search finds. It only looks as far as it's asked to, and it
// borrows the map, so the map can't change while it's in use.
pub type Search<V: Owned> {
  tree: read Tree<V>,
  filter: Filter,
  // The keys beyond the leaves that have been searched.
  unsearched: KeyRange,
  // The branch above the last of those leaves.
  branch: Int,
  bucket: Int = 0,
  // The matches in the current leaf that haven't been returned yet.
  pending: SlotSet = 0,
}

data LeafMatches { place: Place, link: Link, entries: SlotSet }

pub fn start<V: Owned>(tree: Tree<V>, filter: Filter, keys: KeyRange) -> Search<V> {
  Search { tree, filter, unsearched: keys, branch: tree.root }
}

pub Search<V> is Iterator {
  fn next(edit self) -> Entry<V>? {
    if @pending == 0 {
      found = try first_matches(@tree, @branch, @filter, @unsearched)
      (@branch, @bucket, @pending) = (branch_of(found.place), found.link.index(), found.entries)
      span = @tree.branches.items[@branch].span
      last_slot = span.slot_of(@tree.buckets.items[@bucket].keys.last())
      @unsearched = @unsearched.after(span.keys_under(last_slot).last)
    }

    position = slots.pop_lowest(edit @pending)
    bucket = @tree.buckets.items[@bucket]
    Entry { key: bucket.keys.at(position), value: bucket.values[position] }
  }
}

// Finds the first leaf that has a match in the range, in a branch or else to the right of it.
fn first_matches<V: Owned>(
  tree: Tree<V>,
  start: Int,
  filter: Filter,
  keys: KeyRange,
) -> LeafMatches? {
  var index = start, unvisited = u64.max_value()
  while tree.branches.items.get(index) is some(branch) {
    var pending = filter.candidates(branch.summary) & branch.span.slots_in(keys) & unvisited
    loop {
      if pending == 0 {
        (index, unvisited) = (branch_of(branch.parent), ~slots.below(slot_of(branch.parent) + 1))
        break
      }

      place = place_at(index, slots.pop_lowest(edit pending))
      link = tree.links[place]
      if link.is_branch() {
        (index, unvisited) = (link.index(), u64.max_value())
        break
      }

      bucket = tree.buckets.items[link.index()]
      entries = filter.matches(bucket.entries_in(keys), bucket.marks)
      if entries != 0 { return LeafMatches { place, link, entries } }
    }
  }

  none
}
