// Finds the entries that match a filter, in key order.

import ./filter { Filter }
import ./key_range { KeyRange }
import ./keys { Keys }
import ./link { Link, Place, branch_of, nowhere, place_at, slot_of }
import ./slots { SlotSet, all_slots, slot_count }
import ./tree { Tree }

pub data Entry<V: Owned> { key: u64, value: read V }

// An iterator over the entries that a search finds. It only looks as far as it's asked to, and it
// borrows the map, so the map can't change while it's in use.
pub type Search<V: Owned> {
  tree: read Tree<V>,
  filter: Filter,
  // The keys beyond the leaves that have been searched.
  unsearched: KeyRange,
  // The branch above the last of those leaves.
  branch: Int,
  leaf: Leaf<V> = Leaf {},
  // The matches in the current leaf that haven't been returned yet.
  pending: SlotSet = 0,
}

// Only a bucket has a list of keys. In any other leaf, they count up from the first.
data Leaf<V: Owned> {
  values: [V] = [],
  entries: SlotSet = all_slots,
  keys: read Keys? = none,
  first_key: u64 = 0,
}

data LeafMatches { place: Place, link: Link, entries: SlotSet }

pub fn start<V: Owned>(tree: Tree<V>, filter: Filter, keys: KeyRange) -> Search<V> {
  Search { tree, filter, unsearched: keys, branch: tree.root }
}

pub Search<V> is Iterator {
  fn next(edit self) -> Entry<V>? {
    if @pending == 0 {
      found = try first_matches(@tree, @branch, @filter, @unsearched)
      (@branch, @pending) = (branch_of(found.place), found.entries)
      span = @tree.branches.items[@branch].span
      var last_slot = slot_of(found.place)
      if found.link.is_block() {
        values = @tree.blocks.values[found.link.value_index(0)..][..slot_count]
        @leaf = Leaf { values, first_key: span.key_at(last_slot) }
      } else if found.link.is_cluster() {
        cluster = @tree.clusters.items[found.link.index()]
        @leaf = Leaf {
          values: cluster.values,
          entries: cluster.entries,
          first_key: span.key_at(last_slot),
        }
      } else {
        bucket = @tree.buckets.items[found.link.index()]
        @leaf = Leaf { values: bucket.values, keys: bucket.keys }
        last_slot = span.slot_of(bucket.keys.last())
      }

      @unsearched = @unsearched.after(span.keys_under(last_slot).last)
    }

    position = slots.pop_lowest(edit @pending)
    key = if @leaf.keys is some(keys) { keys.at(position) } else { @leaf.first_key | u64(position) }
    Entry { key, value: @leaf.values[slots.rank(@leaf.entries, position)] }
  }
}

// Finds the first leaf that has a match in the range, in a branch or else to the right of it.
fn first_matches<V: Owned>(
  tree: Tree<V>,
  start: Int,
  filter: Filter,
  keys: KeyRange,
) -> LeafMatches? {
  var index = start, unvisited = u64.max_value()
  while tree.branches.items.get(index) is some(branch) {
    var pending = filter.candidates(branch.summary) & branch.span.slots_in(keys) & unvisited
    loop {
      if pending == 0 {
        (index, unvisited) = (branch_of(branch.parent), ~slots.below(slot_of(branch.parent) + 1))
        break
      }

      place = place_at(index, slots.pop_lowest(edit pending))
      link = tree.links[place]
      if link.is_branch() {
        (index, unvisited) = (link.index(), u64.max_value())
        break
      }

      entries = filter.matches(tree.entries_in(place, link, keys), tree.marks_of(link))
      if entries != 0 { return LeafMatches { place, link, entries } }
    }
  }

  none
}
