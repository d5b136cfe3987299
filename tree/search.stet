// Finds the entries that match a filter, in key order.

import ./filter { Filter }
import ./key_range { KeyRange }
import ./node { Node }
import ./slots { SlotSet }

pub data Entry<V: Owned> { key: u64, value: read V }

// An iterator over the entries that a search finds. It only looks as far as it's asked to, and it
// borrows the map, so the map can't change while it's in use.
pub type Search<V: Owned> {
  root: read Node<V>,
  filter: Filter,
  // The keys beyond the leaves that have been searched.
  unsearched: KeyRange,
  matches: LeafMatches<V>,
}

// The matches in one leaf that haven't been returned yet.
type LeafMatches<V: Owned> {
  first_key: u64 = 0,
  occupied: SlotSet = 0,
  values: [V] = [],
  pending: SlotSet = 0,
}

pub fn start<V: Owned>(root: Node<V>, filter: Filter, keys: KeyRange) -> Search<V> {
  Search { root, filter, unsearched: keys, matches: LeafMatches {} }
}

pub Search<V> is Iterator {
  fn next(edit self) -> Entry<V>? {
    // Going down from the root again for each leaf saves keeping a stack.
    if @matches.pending == 0 {
      @matches = try first_matches(@root, @filter, @unsearched)
      @unsearched = @unsearched.after(@matches.first_key + (slots.slot_count - 1))
    }

    slot = slots.pop_lowest(edit @matches.pending)
    Entry {
      key: @matches.first_key + u64(slot),
      value: @matches.values[slots.rank(@matches.occupied, slot)],
    }
  }
}

// Finds the first leaf that has a match in the range.
fn first_matches<V: Owned>(node: Node<V>, filter: Filter, keys: KeyRange) -> LeafMatches<V>? {
  occupied = node.summary.occupied
  var pending = filter.candidates(node.summary) & node.span.slots_in(keys)
  while pending != 0 {
    match node.contents {
      :leaf(values) => return LeafMatches {
        first_key: node.span.key_at(0),
        occupied,
        values,
        pending,
      }
      :branch(children) => {
        child = children[slots.rank(occupied, slots.pop_lowest(edit pending))]
        if first_matches(child, filter, keys) is some(matches) { return matches }
      }
    }
  }

  none
}
