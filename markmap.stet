// A map from integer keys to values, whose entries carry a few marks that you name.
//
// It's a radix tree whose branches record whether any or all of their entries have each mark, so
// that searches and edits across a range skip whole branches.

pub module

import type_parts { Nothing }
import ./tree/condition { MarkCount, MarkIndex, max_marks }
import ./tree/key_range
import ./tree/map
import ./tree/search

// Its calls are in tree/map.stet.
pub type MarkMap<V: Owned, M: Mark> = map.MarkMap<V, M>

pub type KeyRange = key_range.KeyRange
pub type Entry<V: Owned> = search.Entry<V>
pub type Search<V: Owned> = search.Search<V>
pub type Limit = search.Limit
pub type Batch = search.Batch

// A map's marks are the cases of a variant, as in `type Flag = dirty | saving | pinned`. Any
// variant will do, with nothing to implement, if it has up to eight cases that hold no values.
pub trait Mark reads {
  internal index(self) -> MarkIndex uses nothing
    claim result < Self.count()

  internal count() -> MarkCount uses nothing
}

every variant of Nothing is Mark {
  const mark_count: MarkCount = checked_mark_count(Self.facts.name, Self.facts.size)

  fn count() -> MarkCount { mark_count }

  fn index(self) -> MarkIndex {
    match self {
      for case(_) => case.index
    }
  }
}

fn checked_mark_count(type_name: Str, count: Int) -> MarkCount {
  if count > max_marks {
    fail Refused { message: "{type_name} has {count} marks, but a MarkMap holds {max_marks}." }
  }

  count
}

// Only a key that's in the map can be marked, or have its entry moved.
pub data NoEntry { key: u64 }

NoEntry is Shown {
  fn text(self) -> LogLine { "there's no entry at key {@key}" }
}
