// What several files of tests share.

import markmap { Search }

pub type Flag = dirty | saving | pinned

// The fewest marks that a map can have, and the most.
pub type One = only
pub type Eight = a | b | c | d | e | f | g | h

pub const max_key = u64.max_value()

pub fn keys_of<V: Owned>(entries: Search<V>) -> List<u64> { entries.map(entry => entry.key) }
