// This file is only here for its proofs, and the package's users can't import it. A rule about
// several calls is a function that makes them.

import ./markmap { Batch, KeyRange, Limit, MarkMap }

// As many marks as a map can have.
pub type Flag = a | b | c | d | e | f | g | h

pub type Flags = MarkMap<Int, Flag>

pub type Edit =
  | put(u64, Int)
  | update(u64, Int)
  | remove(u64)
  | move(old_key: u64, new_key: u64)
  | set_mark(u64, Flag)
  | clear_mark(u64, Flag)
  | set_mark_in(KeyRange, Flag)
  | clear_mark_in(KeyRange, Flag)
  | copy_mark_in(KeyRange, source: Flag, target: Flag)
  | set_mark_where(Query, Flag)
  | clear_mark_where(Query, Flag)
  | remove_where(Query)

pub data Query { having: List<Flag>, lacking: List<Flag>, keys: KeyRange, limit: Limit }

// A value stays until its own key is written or removed, whatever else happens.
pub fn value_is_kept(edit map: Flags, key: u64, value: Int, edits: [Edit]) {
  claim if every each in edits { not each.writes_key(key) } { map.get(key) == value }

  map.put(key, value)
  for each in edits { apply(edit map, each) }
}

// A key that's put back starts with no marks.
pub fn marks_vanish(edit map: Flags, key: u64, value: Int) {
  claim every flag: Flag { not map.has_mark(key, flag) }

  map.remove(key)
  map.put(key, value)
}

pub data Refusal {}

// An update hands its closure the key's value and keeps the edit, even if the closure then fails.
// Returns the value that the closure was handed.
pub fn update_keeps_its_edit(edit map: Flags, key: u64, new_value: Int, refuses: Bool) -> Int? {
  claim never panics
  claim result == (old map).get(key)
  claim map.get(key) == if (old map).has(key) { some(new_value) } else { none }
  claim every other: u64 { other == key or map.get(other) == (old map).get(other) }
  claim every other: u64, flag: Flag {
    map.has_mark(other, flag) == (old map).has_mark(other, flag)
  }

  var handed: Int? = none
  _ = map.update(key, (edit value) => {
    handed = replace(edit value, new_value)
    if refuses { fail Refusal {} }
  }) catch _ {
    false
  }

  handed
}

// No key joins a copy, unless a later edit gives it the target itself, or moves an entry to it.
pub fn copy_is_a_snapshot(edit map: Flags, source: Flag, target: Flag, edits: [Edit]) {
  claim if every each in edits { not each.gives(target) } {
    every key: u64 {
      if map.has_mark(key, target) {
        (old map).has_mark(key, source) or any each in edits { each.moves_to(key) }
      }
    }
  }

  map.copy_mark_in(KeyRange.all(), source, target)
  for each in edits { apply(edit map, each) }
}

// Nor does an entry join a copy by being moved. Follows one entry through the edits, and returns
// its last key, or none if a move has replaced it.
pub fn copy_follows_entry(
  edit map: Flags,
  source: Flag,
  target: Flag,
  key: u64,
  edits: [Edit],
) -> u64? {
  spec stays_out = not (old map).has_mark(key, source)
    and every each in edits { not each.gives(target) }
  claim if stays_out and result is some(last) { not map.has_mark(last, target) }

  map.copy_mark_in(KeyRange.all(), source, target)
  var followed = key
  for each in edits {
    // The entry is out of the copy at each key that it passes through.
    invariant if stays_out { not map.has_mark(followed, target) }

    if each is :move(old_key, new_key) and map.has(old_key) {
      if old_key == followed { followed = new_key } else if new_key == followed { return none }
    }

    apply(edit map, each)
  }

  followed
}

// A move loses no value and doubles none, and changes nothing at any other key. Returns what the
// move gave back.
pub fn move_keeps_every_value(edit map: Flags, old_key: u64, new_key: u64) -> Int? {
  claim never panics
  claim map.size + Int(result is not none) == old map.size
  claim every value: Int {
    copies(map, (old_key, new_key), value) + Int(result == value)
      == copies(old map, (old_key, new_key), value)
  }

  claim every key: u64, flag: Flag {
    if key != old_key and key != new_key {
      map.get(key) == (old map).get(key)
        and map.has_mark(key, flag) == (old map).has_mark(key, flag)
    }
  }

  map.move(old_key, new_key) catch _ { none }
}

// How many of two keys hold a value, or whether one does if they're the same.
spec fn copies(map: Flags, keys: (u64, u64), value: Int) -> Int {
  Int(map.value(keys.0) == value) + Int(keys.1 != keys.0 and map.value(keys.1) == value)
}

// Running a search to its end gives each entry that a scan would, once, in key order.
pub fn search_is_a_scan(
  map: Flags,
  having: [Flag],
  lacking: [Flag],
  keys: KeyRange,
) -> List<(u64, Int)> {
  claim every (key, value) in result { map.get(key) == value }
  claim every later in 0..result.size {
    every earlier in 0..later { result[earlier].0 < result[later].0 }
  }

  claim every key: u64 {
    (any pair in result { pair.0 == key })
      == (keys.has(key)
        and map.has(key)
        and (every flag in having { map.has_mark(key, flag) })
        and every flag in lacking { not map.has_mark(key, flag) })
  }

  var found = List<(u64, Int)>(), entries = map.search(having, lacking, keys)
  loop {
    invariant every key: u64 { entries.value(key) == map.get(key) }
    invariant every (key, value) in found { map.get(key) == value }
    invariant every later in 0..found.size {
      every earlier in 0..later { found[earlier].0 < found[later].0 }
    }

    invariant every pair in found {
      every key: u64 {
        if entries.has_left(key) { pair.0 < key }
      }
    }

    invariant every key: u64 {
      map.finds(key, having, lacking, keys)
        == (entries.has_left(key) or any pair in found { pair.0 == key })
    }

    entry = entries.next() else return found
    found.push((entry.key, entry.value))
  }
}

// A count is of what the same search returns, up to the limit. Returns both.
pub fn count_follows_search(map: Flags, query: Query) -> (Int, List<(u64, Int)>) {
  claim result.0 == result.1.size

  found = first_found(map, query)
  (map.count(query.having, query.lacking, query.keys, query.limit), found)
}

// Setting or clearing a mark reaches and reports just what the same search returned before it, up
// to the limit. Returns both.
pub fn marking_follows_search(
  edit map: Flags,
  query: Query,
  flag: Flag,
  is_set: Bool,
) -> (Batch, List<(u64, Int)>) {
  claim result.0.count == result.1.size and result.0.last_key == result.1.last()?.0
  claim every key: u64 { map.get(key) == (old map).get(key) }
  claim every key: u64, other: Flag {
    is_written = other == flag and any pair in result.1 { pair.0 == key }
    map.has_mark(key, other) == if is_written { is_set } else { (old map).has_mark(key, other) }
  }

  found = first_found(map, query)
  batch = if is_set {
    map.set_mark_where(flag, query.having, query.lacking, query.keys, query.limit)
  } else {
    map.clear_mark_where(flag, query.having, query.lacking, query.keys, query.limit)
  }

  (batch, found)
}

// A removal takes and gives back just what the same search returned before it, up to the limit.
// Returns both.
pub fn removal_follows_search(
  edit map: Flags,
  query: Query,
) -> (List<(u64, Int)>, List<(u64, Int)>) {
  claim result.0 == result.1 and map.size == old map.size - result.1.size
  claim every key: u64 {
    is_removed = any pair in result.1 { pair.0 == key }
    map.get(key) == (if is_removed { none } else { (old map).get(key) }) and every flag: Flag {
      map.has_mark(key, flag) == (not is_removed and (old map).has_mark(key, flag))
    }
  }

  found = first_found(map, query)
  (map.remove_where(query.having, query.lacking, query.keys, query.limit), found)
}

// Runs a real search, and keeps as many of its entries as the limit allows.
fn first_found(map: Flags, query: Query) -> List<(u64, Int)> {
  spec chosen = map.selected(query.having, query.lacking, query.keys, query.limit)
  claim result.size == chosen.size
  claim every position, (key, value) in result { key == chosen[position] and map.get(key) == value }
  claim every key: u64 {
    chosen.has(key) == any pair in result { pair.0 == key }
  }

  var found = search_is_a_scan(map, query.having, query.lacking, query.keys)
  proof starts_alike(chosen, found, query.limit, min(query.limit, found.size))
  found.truncate(query.limit)
  found
}

// The lowest keys of a list that's in order are its first ones.
proof fn starts_alike(lowest: [u64], pairs: [(u64, Int)], limit: Int, end: Int) {
  require 0 <= end <= min(limit, pairs.size), lowest.size <= limit
  require every later in 0..lowest.size {
    every earlier in 0..later { lowest[earlier] < lowest[later] }
  }

  require every later in 0..pairs.size {
    every earlier in 0..later { pairs[earlier].0 < pairs[later].0 }
  }

  require every key in lowest {
    any pair in pairs { pair.0 == key }
  }

  require every pair in pairs {
    lowest.has(pair.0) or (lowest.size == limit and every lower in lowest { lower < pair.0 })
  }

  claim end <= lowest.size and every position in 0..end { lowest[position] == pairs[position].0 }
  claim if end == pairs.size { lowest.size == end }
  decreases end

  if end > 0 { starts_alike(lowest, pairs, limit, end - 1) }
}

// No read panics.
pub fn read_all(
  map: Flags,
  key: u64,
  flag: Flag,
  having: [Flag],
  lacking: [Flag],
  keys: KeyRange,
  limit: Limit,
) {
  claim never panics

  _ = (map.has(key), map.has_mark(key, flag), map.height(), map.first_key(having, lacking, keys))
  for _ in map.search(having, lacking, keys) {}
  _ = map.count(having, lacking, keys, limit)
}

// These calls always end.
pub fn calls_end(edit map: Flags, key: u64, flag: Flag) {
  claim terminates

  _ = (map.get(key), map.has(key), map.has_mark(key, flag), map.height())
  _ = map.update(key, _ => {})
  map.set_mark(key, flag) catch _ {}
  map.clear_mark(key, flag)
  map.remove(key)
}

// No edit panics. That leaves out the count of entries, which `put` could take past 2^56, and the
// stack for an edit across a range, which calls itself once for each level of the tree.
pub fn apply(edit map: Flags, step: Edit) {
  claim never panics except [MarkMap.put, "deep recursion"]
  claim every key: u64 { step.writes_key(key) or map.get(key) == (old map).get(key) }
  claim every key: u64, flag: Flag {
    was = if step is :move(old_key, new_key) and new_key == key and (old map).has(old_key) {
      old_key
    } else {
      key
    }

    if map.has_mark(key, flag) { step.gives(flag) or (old map).has_mark(was, flag) }
  }

  match step {
    :put(key, value) => map.put(key, value)
    :update(key, new_value) => _ = map.update(key, (edit value) => value = new_value)
    :remove(key) => map.remove(key)
    :move(old_key, new_key) => _ = map.move(old_key, new_key) catch _ { none }
    :set_mark(key, flag) => map.set_mark(key, flag) catch _ {}
    :clear_mark(key, flag) => map.clear_mark(key, flag)
    :set_mark_in(keys, flag) => map.set_mark_in(keys, flag)
    :clear_mark_in(keys, flag) => map.clear_mark_in(keys, flag)
    :copy_mark_in(keys, source, target) => map.copy_mark_in(keys, source, target)
    :set_mark_where(query, flag) =>
      map.set_mark_where(flag, query.having, query.lacking, query.keys, query.limit)
    :clear_mark_where(query, flag) =>
      map.clear_mark_where(flag, query.having, query.lacking, query.keys, query.limit)
    :remove_where(query) => map.remove_where(query.having, query.lacking, query.keys, query.limit)
  }
}

spec fn Edit.writes_key(self, key: u64) -> Bool {
  (self is :put(written, _) | :update(written, _) | :remove(written) and written == key)
    or (self is :move(old_key, new_key) and (old_key == key or new_key == key))
    or (self is :remove_where(query) and query.keys.has(key))
}

spec fn Edit.moves_to(self, key: u64) -> Bool { self is :move(_, new_key) and new_key == key }

spec fn Edit.gives(self, flag: Flag) -> Bool {
  self is :set_mark(_, given)
      | :set_mark_in(_, given)
      | :copy_mark_in(_, _, given)
      | :set_mark_where(_, given)
    and given == flag
}
