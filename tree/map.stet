// The calls that a user makes, and what's proved of each.
//
// They're in this folder so that the tree's own calls can be `internal`. If a `pub` function had a
// `proved require`, every program that uses the package would have to prove all of it again.

import ../markmap { Mark, NoEntry }
import ./change { Change }
import ./condition { MarkIndex, any_entry }
import ./filter { Filter }
import ./key_range { KeyRange }
import ./keys { absent }
import ./scan { Scan, is_rising }
import ./search { Batch, Limit, Search, no_limit }
import ./tree { Tree, summary_is_exact }

pub type MarkMap<V: Owned, M: Mark> { tree: Tree<V>, pub readonly size: Size }
  claim @tree.is_valid() and @tree.mark_count == M.count() and @size == @tree.contents.size()

pub fn MarkMap.new() -> MarkMap<V, M> {
  claim result.size == 0 and every key: u64 { not result.has_key(key) }

  MarkMap { tree: Tree.new(M.count()), size: 0 }
}

pub fn MarkMap.is_empty(self) -> Bool {
  claim result == every key: u64 { not @has_key(key) }

  @size == 0
}

// The number of levels that the tree spans, which is one for each six bits of the largest key. So
// it's 1 for keys under 64, and never more than 11. An empty map's is 0.
pub fn MarkMap.height(self) -> Int {
  claim @tree.contents.has_height(result)

  @tree.height()
}

// Borrows a key's value, or returns none if the key isn't in the map.
pub inline fn MarkMap.get(self, key: u64) -> read V? {
  claim identical(result, @value(key))

  @tree.get(key)
}

pub fn MarkMap.has(self, key: u64) -> Bool {
  claim result == @has_key(key)

  @get(key) is not none
}

// Stores a value, and returns the one that it replaces. A new entry has no marks, and one that was
// already there keeps its own.
pub inline fn MarkMap.put(edit self, key: u64, take value: V) -> ignorable V? {
  claim identical(@value(key), some(value)) and identical(result, (old self).value(key))
  claim @size == old @size + Int(result is none)
  claim every other: u64 {
    other == key or identical(@value(other), (old self).value(other))
  }

  claim every other: u64, mark: M { @is_marked(other, mark) == (old self).is_marked(other, mark) }

  replaced = @tree.put(key, value)
  if replaced is none { @size += 1 }
  replaced
}

// Edits a value where it lies, and leaves its marks alone. Returns false if there's no such entry.
pub inline fn MarkMap.update<V: Owned, M: Mark, E>(
  edit self,
  key: u64,
  edit_value: fn(edit V) fails E,
) -> Bool fails E {
  claim @has_key(key) == (old self).has_key(key) and @size == old @size
  claim if succeeds { result == @has_key(key) }
  claim every other: u64 {
    other == key or identical(@value(other), (old self).value(other))
  }

  claim every other: u64, mark: M { @is_marked(other, mark) == (old self).is_marked(other, mark) }

  @tree.update(key, edit_value)
}

// Removes an entry and its marks, and returns its value.
pub fn MarkMap.remove(edit self, key: u64) -> ignorable V? {
  claim not @has_key(key) and identical(result, (old self).value(key))
  claim @size == old @size - Int(result is not none)
  claim every other: u64 {
    other == key or identical(@value(other), (old self).value(other))
  }

  claim every other: u64, mark: M {
    @is_marked(other, mark) == (other != key and (old self).is_marked(other, mark))
  }

  value = try @tree.remove(key)
  @size -= 1
  value
}

// Moves an entry to another key, with its value and its marks. If that key had an entry, its marks
// vanish and its value is returned. A move to the same key changes nothing.
pub fn MarkMap.move(edit self, old_key: u64, new_key: u64) -> ignorable V? fails NoEntry {
  claim fails == not (old self).has_key(old_key)
  claim if fails NoEntry { key } { key == old_key }
  claim if succeeds {
    identical(result, if old_key == new_key { none } else { (old self).value(new_key) })
  }

  claim @size == old @size - Int(succeeds and result is not none)

  spec is_moved = (old self).has_key(old_key) and old_key != new_key
  claim if is_moved {
    not @has_key(old_key) and @is_alike_at(new_key, old self, old_key)
  }

  claim every key: u64 {
    (is_moved and (key == old_key or key == new_key)) or @is_alike_at(key, old self, key)
  }

  // Searches go on skipping by the same copy.
  claim @tree.last_copy == old @tree.last_copy

  if old_key == new_key and @has(old_key) { return none }

  @tree.prefetch(new_key)
  (value, marks) = @tree.remove_with_marks(old_key) else fail NoEntry { key: old_key }
  replaced = try @tree.put(new_key, value, marks)
  @size -= 1
  replaced
}

// Whether an entry has a mark. This is false for a key that isn't in the map.
pub fn MarkMap.has_mark(self, key: u64, mark: M) -> Bool {
  claim result == @is_marked(key, mark) and if result { @has_key(key) }

  @tree.has_mark(key, mark.index())
}

// Marks one entry, which may have the mark already. Fails with `NoEntry` if the key isn't in the
// map.
pub inline fn MarkMap.set_mark(edit self, key: u64, mark: M) fails NoEntry {
  claim fails == not (old self).has_key(key)
  claim @is_marked(key, mark) == succeeds
  claim @changes_only(mark, KeyRange { first: key, last: key }, old self)

  if not @tree.write_mark(key, mark.index(), is_set: true) { fail NoEntry { key } }
}

// Takes a mark from one entry. It does nothing to a key that isn't in the map, which has no marks.
pub inline fn MarkMap.clear_mark(edit self, key: u64, mark: M) {
  claim not @is_marked(key, mark)
  claim @changes_only(mark, KeyRange { first: key, last: key }, old self)

  _ = @tree.write_mark(key, mark.index(), is_set: false)
}

// Marks the entries that are in a range now. One that's put there later starts unmarked.
pub fn MarkMap.set_mark_in(edit self, keys: KeyRange, mark: M) {
  claim every key: u64 {
    if keys.has(key) { @is_marked(key, mark) == @has_key(key) }
  }

  claim @changes_only(mark, keys, old self)

  @tree.change_marks(keys, Change.writing(mark.index(), is_set: true))
}

// Takes a mark from every entry in a range, and leaves their other marks alone.
pub fn MarkMap.clear_mark_in(edit self, keys: KeyRange, mark: M) {
  claim every key: u64 {
    if keys.has(key) { not @is_marked(key, mark) }
  }

  claim @changes_only(mark, keys, old self)

  @tree.change_marks(keys, Change.writing(mark.index(), is_set: false))
}

// Within a range, gives `target` to the entries that have `source` now, and takes it from the rest.
// Later changes to `source` don't reach the copy.
pub fn MarkMap.copy_mark_in(edit self, keys: KeyRange, source: M, target: M) {
  claim every key: u64 {
    if keys.has(key) { @is_marked(key, target) == (old self).is_marked(key, source) }
  }

  claim @changes_only(target, keys, old self)
  claim if source.index() == target.index() { identical(self, old self) }

  // This would change nothing, so it mustn't take the place of the last copy.
  if source.index() == target.index() { return }
  @tree.copy_mark(keys, source.index(), target.index())
}

// The entries in a range that have every mark in `having` and none in `lacking`, in key order. With
// no arguments, that's all of the entries.
pub inline fn MarkMap.search(
  self,
  having: [M] = [],
  lacking: [M] = [],
  keys: KeyRange = KeyRange.all(),
) -> Search<V> {
  from self
  claim every key: u64 { result.has_left(key) == @finds(key, having, lacking, keys) }
  claim every key: u64 { identical(result.value(key), @value(key)) }

  search.start(@tree, @filter_for(having, lacking), keys)
}

// The first key that `search` would find. It borrows nothing, so a loop can edit the map as it
// goes, and carry on with `keys.after(key)`.
pub inline fn MarkMap.first_key(
  self,
  having: [M] = [],
  lacking: [M] = [],
  keys: KeyRange = KeyRange.all(),
) -> u64? {
  claim if result is some(first) { @finds(first, having, lacking, keys) }
  claim every key: u64 {
    if @finds(key, having, lacking, keys) { result is some(first) and first <= key }
  }

  search.first_key(@tree, @filter_for(having, lacking), keys)
}

// Counts the entries that `search` would find, and stops at the limit.
pub inline fn MarkMap.count(
  self,
  having: [M] = [],
  lacking: [M] = [],
  keys: KeyRange = KeyRange.all(),
  limit: Limit = no_limit,
) -> Size {
  claim result == @selected(having, lacking, keys, limit).size

  spec found = @scan(having, lacking, keys)
  search.count_selected(@tree, @filter_for(having, lacking), keys, limit, proof_only(found))
}

// Marks the entries that `search` would find now, lowest keys first, up to the limit. One that
// already has the mark counts all the same.
pub inline fn MarkMap.set_mark_where(
  edit self,
  mark: M,
  having: [M] = [],
  lacking: [M] = [],
  keys: KeyRange = KeyRange.all(),
  limit: Limit = no_limit,
) -> ignorable Batch {
  spec chosen = (old self).selected(having, lacking, keys, limit)
  claim result.count == chosen.size and result.last_key == chosen.last()
  claim @writes_only(mark, chosen, old self, is_set: true)

  @write_mark_where(mark, having, lacking, keys, limit, is_set: true)
}

// Takes a mark from the entries that `set_mark_where` would give it to.
pub inline fn MarkMap.clear_mark_where(
  edit self,
  mark: M,
  having: [M] = [],
  lacking: [M] = [],
  keys: KeyRange = KeyRange.all(),
  limit: Limit = no_limit,
) -> ignorable Batch {
  spec chosen = (old self).selected(having, lacking, keys, limit)
  claim result.count == chosen.size and result.last_key == chosen.last()
  claim @writes_only(mark, chosen, old self, is_set: false)

  @write_mark_where(mark, having, lacking, keys, limit, is_set: false)
}

inline fn MarkMap.write_mark_where(
  edit self,
  mark: M,
  having: [M],
  lacking: [M],
  keys: KeyRange,
  limit: Limit,
  is_set: Bool,
) -> Batch {
  spec chosen = (old self).selected(having, lacking, keys, limit)
  claim result.count == chosen.size and result.last_key == chosen.last()
  claim @writes_only(mark, chosen, old self, is_set)

  spec found = @scan(having, lacking, keys)
  wanted = @filter_for(having, lacking)
  search.mark_selected(edit @tree, wanted, keys, limit, mark.index(), is_set, proof_only(found))
}

// Removes the entries that `search` would find now, lowest keys first, up to the limit. Returns
// their keys and values in that order.
pub inline fn MarkMap.remove_where(
  edit self,
  having: [M] = [],
  lacking: [M] = [],
  keys: KeyRange = KeyRange.all(),
  limit: Limit = no_limit,
) -> ignorable List<(u64, V)> {
  spec chosen = (old self).selected(having, lacking, keys, limit)
  claim result.size == chosen.size and @size == old @size - chosen.size
  claim every position, (key, value) in result {
    key == chosen[position] and identical(some(value), (old self).value(key))
  }

  claim every key: u64 {
    if chosen.has(key) { not @has_key(key) } else { identical(@value(key), (old self).value(key)) }
  }

  claim every key: u64, mark: M {
    @is_marked(key, mark) == (not chosen.has(key) and (old self).is_marked(key, mark))
  }

  spec found = @scan(having, lacking, keys)
  wanted = @filter_for(having, lacking)
  removed = search.remove_selected(edit @tree, wanted, keys, limit, proof_only(found))
  @size -= removed.size
  removed
}

inline fn MarkMap.filter_for(self, having: [M], lacking: [M]) -> Filter {
  claim search.can_search(@tree, result)
  claim every key: u64 {
    search.is_match(@tree.contents, result, key) == @finds(key, having, lacking, KeyRange {})
  }

  var wanted = Filter.new(M.count())
  for done, mark in having {
    invariant wanted.mark_count == M.count()
    invariant every key: u64 {
      search.is_match(@tree.contents, wanted, key) == @finds(key, having[..done], [], KeyRange {})
    }

    wanted.add(condition.having(mark.index()))
  }

  for done, mark in lacking {
    invariant wanted.mark_count == M.count()
    invariant every key: u64 {
      search.is_match(@tree.contents, wanted, key)
        == @finds(key, having, lacking[..done], KeyRange {})
    }

    wanted.add(condition.lacking(mark.index()))
  }

  // The first test is usually settled at compile time.
  wanted.skips_by_notes =
    not (having.is_empty() or lacking.is_empty()) and @tree.finds_only_late(wanted)
  wanted
}

// In every map, each slot of each branch records just what's true of the entries under it.
pub proof fn summaries_agree<V: Owned, M: Mark>(map: MarkMap<V, M>, place: Int, mark: M) {
  require map.tree.has_place(place)

  spec index = mark.index()
  claim map.tree.says(place, condition.having(index)) == any key: u64 {
    map.tree.leads(place, key) and map.tree.contents.has_mark(key, index)
  }

  claim map.tree.says(place, condition.lacking(index)) == any key: u64 {
    map.tree.leads(place, key)
      and map.tree.contents.has(key)
      and not map.tree.contents.has_mark(key, index)
  }

  claim map.tree.says(place, any_entry)
    == any key: u64 { map.tree.leads(place, key) and map.tree.contents.has(key) }

  // So a slot whose entries all have a mark also has an entry with it.
  claim if map.tree.says(place, any_entry) and not map.tree.says(place, condition.lacking(index)) {
    map.tree.says(place, condition.having(index))
  }

  summary_is_exact(map.tree, place, any_entry)
  summary_is_exact(map.tree, place, condition.having(index))
  summary_is_exact(map.tree, place, condition.lacking(index))
}

// The claims above use these three for what `get`, `has` and `has_mark` are proved to return, since
// a program's proofs can only rely on the calls that it makes.

pub spec fn MarkMap.value(self, key: u64) -> V? { @tree.contents.value(key) }

pub spec fn MarkMap.has_key(self, key: u64) -> Bool { @value(key) is not none }

pub spec fn MarkMap.is_marked(self, key: u64, mark: M) -> Bool {
  @tree.contents.has_mark(key, mark.index())
}

// Whether a key has the value and the marks that some key had before.
pub spec fn MarkMap.is_alike_at(self, key: u64, before: MarkMap<V, M>, was: u64) -> Bool {
  identical(@value(key), before.value(was))
    and every mark: M { @is_marked(key, mark) == before.is_marked(was, mark) }
}

// Whether a full scan would find a key.
pub spec fn MarkMap.finds(self, key: u64, having: [M], lacking: [M], keys: KeyRange) -> Bool {
  contents = @tree.contents
  keys.first <= key <= keys.last
    and contents.has(key)
    and (every mark in having { contents.has_mark(key, mark.index()) })
    and every mark in lacking { not contents.has_mark(key, mark.index()) }
}

// The first keys that a full scan would find, in order, up to a limit.
pub spec fn MarkMap.selected(
  self,
  having: [M],
  lacking: [M],
  keys: KeyRange,
  limit: Limit,
) -> [u64] {
  claim result.size <= limit and is_rising(result)
  claim every key in result { @finds(key, having, lacking, keys) }

  // A key is only left out if the limit has been used up on lower ones.
  claim every key: u64 {
    if @finds(key, having, lacking, keys) and not result.has(key) {
      result.size == limit and every lower in result { lower < key }
    }
  }

  @scan(having, lacking, keys).first_keys(limit)
}

spec fn MarkMap.scan(self, having: [M], lacking: [M], keys: KeyRange) -> Scan {
  opaque

  claim result.keys.size <= @size
  claim every key: u64 {
    (result.position(key) != absent) == @finds(key, having, lacking, keys)
  }

  Scan.of(@tree.contents.keys().filter(key => @finds(key, having, lacking, keys)))
}

// Whether every value is as it was, and so is every mark but one, which is as it was outside a
// range.
pub spec fn MarkMap.changes_only(self, mark: M, keys: KeyRange, before: MarkMap<V, M>) -> Bool {
  (now, was) = (@tree.contents, before.tree.contents)
  @size == before.size
    and (every key: u64 { identical(now.value(key), was.value(key)) })
    and every key: u64, other: MarkIndex {
      (other == mark.index() and keys.has(key))
        or now.has_mark(key, other) == was.has_mark(key, other)
    }
}

// Whether some keys now have a mark, or now lack it, and every value and other mark is as it was.
pub spec fn MarkMap.writes_only(
  self,
  mark: M,
  chosen: [u64],
  before: MarkMap<V, M>,
  is_set: Bool,
) -> Bool {
  (now, was) = (@tree.contents, before.tree.contents)
  @size == before.size
    and (every key: u64 { identical(now.value(key), was.value(key)) })
    and every key: u64, other: MarkIndex {
      now.has_mark(key, other)
        == if other == mark.index() and chosen.has(key) { is_set } else { was.has_mark(key, other) }
    }
}
