// Takes each step on a map and on its model, and checks that the two agree.

import markmap { Batch, KeyRange, Limit, Mark, MarkMap, NoEntry }
import ./model { Model }
import ../tree/audit { audited_rows }
import ../tree/map { tree_of }
import ../tree/tree { MarkCopy }

// Generated keys cluster where one node ends and the next begins, and at both ends of the u64s, so
// that steps often meet the same entries.
pub table Area | start: u64 {
  lowest       | 0
  level_1      | 60
  level_2      | 4092
  level_3      | 0x3_fffc
  level_10     | 0x0fff_ffff_ffff_fffc
  highest      | 0xffff_ffff_ffff_fff8
}

pub data Spot { area: Area, offset: u8 where it < 8 }

pub fn Spot.key(self) -> u64 { @area.start + @offset }

// One call that edits a map. A K is a key, or a Spot that stands for one in a test's parameters.
pub type Step<K> =
  | put(K, Int)
  | update(K, Int)
  | remove(K)
  | move(K, K)
  | set_mark(K, model.Flag)
  | clear_mark(K, model.Flag)
  | set_mark_in(K, K, model.Flag)
  | clear_mark_in(K, K, model.Flag)
  | copy_mark_in(K, K, source: model.Flag, target: model.Flag)
  | set_mark_where(Query<K>, model.Flag)
  | clear_mark_where(Query<K>, model.Flag)
  | remove_where(Query<K>)

// Longer lists of flags would seldom select anything.
pub data Query<K> {
  having: List<model.Flag> where it.size <= 2,
  lacking: List<model.Flag> where it.size <= 2,
  first: K,
  last: K,
  limit: Limit,
}

// A map and its model, which take the same steps.
pub data Pair<M: Mark + Plain> {
  map: MarkMap<Int, M>,
  model: Model,
  marks: List<M>,
  // The copy that searches should skip by, and whether they should skip all that they could.
  last_copy: MarkCopy? = none,
  has_exact_notes: Bool = true,
}

// The marks have to be all of their type's cases.
pub fn Pair.new(marks: [M]) -> Pair<M> { Pair { map: MarkMap.new(), model: Model {}, marks } }

pub fn Pair.take_step(edit self, step: Step<u64>) { @apply(step, key => key) }

pub fn Pair.take_step_at_spots(edit self, step: Step<Spot>) { @apply(step, spot => spot.key()) }

fn Pair.apply<M: Mark + Plain, K>(edit self, step: Step<K>, key_of: fn(K) -> u64) {
  match step {
    :put(spot, value) => expect @map.put(key_of(spot), value) == @model.put(key_of(spot), value)
    :update(spot, new_value) => {
      is_found = @map.update(key_of(spot), (edit value) => value = new_value)
      expect is_found == (@model.row(key_of(spot)) is not none)
      if edit @model.row(key_of(spot)) is some(row) { row.value = new_value }
    }
    :remove(spot) => expect @map.remove(key_of(spot)) == @model.remove(key_of(spot))
    :move(old_spot, new_spot) => {
      (old_key, new_key) = (key_of(old_spot), key_of(new_spot))
      if @model.row(old_key) is none {
        expect @map.move(old_key, new_key) fails NoEntry { .. }
      } else {
        expect @map.move(old_key, new_key) == @model.move(old_key, new_key)
      }
    }
    :set_mark(spot, flag) => if edit @model.row(key_of(spot)) is some(row) {
      @map.set_mark(key_of(spot), @marks[flag])
      row.flags[flag] = true
    } else {
      expect @map.set_mark(key_of(spot), @marks[flag]) fails NoEntry { .. }
    }
    :clear_mark(spot, flag) => {
      @map.clear_mark(key_of(spot), @marks[flag])
      if edit @model.row(key_of(spot)) is some(row) { row.flags[flag] = false }
    }
    :set_mark_in(first, last, flag) => {
      @map.set_mark_in(KeyRange(key_of(first), key_of(last)), @marks[flag])
      @model.write_flags(key_of(first), key_of(last), flag, _ => true)
    }
    :clear_mark_in(first, last, flag) => {
      @map.clear_mark_in(KeyRange(key_of(first), key_of(last)), @marks[flag])
      @model.write_flags(key_of(first), key_of(last), flag, _ => false)
    }
    :copy_mark_in(first, last, source, target) => {
      @map.copy_mark_in(KeyRange(key_of(first), key_of(last)), @marks[source], @marks[target])
      @model.write_flags(key_of(first), key_of(last), target, row => row.flags[source])
      @follow_copy(KeyRange(key_of(first), key_of(last)), source, target)
    }
    :set_mark_where(query, flag) => {
      (having, lacking, keys) = @arguments_for(query, key_of)
      expect @map.set_mark_where(@marks[flag], having, lacking, keys, query.limit)
        == @write_selected(query, keys, flag, is_set: true)
    }
    :clear_mark_where(query, flag) => {
      (having, lacking, keys) = @arguments_for(query, key_of)
      expect @map.clear_mark_where(@marks[flag], having, lacking, keys, query.limit)
        == @write_selected(query, keys, flag, is_set: false)
    }
    :remove_where(query) => {
      (having, lacking, keys) = @arguments_for(query, key_of)
      selected = @model.select(query.having, query.lacking, keys.first, keys.last, query.limit)
      expect @map.remove_where(having, lacking, keys, query.limit) == selected
      for (key, _) in selected { _ = @model.remove(key) }
    }
  }

  if @model.rows.is_empty() { (@last_copy, @has_exact_notes) = (none, true) }
}

// A copy across all keys replaces the last one. The only other edit that may cost any skipping is a
// narrower copy of a third mark onto one of that copy's two.
fn Pair.follow_copy(edit self, keys: KeyRange, source: model.Flag, target: model.Flag) {
  if source == target { return }
  if keys == KeyRange.all() {
    (@last_copy, @has_exact_notes) = (MarkCopy { source, target }, true)
  } else if @last_copy is some(copied) {
    followed = [copied.source, copied.target]
    if followed.has(target) and not followed.has(source) { @has_exact_notes = false }
  }
}

fn Pair.arguments_for<M: Mark + Plain, K>(
  self,
  query: Query<K>,
  key_of: fn(K) -> u64,
) -> (List<M>, List<M>, KeyRange) {
  keys = KeyRange(key_of(query.first), key_of(query.last))
  (query.having.map(flag => @marks[flag]), query.lacking.map(flag => @marks[flag]), keys)
}

// Changes only the model, and returns what the map should report.
fn Pair.write_selected<M: Mark + Plain, K>(
  edit self,
  query: Query<K>,
  keys: KeyRange,
  flag: model.Flag,
  is_set: Bool,
) -> Batch {
  selected = @model.select(query.having, query.lacking, keys.first, keys.last, query.limit)
  for (key, _) in selected { @model.write_flags(key, key, flag, _ => is_set) }
  Batch { count: selected.size, last_key: selected.last()?.0 }
}

pub fn Pair.expect_same_contents(self) {
  expect audited_rows(tree_of(@map), @has_exact_notes) == @model.rows
  expect tree_of(@map).last_copy == @last_copy
  expect @map.size == @model.rows.size and @map.height() == @model.height()
}

pub fn Pair.expect_same_at(self, key: u64) {
  row = @model.row(key)
  expect @map.get(key) == row?.value and @map.has(key) == (row is not none)
  for flag, mark in @marks {
    expect @map.has_mark(key, mark) == (row is some(found) and found.flags[flag])
  }
}

// Tries every way to ask for three of the flags, rule them out or ignore them, and then a search
// that names them all. With more than three, the size of the map decides which those are.
pub fn Pair.expect_same_searches(self, keys: KeyRange) {
  flags = List.filled_by(@marks.size, flag => model.Flag(flag))
  chosen = List.filled_by(min(flags.size, 3), n => flags[(@map.size + 5 * n) % flags.size])
  for having in subsets(chosen) {
    for lacking in subsets(chosen.filter(flag => not having.has(flag))) {
      @expect_same_search(having, lacking, keys)
    }
  }

  row = @model.rows.get(@map.size / 2) else return
  (having, lacking) =
    (flags.filter(flag => row.flags[flag]), flags.filter(flag => not row.flags[flag]))
  @expect_same_search(having, lacking, keys)
}

pub fn Pair.expect_same_search(self, having: [model.Flag], lacking: [model.Flag], keys: KeyRange) {
  scanned = @model.scan(having, lacking, keys.first, keys.last)
  (wanted, unwanted) = (having.map(flag => @marks[flag]), lacking.map(flag => @marks[flag]))
  expect @map.search(wanted, unwanted, keys).map(entry => (entry.key, Int(entry.value))) == scanned
  expect @map.first_key(wanted, unwanted, keys) == scanned.first()?.0
  expect @map.count(wanted, unwanted, keys) == scanned.size
  for limit in [scanned.size * 2 / 3, scanned.size + 1] {
    expect @map.count(wanted, unwanted, keys, limit) == min(limit, scanned.size)
  }
}

fn subsets(flags: [model.Flag]) -> List<List<model.Flag>> {
  var found: List<List<model.Flag>> = [[]]
  for flag in flags { found.append(found.map(subset => subset + [flag])) }
  found
}
