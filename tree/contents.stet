// What a map holds, in the plainest terms. Proofs show that the tree always agrees with one of
// these. None of it is compiled.

import ./change { Change }
import ./condition { Condition, MarkIndex, MarkSet }
import ./key_range { KeyRange }
import ./span { Span }

pub spec type Contents<V: Owned> { values: SpecMap<u64, V>, marks: SpecSet<(u64, MarkIndex)> }

pub spec fn Contents.new() -> Contents<V> {
  opaque

  claim result.size() == 0 and every key: u64 { not result.has(key) }

  Contents { values: SpecMap<u64, V>(), marks: SpecSet<(u64, MarkIndex)>() }
}

pub spec fn Contents.size(self) -> Int {
  opaque

  claim result >= 0 and (result == 0) == every key: u64 { not @has(key) }

  @values.size()
}

pub spec fn Contents.value(self, key: u64) -> V? {
  opaque

  @values.get(key)
}

pub spec fn Contents.has(self, key: u64) -> Bool { @value(key) is not none }

pub spec fn Contents.keys(self) -> [u64] {
  opaque

  claim result.size == @size() and every key: u64 { result.has(key) == @has(key) }

  @values.keys()
}

pub spec fn Contents.has_mark(self, key: u64, mark: Int) -> Bool {
  opaque

  claim if result { @has(key) and 0 <= mark < condition.max_marks }

  @has(key) and 0 <= mark < condition.max_marks and @marks.has((key, mark))
}

// Whether a key has an entry, and that meets a condition.
pub spec fn Contents.meets(self, key: u64, condition: Int) -> Bool {
  @has(key) and (condition / 2 == 0 or @has_mark(key, condition / 2 - 1)) == (condition % 2 == 0)
}

// Whether any entry under a slot meets a condition. This is what a summary has to say.
pub spec fn Contents.meets_under(self, span: Span, slot: Int, condition: Int) -> Bool {
  opaque

  any key: u64 { span.leads(slot, key) and @meets(key, condition) }
}

pub spec fn Contents.is_alike_at(self, key: u64, other: Contents<V>) -> Bool {
  identical(@value(key), other.value(key))
    and every mark: MarkIndex { @has_mark(key, mark) == other.has_mark(key, mark) }
}

pub spec fn Contents.is_alike_but_at(self, key: u64, other: Contents<V>) -> Bool {
  every rest: u64 { rest == key or @is_alike_at(rest, other) }
}

// Stores a value or removes it. A new entry has no marks, and one that stays keeps its own.
pub spec fn Contents.with_value(self, key: u64, value: V?) -> Contents<V> {
  opaque

  claim identical(result.value(key), value) and result.is_alike_but_at(key, self)
  claim every mark: MarkIndex {
    result.has_mark(key, mark) == (value is not none and @has_mark(key, mark))
  }

  claim result.size() == @size() + Int(value is not none) - Int(@has(key))

  Contents {
    values: if value is some(stored) {
      @values.with_entry(key, stored)
    } else {
      @values.without(key)
    },
    marks: @marks.filter(pair => @has(pair.0)),
  }
}

// Whether this is like an earlier one, apart from the value that was stored or removed under a key.
pub spec fn Contents.is_stored_in(self, before: Contents<V>, key: u64, value: V?) -> Bool {
  identical(self, before.with_value(key, value))
    or (value is none and not before.has(key) and identical(self, before))
}

// Gives an entry some marks, and takes the rest from it.
pub spec fn Contents.with_marks(self, key: u64, marks: MarkSet) -> Contents<V> {
  opaque

  claim result.has_same_values(self) and result.is_alike_but_at(key, self)
  claim every mark: MarkIndex {
    result.has_mark(key, mark) == (@has(key) and has_bit(marks, mark))
  }

  all: [MarkIndex] = [0, 1, 2, 3, 4, 5, 6, 7]
  given = all.filter(mark => has_bit(marks, mark)).map(mark => (key, mark))
  Contents { values: @values, marks: @marks.filter(pair => pair.0 != key).union(SpecSet.of(given)) }
}

pub spec fn Contents.with_change(self, keys: KeyRange, change: Change) -> Contents<V> {
  opaque

  claim result.size() == @size() and every key: u64 { identical(result.value(key), @value(key)) }
  claim every key: u64, mark: MarkIndex {
    result.has_mark(key, mark)
      == if mark == change.mark and keys.has(key) {
        @meets(key, change.source)
      } else {
        @has_mark(key, mark)
      }
  }

  kept = @marks.filter(pair => pair.1 != change.mark or not keys.has(pair.0))
  given = @values.keys().filter(key => keys.has(key) and @meets(key, change.source))
  Contents { values: @values, marks: kept.union(SpecSet.of(given.map(key => (key, change.mark)))) }
}

// Sets or clears a mark on the entries of some keys.
pub spec fn Contents.with_mark(self, chosen: [u64], mark: MarkIndex, is_set: Bool) -> Contents<V> {
  opaque

  claim result.has_same_values(self)
  claim every key: u64 {
    result.is_written_at(key, self, mark, is_set, chosen.has(key))
  }

  kept = @marks.filter(pair => pair.1 != mark or not chosen.has(pair.0))
  given = chosen.filter(_ => is_set).map(key => (key, mark))
  Contents { values: @values, marks: kept.union(SpecSet.of(given)) }
}

pub spec fn Contents.has_same_values(self, other: Contents<V>) -> Bool {
  @size() == other.size() and every key: u64 { identical(@value(key), other.value(key)) }
}

// Whether a key's marks are as they were, apart from one that has been written if it was chosen.
pub spec fn Contents.is_written_at(
  self,
  key: u64,
  before: Contents<V>,
  written: MarkIndex,
  is_set: Bool,
  is_chosen: Bool,
) -> Bool {
  every mark: MarkIndex {
    @has_mark(key, mark)
      == if is_chosen and mark == written {
        is_set and before.has(key)
      } else {
        before.has_mark(key, mark)
      }
  }
}

// Whether this is how many digits the largest key has in base 64, or 0 if there are no keys.
pub spec fn Contents.has_height(self, height: Int) -> Bool {
  0 <= height <= 11
    and (every key: u64 {
      if @has(key) { height > 0 and key < 1 << (6 * height) }
    })
    and (height == 0 or any key: u64 {
      @has(key) and (height == 1 or key >= 1 << (6 * (height - 1)))
    })
}

// A slot's summary only depends on the keys under it.
internal proof fn meet_alike<V: Owned>(
  after: Contents<V>,
  before: Contents<V>,
  span: Span,
  slot: Int,
  condition: Condition,
) {
  require every key: u64 {
    if span.leads(slot, key) { after.meets(key, condition) == before.meets(key, condition) }
  }

  claim after.meets_under(span, slot, condition) == before.meets_under(span, slot, condition)
}

// A slot only comes to meet a condition if one of its keys does.
internal proof fn meet_no_more<V: Owned>(
  after: Contents<V>,
  before: Contents<V>,
  span: Span,
  slot: Int,
  condition: Condition,
) {
  require every key: u64 {
    if span.leads(slot, key) and after.meets(key, condition) { before.meets(key, condition) }
  }

  claim if after.meets_under(span, slot, condition) { before.meets_under(span, slot, condition) }
}

internal proof fn are_alike_under<V: Owned>(
  after: Contents<V>,
  before: Contents<V>,
  span: Span,
  slot: Int,
) {
  require every key: u64 {
    if span.leads(slot, key) { after.is_alike_at(key, before) }
  }

  claim every condition: Condition {
    after.meets_under(span, slot, condition) == before.meets_under(span, slot, condition)
  }
}

internal proof fn meet_after_change<V: Owned>(
  before: Contents<V>,
  keys: KeyRange,
  change: Change,
  span: Span,
  slot: Int,
  condition: Condition,
) {
  require every key: u64 {
    if span.leads(slot, key) { keys.has(key) }
  }

  spec after = before.with_change(keys, change)
  claim after.meets_under(span, slot, condition)
    == before.meets_under(span, slot, change.origin_of(condition))
}
