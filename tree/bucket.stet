// A leaf that holds up to 63 entries in key order, however far apart their keys are. A set of its
// entries has one bit for each position.

import ./cluster { Cluster }
import ./condition { Condition, MarkIndex, entries_meeting, max_marks }
import ./key_range { KeyRange }
import ./keys { Keys, absent }
import ./slots { Slot, SlotSet, last_digit, members_below, slot_count }

// Values get a little more room at a time, since doubling would leave a quarter of it unused.
const growth = 8

pub type Bucket<V: Owned> {
  pub values: List<V>,
  pub readonly keys: Keys,
  pub marks: [SlotSet; max_marks],
}

pub fn Bucket.new() -> Bucket<V> {
  claim result.is_valid() and result.keys.size == 0

  Bucket { values: [], marks: [0; max_marks], keys: Keys.new() }
}

pub inline fn Bucket.get(self, key: u64) -> edit V? {
  if @keys.position_of(key) is some(position) { @values[position] } else { none }
}

pub fn Bucket.entries(self) -> SlotSet {
  claim every position: Slot { has_bit(result, position) == (position < @keys.size) }

  slots.only(@keys.size) - 1
}

pub inline fn Bucket.meeting(self, condition: Condition) -> SlotSet {
  entries_meeting(condition, @entries(), @marks)
}

internal inline fn Bucket.entries_in(self, range: KeyRange) -> SlotSet {
  proved require @keys.size > 0
  claim every position: Slot {
    has_bit(result, position) == (position < @keys.size and range.has(@keys.key(position)))
  }

  var found = @entries()
  if range.first > @keys.first() { found &= ~slots.below(@keys.count_below(range.first)) }
  if range.last < @keys.last() { found &= slots.below(@keys.count_below(range.last + 1)) }
  found
}

// Starts to fetch what an insertion or a removal will move.
pub inline fn Bucket.prefetch(self) {
  @keys.prefetch()
  @marks.prefetch(max_marks - 1)
  for back in 0..4 { @values.prefetch(max(@values.size - 1 - 8 * back, 0)) }
}

// The new entry has no marks.
internal inline fn Bucket.insert(edit self, position: Slot, key: u64, take value: V) {
  proved require @is_valid(), @keys.has_room_for(key), @keys.is_gap_for(position, key)
  claim @is_valid() and @has(key) and identical(@value(key), some(value))
  claim every mark: MarkIndex { not @has_mark(key, mark) }
  claim every other: u64 { other == key or @is_alike_at(other, old self) }

  size = @keys.size
  if size % growth == 0 { @values.reserve_exact(growth) }
  @keys.insert(position, key)
  prove every other: u64 {
    was = (old @keys).position(other)
    other == key or @keys.position(other) == was + Int(was >= position)
  } by {
    was = (old @keys).position(other)
    if was != absent { prove @keys.key(was + Int(was >= position)) == other }
  }

  if position == size { return @values.push(value) }

  @values.insert(position, value)
  for edit marked in @marks { marked = slots.open_gap(marked, position) }
}

internal fn Bucket.remove(edit self, position: Slot) -> V {
  spec key = (old @keys).key(position)
  proved require @is_valid(), position < @keys.size
  claim @is_valid() and not @has(key) and identical(some(result), (old self).value(key))
  claim every other: u64 { other == key or @is_alike_at(other, old self) }
  claim @keys.has_closed_gap(old @keys, position)

  @keys.remove(position)
  prove every other: u64 {
    was = (old @keys).position(other)
    @keys.position(other) == if other == key { absent } else { was - Int(was > position) }
  } by {
    was = (old @keys).position(other)
    if was != absent and other != key { prove @keys.key(was - Int(was > position)) == other }
  }

  for edit marked in @marks { marked = slots.close_gap(marked, position) }
  value = @values.remove(position)
  if @values.size % (2 * growth) == 0 { @values.shrink_to_fit() }
  value
}

// Moves the entries from a position onward into a new bucket.
internal fn Bucket.split_off(edit self, position: Slot) -> Bucket<V> {
  proved require @is_valid(), position <= @keys.size
  claim @is_valid() and result.is_valid()
  claim @keys.size == position and result.keys.size == old @keys.size - position
  claim every key: u64 {
    if (old @keys).position(key) < position {
      @is_alike_at(key, old self) and not result.has(key)
    } else {
      result.is_alike_at(key, old self) and not @has(key)
    }
  }

  var rest = Bucket {
    values: @values.split_off(position),
    marks: @marks,
    keys: @keys.slice(position, @keys.size),
  }

  for edit marked in rest.marks { marked >>= position }
  @values.shrink_to_fit()
  for edit marked in @marks { marked &= slots.below(position) }
  @keys = @keys.slice(0, position)
  rest
}

internal fn Bucket.into_cluster(take self) -> Cluster<V> {
  // The keys differ only in their last digit.
  spec first_key = (old @keys).key(0) / slot_count * slot_count
  proved require @is_valid(), @keys.size > 0
  proved require @keys.key(@keys.size - 1) < first_key + slot_count
  claim result.is_valid()
  claim every key: u64 {
    if first_key <= key < first_key + slot_count {
      identical(result.value(key - first_key), @value(key))
        and has_bit(result.entries, key - first_key) == @has(key)
        and every mark: MarkIndex {
          has_bit(result.marks[mark], key - first_key) == @has_mark(key, mark)
        }
    }
  }

  var cluster = Cluster<V> {}
  for position in 0..@keys.size {
    invariant members_below(cluster.entries, slot_count) == position
    invariant every digit: Slot {
      at = @keys.position(u64(first_key + digit))
      has_bit(cluster.entries, digit) == (0 <= at < position)
        and (if 0 <= at < position { members_below(cluster.entries, digit) == at })
        and every mark: MarkIndex {
          has_bit(cluster.marks[mark], digit) == (at < position and has_bit(@marks[mark], at))
        }
    }

    digit = last_digit(@keys.at(position))
    proof slots.ranks_across(cluster.entries, digit, slot_count, is_member: false)
    prove every end in 0..=slot_count {
      members_below(cluster.entries | slots.only(digit), end)
        == members_below(cluster.entries, end) + Int(digit < end)
    } by {
      slots.ranks_with(cluster.entries, cluster.entries | slots.only(digit), digit, end)
    }

    cluster.entries |= slots.only(digit)
    copy_marks(@marks, position, edit cluster.marks, digit)
  }

  cluster.values = take @values
  cluster
}

inline fn copy_marks(
  source: [SlotSet; max_marks],
  position: Slot,
  edit target: [SlotSet; max_marks],
  digit: Slot,
) {
  claim every mark: MarkIndex, other: Slot {
    has_bit(target[mark], other)
      == (has_bit((old target)[mark], other)
        or (other == digit and has_bit(source[mark], position)))
  }

  for mark, marked in source { target[mark] |= ((marked >> position) & 1) << digit }
}

// Each key has a value, and no mark is left behind past the last entry.
pub spec fn Bucket.is_valid(self) -> Bool {
  @values.size == @keys.size and every mark: MarkIndex, position: Slot {
    position < @keys.size or not has_bit(@marks[mark], position)
  }
}

pub spec fn Bucket.has(self, key: u64) -> Bool { @keys.position(key) != absent }

pub spec fn Bucket.value(self, key: u64) -> V? { @values.get(@keys.position(key)) }

pub spec fn Bucket.has_mark(self, key: u64, mark: MarkIndex) -> Bool {
  has_bit(@marks[mark], @keys.position(key))
}

// Whether two buckets have the same value and marks under a key, or neither has it.
pub spec fn Bucket.is_alike_at(self, key: u64, other: Bucket<V>) -> Bool {
  @has(key) == other.has(key)
    and identical(@value(key), other.value(key))
    and every mark: MarkIndex { @has_mark(key, mark) == other.has_mark(key, mark) }
}
