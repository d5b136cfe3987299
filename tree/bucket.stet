// A leaf that holds up to 63 entries in key order, however far apart their keys are. A set of its
// entries has one bit for each position.

import ./cluster { Cluster }
import ./condition { Condition, entries_meeting, max_marks }
import ./key_range { KeyRange }
import ./keys { Keys }
import ./slots { Slot, SlotSet }

// Values get a little more room at a time, since doubling would leave a quarter of it unused.
const growth = 8

pub type Bucket<V: Owned> {
  pub values: List<V>,
  pub readonly keys: Keys,
  pub marks: [SlotSet; max_marks],
}

pub fn Bucket.new() -> Bucket<V> {
  Bucket { values: [], marks: [0; max_marks], keys: Keys.new() }
}

pub inline fn Bucket.get(self, key: u64) -> edit V? {
  if @keys.position_of(key) is some(position) { @values[position] } else { none }
}

pub fn Bucket.entries(self) -> SlotSet { slots.only(@keys.size) - 1 }

pub inline fn Bucket.meeting(self, condition: Condition) -> SlotSet {
  entries_meeting(condition, @entries(), @marks)
}

pub inline fn Bucket.entries_in(self, range: KeyRange) -> SlotSet {
  var found = @entries()
  if range.first > @keys.first() { found &= ~slots.below(@keys.count_below(range.first)) }
  if range.last < @keys.last() { found &= slots.below(@keys.count_below(range.last + 1)) }
  found
}

// Starts to fetch what an insertion or a removal will move.
pub inline fn Bucket.prefetch(self) {
  @keys.prefetch()
  @marks.prefetch(max_marks - 1)
  for back in 0..4 { @values.prefetch(max(@values.size - 1 - 8 * back, 0)) }
}

// The new entry has no marks.
pub inline fn Bucket.insert(edit self, position: Slot, key: u64, take value: V) {
  size = @keys.size
  if size % growth == 0 { @values.reserve_exact(growth) }
  @keys.insert(position, key)
  if position == size { return @values.push(value) }

  @values.insert(position, value)
  for edit marked in @marks { marked = slots.open_gap(marked, position) }
}

pub fn Bucket.remove(edit self, position: Slot) -> V {
  @keys.remove(position)
  for edit marked in @marks { marked = slots.close_gap(marked, position) }
  value = @values.remove(position)
  if @values.size % (2 * growth) == 0 { @values.shrink_to_fit() }
  value
}

// Moves the entries from a position onward into a new bucket.
pub fn Bucket.split_off(edit self, position: Slot) -> Bucket<V> {
  var rest = Bucket {
    values: @values.split_off(position),
    marks: @marks,
    keys: @keys.slice(position, @keys.size),
  }

  for edit marked in rest.marks { marked >>= position }
  @values.shrink_to_fit()
  for edit marked in @marks { marked &= slots.below(position) }
  @keys = @keys.slice(0, position)
  rest
}

// The keys have to differ only in their last digit.
pub fn Bucket.into_cluster(take self) -> Cluster<V> {
  var cluster = Cluster<V> {}
  for position in 0..@keys.size {
    digit = slots.last_digit(@keys.at(position))
    cluster.entries |= slots.only(digit)
    for mark, marked in @marks { cluster.marks[mark] |= ((marked >> position) & 1) << digit }
  }

  cluster.values = take @values
  cluster
}
