// Runs generated edits on the map and on a plain list, which have to agree.

import markmap { KeyRange, Mark }
import random
import ./fixtures { Eight, Flag, One, max_key }
import ./generators {
  random_flag, random_key, random_range, random_run, random_spot, take_random_step,
  take_random_steps,
}
import ./pair { Area, Pair, Query, Spot, Step }

test "the map agrees with a plain list after every edit" (
  steps: List<Step<Spot>>,
  first: Spot,
  last: Spot,
) {
  var pair = Pair.new(Eight.all)
  for step in steps {
    pair.take_step_at_spots(step)
    pair.expect_same_contents()
  }

  pair.expect_same_searches(KeyRange.all())
  pair.expect_same_searches(KeyRange(first.key(), last.key()))
  for area in Area.all {
    for offset in 0..8 { pair.expect_same_at(area.start + u64(offset)) }
  }
}

// A generated list of steps is too short to fill a node, or to mix many marks in one.
test "the map agrees with a plain list through a long run" {
  seed = each(0..4)
  compare_long_run(Flag.all, seed)
  compare_long_run(Eight.all, seed)
}

fn compare_long_run<M: Mark + Plain>(marks: [M], seed: Int) {
  var pair = Pair.new(marks), rng = random.new(seed)
  for round in 0..2000 {
    take_random_step(edit pair, edit rng, random_spot(edit rng).key(), random_spot(edit rng).key())
    pair.expect_same_contents()
    pair.expect_same_at(random_spot(edit rng).key())
    if round % 10 == 0 { pair.expect_same_searches(random_range(edit rng)) }
  }
}

test "the map agrees with a plain list when its leaves and a branch are full" {
  if each(true, false) { compare_full(Flag.all) } else { compare_full(Eight.all) }
}

fn compare_full<M: Mark + Plain>(marks: [M]) {
  var pair = Pair.new(marks), rng = random.new(1)
  var keys = List.filled_by(4200, n => u64(n))
  rng.shuffle(edit keys)
  for value, key in keys {
    expect pair.map.put(key, value) == pair.model.put(key, value)
  }

  for round in 0..200 {
    take_random_step(edit pair, edit rng, random_spot(edit rng).key(), random_spot(edit rng).key())
    pair.expect_same_contents()
    if round % 10 == 0 { pair.expect_same_searches(KeyRange.all()) }
  }

  for removed, key in keys {
    pair.take_step(:remove(key))
    if removed % 200 == 0 or pair.map.size < 100 { pair.expect_same_contents() }
  }
}

// Runs of keys overlap at many densities, so that parts of the tree fill up and thin out again.
test "the map agrees with a plain list as runs of keys come and go" {
  set_time_limit(120s)
  seed = each(0..6)
  if each(true, false) { compare_runs(Flag.all, seed) } else { compare_runs(Eight.all, seed) }
}

fn compare_runs<M: Mark + Plain>(marks: [M], seed: Int) {
  var pair = Pair.new(marks), rng = random.new(seed)
  for _ in 0..30 {
    keys = random_run(edit rng, near: random_key(pair, edit rng))
    is_removal = rng.below(3) == 0
    for value, key in keys {
      pair.take_step(if is_removal { :remove(key) } else { :put(key, value) })
    }

    take_random_steps(edit pair, edit rng, 24)
    pair.expect_same_contents()
    pair.expect_same_at(random_key(pair, edit rng))
    first = random_key(pair, edit rng)
    pair.expect_same_searches(KeyRange(first, first.saturating_add(u64(1) << rng.below(40))))
  }

  pair.expect_same_searches(KeyRange.all())
  while pair.model.rows.last() is some(largest) {
    pair.take_step(:remove(u64(largest.key)))
    expect pair.map.height() == pair.model.height()
    if pair.map.size % 64 == 0 { pair.expect_same_contents() }
  }
}

// These runs have the same low digits, so their branches compete for the same shortcuts.
test "the map agrees with a plain list as many branches come and go" {
  var pair = Pair.new(Flag.all), rng = random.new(1)
  starts = List.filled_by(24, n => u64(n % 4) << 30 | u64(n / 4) << 12)
  for round in 0..60 {
    start = starts[if round < starts.size { round } else { rng.below(starts.size) }]
    is_there = pair.map.has(start)
    for key in start..start + 66 {
      pair.take_step(if is_there { :remove(key) } else { :put(key, round) })
    }

    for other in starts { pair.expect_same_at(other + 1) }
  }

  pair.expect_same_contents()
}

// Keys one apart go from a bucket to a cluster and a block, and back to a cluster. Those further
// apart split their buckets and push them down, and the furthest are stored in two halves.
test "an entry keeps its own marks as its leaf turns from one kind to another" {
  stride: u64 = each(1, 3, 64, 1 << 20, 1 << 40)
  is_shuffled = each(true, false)
  compare_fill_and_drain(One.all, stride, is_shuffled)
  compare_fill_and_drain(Flag.all, stride, is_shuffled)
  compare_fill_and_drain(Eight.all, stride, is_shuffled)
}

fn compare_fill_and_drain<M: Mark + Plain>(marks: [M], stride: u64, is_shuffled: Bool) {
  var pair = Pair.new(marks), rng = random.new(1), keys = List.filled_by(200, n => u64(n) * stride)
  if is_shuffled { rng.shuffle(edit keys) }
  for value, key in keys {
    pair.take_step(:put(key, value))
    for flag in 0..marks.size {
      if rng.below(2) == 0 { pair.take_step(:set_mark(key, flag)) }
    }
  }

  pair.expect_same_searches(KeyRange.all())
  for removed, key in keys {
    if removed % 20 == 0 { pair.expect_same_contents() }
    pair.take_step(:remove(key))
  }
}

// The strides make blocks, clusters, shared buckets, buckets with a slot to themselves and far
// ones.
test "the map agrees with a plain list through every kind of step on each kind of leaf" {
  stride: u64 = each(1, 3, 40, 64, 1 << 20, 1 << 55)
  seed = each(0..2)
  compare_strided_keys(One.all, stride, seed)
  compare_strided_keys(Flag.all, stride, seed)
  compare_strided_keys(Eight.all, stride, seed)
}

// A removal may take any number of entries here, since they're often put back.
fn compare_strided_keys<M: Mark + Plain>(marks: [M], stride: u64, seed: Int) {
  var pair = Pair.new(marks), rng = random.new(seed)
  for round in 0..1600 {
    if round % 50 == 0 {
      for n in 0..200 { pair.take_step(:put(u64(n) * stride, 200 * round + n)) }
      pair.take_step(:put(u64(1) << rng.below(64), round))
    }

    // Entries mostly move among keys of the one stride, and now and then to one that's far away.
    other_key = match rng.below(8) {
      0 => random_spot(edit rng).key()
      1 | 2 => random_key(pair, edit rng)
      else => u64(rng.below(300)) * stride
    }

    key = random_key(pair, edit rng)
    take_random_step(edit pair, edit rng, key, other_key, max_removed: Int.max_value())
    pair.expect_same_contents()
    if round % 150 == 140 { pair.expect_same_searches(KeyRange.all()) }
  }
}

// Each run is far from the others, so a removal releases the branch that its search has reached.
test "a removal goes on past the branches that it releases" {
  var pair = Pair.new(Flag.all), rng = random.new(each(0..4))
  for _ in 0..12 {
    for value, key in random_run(edit rng, near: u64(1) << rng.below(64)) {
      pair.take_step(:put(key, value))
    }
  }

  while not pair.map.is_empty() {
    first = if rng.below(4) == 0 { 0 } else { random_key(pair, edit rng) }
    query = Query<u64> { having: [], lacking: [], first, last: max_key, limit: rng.below(400) }
    pair.take_step(:remove_where(query))
    pair.expect_same_contents()
  }
}

// The new keys fill leaves and branches of their own, while the old ones drain theirs.
test "the map agrees with a plain list as a whole run of keys is renumbered" {
  var pair = Pair.new(Eight.all), rng = random.new(1), keys = List.filled_by(200, n => u64(n))
  for value, key in keys {
    pair.take_step(:put(key, value))
    pair.take_step(:set_mark(key, random_flag(pair, edit rng)))
  }

  pair.take_step(:set_mark_in(0, max_key, 7))
  pair.take_step(:copy_mark_in(0, max_key, 0, 1))
  pair.take_step(:set_mark_in(50, 70, 0))
  if each(true, false) { rng.shuffle(edit keys) }
  distance: u64 = each(200, 1 << 40, max_key - 199)
  for (old_start, new_start) in [(u64(0), distance), (distance, u64(0))] {
    for key in keys {
      pair.take_step(:move(old_start + key, new_start + key))
      pair.expect_same_contents()
    }
  }
}
