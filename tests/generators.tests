// Draws keys and steps at random, for runs that are longer than a test's own generated inputs.

import markmap { KeyRange, Limit, Mark }
import random
import ./fixtures { max_key }
import ./model
import ./pair { Area, Pair, Query, Spot, Step }

// Up to 200 evenly spaced keys, in order, in reverse or shuffled.
pub fn random_run(edit rng: random.Rng, near: u64) -> List<u64> {
  stride = if rng.below(2) == 0 { 1 } else { u64(1) << rng.below(58) }
  first = near -% stride * u64(rng.below(40))
  var keys = List.filled_by(1 + rng.below(200), n => first +% stride *% u64(n))
  match rng.below(4) {
    0 => keys.reverse()
    1 => rng.shuffle(edit keys)
    else => {}
  }

  keys
}

// This is usually a key that's in the map, and otherwise next to one, or somewhere new.
pub fn random_key<M: Mark + Plain>(pair: Pair<M>, edit rng: random.Rng) -> u64 {
  if pair.model.rows.is_empty() or rng.below(8) == 0 { return u64(rng.below(1 << rng.below(62))) }
  pair.model.rows[rng.below(pair.model.rows.size)].key +% u64(rng.below(4) == 0)
}

pub fn random_spot(edit rng: random.Rng) -> Spot {
  Spot { area: Area.all[rng.below(Area.all.size)], offset: u8(rng.below(8)) }
}

pub fn random_range(edit rng: random.Rng) -> KeyRange {
  KeyRange(random_spot(edit rng).key(), random_spot(edit rng).key())
}

pub fn random_flag<M: Mark + Plain>(pair: Pair<M>, edit rng: random.Rng) -> model.Flag {
  rng.below(pair.marks.size)
}

// Takes any kind of step. One on a single key uses `key`, and a move or a range goes from there to
// `other_key`. Puts are the commonest, and a removal by search takes only a few entries unless it's
// allowed more, so that a map doesn't drain.
pub fn take_random_step<M: Mark + Plain>(
  edit pair: Pair<M>,
  edit rng: random.Rng,
  key: u64,
  other_key: u64,
  max_removed: Limit = 2,
) {
  (flag, query) = (random_flag(pair, edit rng), random_query(pair, edit rng))
  step: Step<u64> = match rng.below(18) {
    0..=3 => :put(key, rng.below(1000))
    4 => :update(key, rng.below(1000))
    5 => :remove(key)
    6..=8 => :move(key, other_key)
    9 => :set_mark(key, flag)
    10 => :clear_mark(key, flag)
    11 => :set_mark_in(key, other_key, flag)
    12 => :clear_mark_in(key, other_key, flag)
    13 => :copy_mark_in(0, max_key, random_flag(pair, edit rng), flag)
    14 => :copy_mark_in(key, other_key, random_flag(pair, edit rng), flag)
    15 => :set_mark_where(query, flag)
    16 => :clear_mark_where(query, flag)
    else => :remove_where(Query { ..query, limit: min(query.limit, max_removed) })
  }

  pair.take_step(step)
}

// Takes some steps among the keys that the map has.
pub fn take_random_steps<M: Mark + Plain>(edit pair: Pair<M>, edit rng: random.Rng, count: Int) {
  for _ in 0..count {
    take_random_step(edit pair, edit rng, random_key(pair, edit rng), random_key(pair, edit rng))
  }
}

fn random_query<M: Mark + Plain>(pair: Pair<M>, edit rng: random.Rng) -> Query<u64> {
  Query {
    having: List.filled_by(rng.below(5) / 2, _ => random_flag(pair, edit rng)),
    lacking: List.filled_by(rng.below(5) / 2, _ => random_flag(pair, edit rng)),
    first: if rng.below(2) == 0 { 0 } else { random_key(pair, edit rng) },
    last: if rng.below(2) == 0 { max_key } else { random_key(pair, edit rng) },
    limit: rng.below(1 << rng.below(11)),
  }
}

// A step that names a flag, and changes it on no row.
pub fn random_idle_step<M: Mark + Plain>(pair: Pair<M>, edit rng: random.Rng) -> Step<u64> {
  flag = random_flag(pair, edit rng)
  rows = pair.model.rows[rng.below(pair.model.rows.size)..]
  is_set = rows[0].flags[flag]
  alike = rows.find_where(row => row.flags[flag] != is_set) else rows.size
  (first, last) = (rows[0].key, rows[rng.below(alike)].key)
  query = Query<u64> { having: [], lacking: [], first, last, limit: rng.below(200) }
  match rng.below(5) {
    0 => if is_set { :set_mark(first, flag) } else { :clear_mark(first, flag) }
    1 => if is_set { :set_mark_in(first, last, flag) } else { :clear_mark_in(first, last, flag) }
    2 => if is_set { :set_mark_where(query, flag) } else { :clear_mark_where(query, flag) }
    3 => :copy_mark_in(first, random_key(pair, edit rng), flag, flag)
    else => :copy_mark_in(0, max_key, flag, flag)
  }
}
