// Reads, stores and removes one entry.

part of tree

pub inline fn Tree.get(self, key: u64) -> read V? {
  (_, link) = try @locate(key)
  if link.is_block() { return @blocks.values[link.value_index(key)] }
  if not link.is_bucket() { return none }

  bucket = @buckets.items[link.index()]
  bucket.values[try bucket.keys.position_of(key)]
}

// Returns false if there's no such entry.
pub inline fn Tree.update<V: Owned, E>(edit self, key: u64, edit_value: fn(edit V) fails E) -> Bool
    fails E {
  (_, link) = @locate(key) else return false
  if link.is_block() {
    edit_value(edit @blocks.values[link.value_index(key)])
    return true
  }

  if not link.is_bucket() { return false }

  edit bucket = @buckets.items[link.index()]
  position = bucket.keys.position_of(key) else return false
  edit_value(edit bucket.values[position])
  true
}

// Stores a value, and returns the one that it replaces.
pub fn Tree.put(edit self, key: u64, take value: V) -> V? {
  // Each pass that doesn't return makes the tree a little more ready for the key.
  loop {
    (place, link) = @locate(key) else {
      @grow_to(key)
      continue
    }

    if link.is_block() {
      return replace(edit @blocks.values[link.value_index(key)], value)
    }

    if not link.is_bucket() {
      @give_bucket(place)
      continue
    }

    edit bucket = @buckets.items[link.index()]
    position = bucket.keys.count_below(key)
    if position < bucket.keys.size and bucket.keys.at(position) == key {
      return replace(edit bucket.values[position], value)
    }

    if not has_room(bucket, @branches.items[branch_of(place)].span, key) {
      @make_room(place)
      continue
    }

    bucket.insert(position, key, value)
    if bucket.keys.size == slot_count { @pack_if_full(place) }
    @record_new_entry(place)
    return none
  }
}

pub fn Tree.remove(edit self, key: u64) -> V? {
  (place, found) = try @locate(key)
  link = if found.is_block() { @unpack(place) } else { found }
  if not link.is_bucket() { return none }

  bucket = @buckets.items[link.index()]
  position = try bucket.keys.position_of(key)
  others = @entries_at(place, bucket) & ~slots.only(position)
  for mark in 0..@mark_count {
    marked = @buckets.items[link.index()].marks[mark]
    was_marked = slots.has(marked, position)
    if others & (if was_marked { marked } else { ~marked }) == 0 {
      @record_unmet(place, if was_marked { having(mark) } else { lacking(mark) })
    }
  }

  value = @buckets.items[link.index()].remove(position)
  if others == 0 { @vacate(place) }
  value
}
