// Reads, stores and removes one entry.

part of tree

pub inline fn Tree.get(self, key: u64) -> read V? {
  (_, link) = try @locate(key)
  @value_in(link, key)
}

// Returns false if there's no such entry.
pub inline fn Tree.update<V: Owned, E>(edit self, key: u64, edit_value: fn(edit V) fails E) -> Bool
    fails E {
  (_, link) = @locate(key) else return false
  edit value = @value_in(link, key) else return false
  edit_value(edit value)
  true
}

inline fn Tree.value_in(self, link: Link, key: u64) -> edit V? {
  if link.is_block() {
    @blocks.values[link.value_index(key)]
  } else if link.is_bucket() {
    @buckets.items[link.index()].get(key)
  } else if link.is_cluster() {
    @clusters.items[link.index()].get(last_digit(key))
  } else {
    none
  }
}

// Stores a value, and returns the one that it replaces.
pub fn Tree.put(edit self, key: u64, take value: V) -> V? {
  // Each pass that doesn't return makes the tree a little more ready for the key.
  loop {
    (place, link) = @locate(key) else {
      @grow_to(key)
      continue
    }

    if link.is_block() {
      return replace(edit @blocks.values[link.value_index(key)], value)
    }

    if link.is_cluster() {
      edit cluster = @clusters.items[link.index()]
      if edit cluster.get(last_digit(key)) is some(stored) { return replace(edit stored, value) }
      cluster.insert(last_digit(key), value)
      if cluster.entries == all_slots { @pack(place) }
    } else if link.is_bucket() {
      edit bucket = @buckets.items[link.index()]
      bucket.keys.prefetch()
      position = bucket.keys.count_below(key)
      if position < bucket.keys.size and bucket.keys.at(position) == key {
        return replace(edit bucket.values[position], value)
      }

      if not has_room(bucket, @branches.items[branch_of(place)].span, key) {
        @make_room(place)
        continue
      }

      bucket.insert(position, key, value)
    } else {
      @give_leaf(place)
      continue
    }

    @record_new_entry(place)
    return none
  }
}

pub fn Tree.remove(edit self, key: u64) -> V? {
  (place, found) = try @locate(key)
  link = if found.is_block() { @unpack(place) } else { found }
  (position, entries) = try @find_in(place, link, key)
  others = entries & ~slots.only(position)
  for mark in 0..@mark_count {
    marked = @marks_of(link)[mark]
    was_marked = slots.has(marked, position)
    if others & (if was_marked { marked } else { ~marked }) == 0 {
      @record_unmet(place, if was_marked { having(mark) } else { lacking(mark) })
    }
  }

  value = if link.is_cluster() {
    @clusters.items[link.index()].remove(position)
  } else {
    @buckets.items[link.index()].remove(position)
  }

  if others == 0 { @vacate(place) }
  value
}
