// Reads, stores and removes one entry.

part of tree

pub inline fn Tree.get(self, key: u64) -> read V? {
  (_, link) = try @locate(key)
  @value_in(link, key)
}

// Returns false if there's no such entry.
pub inline fn Tree.update<V: Owned, E>(edit self, key: u64, edit_value: fn(edit V) fails E) -> Bool
    fails E {
  (_, link) = @locate(key) else return false
  edit value = @value_in(link, key) else return false
  edit_value(edit value)
  true
}

inline fn Tree.value_in(self, link: Link, key: u64) -> edit V? {
  if link.is_block() {
    @blocks.values[link.value_index(key)]
  } else if link.is_bucket() {
    @buckets.items[link.index()].get(key)
  } else if link.is_cluster() {
    @clusters.items[link.index()].get(last_digit(key))
  } else {
    none
  }
}

// Stores a value, and returns the one that it replaces.
pub inline fn Tree.put(edit self, key: u64, take value: V) -> V? {
  place = @shortcuts.place_of(key)
  if @links.get(place) is some(link) {
    if link.is_block() {
      return replace(edit @blocks.values[link.value_index(key)], value)
    }

    if link.is_cluster() { return @put_in_cluster(place, link, key, value) }
  }

  @put_anywhere(key, value)
}

inline fn Tree.put_in_cluster(edit self, place: Place, link: Link, key: u64, take value: V) -> V? {
  edit cluster = @clusters.items[link.index()]
  if edit cluster.get(last_digit(key)) is some(stored) { return replace(edit stored, value) }

  // The summaries already know that an entry here lacks each mark, unless all of them had one.
  is_news = cluster.marks[..@mark_count].any(marked => marked == cluster.entries)
  cluster.insert(last_digit(key), value)
  if cluster.entries == all_slots { @pack(place) }
  if is_news { @record_new_entry(place) }
  none
}

fn Tree.put_anywhere(edit self, key: u64, take value: V) -> V? {
  // Each pass that doesn't return makes the tree a little more ready for the key.
  loop {
    (place, link) = @locate(key) else {
      @grow_to(key)
      continue
    }

    if link.is_block() {
      return replace(edit @blocks.values[link.value_index(key)], value)
    }

    if link.is_cluster() { return @put_in_cluster(place, link, key, value) }
    if not link.is_bucket() {
      @give_leaf(place)
      continue
    }

    edit bucket = @buckets.items[link.index()]
    bucket.prefetch()
    position = bucket.keys.count_below(key)
    if position < bucket.keys.size and bucket.keys.at(position) == key {
      return replace(edit bucket.values[position], value)
    }

    if has_room(bucket, @branches.items[branch_of(place)].span, key) {
      bucket.insert(position, key, value)
      @record_new_entry(place)
      return none
    }

    @make_room(place)
  }
}

pub fn Tree.remove(edit self, key: u64) -> V? {
  (place, found) = try @locate(key)
  link = if found.is_block() { @unpack(place) } else { found }
  (position, entries) = try @find_in(place, link, key)
  others = entries & ~slots.only(position)
  for mark in 0..@mark_count {
    marked = @marks_of(link)[mark]
    was_marked = slots.has(marked, position)
    if others & (if was_marked { marked } else { ~marked }) == 0 {
      @record_unmet(place, if was_marked { having(mark) } else { lacking(mark) })
    }
  }

  value = if link.is_cluster() {
    @clusters.items[link.index()].remove(position)
  } else {
    @buckets.items[link.index()].remove(position)
  }

  if others == 0 { @vacate(place) }
  value
}
