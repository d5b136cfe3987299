// Reads, stores and removes one entry.

part of tree

pub inline fn Tree.get(self, key: u64) -> read V? {
  proved require @stores_contents()
  claim identical(result, @contents.value(key))

  (_, link) = try @locate(key)
  @leaves.get(link, key)
}

// Returns false if there's no such entry.
pub inline fn Tree.update<V: Owned, E>(edit self, key: u64, edit_value: fn(edit V) fails E) -> Bool
    fails E {
  (_, link) = @locate(key) else return false
  @leaves.update(link, key, edit_value)
}

// Stores a value, and returns the one that it replaces.
pub inline fn Tree.put(edit self, key: u64, take value: V) -> V? {
  place = @shortcuts.place_of(key)
  if @links.get(place) is some(link) {
    if link.is_block() { return @replace(place, link, last_digit(key), key, value) }
    if link.is_cluster() { return @put_in_cluster(place, link, key, value) }
  }

  @put_anywhere(key, value)
}

inline fn Tree.replace(
  edit self,
  place: Place,
  leaf: Link,
  position: Slot,
  key: u64,
  take value: V,
) -> V {
  @leaves.replace(leaf, position, key, value)
}

inline fn Tree.put_in_cluster(edit self, place: Place, link: Link, key: u64, take value: V) -> V? {
  cluster = @leaves.clusters.items[link.index()]
  if slots.has(cluster.entries, last_digit(key)) {
    return @replace(place, link, last_digit(key), key, value)
  }

  // The summaries already know that an entry here lacks each mark, unless all of them had one.
  is_news = cluster.marks[..@mark_count].any(marked => marked == cluster.entries)
  @insert(place, link, last_digit(key), key, value, is_news)
  if @leaves.clusters.items[link.index()].entries == all_slots { @pack(place) }
  none
}

inline fn Tree.insert(
  edit self,
  place: Place,
  leaf: Link,
  position: Slot,
  key: u64,
  take value: V,
  is_news: Bool,
) {
  @leaves.insert(leaf, position, key, value)
  if is_news { @record_new_entry(place) }
}

fn Tree.put_anywhere(edit self, key: u64, take value: V) -> V? {
  // Each pass that doesn't return makes the tree a little more ready for the key.
  loop {
    (place, link) = @locate(key) else {
      @grow_to(key)
      continue
    }

    if link.is_block() { return @replace(place, link, last_digit(key), key, value) }
    if link.is_cluster() { return @put_in_cluster(place, link, key, value) }
    if not link.is_bucket() {
      @give_leaf(place)
      continue
    }

    bucket = @leaves.buckets.items[link.index()]
    bucket.prefetch()
    position = bucket.keys.count_below(key)
    if position < bucket.keys.size and bucket.keys.at(position) == key {
      return @replace(place, link, position, key, value)
    }

    if has_room(bucket, @span_at(place), key) {
      @insert(place, link, position, key, value, is_news: true)
      return none
    }

    @make_room(place)
  }
}

pub fn Tree.remove(edit self, key: u64) -> V? {
  (place, found) = try @locate(key)
  link = if found.is_block() { @unpack(place) } else { found }
  (position, entries) = try @find_in(place, link, key)
  others = entries & ~slots.only(position)
  @record_removal(place, link, position, others)
  value = @leaves.remove(link, position, proof_only(key))
  if others == 0 { @vacate(place) }
  value
}
