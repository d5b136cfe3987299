// Reads, stores and removes one entry, or removes several of one leaf.

part of tree

internal inline fn Tree.get(self, key: u64) -> read V? {
  proved require @stores_contents()
  claim identical(result, @contents.value(key))

  (_, link) = try @locate(key)
  @leaves.get(link, key)
}

// Returns false if there's no such entry.
internal inline fn Tree.update<V: Owned, E>(
  edit self,
  key: u64,
  edit_value: fn(edit V) fails E,
) -> Bool fails E {
  proved require @is_valid()
  claim @is_valid() and if succeeds { result == (old @contents).has(key) }
  claim @contents.has(key) == (old @contents).has(key)
    and @contents.is_stored_in(old @contents, key, @contents.value(key))

  (place, link) = @locate(key) else return false
  is_found = @leaves.update(link, key, edit_value) catch failure {
    @contents = proof_only(@contents.with_value(key, @leaves.value(link.node(), key)))
    proof stores_one_value(self, old self, place, key)
    fail failure
  }

  @contents = proof_only(@contents.with_value(key, @leaves.value(link.node(), key)))
  proof stores_one_value(self, old self, place, key)
  is_found
}

// Stores a value, and returns the one that it replaces.
internal inline fn Tree.put(edit self, key: u64, take value: V) -> V? {
  proved require @is_valid()
  claim @has_put(old self, key, value, result)

  place = @shortcuts.place_of(key)
  proof takes_shortcut(self, key, place)
  if @links.get(place) is some(link) {
    proof reaches_entry(self, place, key)
    if link.is_block() { return @replace(place, link, last_digit(key), key, value) }
    if link.is_cluster() { return @put_in_cluster(place, link, key, value) }
  }

  @put_anywhere(key, value)
}

inline fn Tree.replace(
  edit self,
  place: Place,
  leaf: Link,
  position: Slot,
  key: u64,
  take value: V,
) -> V {
  proved require @is_valid(), @ends_at(place, key), leaf.node() == @node_at(place)
  proved require @leaves.has_key(leaf.node(), key), position == @leaves.bit(leaf.node(), key)
  claim @has_put(old self, key, value, some(result))

  proof reaches_entry(self, place, key)
  @contents = proof_only(@contents.with_value(key, some(value)))
  replaced = @leaves.replace(leaf, position, key, value)
  proof stores_one_value(self, old self, place, key)
  replaced
}

inline fn Tree.put_in_cluster(edit self, place: Place, link: Link, key: u64, take value: V) -> V? {
  proved require @is_ready_for(key),
    @ends_at(place, key),
    link.node() == @node_at(place),
    link.is_cluster()
  claim @has_put(old self, key, value, result)

  proof {
    reaches_entry(self, place, key)
    is_ready_at(self, place, key)
  }

  cluster = @leaves.clusters.items[link.index()]
  if slots.has(cluster.entries, last_digit(key)) {
    return @replace(place, link, last_digit(key), key, value)
  }

  // The summaries already know that an entry here lacks each mark, unless all of them had one.
  is_news = cluster.marks[..@mark_count].any(marked => marked == cluster.entries)
  proof if not is_news { knows_of_unmarked(self, place, link.index()) }
  @insert(place, link, last_digit(key), key, value, is_news)
  if @leaves.clusters.items[link.index()].entries == all_slots { @pack(place) }
  none
}

inline fn Tree.insert(
  edit self,
  place: Place,
  leaf: Link,
  position: Slot,
  key: u64,
  take value: V,
  is_news: Bool,
) {
  proved require @is_ready_for(key), @ends_at(place, key), leaf.node() == @node_at(place)
  proved require @leaves.has_gap_for(leaf.node(), position, key)
  proved require is_news or every condition: Condition {
    if is_met_by_new_entry(condition, @mark_count) { @says(place, condition) }
  }

  claim @has_put(old self, key, value, none) and @links == old @links and @has_place(place)

  proof reaches_entry(self, place, key)
  @contents = proof_only(@contents.with_value(key, some(value)))
  @leaves.insert(leaf, position, key, value)
  proof keeps_links(self, old self)
  if is_news { @record_new_entry(place) }
  proof adds_one_entry(self, old self, place, key)
}

fn Tree.put_anywhere(edit self, key: u64, take value: V) -> V? {
  proved require @is_valid()
  claim @has_put(old self, key, value, result)

  // Each pass that doesn't return makes the tree a little more ready for the key.
  loop {
    invariant @is_ready_for(key) and identical(@contents, old @contents)

    (place, link) = @locate(key) else {
      prove every place: Place { not @leads(place, key) } by {
        if @has_place(place) { is_under_root(self, place / slot_count) }
      }

      @grow_to(key)
      continue
    }

    proof {
      reaches_entry(self, place, key)
      is_ready_at(self, place, key)
    }

    if link.is_block() { return @replace(place, link, last_digit(key), key, value) }
    if link.is_cluster() { return @put_in_cluster(place, link, key, value) }
    if not link.is_bucket() {
      @give_leaf(place)
      continue
    }

    bucket = @leaves.buckets.items[link.index()]
    bucket.prefetch()
    position = bucket.keys.count_below(key)
    if position < bucket.keys.size and bucket.keys.at(position) == key {
      return @replace(place, link, position, key, value)
    }

    if has_room(bucket, @span_at(place), key) {
      @insert(place, link, position, key, value, is_news: true)
      return none
    }

    @make_room(place)
  }
}

internal fn Tree.remove(edit self, key: u64) -> V? {
  proved require @is_valid()
  claim @is_valid()
    and @mark_count == old @mark_count
    and identical(result, (old @contents).value(key))
  claim @contents.is_stored_in(old @contents, key, none)

  (place, found) = try @locate(key)
  link = if found.is_block() { @unpack(place) } else { found }
  (position, entries) = try @find_in(place, link, key)
  others = entries & ~slots.only(position)
  value = @remove_at(place, link, position, others, proof_only(key))
  if others == 0 { @vacate(place) }
  value
}

// Removes some entries of a block or a cluster, and adds them to a list in key order.
internal inline fn Tree.remove_digits(
  edit self,
  place: Place,
  slot_key: u64,
  chosen: SlotSet,
  edit removed: List<(u64, V)>,
) {
  cluster = if @links[place].is_block() { @unpack(place) } else { @links[place] }
  var pending = chosen, others = @leaves.clusters.items[cluster.index()].entries
  while pending != 0 {
    digit = slots.pop_lowest(edit pending)
    key = slot_key | u64(digit)
    others &= ~slots.only(digit)
    removed.push((key, @remove_at(place, cluster, digit, others, proof_only(key))))
  }

  if others == 0 { @vacate(place) }
}

// The same for a bucket, which `first` and some of its neighbors lead to.
internal fn Tree.remove_from_bucket(
  edit self,
  first: Place,
  bucket: Link,
  chosen: SlotSet,
  edit removed: List<(u64, V)>,
) {
  @leaves.buckets.items[bucket.index()].prefetch()
  var pending = chosen
  while pending != 0 {
    position = slots.lowest(pending)
    key = @leaves.buckets.items[bucket.index()].keys.at(position)
    place = @place_beside(first, key)
    others = @entries_at(place, bucket) & ~slots.only(position)
    removed.push((key, @remove_at(place, bucket, position, others, proof_only(key))))
    if others == 0 { @vacate(place) }
    pending = slots.close_gap(pending, position)
  }
}

// Removes an entry from a cluster or a bucket, which leaves some others under its slot. If there
// are none, the caller has to vacate that slot.
inline fn Tree.remove_at(
  edit self,
  place: Place,
  leaf: Link,
  position: Slot,
  others: SlotSet,
  key: ProofOnly<u64>,
) -> V {
  proof reaches_entry(self, place, key)
  @record_removal(place, leaf, position, others)
  value = @leaves.remove(leaf, position, key)
  @contents = proof_only(@contents.with_value(key, none))
  value
}
