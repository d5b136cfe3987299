// The radix tree. Each edit goes down to the leaves, and mends the summaries on its way back up.

import ./change { Change }
import ./key_range { KeyRange }
import ./slots { Slot }
import ./span { Span }
import ./summary { MarkIndex, Summary, max_marks }

// Only the root can be empty, and then it's a leaf.
pub type Node<V: Owned> {
  pub readonly span: Span,
  pub readonly summary: Summary = Summary.new(),
  pub readonly contents: Contents<V>,
}

// Either list has one item for each occupied slot, in order. Children are stored in the list
// itself, so that going down a level follows only one pointer.
pub type Contents<V: Owned> = leaf(List<V>) | branch(List<Node<V>>)

pub fn Node.empty_root() -> Node<V> { Node<V>.empty(Span.up_to(0)) }

fn Node.empty(span: Span) -> Node<V> {
  Node { span, contents: if span.level == 0 { :leaf([]) } else { :branch([]) } }
}

pub fn Node.is_empty(self) -> Bool { @summary.occupied == 0 }

// Makes a root tall enough to hold a key.
pub fn Node.grow_to(edit self, key: u64) {
  if @is_empty() { self = Node<V>.empty(Span.up_to(key)) }
  while not @span.has(key) {
    child = replace(edit self, Node<V>.empty(@span.above_root()))
    @summary.add_entry(0)
    record_child(edit @summary, 0, child.summary)
    @contents = :branch([child])
  }
}

// Drops the levels of a root that its largest key doesn't need.
pub fn Node.shrink(edit self) {
  if @is_empty() { self = Node<V>.empty_root() }
  while @summary.occupied == slots.only(0) {
    :branch(children) = edit @contents else return
    child = children.remove(0)
    self = child
  }
}

pub fn Node.get(self, key: u64) -> read V? {
  if not @span.has(key) { return none }

  var node: read Node<V> = self
  loop {
    at = try node.position_of(node.span.slot_of(key))
    match node.contents {
      :leaf(values) => return values[at]
      :branch(children) => node = children[at]
    }
  }
}

// Returns false if there's no such entry.
pub fn Node.update<V: Owned, E>(edit self, key: u64, edit_value: fn(edit V) fails E) -> Bool
    fails E {
  if not @span.has(key) { return false }

  at = @position_of(@span.slot_of(key)) else return false
  match edit @contents {
    :leaf(values) => {
      edit_value(edit values[at])
      true
    }
    :branch(children) => children[at].update(key, edit_value)
  }
}

// Stores a value, and returns the one that it replaces.
pub fn Node.put(edit self, key: u64, take value: V) -> V? {
  require @span.has(key)

  slot = @span.slot_of(key)
  at = slots.rank(@summary.occupied, slot)
  is_new = not slots.has(@summary.occupied, slot)
  match edit @contents {
    :leaf(values) => {
      if not is_new { return replace(edit values[at], value) }
      insert_item(edit values, at, value)
      @summary.add_entry(slot)
      none
    }
    :branch(children) => {
      if is_new {
        insert_item(edit children, at, Node<V>.empty(@span.child(slot)))
      }

      // allow(may-not-terminate): each call goes down one of at most eleven levels.
      replaced = children[at].put(key, value)
      if replaced is none { @summary.add_entry(slot) }
      replaced
    }
  }
}

// Takes out a key's value, and frees each node below this one that it leaves empty.
pub fn Node.remove(edit self, key: u64) -> V? {
  if not @span.has(key) { return none }

  slot = @span.slot_of(key)
  at = try @position_of(slot)
  match edit @contents {
    :leaf(values) => {
      @summary.vacate(slot)
      values.remove(at)
    }
    :branch(children) => {
      value = try children[at].remove(key)
      if children[at].is_empty() {
        @summary.vacate(slot)
        _ = children.remove(at)
      } else {
        record_child(edit @summary, slot, children[at].summary)
      }

      value
    }
  }
}

pub fn Node.has_mark(self, key: u64, mark: MarkIndex) -> Bool {
  slot = @span.slot_of(key)
  if not @span.has(key) or @summary.coverage_at(slot, mark) == :unmarked { return false }

  // Even if all of a branch's entries are marked, only the leaf knows if the key is one of them.
  :branch(children) = @contents else return true
  children[slots.rank(@summary.occupied, slot)].has_mark(key, mark)
}

// Sets or clears a mark on one entry. Returns false if there's no such entry.
pub fn Node.write_mark(edit self, key: u64, mark: MarkIndex, is_set: Bool) -> Bool {
  if not @span.has(key) { return false }

  slot = @span.slot_of(key)
  at = @position_of(slot) else return false
  match edit @contents {
    :leaf(_) => @summary.record(slot, mark, if is_set { :marked } else { :unmarked })
    :branch(children) => {
      if not children[at].write_mark(key, mark, is_set) { return false }
      @summary.record(slot, mark, children[at].summary.coverage(mark))
    }
  }

  true
}

// Changes a mark on every entry in a range, a whole leaf at a time.
pub fn Node.change_marks(edit self, keys: KeyRange, mark: MarkIndex, change: Change) {
  var pending = change.affected(@summary, mark) & @span.slots_in(keys)
  match edit @contents {
    :leaf(_) => @summary.toggle(pending, mark)
    :branch(children) => {
      while pending != 0 {
        slot = slots.pop_lowest(edit pending)
        edit child = children[slots.rank(@summary.occupied, slot)]

        // allow(may-not-terminate): each call goes down one of at most eleven levels.
        child.change_marks(keys, mark, change)
        @summary.record(slot, mark, child.summary.coverage(mark))
      }
    }
  }
}

fn record_child(edit parent: Summary, slot: Slot, child: Summary) {
  for mark in 0..max_marks { parent.record(slot, mark, child.coverage(mark)) }
}

fn Node.position_of(self, slot: Slot) -> Int? {
  if slots.has(@summary.occupied, slot) { slots.rank(@summary.occupied, slot) } else { none }
}

// Where keys are far apart, most nodes only ever hold one item, so the first gets no spare room.
fn insert_item<T>(edit items: List<T>, at: Int, take item: T) {
  if items.is_empty() { items.reserve_exact(1) }
  items.insert(at, item)
}
