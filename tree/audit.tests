// Reads a tree's fields directly, so that a fault shows even if no search has tripped on it yet.

import ./link { Link }
import ./tree { Tree }
import ../tests/model { Row }

// Checks every node, and returns all of the entries in the order that they're stored. If the notes
// have to be exact, a slot may only be noted if an entry under it is late. See late.stet.
pub fn audited_rows(tree: Tree<Int>, has_exact_notes: Bool) -> List<Row> {
  var seen = Seen {}
  rows = if tree.is_empty() { [] } else { rows_under(tree, tree.root, -1, 0, edit seen) }
  if has_exact_notes { expect seen.needless_notes == 0 }

  // Every node is in the tree once or has been released, and every stored entry was reached.
  expect (seen.branches + tree.branches.released).sorted() == indexes(tree.branches.items.size)
  expect (seen.buckets + tree.leaves.buckets.released).sorted()
    == indexes(tree.leaves.buckets.items.size)
  expect (seen.clusters + tree.leaves.clusters.released).sorted()
    == indexes(tree.leaves.clusters.items.size)
  expect seen.blocks.sorted() == indexes(tree.leaves.blocks.places.size)
  in_buckets = tree.leaves.buckets.items.sum(bucket => bucket.values.size)
  in_clusters = tree.leaves.clusters.items.sum(cluster => cluster.values.size)
  expect in_buckets + in_clusters + tree.leaves.blocks.values.size == rows.size

  for index in tree.branches.released {
    shortcut = tree.shortcuts.place_of(tree.branches.items[index].span.key_at(0))
    expect not tree.branches.released.has(shortcut >> 6)
  }

  rows
}

data Seen {
  branches: List<Int> = [],
  buckets: List<Int> = [],
  clusters: List<Int> = [],
  blocks: List<Int> = [],
  last_link: Link = Link.empty(),
  needless_notes: Int = 0,
}

// The prefix is the digits that lead to the branch.
fn rows_under(tree: Tree<Int>, index: Int, parent: Int, prefix: u64, edit seen: Seen) -> List<Row> {
  branch = tree.branches.items[index]
  shift = 6 * branch.span.level
  expect branch.parent == parent and branch.span.level >= 1
  expect branch.span.key_at(0) == (prefix * 64) << shift
  seen.branches.push(index)

  var rows = List<Row>(), meeting = [u64(0); 18], late_slots: u64 = 0
  for slot, link in tree.links[index * 64..][..64] {
    if link == Link.empty() { continue }

    digits = prefix * 64 + u64(slot)
    below = if link.is_branch() {
      expect tree.branches.items[link.index()].span.level == branch.span.level - 1
      rows_under(tree, link.index(), index * 64 + slot, digits, edit seen)
    } else if link.is_block() {
      expect branch.span.level == 1 and tree.leaves.blocks.places[link.index()] == index * 64 + slot
      seen.blocks.push(link.index())
      block_rows(tree, link.index(), first_key: digits * 64)
    } else if link.is_cluster() {
      expect branch.span.level == 1
      seen.clusters.push(link.index())
      cluster_rows(tree, link.index(), first_key: digits * 64)
    } else {
      if link != seen.last_link { seen.buckets.push(link.index()) }
      bucket_rows(tree, link.index(), key => key >> shift == digits)
    }

    expect not below.is_empty()
    seen.last_link = link
    meeting[0] |= 1 << slot
    for mark in 0..tree.mark_count {
      if below.any(row => row.flags[mark]) { meeting[2 + 2 * mark] |= 1 << slot }
      if not below.all(row => row.flags[mark]) { meeting[3 + 2 * mark] |= 1 << slot }
    }

    if tree.last_copy is some(copied)
        and below.any(row => row.flags[copied.source] and not row.flags[copied.target]) {
      late_slots |= 1 << slot
    }

    rows.append(below)
  }

  expect branch.summary.meeting == meeting and late_slots & ~branch.notes == 0
  seen.needless_notes += (branch.notes & ~late_slots).count_ones()
  rows
}

fn block_rows(tree: Tree<Int>, index: Int, first_key: u64) -> List<Row> {
  List.filled_by(64, digit => Row {
    key: first_key + u64(digit),
    value: tree.leaves.blocks.values[index * 64 + digit],
    flags: flags_at(tree.leaves.blocks.marks_of(index), digit),
  })
}

fn cluster_rows(tree: Tree<Int>, index: Int, first_key: u64) -> List<Row> {
  cluster = tree.leaves.clusters.items[index]
  expect cluster.marks.all(marked => marked & ~cluster.entries == 0)

  digits = indexes(64).filter(digit => (cluster.entries >> digit) & 1 == 1)
  List.filled_by(digits.size, at => Row {
    key: first_key + u64(digits[at]),
    value: cluster.values[at],
    flags: flags_at(cluster.marks, digits[at]),
  })
}

fn bucket_rows(tree: Tree<Int>, index: Int, is_wanted: fn(u64) -> Bool) -> List<Row> {
  bucket = tree.leaves.buckets.items[index]
  expect bucket.keys.size == bucket.values.size
  expect bucket.marks.all(marked => marked.bit_width() <= bucket.values.size)

  var rows = List<Row>()
  for position, value in bucket.values {
    key = bucket.keys.at(position)
    if is_wanted(key) {
      rows.push(Row { key, value, flags: flags_at(bucket.marks, position) })
    }
  }

  rows
}

fn flags_at(marks: [u64], position: Int) -> [Bool; 8] {
  var flags = [false; 8]
  for mark, marked in marks { flags[mark] = (marked >> position) & 1 == 1 }
  flags
}

fn indexes(count: Int) -> List<Int> { List.filled_by(count, index => index) }
