// Reads a tree's fields directly, so that a fault shows even if no search has tripped on it yet.

import ../tree/node { Node }
import ./model { Flag, Row }

// Checks every node, and returns all of the entries in the order that they're stored.
pub fn audited_rows(root: Node<Int>) -> List<Row> { rows_under(root, 0) }

// The prefix is the digits that lead to the node.
fn rows_under(node: Node<Int>, prefix: u64) -> List<Row> {
  slots = members(node.summary.occupied)
  var rows = List<Row>()
  for at, slot in slots {
    digits = prefix * 64 + u64(slot)
    below: List<Row> = match node.contents {
      :leaf(values) => {
        expect node.span.level == 0 and values.size == slots.size
        [Row { key: digits, value: values[at], flags: Set.of(flags_at(node.summary.any, slot)) }]
      }
      :branch(children) => {
        expect children[at].span.level == node.span.level - 1 and children.size == slots.size
        rows_under(children[at], digits)
      }
    }

    on_any = Flag.all.filter(flag => below.any(row => row.flags.has(flag)))
    on_all = Flag.all.filter(flag => below.all(row => row.flags.has(flag)))
    expect not below.is_empty()
    expect flags_at(node.summary.any, slot) == on_any
    expect flags_at(node.summary.all, slot) == on_all
    rows.append(below)
  }

  rows
}

fn flags_at(sets: [u64], slot: Int) -> List<Flag> {
  var flags = List<Flag>()
  for index, flag in Flag.all {
    if (sets[index] >> slot) & 1 == 1 { flags.push(flag) }
  }

  flags
}

fn members(set: u64) -> List<Int> {
  var slots = List<Int>()
  for slot in 0..64 {
    if (set >> slot) & 1 == 1 { slots.push(slot) }
  }

  slots
}
