// Reads a tree's fields directly, so that a fault shows even if no search has tripped on it yet.

import ../tree/node { Node }
import ./model { Row }

// Checks every node, and returns all of the entries in the order that they're stored.
pub fn audited_rows(root: Node<Int>) -> List<Row> { rows_under(root, 0) }

// The prefix is the digits that lead to the node.
fn rows_under(node: Node<Int>, prefix: u64) -> List<Row> {
  slots = members(node.occupied)
  var rows = List<Row>()
  match node.contents {
    :leaf(values) => {
      expect node.span.level == 0 and values.size == slots.size
      for at, slot in slots {
        rows.push(Row { key: prefix * 64 + u64(slot), value: values[at] })
      }
    }
    :branch(children) => {
      expect children.size == slots.size
      for at, slot in slots {
        below = rows_under(children[at], prefix * 64 + u64(slot))
        expect children[at].span.level == node.span.level - 1 and not below.is_empty()
        rows.append(below)
      }
    }
  }

  rows
}

fn members(set: u64) -> List<Int> {
  var slots = List<Int>()
  for slot in 0..64 {
    if (set >> slot) & 1 == 1 { slots.push(slot) }
  }

  slots
}
