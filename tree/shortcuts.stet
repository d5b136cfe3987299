// A table that leads from a key straight to its slot in one of the lowest branches. It's only a
// cache: if two branches want the same cell, the later one has to be reached from the root.

import ./link { Place, place_at }
import ./slots { slot_bits }

// With this many cells for each branch, few of the branches collide.
const cells_per_branch = 4

// A smaller tree is as quick to walk from its root.
const min_branches = 16

// A cell holds a branch's first place, XORed with the digits above the last in its first key.
// XORing that with another key's digits gives that key's place, if the branch has it. If the key
// only shares the cell, it differs in a digit that's too high for a place, because there are more
// cells than branches. So the test that a place is in range also tells whether it's the right one.
pub type Shortcuts { cells: List<Int> }

// No key's digits reach the sign bit, so this gives every key a negative place.
const unused = Int.min_value()

pub fn Shortcuts.new(branch_count: Int) -> Shortcuts {
  if branch_count < min_branches { return Shortcuts { cells: [] } }
  Shortcuts { cells: List.filled(1 << (branch_count * cells_per_branch).bit_width(), unused) }
}

// A table that's too small has to be replaced before it's used again.
pub fn Shortcuts.is_too_small_for(self, branch_count: Int) -> Bool {
  branch_count >= min_branches and branch_count * cells_per_branch > @cells.size
}

// The key's place, or else a number that's outside the tree's list of links.
pub inline fn Shortcuts.place_of(self, key: u64) -> Place {
  cell = @cells.get(@cell_of(key)) else return unused
  cell ^ upper_digits(key)
}

pub fn Shortcuts.add(edit self, first_key: u64, branch: Int) {
  edit cell = @cells.get(@cell_of(first_key)) else return
  if cell == unused { cell = place_at(branch, 0) ^ upper_digits(first_key) }
}

pub fn Shortcuts.remove(edit self, first_key: u64, branch: Int) {
  if @place_of(first_key) == place_at(branch, 0) { @cells[@cell_of(first_key)] = unused }
}

inline fn Shortcuts.cell_of(self, key: u64) -> Int {
  Int(key >> (2 * slot_bits)) & (@cells.size - 1)
}

inline fn upper_digits(key: u64) -> Int { Int(key >> slot_bits) }
