// A table that leads from a key straight to its slot in one of the lowest branches. It's only a
// cache: if two branches want the same cell, the later one has to be reached from the root.

import ./link { Place, place_at }
import ./slots { last_digit, slot_bits, slot_count }

// With this many cells for each branch, few of the branches collide.
const cells_per_branch = 4

// This many keys share one of the lowest branches.
pub const keys_per_branch = slot_count * slot_count

// A smaller tree is as quick to walk from its root.
const min_branches = 16

// A cell holds a branch's first place, XORed with the digits above the last in its first key.
// XORing that with another key's digits gives that key's place, if the branch has it. If the key
// only shares the cell, it differs in a digit that's too high for a place, because there are more
// cells than branches. So the test that a place is in range also tells whether it's the right one.
pub type Shortcuts { cells: List<Int> }
  claim @cells.size & (@cells.size - 1) == 0 and (@cells.size == 0 or @cells.size >= min_branches)
  claim every cell in @cells { cell & (slot_count - 1) == 0 }

// No key's digits reach the sign bit, so this gives every key a negative place.
const unused = Int.min_value()

pub fn Shortcuts.new(branch_count: Int) -> Shortcuts {
  claim not result.is_too_small_for(branch_count)
  claim every key: u64 { result.branch_for(key) is none }

  if branch_count < min_branches { return Shortcuts { cells: [] } }
  Shortcuts { cells: List.filled(1 << (branch_count * cells_per_branch).bit_width(), unused) }
}

// A table that's too small has to be replaced before it's used again.
pub fn Shortcuts.is_too_small_for(self, branch_count: Int) -> Bool {
  branch_count >= min_branches and branch_count * cells_per_branch > @cells.size
}

// The key's place, or else a number that's outside the tree's list of links.
pub inline fn Shortcuts.place_of(self, key: u64) -> Place {
  claim if @branch_for(key) is some(branch) {
    result == branch * slot_count + last_digit(key >> slot_bits)
  } else {
    result < 0 or (@size() > 0 and result >= @size() * slot_count)
  }

  cell = @cells.get(@cell_of(key)) else return unused
  cell ^ upper_digits(key)
}

internal fn Shortcuts.add(edit self, first_key: u64, branch: Int) {
  proved require first_key % keys_per_branch == 0, branch >= 0, not @is_too_small_for(branch)
  claim @size() == old @size()

  // No other branch's key can take this shortcut.
  claim every key: u64 {
    @branch_for(key) == (old self).branch_for(key)
      or (@branch_for(key) == branch and key / keys_per_branch == first_key / keys_per_branch)
  }

  edit cell = @cells.get(@cell_of(first_key)) else return
  if cell != unused { return }

  cell = place_at(branch, 0) ^ upper_digits(first_key)
  prove every key: u64 {
    if @branch_for(key) != (old self).branch_for(key) {
      @branch_for(key) == branch and key / keys_per_branch == first_key / keys_per_branch
    }
  } by {
    if @cell_of(key) == @cell_of(first_key) {
      prove branch_in(unused, @size(), key) is none
      tells_keys_apart(old self, branch, first_key, key)
    }
  }
}

internal fn Shortcuts.remove(edit self, first_key: u64, branch: Int) {
  proved require first_key % keys_per_branch == 0
  claim @size() == old @size()
  claim every key: u64 {
    if @branch_for(key) is some(found) {
      (old self).branch_for(key) == found
        and not (found == branch and key / keys_per_branch == first_key / keys_per_branch)
    }
  }

  if @place_of(first_key) == place_at(branch, 0) { @cells[@cell_of(first_key)] = unused }
}

inline fn Shortcuts.cell_of(self, key: u64) -> Int {
  Int(key >> (2 * slot_bits)) & (@cells.size - 1)
}

inline fn upper_digits(key: u64) -> Int { Int(key >> slot_bits) }

pub spec fn Shortcuts.size(self) -> Int { @cells.size }

// The branch that a key's shortcut leads to, in any tree that the table is large enough for.
pub spec fn Shortcuts.branch_for(self, key: u64) -> Int? {
  opaque

  branch_in(try @cells.get(@cell_of(key)), @cells.size, key)
}

spec fn branch_in(cell: Int, size: Int, key: u64) -> Int? {
  opaque

  place = cell ^ upper_digits(key)
  if 0 <= place < size * slot_count { place >> slot_bits } else { none }
}

// A key that only shares a branch's cell gets a place that's out of range.
proof fn tells_keys_apart(table: Shortcuts, branch: Int, first_key: u64, key: u64) {
  require 0 <= branch < table.size(), first_key % keys_per_branch == 0
  require table.cell_of(key) == table.cell_of(first_key)

  spec cell = place_at(branch, 0) ^ upper_digits(first_key)
  claim if branch_in(cell, table.size(), key) is some(found) {
    found == branch and key / keys_per_branch == first_key / keys_per_branch
  }

  place = cell ^ upper_digits(key)
  prove if 0 <= place < table.size() * slot_count {
    place >> slot_bits == branch and key / keys_per_branch == first_key / keys_per_branch
  } by bits
}
