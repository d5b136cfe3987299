// What a branch's slot leads to, in one word.

import ./slots { Slot, last_digit, slot_bits, slot_count }

// One slot of one branch, as a position in the tree's list of links.
pub type Place = Int

// The root has no slot above it.
pub const nowhere: Place = -1

pub fn place_at(branch: Int, slot: Slot) -> Place { (branch << slot_bits) | slot }

pub fn branch_of(place: Place) -> Int { place >> slot_bits }

pub fn slot_of(place: Place) -> Slot { place & (slot_count - 1) }

// The low six bits give the kind of node, and the rest its index in the tree's list of those.
pub type Link { bits: Int }

const branch_kind = 0
const bucket_kind = 1
const block_kind = 2
const cluster_kind = 4
const empty_kind = 8

pub fn Link.empty() -> Link { Link { bits: empty_kind } }

pub fn Link.to_branch(index: Int) -> Link { Link { bits: index << slot_bits | branch_kind } }

pub fn Link.to_bucket(index: Int) -> Link { Link { bits: index << slot_bits | bucket_kind } }

pub fn Link.to_block(index: Int) -> Link { Link { bits: index << slot_bits | block_kind } }

pub fn Link.to_cluster(index: Int) -> Link { Link { bits: index << slot_bits | cluster_kind } }

pub fn Link.is_branch(self) -> Bool { @bits & (slot_count - 1) == branch_kind }

pub fn Link.is_bucket(self) -> Bool { @bits & bucket_kind != 0 }

pub fn Link.is_block(self) -> Bool { @bits & block_kind != 0 }

pub fn Link.is_cluster(self) -> Bool { @bits & cluster_kind != 0 }

pub fn Link.index(self) -> Int { @bits >> slot_bits }

// The place of a slot in the branch that this leads to. A branch's kind is 0 to make this cheap.
pub fn Link.place(self, slot: Slot) -> Place { @bits | slot }

// Where a key's value is among those of all the blocks, if this leads to its block.
pub fn Link.value_index(self, key: u64) -> Int { (@bits ^ block_kind) | last_digit(key) }
