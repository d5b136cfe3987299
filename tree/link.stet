// What a branch's slot leads to, in one word.

import ./slots { Slot, last_digit, slot_bits, slot_count }

// One slot of one branch, as a position in the tree's list of links.
pub type Place = Int

// The root has no slot above it.
pub const nowhere: Place = -1

pub fn place_at(branch: Int, slot: Slot) -> Place {
  claim result == branch * slot_count + slot
  claim if branch >= 0 {
    result / slot_count == branch and result % slot_count == slot
  }

  (branch << slot_bits) | slot
}

pub fn branch_of(place: Place) -> Int {
  claim if place >= 0 { result == place / slot_count } else { result < 0 }

  place >> slot_bits
}

pub fn slot_of(place: Place) -> Slot {
  claim if place >= 0 { result == place % slot_count }

  place & (slot_count - 1)
}

// The low six bits give the kind of node, and the rest its index in the tree's list of those.
pub type Link { bits: Int }
  claim @bits == empty_kind or is_kind_of_node(@bits & (slot_count - 1))

// What a link means, for proofs.
pub spec type Node = empty | branch(Int) | bucket(Int) | block(Int) | cluster(Int)

const branch_kind = 0
const bucket_kind = 1
const block_kind = 2
const cluster_kind = 4
const empty_kind = 8

pub fn Link.empty() -> Link {
  claim result.node() == :empty

  Link { bits: empty_kind }
}

pub fn Link.to_branch(index: Int) -> Link {
  claim result.node() == :branch(index)

  Link { bits: index << slot_bits | branch_kind }
}

pub fn Link.to_bucket(index: Int) -> Link {
  claim result.node() == :bucket(index)

  Link { bits: index << slot_bits | bucket_kind }
}

pub fn Link.to_block(index: Int) -> Link {
  claim result.node() == :block(index)

  Link { bits: index << slot_bits | block_kind }
}

pub fn Link.to_cluster(index: Int) -> Link {
  claim result.node() == :cluster(index)

  Link { bits: index << slot_bits | cluster_kind }
}

pub fn Link.is_branch(self) -> Bool {
  claim result == (@node() is :branch(_))

  @bits & (slot_count - 1) == branch_kind
}

pub fn Link.is_bucket(self) -> Bool {
  claim result == (@node() is :bucket(_))

  @bits & bucket_kind != 0
}

pub fn Link.is_block(self) -> Bool {
  claim result == (@node() is :block(_))

  @bits & block_kind != 0
}

pub fn Link.is_cluster(self) -> Bool {
  claim result == (@node() is :cluster(_))

  @bits & cluster_kind != 0
}

pub fn Link.index(self) -> Int {
  claim if @node() is :branch(index) | :bucket(index) | :block(index) | :cluster(index) {
    result == index
  }

  @bits >> slot_bits
}

// The place of a slot in the branch that this leads to. A branch's kind is 0 to make this cheap.
pub fn Link.place(self, slot: Slot) -> Place {
  claim if @node() is :branch(index) { result == index * slot_count + slot }

  @bits | slot
}

// Where a key's value is among those of all the blocks, if this leads to its block.
pub fn Link.value_index(self, key: u64) -> Int {
  claim if @node() is :block(index) { result == index * slot_count + last_digit(key) }

  (@bits ^ block_kind) | last_digit(key)
}

pub spec fn Link.node(self) -> Node {
  opaque

  index = @bits >> slot_bits
  kind = @bits & (slot_count - 1)
  if kind == branch_kind { return :branch(index) }
  if kind == bucket_kind { return :bucket(index) }
  if kind == block_kind { return :block(index) }
  if kind == cluster_kind { :cluster(index) } else { :empty }
}

spec fn is_kind_of_node(kind: Int) -> Bool {
  kind == branch_kind or kind == bucket_kind or kind == block_kind or kind == cluster_kind
}
