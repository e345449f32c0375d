// Situations, and sets of them.
//
// A treaty can have billions of situations, so a set of them is never listed. It's kept as a few
// blocks, such as "any party, cod or haddock, the north bank, any season, trawl".
import arrays
import big
import bitset { BitSet }

pub type Dimension = party | species | zone | season | gear

pub const dimension_count = 5

// One value for each dimension. Values are numbered in the order that the treaty declares them.
pub data Situation { values: [Size; dimension_count] }

// Every combination of some values of each dimension.
type Block { values: [BitSet; dimension_count] }

fn Block.has(self, situation: Situation) -> Bool {
  every axis in 0..dimension_count { @values[axis].has(situation.values[axis]) }
}

spec fn Block.has_up_to(self, end: Int, situation: Situation) -> Bool {
  every axis in 0..dimension_count {
    if axis < end { @values[axis].has(situation.values[axis]) }
  }
}

fn Block.first(self) -> Situation? {
  claim if result is some(first) { @has(first) }
  claim every situation: Situation {
    if @has(situation) { result is not none }
  }

  var values: [Size; dimension_count] = [0; dimension_count]
  for axis in 0..dimension_count {
    invariant every done in 0..axis { @values[done].has(values[done]) }

    values[axis] = try @values[axis].first_from(0)
  }

  Situation { values }
}

fn Block.may_meet(self, other: Block) -> Bool {
  claim every situation: Situation {
    if @has(situation) and other.has(situation) { result }
  }

  every axis in 0..dimension_count { @values[axis].has_any(other.values[axis]) }
}

fn Block.intersection(take self, other: Block) -> Block {
  claim every situation: Situation {
    result.has(situation) == ((old self).has(situation) and other.has(situation))
  }

  for axis in 0..dimension_count { @values[axis].retain_all(other.values[axis]) }
  self
}

// Cuts off what's outside `hole`, one dimension at a time, so that the pieces don't overlap.
fn Block.without(take self, hole: Block) -> Region {
  claim every situation: Situation {
    result.has(situation) == ((old self).has(situation) and not hole.has(situation))
  }

  var pieces = Region.empty()
  for axis in 0..dimension_count {
    invariant every situation: Situation {
      @has(situation) == ((old self).has(situation) and hole.has_up_to(axis, situation))
    }

    invariant every situation: Situation {
      pieces.has(situation) == ((old self).has(situation) and not hole.has_up_to(axis, situation))
    }

    if hole.values[axis].has_all(@values[axis]) { continue }
    var piece = copy self
    piece.values[axis].remove_all(hole.values[axis])
    pieces.blocks.push(Frozen.of(piece))
    @values[axis].retain_all(hole.values[axis])
  }

  pieces
}

// A set of situations. Its blocks never overlap, which `count` relies on.
pub type Region { blocks: List<Frozen<Block>> }

pub fn Region.empty() -> Region { Region { blocks: [] } }

// Every combination of these values.
pub fn Region.of(take values: [BitSet; dimension_count]) -> Region {
  Region { blocks: [Frozen.of(Block { values })] }
}

pub fn Region.only(situation: Situation) -> Region {
  Region.of(arrays.map(situation.values, value => BitSet.of([value])))
}

pub fn Region.has(self, situation: Situation) -> Bool { is_among(situation, @blocks) }

// The earliest situation, by the order in which the treaty declares its values.
pub fn Region.first(self) -> Situation? {
  claim if result is some(first) { @has(first) }
  claim every situation: Situation {
    if @has(situation) { result is not none }
  }

  @blocks.filter_map(block => block.first()).min_by(situation => situation.values)
}

pub fn Region.is_empty(self) -> Bool {
  claim result == every situation: Situation { not @has(situation) }

  @blocks.all(block => block.first() is none)
}

pub fn Region.intersection(self, other: Region) -> Region {
  claim every situation: Situation {
    result.has(situation) == (@has(situation) and other.has(situation))
  }

  intersection(@blocks, other.blocks)
}

pub fn Region.without(self, other: Region) -> Region {
  claim every situation: Situation {
    result.has(situation) == (@has(situation) and not other.has(situation))
  }

  difference(@blocks, other.blocks)
}

pub fn Region.union(take self, take other: Region) -> Region {
  claim every situation: Situation {
    result.has(situation) == ((old self).has(situation) or (old other).has(situation))
  }

  added = other.without(self)
  @joined(added)
}

pub fn Region.count(self) -> big.Nat {
  var total = big.Nat.zero()
  for block in @blocks {
    var product = big.Nat.from_u64(1)
    for values in block.values { product = product.mul(big.Nat.from_u64(u64(values.count()))) }
    total = total.add(product)
  }

  total
}

// The values of this dimension that some situation in the region has.
pub fn Region.values_of(self, dimension: Dimension) -> BitSet {
  var values = BitSet.new()
  for block in @blocks {
    if block.first() is not none { values.add_all(block.values[Int(dimension)]) }
  }

  values
}

fn is_among(situation: Situation, blocks: [Frozen<Block>]) -> Bool {
  blocks.any(block => block.has(situation))
}

// A general article with many exceptions breaks into thousands of blocks, too many to compare in
// pairs. But neighbors in a list were cut from the same block, so the two functions below halve the
// list, and keep only the other list's blocks that are near each half.
fn intersection(blocks: [Frozen<Block>], others: [Frozen<Block>]) -> Region {
  claim every situation: Situation {
    result.has(situation) == (is_among(situation, blocks) and is_among(situation, others))
  }

  near = near_to(blocks, others)
  if near.is_empty() { return Region.empty() }
  if blocks.size == 1 {
    return Region { blocks: near.map(other => Frozen.of(blocks[0].intersection(other))) }
  }

  half = blocks.size / 2
  intersection(blocks[..half], near).joined(intersection(blocks[half..], near))
}

fn difference(blocks: [Frozen<Block>], holes: [Frozen<Block>]) -> Region {
  claim every situation: Situation {
    result.has(situation) == (is_among(situation, blocks) and not is_among(situation, holes))
  }

  near = near_to(blocks, holes)
  if near.is_empty() { return Region { blocks: copy blocks } }
  if blocks.size > 1 {
    half = blocks.size / 2
    return difference(blocks[..half], near).joined(difference(blocks[half..], near))
  }

  if near.size == 1 { return (copy blocks[0].value).without(near[0]) }
  half = near.size / 2
  difference(difference(blocks, near[..half]).blocks, near[half..])
}

// Leaves out some of the `others` that overlap none of the `blocks`.
fn near_to(blocks: [Frozen<Block>], others: [Frozen<Block>]) -> List<Frozen<Block>> {
  claim if blocks.is_empty() { result.is_empty() }
  claim every situation: Situation {
    if is_among(situation, blocks) { is_among(situation, result) == is_among(situation, others) }
  }

  if blocks.is_empty() or others.is_empty() { return [] }
  if blocks.size == 1 { return others.filter(other => other.may_meet(blocks[0])) }
  around = bounds(blocks)
  others.filter(other => other.may_meet(around))
}

fn bounds(blocks: [Frozen<Block>]) -> Block {
  claim every situation: Situation {
    if is_among(situation, blocks) { result.has(situation) }
  }

  var values = [BitSet.new(); dimension_count]
  for block in blocks {
    for axis in 0..dimension_count { values[axis].add_all(block.values[axis]) }
  }

  Block { values }
}

// The union of two regions that don't overlap.
fn Region.joined(take self, take other: Region) -> Region {
  claim every situation: Situation {
    result.has(situation) == ((old self).has(situation) or (old other).has(situation))
  }

  @blocks.append(other.blocks)
  self
}
