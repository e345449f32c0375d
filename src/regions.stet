// Situations, and sets of them.
//
// A treaty can have billions of situations, so a set of them is never listed. It's kept as a few
// blocks, such as "any party, cod or haddock, the north bank, any season, trawl".
import arrays
import big
import bitset { BitSet }

pub type Dimension = party | species | zone | season | gear

pub const dimension_count = 5

// One value for each dimension. Values are numbered in the order that the treaty declares them.
pub data Situation { values: [Size; dimension_count] }

// Every combination of some values of each dimension.
type Block { values: [BitSet; dimension_count] }

fn Block.has(self, situation: Situation) -> Bool {
  every axis in 0..dimension_count { @values[axis].has(situation.values[axis]) }
}

spec fn Block.has_up_to(self, end: Int, situation: Situation) -> Bool {
  every axis in 0..dimension_count {
    if axis < end { @values[axis].has(situation.values[axis]) }
  }
}

fn Block.first(self) -> Situation? {
  claim if result is some(first) { @has(first) }
  claim every situation: Situation {
    if @has(situation) { result is not none }
  }

  var values: [Size; dimension_count] = [0; dimension_count]
  for axis in 0..dimension_count {
    invariant every done in 0..axis { @values[done].has(values[done]) }

    values[axis] = try @values[axis].first_from(0)
  }

  Situation { values }
}

fn Block.may_meet(self, other: Block) -> Bool {
  claim every situation: Situation {
    if @has(situation) and other.has(situation) { result }
  }

  every axis in 0..dimension_count { @values[axis].has_any(other.values[axis]) }
}

fn Block.intersection(take self, other: Block) -> Block {
  claim every situation: Situation {
    result.has(situation) == ((old self).has(situation) and other.has(situation))
  }

  for axis in 0..dimension_count { @values[axis].retain_all(other.values[axis]) }
  self
}

// Cuts off what's outside `hole`, one dimension at a time, so that the pieces don't overlap.
fn Block.without(take self, hole: Block) -> Region {
  claim every situation: Situation {
    result.has(situation) == ((old self).has(situation) and not hole.has(situation))
  }

  if not @may_meet(hole) { return Region { blocks: [self] } }

  var pieces = Region.empty()
  for axis in 0..dimension_count {
    invariant every situation: Situation {
      @has(situation) == ((old self).has(situation) and hole.has_up_to(axis, situation))
    }

    invariant every situation: Situation {
      pieces.has(situation) == ((old self).has(situation) and not hole.has_up_to(axis, situation))
    }

    if hole.values[axis].has_all(@values[axis]) { continue }
    var piece = copy self
    piece.values[axis].remove_all(hole.values[axis])
    pieces.blocks.push(piece)
    @values[axis].retain_all(hole.values[axis])
  }

  pieces
}

// A set of situations. Its blocks never overlap, which `count` relies on.
pub type Region { blocks: List<Block> }

pub fn Region.empty() -> Region { Region { blocks: [] } }

// Every combination of these values.
pub fn Region.of(take values: [BitSet; dimension_count]) -> Region {
  Region { blocks: [Block { values }] }
}

pub fn Region.only(situation: Situation) -> Region {
  Region.of(arrays.map(situation.values, value => BitSet.of([value])))
}

pub fn Region.has(self, situation: Situation) -> Bool { @blocks.any(block => block.has(situation)) }

// The earliest situation, by the order in which the treaty declares its values.
pub fn Region.first(self) -> Situation? {
  claim if result is some(first) { @has(first) }
  claim every situation: Situation {
    if @has(situation) { result is not none }
  }

  @blocks.filter_map(block => block.first()).min_by(situation => situation.values)
}

pub fn Region.is_empty(self) -> Bool {
  claim result == every situation: Situation { not @has(situation) }

  @blocks.all(block => block.first() is none)
}

pub fn Region.intersection(self, other: Region) -> Region {
  claim every situation: Situation {
    result.has(situation) == (@has(situation) and other.has(situation))
  }

  var common = Region.empty()
  for mine in @blocks {
    for theirs in other.blocks {
      if mine.may_meet(theirs) { common.blocks.push(mine.intersection(theirs)) }
    }
  }

  common
}

pub fn Region.without(take self, other: Region) -> Region {
  claim every situation: Situation {
    result.has(situation) == ((old self).has(situation) and not other.has(situation))
  }

  for hole in other.blocks { self = @without_block(hole) }
  self
}

fn Region.without_block(take self, hole: Block) -> Region {
  claim every situation: Situation {
    result.has(situation) == ((old self).has(situation) and not hole.has(situation))
  }

  var rest = Region.empty()
  for block in take @blocks { rest.blocks.append(block.without(hole).blocks) }
  rest
}

pub fn Region.union(take self, take other: Region) -> Region {
  claim every situation: Situation {
    result.has(situation) == ((old self).has(situation) or (old other).has(situation))
  }

  added = other.without(self)
  @blocks.append(added.blocks)
  self
}

pub fn Region.count(self) -> big.Nat {
  var total = big.Nat.zero()
  for block in @blocks {
    var product = big.Nat.from_u64(1)
    for values in block.values { product = product.mul(big.Nat.from_u64(u64(values.count()))) }
    total = total.add(product)
  }

  total
}

// The values of this dimension that some situation in the region has.
pub fn Region.values_of(self, dimension: Dimension) -> BitSet {
  var values = BitSet.new()
  for block in @blocks {
    if block.first() is not none { values.add_all(block.values[Int(dimension)]) }
  }

  values
}
