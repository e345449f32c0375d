// Situations, and sets of them.
//
// A treaty can have billions of situations, so a set of them is never listed. It's kept as a tree
// that tests one dimension at each level, with a branch for each group of values that fare alike.
import big
import bitset { BitSet }

pub type Dimension = party | species | zone | season | gear

pub const dimension_count = 5

// One value for each dimension. Values are numbered in the order that the treaty declares them.
pub data Situation { values: [Size; dimension_count] }

// Some values for each dimension. It stands for every combination of them.
pub type Condition = [BitSet; dimension_count]

// The dimension that each level tests, unless a region has another change places with species.
table dimension_at(level: Int) -> Dimension {
  0    => :season
  1    => :gear
  2    => :party
  3    => :zone
  else => :species
}

fn axis_at(level: Int) -> Int { Int(dimension_at(level)) }

// `everything` is only found below the last level. No two branches of a split share a value.
type Tree = nothing | everything | split(Frozen<List<Branch>>)
type Branch { values: BitSet, rest: Tree }

// A set of situations. `last` is the dimension that its tree tests last, in place of species. That
// level never needs more than one branch, so it's the place for the one with the most values in
// use. Regions that are combined have to agree on it, as those of one treaty do.
pub type Region { tree: Tree, last: Dimension }

pub spec fn Region.has(self, situation: Situation) -> Bool {
  opaque

  holds(@tree, 0, situation.exchanged(@last))
}

// Where a tree has this dimension, if it tests `last` in place of species.
fn place(axis: Int, last: Dimension) -> Int {
  species = Int(Dimension.species)
  if axis == Int(last) { species } else if axis == species { Int(last) } else { axis }
}

// The situation as such a tree sees it, or the other way round.
fn Situation.exchanged(self, last: Dimension) -> Situation {
  claim every axis in 0..dimension_count { result.values[axis] == @values[place(axis, last)] }

  var values = @values
  values.swap(Int(last), Int(Dimension.species))
  Situation { values }
}

spec fn holds(tree: Tree, level: Int, situation: Situation) -> Bool {
  decreases (dimension_count - level, 2)

  match tree {
    :nothing => false
    :everything => true
    :split(branches) => any_holds(branches, level, situation)
  }
}

spec fn any_holds(branches: [Branch], level: Int, situation: Situation) -> Bool {
  decreases (dimension_count - level, 1)

  any branch in branches { branch.holds(level, situation) }
}

spec fn Branch.holds(self, level: Int, situation: Situation) -> Bool {
  decreases (dimension_count - level, 0)

  0 <= level < dimension_count
    and @values.has(situation.values[axis_at(level)])
    and holds(@rest, level + 1, situation)
}

pub fn Region.empty() -> Region {
  claim every situation: Situation { not result.has(situation) }

  Region { tree: :nothing, last: :species }
}

pub fn Region.of(values: Condition, last: Dimension = :species) -> Region {
  claim every situation: Situation {
    result.has(situation)
      == every axis in 0..dimension_count { values[axis].has(situation.values[axis]) }
  }

  var tree = Tree.everything
  for level in reverse 0..dimension_count {
    invariant every situation: Situation {
      holds(tree, level, situation) == every below in level..dimension_count {
        values[place(axis_at(below), last)].has(situation.values[axis_at(below)])
      }
    }

    tree = tree_of([Branch { values: values[place(axis_at(level), last)], rest: tree }])
  }

  Region { tree, last }
}

// The region cut down to this one situation.
pub fn Region.at(self, situation: Situation) -> Region {
  claim every other: Situation { result.has(other) == (@has(other) and other == situation) }

  var values = [BitSet.new(); dimension_count]
  for axis, value in situation.values { values[axis].add(value) }
  @intersection(Region.of(values, @last))
}

// The earliest situation, by the order in which the treaty declares its values.
pub fn Region.first(self) -> Situation? {
  claim if result is some(first) { @has(first) }
  claim every situation: Situation {
    if @has(situation) { result is not none }
  }

  (try first(@tree, 0, @last)).exchanged(@last)
}

pub fn Region.is_empty(self) -> Bool {
  claim result == every situation: Situation { not @has(situation) }

  @first() is none
}

pub fn Region.intersection(self, other: Region) -> Region {
  claim every situation: Situation {
    result.has(situation) == (@has(situation) and other.has(situation))
  }

  Region { tree: intersection(@tree, other.tree, 0), last: @last_shared_with(other) }
}

pub fn Region.without(self, other: Region) -> Region {
  claim every situation: Situation {
    result.has(situation) == (@has(situation) and not other.has(situation))
  }

  Region { tree: difference(@tree, other.tree, 0), last: @last_shared_with(other) }
}

pub fn Region.union(self, other: Region) -> Region {
  claim every situation: Situation {
    result.has(situation) == (@has(situation) or other.has(situation))
  }

  Region { tree: union(@tree, other.tree, 0), last: @last_shared_with(other) }
}

fn Region.last_shared_with(self, other: Region) -> Dimension {
  if @tree is :nothing { return other.last }
  if other.tree is not :nothing and other.last != @last { panic("the regions are of one treaty") }
  @last
}

// The part of the region that has this value of the dimension.
pub fn Region.confined(self, dimension: Dimension, value: Size) -> Region {
  claim every situation: Situation {
    result.has(situation) == (@has(situation) and situation.values[Int(dimension)] == value)
  }

  Region { tree: confined(@tree, 0, place(Int(dimension), @last), value), last: @last }
}

pub fn Region.count(self) -> big.Nat { count(@tree) }

// The values of this dimension that some situation in the region has.
pub fn Region.values_of(self, dimension: Dimension) -> BitSet {
  var values = BitSet.new()
  gather(edit values, @tree, 0, place(Int(dimension), @last))
  values
}

// Drops the empty branches, which `gather` relies on. Joins those that lead to the same tree, or
// else each operation would leave its result in smaller pieces than the last. The first `distinct`
// are known to lead to different trees, so a small change to a wide tree doesn't compare every
// pair.
fn tree_of(take branches: List<Branch>, distinct: Size = 0) -> Tree {
  claim every level: Int {
    every situation: Situation {
      holds(result, level, situation) == any_holds(old branches, level, situation)
    }
  }

  var joined = List<Branch>()
  for at, branch in take branches {
    if branch.rest is :nothing or branch.values.first_from(0) is none { continue }
    if at < distinct { joined.push(branch) } else { join(edit joined, branch) }
  }

  // In one fixed order, so that `is_same` can compare two trees branch by branch.
  joined.sort_by(branch => branch.values.first_from(0) else panic("empty branches were dropped"))
  if joined.is_empty() { :nothing } else { :split(Frozen.of(joined)) }
}

fn join(edit branches: List<Branch>, take branch: Branch) {
  claim every level: Int {
    every situation: Situation {
      any_holds(branches, level, situation)
        == (any_holds(old branches, level, situation) or (old branch).holds(level, situation))
    }
  }

  if branches.find_where(other => is_same(other.rest, branch.rest)) is some(at) {
    branches[at].values.add_all(branch.values)
  } else {
    branches.push(branch)
  }
}

fn is_same(a: Tree, b: Tree) -> Bool {
  claim if result {
    every level: Int {
      every situation: Situation { holds(a, level, situation) == holds(b, level, situation) }
    }
  }

  (:split(mine), :split(theirs)) = (a, b) else return a is :everything and b is :everything
  if mine.size != theirs.size { return false }
  for at, left in mine {
    right = theirs[at]
    if not (left.values.has_all(right.values)
        and right.values.has_all(left.values)
        and is_same(left.rest, right.rest)) {
      return false
    }
  }

  true
}

fn shared(take values: BitSet, others: BitSet) -> BitSet {
  values.retain_all(others)
  values
}

spec fn agree_from(level: Int, a: Situation, b: Situation) -> Bool {
  every below in level..dimension_count { a.values[axis_at(below)] == b.values[axis_at(below)] }
}

fn first(tree: Tree, level: Int, last: Dimension) -> Situation? {
  proved require 0 <= level <= dimension_count
  claim every situation: Situation {
    if result is some(found) and agree_from(level, found, situation) {
      holds(tree, level, situation)
    }
  }

  claim every situation: Situation {
    if holds(tree, level, situation) { result is not none }
  }

  branches = match tree {
    :nothing => return none
    :everything => return Situation { values: [0; dimension_count] }
    :split(branches) => branches
  }

  if level == dimension_count { panic("a tree has a level for each dimension") }
  var earliest: Situation? = none
  for branch in branches {
    var found = first(branch.rest, level + 1, last) else continue
    found.values[axis_at(level)] = branch.values.first_from(0) else continue
    if not (earliest is some(best) and best.exchanged(last).values < found.exchanged(last).values) {
      earliest = found
    }
  }

  earliest
}

fn intersection(a: Tree, b: Tree, level: Int) -> Tree {
  claim every situation: Situation {
    holds(result, level, situation) == (holds(a, level, situation) and holds(b, level, situation))
  }

  if a is :everything or b is :nothing { return b }
  (:split(mine), :split(theirs)) = (a, b) else return a

  var branches = List<Branch>()
  for at, left in mine {
    for next, right in theirs {
      invariant every situation: Situation {
        any_holds(branches, level, situation)
          == ((any_holds(mine[..at], level, situation) and any_holds(theirs, level, situation))
            or (left.holds(level, situation) and any_holds(theirs[..next], level, situation)))
      }

      if not left.values.has_any(right.values) { continue }
      rest = intersection(left.rest, right.rest, level + 1)
      branches.push(Branch { values: shared(left.values, right.values), rest })
    }
  }

  tree_of(branches)
}

fn difference(a: Tree, b: Tree, level: Int) -> Tree {
  claim every situation: Situation {
    holds(result, level, situation)
      == (holds(a, level, situation) and not holds(b, level, situation))
  }

  if a is :nothing or b is :nothing { return a }
  if b is :everything { return :nothing }
  (:split(mine), :split(holes)) = (a, b) else panic("every path tests every dimension")

  var branches = copy mine.value
  for at, hole in holes {
    invariant every situation: Situation {
      any_holds(branches, level, situation)
        == (any_holds(mine, level, situation) and not any_holds(holes[..at], level, situation))
    }

    branches = cut(branches, hole, level)
  }

  tree_of(branches, distinct: mine.size)
}

// Each branch keeps its place and its tree, and the pieces that are cut from them come after.
fn cut(take branches: List<Branch>, hole: Branch, level: Int) -> List<Branch> {
  claim every situation: Situation {
    any_holds(result, level, situation)
      == (any_holds(old branches, level, situation) and not hole.holds(level, situation))
  }

  var pieces = List<Branch>()
  for at, edit branch in branches {
    invariant every situation: Situation {
      if any_holds(pieces, level, situation) {
        any_holds(old branches, level, situation) and not hole.holds(level, situation)
      }
    }

    invariant every done in 0..at {
      every situation: Situation {
        if (old branches)[done].holds(level, situation) and not hole.holds(level, situation) {
          branches[done].holds(level, situation) or any_holds(pieces, level, situation)
        } else {
          not branches[done].holds(level, situation)
        }
      }
    }

    if not branch.values.has_any(hole.values) { continue }
    pieces.push(Branch {
      values: shared(branch.values, hole.values),
      rest: difference(branch.rest, hole.rest, level + 1),
    })

    branch.values.remove_all(hole.values)
  }

  branches.append(pieces)
  branches
}

fn union(a: Tree, b: Tree, level: Int) -> Tree {
  claim every situation: Situation {
    holds(result, level, situation) == (holds(a, level, situation) or holds(b, level, situation))
  }

  if a is :nothing or b is :everything { return b }
  (:split(mine), :split(theirs)) = (a, b) else return a

  var branches = copy mine.value
  for at, extra in theirs {
    invariant every situation: Situation {
      any_holds(branches, level, situation)
        == (any_holds(mine, level, situation) or any_holds(theirs[..at], level, situation))
    }

    branches = graft(branches, extra, level)
  }

  tree_of(branches, distinct: mine.size)
}

// As in `cut`, the new pieces come last.
fn graft(take branches: List<Branch>, extra: Branch, level: Int) -> List<Branch> {
  claim every situation: Situation {
    any_holds(result, level, situation)
      == (any_holds(old branches, level, situation) or extra.holds(level, situation))
  }

  var pieces = List<Branch>(), unmatched = copy extra
  for at, edit branch in branches {
    invariant every value: Int {
      if unmatched.values.has(value) { extra.values.has(value) }
    }

    invariant every situation: Situation {
      (any_holds(branches[..at], level, situation)
          or any_holds(pieces, level, situation)
          or unmatched.holds(level, situation))
        == (any_holds((old branches)[..at], level, situation) or extra.holds(level, situation))
    }

    if not branch.values.has_any(extra.values) { continue }
    pieces.push(Branch {
      values: shared(branch.values, extra.values),
      rest: union(branch.rest, extra.rest, level + 1),
    })

    unmatched.values.remove_all(branch.values)
    branch.values.remove_all(extra.values)
  }

  branches.append(pieces)
  branches.push(unmatched)
  branches
}

fn confined(tree: Tree, level: Int, axis: Int, value: Size) -> Tree {
  proved require 0 <= axis < dimension_count
  claim every situation: Situation {
    holds(result, level, situation)
      == (holds(tree, level, situation) and situation.values[axis] == value)
  }

  if tree is :nothing { return :nothing }
  :split(branches) = tree else panic("every path tests every dimension")

  var kept = List<Branch>()
  for at, branch in branches {
    invariant every situation: Situation {
      any_holds(kept, level, situation)
        == (any_holds(branches[..at], level, situation) and situation.values[axis] == value)
    }

    if axis_at(level) != axis {
      kept.push(Branch {
        values: branch.values,
        rest: confined(branch.rest, level + 1, axis, value),
      })
    } else if branch.values.has(value) {
      kept.push(Branch { values: BitSet.of([value]), rest: branch.rest })
    }
  }

  tree_of(kept)
}

fn count(tree: Tree) -> big.Nat {
  :split(branches) = tree else return big.Nat.from_u64(if tree is :everything { 1 } else { 0 })
  var total = big.Nat.zero()
  for branch in branches {
    total = total.add(count(branch.rest).mul(big.Nat.from_u64(u64(branch.values.count()))))
  }

  total
}

fn gather(edit values: BitSet, tree: Tree, level: Int, axis: Int) {
  :split(branches) = tree else return
  for branch in branches {
    if axis_at(level) == axis {
      values.add_all(branch.values)
    } else {
      gather(edit values, branch.rest, level + 1, axis)
    }
  }
}
