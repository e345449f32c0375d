// Situations, and sets of them.
//
// A treaty can have billions of situations, so a set of them is never listed. It's kept as a tree
// that tests one dimension at each level, with a branch for each group of values that fare alike.
// levels.stet chooses which level tests which dimension.
import big
import bitset { BitSet }
import ./levels { Order }

pub type Dimension = party | species | zone | season | gear

pub const dimension_count = 5

// One value for each dimension. Values are numbered in the order that the treaty declares them.
pub data Situation { values: [Size; dimension_count] }

// Some values for each dimension. It stands for every combination of them.
pub type Condition = [BitSet; dimension_count]

// `everything` is only found below the last level. No two branches of a split share a value.
type Tree = nothing | everything | split(Frozen<List<Branch>>)
type Branch { values: BitSet, rest: Tree }

// A set of situations. Regions that are combined need the same order, as those of one treaty have.
pub type Region { tree: Tree, order: Order }

pub spec fn Region.has(self, situation: Situation) -> Bool {
  opaque

  holds(@tree, 0, route_to(situation, @order))
}

// A value for each level. A tree is a set of these, so most of its code needn't know the order.
data Route { values: [Size; dimension_count] }

spec fn route_to(situation: Situation, order: Order) -> Route {
  Route {
    values: [
      situation.values[order.axis_at(0)],
      situation.values[order.axis_at(1)],
      situation.values[order.axis_at(2)],
      situation.values[order.axis_at(3)],
      situation.values[order.axis_at(4)],
    ],
  }
}

spec fn holds(tree: Tree, level: Int, route: Route) -> Bool {
  decreases (dimension_count - level, 2)

  match tree {
    :nothing => false
    :everything => true
    :split(branches) => any_holds(branches, level, route)
  }
}

spec fn any_holds(branches: [Branch], level: Int, route: Route) -> Bool {
  decreases (dimension_count - level, 1)

  any branch in branches { branch.holds(level, route) }
}

spec fn Branch.holds(self, level: Int, route: Route) -> Bool {
  decreases (dimension_count - level, 0)

  0 <= level < dimension_count
    and @values.has(route.values[level])
    and holds(@rest, level + 1, route)
}

pub fn Region.empty() -> Region {
  claim every situation: Situation { not result.has(situation) }

  // It has no levels, so it can be combined with a region in any order.
  Region { tree: :nothing, order: :species_last }
}

pub fn Region.of(values: Condition, order: Order) -> Region {
  claim every situation: Situation {
    result.has(situation)
      == every axis in 0..dimension_count { values[axis].has(situation.values[axis]) }
  }

  var tree = Tree.everything
  for level in reverse 0..dimension_count {
    invariant every route: Route {
      holds(tree, level, route) == every below in level..dimension_count {
        values[order.axis_at(below)].has(route.values[below])
      }
    }

    tree = tree_of([Branch { values: values[order.axis_at(level)], rest: tree }])
  }

  Region { tree, order }
}

// The region cut down to this one situation.
pub fn Region.at(self, situation: Situation) -> Region {
  claim every other: Situation { result.has(other) == (@has(other) and other == situation) }

  var values = [BitSet.new(); dimension_count]
  for axis, value in situation.values { values[axis].add(value) }
  @intersection(Region.of(values, @order))
}

// The earliest situation, by the order in which the treaty declares its values.
pub fn Region.first(self) -> Situation? {
  claim if result is some(first) { @has(first) }
  claim every situation: Situation {
    if @has(situation) { result is not none }
  }

  first(@tree, 0, @order)
}

pub fn Region.is_empty(self) -> Bool {
  claim result == every situation: Situation { not @has(situation) }

  @first() is none
}

pub fn Region.intersection(self, other: Region) -> Region {
  claim every situation: Situation {
    result.has(situation) == (@has(situation) and other.has(situation))
  }

  Region { tree: intersection(@tree, other.tree, 0), order: @order_shared_with(other) }
}

pub fn Region.without(self, other: Region) -> Region {
  claim every situation: Situation {
    result.has(situation) == (@has(situation) and not other.has(situation))
  }

  Region { tree: difference(@tree, other.tree, 0), order: @order_shared_with(other) }
}

pub fn Region.union(self, other: Region) -> Region {
  claim every situation: Situation {
    result.has(situation) == (@has(situation) or other.has(situation))
  }

  Region { tree: union(@tree, other.tree, 0), order: @order_shared_with(other) }
}

fn Region.order_shared_with(self, other: Region) -> Order {
  if @tree is :nothing { return other.order }
  if other.tree is not :nothing and other.order != @order { panic("the regions are of one treaty") }
  @order
}

// The part of the region that has this value of the dimension.
pub fn Region.confined(self, dimension: Dimension, value: Size) -> Region {
  claim every situation: Situation {
    result.has(situation) == (@has(situation) and situation.values[Int(dimension)] == value)
  }

  Region { tree: confined(@tree, 0, @order.level_of(dimension), value), order: @order }
}

pub fn Region.count(self) -> big.Nat { count(@tree) }

// The values of this dimension that some situation in the region has.
pub fn Region.values_of(self, dimension: Dimension) -> BitSet {
  var values = BitSet.new()
  gather(edit values, @tree, 0, @order.level_of(dimension))
  values
}

// Drops the empty branches, which `gather` relies on. Joins those that lead to the same tree, or
// else each operation would leave its result in smaller pieces than the last. The first `distinct`
// are known to lead to different trees, so a small change to a wide tree doesn't compare every
// pair.
fn tree_of(take branches: List<Branch>, distinct: Size = 0) -> Tree {
  claim every level: Int {
    every route: Route {
      holds(result, level, route) == any_holds(old branches, level, route)
    }
  }

  var joined = List<Branch>()
  for at, branch in take branches {
    if branch.rest is :nothing or branch.values.first_from(0) is none { continue }
    if at < distinct { joined.push(branch) } else { join(edit joined, branch) }
  }

  // In one fixed order, so that `is_same` can compare two trees branch by branch.
  joined.sort_by(branch => branch.values.first_from(0) else panic("empty branches were dropped"))
  if joined.is_empty() { :nothing } else { :split(Frozen.of(joined)) }
}

fn join(edit branches: List<Branch>, take branch: Branch) {
  claim every level: Int {
    every route: Route {
      any_holds(branches, level, route)
        == (any_holds(old branches, level, route) or (old branch).holds(level, route))
    }
  }

  if branches.find_where(other => is_same(other.rest, branch.rest)) is some(at) {
    branches[at].values.add_all(branch.values)
  } else {
    branches.push(branch)
  }
}

fn is_same(a: Tree, b: Tree) -> Bool {
  claim if result {
    every level: Int {
      every route: Route { holds(a, level, route) == holds(b, level, route) }
    }
  }

  (:split(mine), :split(theirs)) = (a, b) else return a is :everything and b is :everything
  if mine.size != theirs.size { return false }
  for at, left in mine {
    right = theirs[at]
    if not (left.values.has_all(right.values)
        and right.values.has_all(left.values)
        and is_same(left.rest, right.rest)) {
      return false
    }
  }

  true
}

fn shared(take values: BitSet, others: BitSet) -> BitSet {
  values.retain_all(others)
  values
}

spec fn agree_from(level: Int, route: Route, situation: Situation, order: Order) -> Bool {
  0 <= level and every below in level..dimension_count {
    route.values[below] == situation.values[order.axis_at(below)]
  }
}

// The dimensions that are tested above `level` are left at 0.
fn first(tree: Tree, level: Int, order: Order) -> Situation? {
  proved require 0 <= level <= dimension_count
  claim every route: Route {
    if result is some(found) and agree_from(level, route, found, order) {
      holds(tree, level, route)
    }
  }

  claim every route: Route {
    if holds(tree, level, route) { result is not none }
  }

  branches = match tree {
    :nothing => return none
    :everything => return Situation { values: [0; dimension_count] }
    :split(branches) => branches
  }

  if level == dimension_count { panic("a tree has a level for each dimension") }
  var earliest: Situation? = none
  for branch in branches {
    var found = first(branch.rest, level + 1, order) else continue
    found.values[order.axis_at(level)] = branch.values.first_from(0) else continue
    if not (earliest is some(best) and best.values < found.values) { earliest = found }
  }

  earliest
}

fn intersection(a: Tree, b: Tree, level: Int) -> Tree {
  claim every route: Route {
    holds(result, level, route) == (holds(a, level, route) and holds(b, level, route))
  }

  if a is :everything or b is :nothing { return b }
  (:split(mine), :split(theirs)) = (a, b) else return a

  var branches = List<Branch>()
  for at, left in mine {
    for next, right in theirs {
      invariant every route: Route {
        any_holds(branches, level, route)
          == ((any_holds(mine[..at], level, route) and any_holds(theirs, level, route))
            or (left.holds(level, route) and any_holds(theirs[..next], level, route)))
      }

      if not left.values.has_any(right.values) { continue }
      rest = intersection(left.rest, right.rest, level + 1)
      branches.push(Branch { values: shared(left.values, right.values), rest })
    }
  }

  tree_of(branches)
}

fn difference(a: Tree, b: Tree, level: Int) -> Tree {
  claim every route: Route {
    holds(result, level, route) == (holds(a, level, route) and not holds(b, level, route))
  }

  if a is :nothing or b is :nothing { return a }
  if b is :everything { return :nothing }
  (:split(mine), :split(holes)) = (a, b) else panic("every route tests every dimension")

  var branches = copy mine.value
  for at, hole in holes {
    invariant every route: Route {
      any_holds(branches, level, route)
        == (any_holds(mine, level, route) and not any_holds(holes[..at], level, route))
    }

    branches = cut(branches, hole, level)
  }

  tree_of(branches, distinct: mine.size)
}

// Each branch keeps its place and its tree, and the pieces that are cut from them come after.
fn cut(take branches: List<Branch>, hole: Branch, level: Int) -> List<Branch> {
  claim every route: Route {
    any_holds(result, level, route)
      == (any_holds(old branches, level, route) and not hole.holds(level, route))
  }

  var pieces = List<Branch>()
  for at, edit branch in branches {
    invariant every route: Route {
      if any_holds(pieces, level, route) {
        any_holds(old branches, level, route) and not hole.holds(level, route)
      }
    }

    invariant every done in 0..at {
      every route: Route {
        if (old branches)[done].holds(level, route) and not hole.holds(level, route) {
          branches[done].holds(level, route) or any_holds(pieces, level, route)
        } else {
          not branches[done].holds(level, route)
        }
      }
    }

    if not branch.values.has_any(hole.values) { continue }
    pieces.push(Branch {
      values: shared(branch.values, hole.values),
      rest: difference(branch.rest, hole.rest, level + 1),
    })

    branch.values.remove_all(hole.values)
  }

  branches.append(pieces)
  branches
}

fn union(a: Tree, b: Tree, level: Int) -> Tree {
  claim every route: Route {
    holds(result, level, route) == (holds(a, level, route) or holds(b, level, route))
  }

  if a is :nothing or b is :everything { return b }
  (:split(mine), :split(theirs)) = (a, b) else return a

  var branches = copy mine.value
  for at, extra in theirs {
    invariant every route: Route {
      any_holds(branches, level, route)
        == (any_holds(mine, level, route) or any_holds(theirs[..at], level, route))
    }

    branches = graft(branches, extra, level)
  }

  tree_of(branches, distinct: mine.size)
}

// As in `cut`, the new pieces come last.
fn graft(take branches: List<Branch>, extra: Branch, level: Int) -> List<Branch> {
  claim every route: Route {
    any_holds(result, level, route)
      == (any_holds(old branches, level, route) or extra.holds(level, route))
  }

  var pieces = List<Branch>(), unmatched = copy extra
  for at, edit branch in branches {
    invariant every value: Int {
      if unmatched.values.has(value) { extra.values.has(value) }
    }

    invariant every route: Route {
      (any_holds(branches[..at], level, route)
          or any_holds(pieces, level, route)
          or unmatched.holds(level, route))
        == (any_holds((old branches)[..at], level, route) or extra.holds(level, route))
    }

    if not branch.values.has_any(extra.values) { continue }
    pieces.push(Branch {
      values: shared(branch.values, extra.values),
      rest: union(branch.rest, extra.rest, level + 1),
    })

    unmatched.values.remove_all(branch.values)
    branch.values.remove_all(extra.values)
  }

  branches.append(pieces)
  branches.push(unmatched)
  branches
}

// Keeps the routes that have this value at the level `target`.
fn confined(tree: Tree, level: Int, target: Int, value: Size) -> Tree {
  proved require 0 <= target < dimension_count
  claim every route: Route {
    holds(result, level, route) == (holds(tree, level, route) and route.values[target] == value)
  }

  if tree is :nothing { return :nothing }
  :split(branches) = tree else panic("every route tests every dimension")

  var kept = List<Branch>()
  for at, branch in branches {
    invariant every route: Route {
      any_holds(kept, level, route)
        == (any_holds(branches[..at], level, route) and route.values[target] == value)
    }

    if level != target {
      kept.push(Branch {
        values: branch.values,
        rest: confined(branch.rest, level + 1, target, value),
      })
    } else if branch.values.has(value) {
      kept.push(Branch { values: BitSet.of([value]), rest: branch.rest })
    }
  }

  tree_of(kept)
}

fn count(tree: Tree) -> big.Nat {
  :split(branches) = tree else return big.Nat.from_u64(if tree is :everything { 1 } else { 0 })
  var total = big.Nat.zero()
  for branch in branches {
    total = total.add(count(branch.rest).mul(big.Nat.from_u64(u64(branch.values.count()))))
  }

  total
}

fn gather(edit values: BitSet, tree: Tree, level: Int, target: Int) {
  :split(branches) = tree else return
  for branch in branches {
    if level == target {
      values.add_all(branch.values)
    } else {
      gather(edit values, branch.rest, level + 1, target)
    }
  }
}
