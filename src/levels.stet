// The order in which a region's tree tests the dimensions. It changes no answer, only the speed.
//
// Each level but the last needs a branch for every group of values that lead to different trees.
// The last never needs more than one. So a treaty's regions all test its busiest dimension last,
// which is the one that would need the most branches. With thousands of closed areas, that takes
// seconds where another order can take minutes.
import ./regions { Condition, Dimension, dimension_count }

// Above the last level, those that usually have the fewest values come first, since each branch has
// a tree of its own below it. Species is usually the busiest, and otherwise fills the gap.
pub table Order | dimensions: [Dimension; dimension_count] {
  species_last  | [:season, :gear, :party, :zone, :species]
  party_last    | [:season, :gear, :species, :zone, :party]
  zone_last     | [:season, :gear, :party, :species, :zone]
  season_last   | [:species, :gear, :party, :zone, :season]
  gear_last     | [:season, :species, :party, :zone, :gear]
}

// Level 0 is the top of a tree.
pub type Level = Int where 0 <= it < dimension_count

// Where a Situation or a Condition has the dimension that this level tests.
pub fn Order.axis_at(self, level: Level) -> Int { Int(@dimensions[level]) }

// The level that tests this dimension.
pub fn Order.level_of(self, dimension: Dimension) -> Level {
  claim @axis_at(result) == Int(dimension)

  @dimensions.find(dimension) else panic("an order has every dimension")
}

// The order for a treaty that has these conditions, and this many values of each dimension. In a
// tie it's the earliest in the table.
pub fn Order.best_for(conditions: [Condition], sizes: [Size; dimension_count]) -> Order {
  Order.all.max_by(order => {
    last = order.dimensions[dimension_count - 1]
    busyness(last, sizes[Int(last)], conditions)
  }) else panic("there are five orders")
}

// Two values need separate branches if they're named along with different things, and may if
// they're just named by different conditions. So this multiplies the counts of both kinds of class.
// It's only a guide to speed, so it does no harm if two classes get the same hash.
fn busyness(dimension: Dimension, size: Size, conditions: [Condition]) -> Int {
  var by_company = List.filled(size, u64(0)), by_condition = List.filled(size, u64(0))
  for at, condition in conditions {
    allowed = condition[Int(dimension)]
    count = allowed.count()
    if count == size { continue }

    // Either side tells the same values apart, so this takes the smaller.
    named = if 2 * count > size { allowed.complement(size) } else { copy allowed }
    var company = u64(1)
    for axis, values in condition {
      if axis == Int(dimension) { continue }
      for word in values.key() { company = mixed(company, word) }
    }

    for value in named.iter() {
      by_company[value] = mixed(by_company[value], company)
      by_condition[value] = mixed(by_condition[value], u64(at + 1))
    }
  }

  Set.of(by_company).size * Set.of(by_condition).size
}

fn mixed(hash: u64, word: u64) -> u64 { (hash ^ (hash >> 32)) *% 0x9e37_79b9_7f4a_7c15 +% word }
