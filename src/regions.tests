// Compares regions with plain lists of situations, in a world with three values per dimension.

// Bit n is set if the block has value n.
type Mask = u8 where it < 8
type Operation = add | keep | remove
data Step { operation: Operation, blocks: List<[Mask; dimension_count]> }

fn block_of(masks: [Mask; dimension_count], order: Order) -> Region {
  var values = [BitSet.new(); dimension_count]
  for axis, mask in masks { values[axis] = BitSet.of_words([u64(mask)]) }
  Region.of(values, order)
}

fn is_in(masks: [Mask; dimension_count], situation: Situation) -> Bool {
  every axis in 0..dimension_count { ((masks[axis] >> situation.values[axis]) & 1) == 1 }
}

// In ascending order.
fn all_situations() -> List<Situation> {
  List.filled_by(243, n => Situation { values: [n / 81, n / 27 % 3, n / 9 % 3, n / 3 % 3, n % 3] })
}

test "a region agrees with a list of its situations" (steps: List<Step>, order: Order) {
  everything = all_situations()
  var region = block_of([7; 5], order), model = copy everything
  for step in steps {
    var operand = Region.empty()
    for masks in step.blocks { operand = operand.union(block_of(masks, order)) }
    region = match step.operation {
      :add => region.union(operand)
      :keep => region.intersection(operand)
      :remove => region.without(operand)
    }

    model = everything.filter(situation => {
      is_in_operand = step.blocks.any(masks => is_in(masks, situation))
      match step.operation {
        :add => model.has(situation) or is_in_operand
        :keep => model.has(situation) and is_in_operand
        :remove => model.has(situation) and not is_in_operand
      }
    })

    expect everything.filter(situation => not region.at(situation).is_empty()) == model
    expect region.count().to_u64() == u64(model.size)
    expect region.first() == model.first()
    expect region.is_empty() == model.is_empty()
    for dimension in Dimension.all {
      expect region.values_of(dimension).list()
        == BitSet.of(model.map(situation => situation.values[Int(dimension)])).list()
      for value in 0..3 {
        confined = region.confined(dimension, value)
        kept = model.filter(situation => situation.values[Int(dimension)] == value)
        expect confined.count().to_u64() == u64(kept.size) and confined.first() == kept.first()
      }
    }
  }
}

test "a count can be larger than an Int" {
  many = BitSet.new().complement(10_000)
  expect Region.of([many; dimension_count], :species_last).count().decimal()
    == "100000000000000000000"
}
