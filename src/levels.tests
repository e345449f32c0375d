import ./lines
import ./vocabulary { Vocabulary }

const declarations = """
  party: Norland
  species: cod, haddock, herring, sprat
  species group food: cod, haddock, herring
  zone: north, south, east, west
  season: april, may
  gear: trawl
  """

// The dimension that's tested last, for a condition on each line.
fn busiest(conditions: Str) -> Dimension {
  vocabulary = Vocabulary(lines.split(declarations))
  var written = lines.split(conditions), parsed = List<Condition>()
  for edit line in written { parsed.push(vocabulary.read_condition(edit line)) }
  Order.best_for(parsed, vocabulary.sizes()).dimensions[dimension_count - 1]
}

test busiest {
  ""                            => :species
  "season may"                  => :season
  "zone north and species food" => :species
  "zone north and species food\nzone not east and species food" => :zone
  "zone north, east and species cod\nzone north, south and species sprat" => :zone
}

test "values that are all named along with the same things don't make a dimension busy" {
  alike = ["north", "south", "east", "west"].map(zone => "zone {zone} and gear trawl\n").join("")
  expect busiest(alike) == :zone
  expect busiest(alike + "species cod and season may\nspecies sprat and season april") == :species
}

test "every order tests every dimension" {
  (order, dimension) = (each(Order.all), each(Dimension.all))
  expect order.axis_at(order.level_of(dimension)) == Int(dimension)
}
