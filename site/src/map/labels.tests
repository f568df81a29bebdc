import ../rules/sample { alderwick }
import ../testing/sketches { position_of }

fn side_of(name: Str) -> Side { name_side(alderwick, position_of(alderwick, name)) }

test "a name goes on a side that has no pipe" {
  expect side_of("V9") == :below
  expect side_of("Northgate") == :above
  expect side_of("V6") == :right
  expect side_of("Millbrook") == :below_right
}

test "a street is named once, upright, along its longest pipe" {
  labels = street_labels(alderwick).filter(label => label.street == "Church Street")
  expect labels.size == 1 and labels[0].x == 590.0 and labels[0].degrees == -90.0
  expect labels[0].y == 274.0
}
