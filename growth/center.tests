import ../exact/point { Point }
import ../rules/built_in
import ../rules/squares { quartered }

test "each central cell is a child of the next, and they spread in every direction" {
  cycle = [quartered("a", ["b"]), quartered("b", ["c"]), quartered("c", ["a"])]
  rule = Rule.new(each(built_in.chair(), built_in.kite_and_dart(), built_in.rhombus(), cycle))
  center = Center.new(rule)
  var cell = center.tile(rule)
  for level in 0..24 {
    parent = center.parent(rule, cell, level)
    expect rule.children(parent)[center.child_number(level)] == cell
    cell = parent
  }

  for heading in 0..12 {
    expect polygon.encloses(rule.corners(cell), Point.turn(heading, 12).scaled(1000))
  }
}

test "a shape that's nobody's child can't be central" {
  rule = Rule.new([quartered("seed", ["plain"]), quartered("plain", ["plain"])])
  expect Center.new(rule).tile(rule).shape == 1
}

test "an address starts where its path leaves the central cells" {
  center = Center { cycle: [Link { parent: 0, child: 3 }, Link { parent: 0, child: 1 }] }
  expect center.address(0, [3, 1, 3]).path == []
  expect center.address(0, [1, 3, 2, 3]).path == [2, 3]
  expect center.address(1, [1, 3, 2]).path == [2]
  expect center.address(0, [1, 1, 3]).path == [1, 1, 3]
}

// Users save addresses, so the choice mustn't change from one version to the next.
test "of two shapes that each divide into themselves, the first is central" {
  rule = Rule.new([quartered("a", ["a"]), quartered("b", ["b"])])
  expect Center.new(rule).tile(rule).shape == 0
}
