import ../geometry/grid { box, outline }

// A square of side 12, cut into squares that are each given as (left, bottom, side).
fn square(children: [(Int, Int, Int)]) -> Shape {
  Shape {
    name: "square",
    corners: box(0, 0, 12, 12),
    children: children.map(((x, y, side)) => Child {
      shape: "square",
      corners: box(x, y, x + side, y + side),
    }),
  }
}

fn quarters() -> Shape { square([(0, 0, 6), (6, 0, 6), (0, 6, 6), (6, 6, 6)]) }

test "a rule's children are cut again in the same way" {
  rule = Rule.new([quarters()])
  last = rule.children(Piece { shape: 0, placement: Placement.in_place() })[3]
  expect rule.corners(last) == box(6, 6, 12, 12)
  expect rule.corners(rule.children(last)[1]) == box(9, 6, 12, 9)
}

test "a rule whose areas are off is refused, with the exact difference" (sides: [u8]) {
  shape = square(sides.map(side => (0, 0, Int(side) % 13)))
  excess = sides.sum(side => (Int(side) % 13).pow(2)) - 144
  if excess != 0 {
    expect Rule.new([shape]) fails Refusal.areas_differ("square", Point.at(excess, 0))
  }
}

test "areas that differ by less than a float can show are refused" {
  var shape = quarters()
  hair = Point.at(1, 0, over: 1 << 60).scaled(each(-1, 1), 1 << 60)
  shape.children[3].corners[2] = Point.at(12, 12).plus(hair)
  expect Rule.new([shape]) fails Refusal.areas_differ("square", hair.scaled(3))
}

test "every shape's areas are checked, even if no child uses it" {
  unused = Shape { ..square([]), name: "unused" }
  expect Rule.new([quarters(), unused]) fails Refusal.areas_differ("unused", Point.at(-144, 0))
}

test "names and outlines are checked" {
  expect Rule.new([]) fails :no_shapes
  expect Rule.new([quarters(), quarters()]) fails :repeated_name("square")
  expect Rule.new([Shape { ..quarters(), corners: [] }]) fails :bad_outline("square")
  expect Rule.new([Shape { ..quarters(), name: "box" }]) fails :unknown_shape("box", 0)
}

test "children have to be copies, all shrunk alike" {
  var stretched = quarters()
  stretched.children[2].corners = box(0, 6, 12, 9)
  expect Rule.new([stretched]) fails :not_a_copy("square", 2)
  uneven = square([(0, 0, 8), (8, 0, 4), (8, 4, 4), (8, 8, 4), (4, 8, 4), (0, 8, 4)])
  expect Rule.new([uneven]) fails :mixed_scales("square", 1)
  expect Rule.new([square([(0, 0, 12)])]) fails :not_smaller
}

test "children with the right area may not overlap or stick out" {
  misplaced = each((0, 0, 6), (5, 6, 6), (7, 6, 6), (100, 100, 6))
  expect Rule.new([square([(0, 0, 6), (6, 0, 6), (0, 6, 6), misplaced])]) fails :bad_fit("square")
}

test "a refusal says how much area is missing" {
  refusal = Refusal.areas_differ("square", Point.at(-3, 0, over: 2))
  expect "{refusal}" == "the children of 'square' have 1.5 less area than it has"
}
