// The checks that every rule has to pass, in the order that they're made: names and outlines,
// areas, and then each child's shape, scale and place. The later checks are in halves.tests and
// shared_names.tests.

import ../exact/samples { hairs }
import ../geometry/grid { box, outline }
import ./squares { among_sound_shapes, quarters }

// A square of side 12, cut into squares that are each given as (left, bottom, side).
fn square(children: [(Int, Int, Int)]) -> Shape {
  Shape {
    name: "square",
    corners: box(0, 0, 12, 12),
    children: children.map(((x, y, side)) => Child {
      shape: "square",
      corners: box(x, y, x + side, y + side),
    }),
  }
}

test "a rule's children are cut again in the same way" {
  rule = Rule.new([quarters()])
  last = rule.children(Cell { shape: 0, placement: Placement.in_place() })[3]
  expect rule.corners(last) == box(6, 6, 12, 12)
  expect rule.corners(rule.children(last)[1]) == box(9, 6, 12, 9)
}

test "names and outlines are checked" {
  expect Rule.new([]) fails :no_shapes
  expect Rule.new([quarters(), quarters()]) fails :repeated_name("square")
  expect Rule.new([Shape { ..quarters(), corners: [] }]) fails :bad_outline("square")
  expect Rule.new([Shape { ..quarters(), name: "box" }]) fails :unknown_shape("box", 0)
}

test "a repeated name is found wherever it is, and comes before a wrong area" {
  var shapes = among_sound_shapes(square([]), 0)
  later = each(1..4)
  name = copy shapes[each(0..later)].name
  shapes[later].name = name
  expect Rule.new(shapes) fails Refusal.repeated_name(name)
}

test "an outline with enough corners is still refused unless it's simple" {
  corners = each(
    outline([(0, 0), (12, 12), (12, 0), (0, 12)]),           // Two edges cross.
    outline([(0, 0), (6, 0), (12, 0)]),                      // It has no area.
    outline([(0, 0), (12, 0), (12, 0), (12, 12), (0, 12)]),  // A corner is repeated.
    outline([(0, 0), (12, 0), (12, 12), (6, 0), (0, 12)]),   // A corner is on an edge.
    outline([(0, 0), (18, 0), (12, 0), (12, 12), (0, 12)]),  // It has a spike.
  )

  shapes = among_sound_shapes(Shape { ..quarters(), corners }, each(0..4))
  expect Rule.new(shapes) fails :bad_outline("odd")
}

test "a rule whose areas are off is refused, with the exact difference" (sides: [u8]) {
  shape = square(sides.map(side => (0, 0, Int(side) % 13)))
  excess = sides.sum(side => (Int(side) % 13).pow(2)) - 144
  if excess != 0 {
    expect Rule.new([shape]) fails Refusal.areas_differ("square", Point.at(excess, 0))
  }
}

test "areas that differ by less than a float can show are refused" {
  var shape = quarters()
  hair = Point.at(1, 0, over: 1 << 60).scaled(each(-1, 1), 1 << 60)
  shape.children[3].corners[2] = Point.at(12, 12).plus(hair)
  expect Rule.new([shape]) fails Refusal.areas_differ("square", hair.scaled(3))
}

test "every shape's areas are checked, even if no child uses it" {
  unused = Shape { ..square([]), name: "unused" }
  expect Rule.new([quarters(), unused]) fails Refusal.areas_differ("unused", Point.at(-144, 0))
}

test "a refusal says how much area is missing, or is left over" {
  refusal = Refusal.areas_differ("square", Point.at(-3, 0, over: 2))
  expect "{refusal}" == "the children of 'square' have 1.5 less area than it has"
  excess = Refusal.areas_differ("square", Point.at(2, 0))
  expect "{excess}" == "the children of 'square' have 2 more area than it has"
}

test "children have to be copies, all shrunk alike" {
  var stretched = quarters()
  stretched.children[2].corners = box(0, 6, 12, 9)
  expect Rule.new([stretched]) fails :not_a_copy("square", 2)
  uneven = square([(0, 0, 8), (8, 0, 4), (8, 4, 4), (8, 8, 4), (4, 8, 4), (0, 8, 4)])
  expect Rule.new([uneven]) fails :mixed_scales("square", 1)
  expect Rule.new([square([(0, 0, 12)])]) fails :not_smaller
}

test "a shape whose children agree with each other has to agree with the other shapes" {
  position = each(0..4)
  ninths = square(List.filled_by(9, i => (i % 3 * 4, i / 3 * 4, 4)))
  expect Rule.new([ninths]) succeeds

  // The rule's first child sets the scale.
  blamed = if position == 0 { "square" } else { "odd" }
  expect Rule.new(among_sound_shapes(ninths, position)) fails Refusal.mixed_scales(blamed, 0)
}

test "scales that differ by less than a float can show are refused" {
  grown = Point.at(1, 0).plus(each(hairs()))
  odd = Shape {
    name: "odd",
    corners: quarters().corners.map(corner => corner.times(grown)),
    children: quarters().children
      .map(child => Child { ..child, corners: child.corners.map(corner => corner.times(grown)) }),
  }

  expect Rule.new([quarters(), odd]) fails :mixed_scales("odd", 0)
}

test "children with the right area may not overlap or stick out" {
  misplaced = each((0, 0, 6), (5, 6, 6), (7, 6, 6), (100, 100, 6))
  expect Rule.new([square([(0, 0, 6), (6, 0, 6), (0, 6, 6), misplaced])]) fails :bad_fit("square")
}

test "a faulty child is found wherever it is in the rule" {
  (position, child) = (each(0..4), each(0..4))
  sound = among_sound_shapes(quarters(), position)
  expect Rule.new(sound) succeeds

  var shapes = copy sound
  shapes[position].children[child].shape = "missing"
  expect Rule.new(shapes) fails Refusal.unknown_shape("odd", child)
  shapes[position].children[child] = Child { shape: "square", corners: box(0, 0, 12, 3) }
  expect Rule.new(shapes) fails Refusal.not_a_copy("odd", child)
  shapes[position].children[child].corners = box(0, 0, 7, 7)
  expect Rule.new(shapes) fails Refusal.areas_differ("odd", Point.at(13, 0))

  in_place = sound[position].children[child].corners
  for hair in hairs() {
    shapes[position].children[child].corners = in_place.map(corner => corner.plus(hair))
    expect Rule.new(shapes) fails :bad_fit("odd")
  }
}
