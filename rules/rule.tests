import ../exact/samples { hairs }
import ../geometry/grid { box, outline }
import ./built_in

// A square of side 12, cut into squares that are each given as (left, bottom, side).
fn square(children: [(Int, Int, Int)]) -> Shape {
  Shape {
    name: "square",
    corners: box(0, 0, 12, 12),
    children: children.map(((x, y, side)) => Child {
      shape: "square",
      corners: box(x, y, x + side, y + side),
    }),
  }
}

fn quarters() -> Shape { square([(0, 0, 6), (6, 0, 6), (0, 6, 6), (6, 6, 6)]) }

test "a rule's children are cut again in the same way" {
  rule = Rule.new([quarters()])
  last = rule.children(Piece { shape: 0, placement: Placement.in_place() })[3]
  expect rule.corners(last) == box(6, 6, 12, 12)
  expect rule.corners(rule.children(last)[1]) == box(9, 6, 12, 9)
}

test "a rule whose areas are off is refused, with the exact difference" (sides: [u8]) {
  shape = square(sides.map(side => (0, 0, Int(side) % 13)))
  excess = sides.sum(side => (Int(side) % 13).pow(2)) - 144
  if excess != 0 {
    expect Rule.new([shape]) fails Refusal.areas_differ("square", Point.at(excess, 0))
  }
}

test "areas that differ by less than a float can show are refused" {
  var shape = quarters()
  hair = Point.at(1, 0, over: 1 << 60).scaled(each(-1, 1), 1 << 60)
  shape.children[3].corners[2] = Point.at(12, 12).plus(hair)
  expect Rule.new([shape]) fails Refusal.areas_differ("square", hair.scaled(3))
}

test "every shape's areas are checked, even if no child uses it" {
  unused = Shape { ..square([]), name: "unused" }
  expect Rule.new([quarters(), unused]) fails Refusal.areas_differ("unused", Point.at(-144, 0))
}

test "names and outlines are checked" {
  expect Rule.new([]) fails :no_shapes
  expect Rule.new([quarters(), quarters()]) fails :repeated_name("square")
  expect Rule.new([Shape { ..quarters(), corners: [] }]) fails :bad_outline("square")
  expect Rule.new([Shape { ..quarters(), name: "box" }]) fails :unknown_shape("box", 0)
}

test "children have to be copies, all shrunk alike" {
  var stretched = quarters()
  stretched.children[2].corners = box(0, 6, 12, 9)
  expect Rule.new([stretched]) fails :not_a_copy("square", 2)
  uneven = square([(0, 0, 8), (8, 0, 4), (8, 4, 4), (8, 8, 4), (4, 8, 4), (0, 8, 4)])
  expect Rule.new([uneven]) fails :mixed_scales("square", 1)
  expect Rule.new([square([(0, 0, 12)])]) fails :not_smaller
}

test "children with the right area may not overlap or stick out" {
  misplaced = each((0, 0, 6), (5, 6, 6), (7, 6, 6), (100, 100, 6))
  expect Rule.new([square([(0, 0, 6), (6, 0, 6), (0, 6, 6), misplaced])]) fails :bad_fit("square")
}

// Returns a sound rule of three shapes, with one more named "odd" at this position among them.
fn among_sound_shapes(odd: Shape, position: Size) -> List<Shape> {
  var shapes = ["square", "second", "third"].map(name => Shape { ..quarters(), name })
  shapes.insert(position, Shape { ..odd, name: "odd" })
  shapes
}

test "a faulty child is found wherever it is in the rule" {
  (position, child) = (each(0..4), each(0..4))
  sound = among_sound_shapes(quarters(), position)
  expect Rule.new(sound) succeeds

  var shapes = copy sound
  shapes[position].children[child].shape = "missing"
  expect Rule.new(shapes) fails Refusal.unknown_shape("odd", child)
  shapes[position].children[child] = Child { shape: "square", corners: box(0, 0, 12, 3) }
  expect Rule.new(shapes) fails Refusal.not_a_copy("odd", child)
  shapes[position].children[child].corners = box(0, 0, 7, 7)
  expect Rule.new(shapes) fails Refusal.areas_differ("odd", Point.at(13, 0))

  in_place = sound[position].children[child].corners
  for hair in hairs() {
    shapes[position].children[child].corners = in_place.map(corner => corner.plus(hair))
    expect Rule.new(shapes) fails :bad_fit("odd")
  }
}

test "a shape whose children agree with each other has to agree with the other shapes" {
  position = each(0..4)
  ninths = square(List.filled_by(9, i => (i % 3 * 4, i / 3 * 4, 4)))
  expect Rule.new([ninths]) succeeds

  // The rule's first child sets the scale.
  blamed = if position == 0 { "square" } else { "odd" }
  expect Rule.new(among_sound_shapes(ninths, position)) fails Refusal.mixed_scales(blamed, 0)
}

test "scales that differ by less than a float can show are refused" {
  grown = Point.at(1, 0).plus(each(hairs()))
  odd = Shape {
    name: "odd",
    corners: quarters().corners.map(corner => corner.times(grown)),
    children: quarters().children
      .map(child => Child { ..child, corners: child.corners.map(corner => corner.times(grown)) }),
  }

  expect Rule.new([quarters(), odd]) fails :mixed_scales("odd", 0)
}

test "an outline with enough corners is still refused unless it's simple" {
  corners = each(
    outline([(0, 0), (12, 12), (12, 0), (0, 12)]),           // Two edges cross.
    outline([(0, 0), (6, 0), (12, 0)]),                      // It has no area.
    outline([(0, 0), (12, 0), (12, 0), (12, 12), (0, 12)]),  // A corner is repeated.
    outline([(0, 0), (12, 0), (12, 12), (6, 0), (0, 12)]),   // A corner is on an edge.
    outline([(0, 0), (18, 0), (12, 0), (12, 12), (0, 12)]),  // It has a spike.
  )

  shapes = among_sound_shapes(Shape { ..quarters(), corners }, each(0..4))
  expect Rule.new(shapes) fails :bad_outline("odd")
}

test "a repeated name is found wherever it is, and comes before a wrong area" {
  var shapes = among_sound_shapes(square([]), 0)
  later = each(1..4)
  name = copy shapes[each(0..later)].name
  shapes[later].name = name
  expect Rule.new(shapes) fails Refusal.repeated_name(name)
}

test "a refusal says how much area is missing, or is left over" {
  refusal = Refusal.areas_differ("square", Point.at(-3, 0, over: 2))
  expect "{refusal}" == "the children of 'square' have 1.5 less area than it has"
  excess = Refusal.areas_differ("square", Point.at(2, 0))
  expect "{excess}" == "the children of 'square' have 2 more area than it has"
}

// Half of a square, whose seam is the square's diagonal. It's cut into two along its own axis.
fn half_square(first: [(Int, Int)], second: [(Int, Int)]) -> Shape {
  Shape {
    name: "half",
    corners: outline([(0, 0), (1, -1), (2, 0)]),
    children: [first, second].map(corners => Child { shape: "half", corners: outline(corners) }),
    half_of: "square",
  }
}

test "halves that always meet their mirror images are accepted" {
  shape = half_square([(0, 0), (1, 0), (1, -1)], [(2, 0), (1, 0), (1, -1)])
  expect Rule.new([shape]) succeeds
  expect shape.tile_corners() == outline([(0, 0), (1, -1), (2, 0), (1, 1)])
}

// No two siblings share a seam here, so the fault only shows between cousins.
test "a half that meets a turned copy instead of its mirror image is refused" {
  shape = half_square([(0, 0), (1, 0), (1, -1)], [(1, -1), (1, 0), (2, 0)])
  expect Rule.new([Shape { ..shape, half_of: none }]) succeeds
  expect Rule.new([shape]) fails :unpaired_half("half")
}

test "a half has to make one outline with its mirror image, and match whole edges" {
  chair = built_in.chair()[0]
  expect Rule.new([Shape { ..chair, half_of: "T" }]) fails :not_edge_to_edge("chair")

  // With the corners renumbered, the seam is in the notch, and the mirror image overlaps the chair.
  children = chair.children.map(child => Child { ..child, corners: renumbered(child.corners) })
  notched = Shape { name: "chair", corners: renumbered(chair.corners), children, half_of: "both" }
  expect Rule.new([notched]) fails :bad_whole("chair")
}

fn renumbered(corners: [Point]) -> List<Point> { corners[3..] + corners[..3] }
