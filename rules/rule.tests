import ../exact/samples { hairs }
import ../geometry/grid { box, outline }
import ./built_in
import ./squares { quartered }

// A square of side 12, cut into squares that are each given as (left, bottom, side).
fn square(children: [(Int, Int, Int)]) -> Shape {
  Shape {
    name: "square",
    corners: box(0, 0, 12, 12),
    children: children.map(((x, y, side)) => Child {
      shape: "square",
      corners: box(x, y, x + side, y + side),
    }),
  }
}

fn quarters() -> Shape { quartered("square", ["square"], side: 12) }

test "a rule's children are cut again in the same way" {
  rule = Rule.new([quarters()])
  last = rule.children(Piece { shape: 0, placement: Placement.in_place() })[3]
  expect rule.corners(last) == box(6, 6, 12, 12)
  expect rule.corners(rule.children(last)[1]) == box(9, 6, 12, 9)
}

test "a rule whose areas are off is refused, with the exact difference" (sides: [u8]) {
  shape = square(sides.map(side => (0, 0, Int(side) % 13)))
  excess = sides.sum(side => (Int(side) % 13).pow(2)) - 144
  if excess != 0 {
    expect Rule.new([shape]) fails Refusal.areas_differ("square", Point.at(excess, 0))
  }
}

test "areas that differ by less than a float can show are refused" {
  var shape = quarters()
  hair = Point.at(1, 0, over: 1 << 60).scaled(each(-1, 1), 1 << 60)
  shape.children[3].corners[2] = Point.at(12, 12).plus(hair)
  expect Rule.new([shape]) fails Refusal.areas_differ("square", hair.scaled(3))
}

test "every shape's areas are checked, even if no child uses it" {
  unused = Shape { ..square([]), name: "unused" }
  expect Rule.new([quarters(), unused]) fails Refusal.areas_differ("unused", Point.at(-144, 0))
}

test "names and outlines are checked" {
  expect Rule.new([]) fails :no_shapes
  expect Rule.new([quarters(), quarters()]) fails :repeated_name("square")
  expect Rule.new([Shape { ..quarters(), corners: [] }]) fails :bad_outline("square")
  expect Rule.new([Shape { ..quarters(), name: "box" }]) fails :unknown_shape("box", 0)
}

test "children have to be copies, all shrunk alike" {
  var stretched = quarters()
  stretched.children[2].corners = box(0, 6, 12, 9)
  expect Rule.new([stretched]) fails :not_a_copy("square", 2)
  uneven = square([(0, 0, 8), (8, 0, 4), (8, 4, 4), (8, 8, 4), (4, 8, 4), (0, 8, 4)])
  expect Rule.new([uneven]) fails :mixed_scales("square", 1)
  expect Rule.new([square([(0, 0, 12)])]) fails :not_smaller
}

test "children with the right area may not overlap or stick out" {
  misplaced = each((0, 0, 6), (5, 6, 6), (7, 6, 6), (100, 100, 6))
  expect Rule.new([square([(0, 0, 6), (6, 0, 6), (0, 6, 6), misplaced])]) fails :bad_fit("square")
}

// Returns a sound rule of three whole shapes, with one more at this position among them. If that's
// another square, it's renamed "odd".
fn among_sound_shapes(odd: Shape, position: Size) -> List<Shape> {
  var shapes = ["square", "second", "third"].map(name => Shape { ..quarters(), name })
  shapes.insert(position, if odd.name == "square" { Shape { ..odd, name: "odd" } } else { odd })
  shapes
}

test "a faulty child is found wherever it is in the rule" {
  (position, child) = (each(0..4), each(0..4))
  sound = among_sound_shapes(quarters(), position)
  expect Rule.new(sound) succeeds

  var shapes = copy sound
  shapes[position].children[child].shape = "missing"
  expect Rule.new(shapes) fails Refusal.unknown_shape("odd", child)
  shapes[position].children[child] = Child { shape: "square", corners: box(0, 0, 12, 3) }
  expect Rule.new(shapes) fails Refusal.not_a_copy("odd", child)
  shapes[position].children[child].corners = box(0, 0, 7, 7)
  expect Rule.new(shapes) fails Refusal.areas_differ("odd", Point.at(13, 0))

  in_place = sound[position].children[child].corners
  for hair in hairs() {
    shapes[position].children[child].corners = in_place.map(corner => corner.plus(hair))
    expect Rule.new(shapes) fails :bad_fit("odd")
  }
}

test "a shape whose children agree with each other has to agree with the other shapes" {
  position = each(0..4)
  ninths = square(List.filled_by(9, i => (i % 3 * 4, i / 3 * 4, 4)))
  expect Rule.new([ninths]) succeeds

  // The rule's first child sets the scale.
  blamed = if position == 0 { "square" } else { "odd" }
  expect Rule.new(among_sound_shapes(ninths, position)) fails Refusal.mixed_scales(blamed, 0)
}

test "scales that differ by less than a float can show are refused" {
  grown = Point.at(1, 0).plus(each(hairs()))
  odd = Shape {
    name: "odd",
    corners: quarters().corners.map(corner => corner.times(grown)),
    children: quarters().children
      .map(child => Child { ..child, corners: child.corners.map(corner => corner.times(grown)) }),
  }

  expect Rule.new([quarters(), odd]) fails :mixed_scales("odd", 0)
}

test "an outline with enough corners is still refused unless it's simple" {
  corners = each(
    outline([(0, 0), (12, 12), (12, 0), (0, 12)]),           // Two edges cross.
    outline([(0, 0), (6, 0), (12, 0)]),                      // It has no area.
    outline([(0, 0), (12, 0), (12, 0), (12, 12), (0, 12)]),  // A corner is repeated.
    outline([(0, 0), (12, 0), (12, 12), (6, 0), (0, 12)]),   // A corner is on an edge.
    outline([(0, 0), (18, 0), (12, 0), (12, 12), (0, 12)]),  // It has a spike.
  )

  shapes = among_sound_shapes(Shape { ..quarters(), corners }, each(0..4))
  expect Rule.new(shapes) fails :bad_outline("odd")
}

test "a repeated name is found wherever it is, and comes before a wrong area" {
  var shapes = among_sound_shapes(square([]), 0)
  later = each(1..4)
  name = copy shapes[each(0..later)].name
  shapes[later].name = name
  expect Rule.new(shapes) fails Refusal.repeated_name(name)
}

test "a refusal says how much area is missing, or is left over" {
  refusal = Refusal.areas_differ("square", Point.at(-3, 0, over: 2))
  expect "{refusal}" == "the children of 'square' have 1.5 less area than it has"
  excess = Refusal.areas_differ("square", Point.at(2, 0))
  expect "{excess}" == "the children of 'square' have 2 more area than it has"
}

// Half of a square, whose seam is the square's diagonal. It's cut into two along its own axis.
fn half_square(first: [(Int, Int)], second: [(Int, Int)]) -> Shape {
  Shape {
    name: "half",
    corners: outline([(0, 0), (1, -1), (2, 0)]),
    children: [first, second].map(corners => Child { shape: "half", corners: outline(corners) }),
    half_of: "square",
  }
}

test "halves that always meet their mirror images are accepted" {
  shape = half_square([(0, 0), (1, 0), (1, -1)], [(2, 0), (1, 0), (1, -1)])
  expect Rule.new([shape]) succeeds
  expect shape.tile_corners() == outline([(0, 0), (1, -1), (2, 0), (1, 1)])
}

// No two siblings share a seam here, so the fault only shows between cousins.
test "a half that meets a turned copy instead of its mirror image is refused" {
  shape = half_square([(0, 0), (1, 0), (1, -1)], [(1, -1), (1, 0), (2, 0)])
  expect Rule.new([Shape { ..shape, half_of: none }]) succeeds
  expect Rule.new([shape]) fails :unpaired_half("half")
}

test "a half has to make one outline with its mirror image, and match whole edges" {
  chair = built_in.chair()[0]
  expect Rule.new([Shape { ..chair, half_of: "T" }]) fails :not_edge_to_edge("chair")
  expect Rule.new([notched_chair()]) fails :bad_whole("chair")
}

// With the corners renumbered, the seam is in the notch, and the mirror image overlaps the chair.
fn notched_chair() -> Shape {
  chair = built_in.chair()[0]
  children = chair.children.map(child => Child { ..child, corners: renumbered(child.corners) })
  Shape { name: "chair", corners: renumbered(chair.corners), children, half_of: "both" }
}

fn renumbered(corners: [Point]) -> List<Point> { corners[3..] + corners[..3] }

test "a faulty half is refused wherever it is among whole shapes" {
  position = each(0..4)
  notched = among_sound_shapes(notched_chair(), position)
  expect Rule.new(notched) fails :bad_whole("chair")

  chairs = among_sound_shapes(Shape { ..built_in.chair()[0], half_of: "T" }, position)
  expect Rule.new(chairs) fails :not_edge_to_edge("chair")
}

// The two children meet along a side, and then two of their children meet along a seam.
test "a half that meets the mirror image of another shape is refused" {
  half = half_square([(0, 0), (1, 0), (1, -1)], [(2, 0), (1, 0), (1, -1)])
  var shapes = [copy half, Shape { ..half, name: "twin" }]
  shapes[0].children[1].shape = "twin"
  shapes[1].children[1].shape = "twin"
  expect Rule.new(shapes) succeeds
  shapes[1].children[1].shape = "half"
  expect Rule.new(shapes) fails :unpaired_half(_)
}

// A half square in the model, from one end of its seam, through its right angle, to the other end.
data Triangle { shape: Size, start: (Int, Int), apex: (Int, Int), end: (Int, Int) }

// Which shape a child of a half square is, and whether its seam runs away from its parent's apex.
data Choice { shape: Size, is_reversed: Bool }

fn Triangle.cut(self, choices: [Choice]) -> List<Triangle> {
  foot = ((@start.0 + @end.0) / 2, (@start.1 + @end.1) / 2)
  List.filled_by(2, i => {
    (outer, choice) = (if i == 0 { @start } else { @end }, choices[2 * @shape + i])
    (start, end) = if choice.is_reversed { (@apex, outer) } else { (outer, @apex) }
    Triangle { shape: choice.shape, start, apex: foot, end }
  })
}

fn Triangle.corners(self) -> List<Point> { outline([@start, @apex, @end]) }

fn large_triangle(shape: Size) -> Triangle {
  Triangle { shape, start: (0, 0), apex: (64, -64), end: (128, 0) }
}

// Cuts a shape again and again, and looks across every seam that's inside it.
fn seams_match(shape: Size, choices: [Choice], is_half: [Bool]) -> Bool {
  var triangles: List<Triangle> = [large_triangle(shape)]
  for _ in 0..7 {
    triangles = triangles.flat_map(triangle => triangle.cut(choices))
    for _, sharing in triangles.group_by(t => (min(t.start, t.end), max(t.start, t.end))) {
      [a, b] = sharing else continue
      if (is_half[a.shape] or is_half[b.shape]) and (a.shape != b.shape or a.start != b.start) {
        return false
      }
    }
  }

  true
}

test "each rule of two half squares is accepted exactly when its seams always match" {
  is_half = each([true, true], [true, false], [false, true])
  names = ["first", "second"]
  var accepted = 0
  for bits in 0..256 {
    choices = List.filled_by(4, i => Choice {
      shape: (bits >> (2 * i)) & 1,
      is_reversed: ((bits >> (2 * i)) & 2) != 0,
    })

    shapes = List.filled_by(2, shape => Shape {
      name: names[shape],
      corners: large_triangle(shape).corners(),
      children: large_triangle(shape)
        .cut(choices)
        .map(child => Child { shape: names[child.shape], corners: child.corners() }),
      half_of: if is_half[shape] { "square" } else { none },
    })

    if 2.all_below(shape => seams_match(shape, choices, is_half)) {
      expect Rule.new(shapes) succeeds
      accepted += 1
    } else {
      expect Rule.new(shapes) fails :unpaired_half(_)
    }
  }

  expect 0 < accepted < 256
}

test "a kite and a dart can't have one name" {
  shapes = built_in.kite_and_dart().map(shape => Shape { ..shape, half_of: "tile" })
  expect Rule.new(shapes) fails :tiles_differ("tile")
  expect "{Refusal.tiles_differ("tile")}"
    == "two tiles are named 'tile', but differ in size or shape"
}

// Half of the unit square, cut into four triangles that are copies of these shapes.
fn triangle(name: Str, half_of: Text?, children: [Str]) -> Shape {
  places = [
    [(0, 0), (1, 0), (1, 1)],
    [(1, 1), (2, 1), (2, 2)],
    [(1, 0), (2, 0), (2, 1)],
    [(1, 0), (1, 1), (2, 1)],
  ]

  Shape {
    name,
    corners: outline([(0, 0), (1, 0), (1, 1)]),
    children: List.filled_by(4, i => Child { shape: children[i], corners: outline(places[i], 2) }),
    half_of,
  }
}

test "a tile that's made of halves can't have the name of a different whole one" {
  half = triangle("h", "tile", ["h", "h", "tile", "tile"])
  whole = triangle("tile", none, ["tile"; 4])
  expect Rule.new(each([half, whole], [whole, half])) fails :tiles_differ("tile")
  expect Rule.new([Shape { ..half, half_of: "square" }, whole]) succeeds
}

test "any other fault comes before one name for different tiles" {
  var shapes = built_in.kite_and_dart().map(shape => Shape { ..shape, half_of: "tile" })
  shapes[0].children[0].corners.swap(1, 2)
  expect Rule.new(shapes) fails :unpaired_half(_)
}

type Side = Int where it is 1 | 2 | 4

// A tile with these two sides, which may be drawn anywhere and listed from any corner. Only one
// that isn't made of halves can lean.
data Slab {
  width: Side,
  height: Side,
  is_half: Bool,
  leans: Bool,
  start: u8,
  is_clockwise: Bool,
  turns: u8,
  origin: (i8, i8),
}

fn Slab.shape(self, name: Str, tile_name: Str) -> Shape {
  across = Point.at(@width, 0, over: if @is_half { 2 } else { 1 })
  up = (if @is_rectangle() { Point.at(0, 1) } else { Point.at(3, 4, over: 5) }).scaled(@height)
  drawn = @listed([(0, 0), (2, 0), (2, 2), (0, 2)], across, up)
  children = [(0, 0), (0, 1), (2, 0), (2, 1)].map(((outer, y)) => {
    // A half's children have their seams along its middle, so they pair up with each other.
    (from, to) = if @is_half or outer == 2 { (1, outer) } else { (0, 1) }
    Child {
      shape: name,
      corners: @listed([(from, y), (to, y), (to, y + 1), (from, y + 1)], across, up),
    }
  })

  Shape { name, corners: drawn, children, half_of: if @is_half { tile_name } else { none } }
}

fn Slab.listed(self, halves: [(Int, Int)], across: Point, up: Point) -> List<Point> {
  (turn, origin) = (Point.turn(@turns, 12), Point.at(@origin.0, @origin.1))
  var corners =
    halves.map(((x, y)) => across.scaled(x, 2).plus(up.scaled(y, 2)).times(turn).plus(origin))
  if @is_clockwise { corners.reverse() }
  start = if @is_half { 0 } else { Int(@start) % 4 }
  corners[start..] + corners[..start]
}

fn Slab.is_rectangle(self) -> Bool { @is_half or not @leans }

fn Slab.is_like(self, other: Slab) -> Bool {
  @is_rectangle() == other.is_rectangle()
    and [@width, @height].sorted() == [other.width, other.height].sorted()
}

test "tiles may share a name exactly when they have one size and shape" (
  given: [Slab; 3],
  is_shared: [Bool; 3],
  whole: u8,
) {
  // Shapes' own names can't repeat, so only one of those that share can be whole.
  var shapes = List<Shape>(), sharing = List<Slab>()
  for i, drawn in given {
    slab = Slab { ..drawn, is_half: drawn.is_half or (is_shared[i] and i != whole % 3) }
    tile_name: Text = if is_shared[i] { "tile" } else { "tile {i}" }
    shapes.push(slab.shape(if slab.is_half { "half {i}" } else { tile_name }, tile_name))
    if is_shared[i] { sharing.push(slab) }
  }

  if sharing.all(slab => slab.is_like(sharing[0])) {
    expect Rule.new(shapes) succeeds
  } else {
    expect Rule.new(shapes) fails :tiles_differ("tile")
  }
}
