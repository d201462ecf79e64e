// When two of a rule's tiles may have one name. tests/order_list.tests has how they're ordered.

import ../exact/point { Point }
import ../geometry/grid { outline }
import ./built_in
import ./refusal { Refusal }
import ./rule { Child, Rule, Shape }

// Half of the unit square, cut into four triangles that are copies of these shapes.
fn triangle(name: Str, half_of: Text?, children: [Str]) -> Shape {
  places = [
    [(0, 0), (1, 0), (1, 1)],
    [(1, 1), (2, 1), (2, 2)],
    [(1, 0), (2, 0), (2, 1)],
    [(1, 0), (1, 1), (2, 1)],
  ]

  Shape {
    name,
    corners: outline([(0, 0), (1, 0), (1, 1)]),
    children: List.filled_by(4, i => Child { shape: children[i], corners: outline(places[i], 2) }),
    half_of,
  }
}

type Side = Int where it is 1 | 2 | 4

// A tile with these two sides, which may be drawn anywhere and listed from any corner. Only one
// that isn't made of halves can lean.
data Slab {
  width: Side,
  height: Side,
  is_half: Bool,
  leans: Bool,
  start: u8,
  is_clockwise: Bool,
  turns: u8,
  origin: (i8, i8),
}

fn Slab.shape(self, name: Str, tile_name: Str) -> Shape {
  across = Point.at(@width, 0, over: if @is_half { 2 } else { 1 })
  up = (if @is_rectangle() { Point.at(0, 1) } else { Point.at(3, 4, over: 5) }).scaled(@height)
  drawn = @listed([(0, 0), (2, 0), (2, 2), (0, 2)], across, up)
  children = [(0, 0), (0, 1), (2, 0), (2, 1)].map(((outer, y)) => {
    // A half's children have their seams along its middle, so they pair up with each other.
    (from, to) = if @is_half or outer == 2 { (1, outer) } else { (0, 1) }
    Child {
      shape: name,
      corners: @listed([(from, y), (to, y), (to, y + 1), (from, y + 1)], across, up),
    }
  })

  Shape { name, corners: drawn, children, half_of: if @is_half { tile_name } else { none } }
}

fn Slab.listed(self, halves: [(Int, Int)], across: Point, up: Point) -> List<Point> {
  (turn, origin) = (Point.turn(@turns, 12), Point.at(@origin.0, @origin.1))
  var corners =
    halves.map(((x, y)) => across.scaled(x, 2).plus(up.scaled(y, 2)).times(turn).plus(origin))
  if @is_clockwise { corners.reverse() }
  start = if @is_half { 0 } else { Int(@start) % 4 }
  corners[start..] + corners[..start]
}

fn Slab.is_rectangle(self) -> Bool { @is_half or not @leans }

fn Slab.is_like(self, other: Slab) -> Bool {
  @is_rectangle() == other.is_rectangle()
    and [@width, @height].sorted() == [other.width, other.height].sorted()
}

test "a kite and a dart can't have one name" {
  shapes = built_in.kite_and_dart().map(shape => Shape { ..shape, half_of: "tile" })
  expect Rule.new(shapes) fails :tiles_differ("tile")
  expect "{Refusal.tiles_differ("tile")}"
    == "two tiles are named 'tile', but differ in size or shape"
}

test "a tile that's made of halves can't have the name of a different whole one" {
  half = triangle("h", "tile", ["h", "h", "tile", "tile"])
  whole = triangle("tile", none, ["tile"; 4])
  expect Rule.new(each([half, whole], [whole, half])) fails :tiles_differ("tile")
  expect Rule.new([Shape { ..half, half_of: "square" }, whole]) succeeds
}

test "any other fault comes before one name for different tiles" {
  var shapes = built_in.kite_and_dart().map(shape => Shape { ..shape, half_of: "tile" })
  shapes[0].children[0].corners.swap(1, 2)
  expect Rule.new(shapes) fails :unpaired_half(_)
}

test "tiles may share a name exactly when they have one size and shape" (
  given: [Slab; 3],
  is_shared: [Bool; 3],
  whole: u8,
) {
  // Shapes' own names can't repeat, so only one of those that share can be whole.
  var shapes = List<Shape>(), sharing = List<Slab>()
  for i, drawn in given {
    slab = Slab { ..drawn, is_half: drawn.is_half or (is_shared[i] and i != whole % 3) }
    tile_name: Text = if is_shared[i] { "tile" } else { "tile {i}" }
    shapes.push(slab.shape(if slab.is_half { "half {i}" } else { tile_name }, tile_name))
    if is_shared[i] { sharing.push(slab) }
  }

  if sharing.all(slab => slab.is_like(sharing[0])) {
    expect Rule.new(shapes) succeeds
  } else {
    expect Rule.new(shapes) fails :tiles_differ("tile")
  }
}
