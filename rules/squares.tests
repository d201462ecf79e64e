// The plainest rule there is, a square that's cut into quarters, for tests to start from.

import ../geometry/grid { box }
import ./rule { Child, Shape }

// Returns the quarter of a square that's in this column and row, which are each 0 or 1.
pub fn quarter(shape: Str, column: Int, row: Int, side: Int = 1) -> Child {
  (left, bottom) = (column * side, row * side)
  Child { shape, corners: box(left, bottom, left + side, bottom + side, over: 2) }
}

// Returns a square whose quarters are copies of these shapes in turn, row by row from the bottom.
pub fn quartered(name: Str, shapes: [Text], side: Int = 1) -> Shape {
  children = List.filled_by(4, i => quarter(shapes[i % shapes.size], i % 2, i / 2, side))
  Shape { name, corners: box(0, 0, side, side), children }
}

// This is large enough for a test to redraw its children with whole numbers.
pub fn quarters() -> Shape { quartered("square", ["square"], side: 12) }

// Returns a sound rule of three whole shapes, with one more at this position among them. If that's
// another square, it's renamed "odd".
pub fn among_sound_shapes(odd: Shape, position: Size) -> List<Shape> {
  var shapes = ["square", "second", "third"].map(name => Shape { ..quarters(), name })
  shapes.insert(position, if odd.name == "square" { Shape { ..odd, name: "odd" } } else { odd })
  shapes
}
