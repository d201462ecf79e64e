// The tilings and windows that the other tests try. Each is made through the public interface.

import tilings { Child, Point, Shape, Tiling, Window }

import ../demo/pinwheel
import ../geometry/grid { box, outline }
import ../rules/built_in
import ../rules/squares { quarter }

pub type System = kite_and_dart | rhombus | chair | pinwheel | sphinx | sevenths | mixed

pub fn System.tiling(self) -> Tiling {
  match self {
    :kite_and_dart => tilings.kite_and_dart()
    :rhombus => tilings.rhombus()
    :chair => tilings.chair()
    else => tilings.custom(@shapes())
  }
}

pub fn System.shapes(self) -> List<Shape> {
  match self {
    :kite_and_dart => built_in.kite_and_dart()
    :rhombus => built_in.rhombus()
    :chair => built_in.chair()
    :pinwheel => pinwheel.shapes()  // Its tiles point in endlessly many directions.
    :sphinx => sphinx()
    :sevenths => sevenths()
    :mixed => mixed()
  }
}

// It's concave, lies on a grid of triangles, and has mirrored children.
fn sphinx() -> List<Shape> {
  children = [
    [(3, 0), (0, 0), (0, 1), (1, 1), (1, 2)],
    [(6, 0), (3, 0), (3, 1), (4, 1), (4, 2)],
    [(1, 2), (4, 2), (4, 1), (3, 1), (3, 0)],
    [(0, 4), (0, 1), (1, 1), (1, 2), (2, 2)],
  ]

  corners = on_triangles([(0, 0), (3, 0), (2, 1), (1, 1), (0, 2)], 1)
  [self_similar("sphinx", corners, children.map(child => on_triangles(child, 2)))]
}

// Three corners of a heptagon, which no square roots can reach. They go clockwise.
fn sevenths() -> List<Shape> {
  (a, b, c) = (Point.turn(0, 7), Point.turn(3, 7), Point.turn(1, 7))
  (ab, bc, ca) = (a.plus(b).scaled(1, 2), b.plus(c).scaled(1, 2), c.plus(a).scaled(1, 2))
  [self_similar("triangle", [a, b, c], [[a, ab, ca], [ab, b, bc], [ca, bc, c], [bc, ca, ab]])]
}

// One shape is a whole tile and the other is a half.
fn mixed() -> List<Shape> {
  [
    Shape {
      name: "square",
      corners: outline([(0, 0), (2, 0), (2, 2), (0, 2)]),
      children: [
        Child { shape: "square", corners: outline([(0, 0), (1, 0), (1, 1), (0, 1)]) },
        Child { shape: "square", corners: outline([(1, 0), (1, 1), (2, 1), (2, 0)]) },
        Child { shape: "square", corners: outline([(1, 2), (0, 2), (0, 1), (1, 1)]) },
        Child { shape: "half", corners: outline([(1, 1), (2, 1), (2, 2)]) },
        Child { shape: "half", corners: outline([(1, 1), (1, 2), (2, 2)]) },
      ],
    },
    Shape {
      name: "half",
      half_of: "pair",
      corners: outline([(0, 0), (2, 0), (2, 2)]),
      children: [
        Child { shape: "half", corners: outline([(0, 0), (1, 0), (1, 1)]) },
        Child { shape: "half", corners: outline([(2, 2), (2, 1), (1, 1)]) },
        Child { shape: "square", corners: outline([(1, 0), (2, 0), (2, 1), (1, 1)]) },
      ],
    },
  ]
}

// The README's table tiling.
pub fn dominoes() -> Tiling {
  children = [
    [(1, 0), (1, 2), (0, 2), (0, 0)],
    [(1, 0), (3, 0), (3, 1), (1, 1)],
    [(1, 1), (3, 1), (3, 2), (1, 2)],
    [(4, 0), (4, 2), (3, 2), (3, 0)],
  ]

  tilings.custom([
    self_similar("domino", box(0, 0, 2, 1), children.map(child => outline(child, 2))),
  ])
}

// Every tile is a unit square named "tile". Some are whole, and some are made of two halves.
pub fn squares_with_one_name() -> Tiling {
  square = Shape {
    name: "tile",
    corners: box(0, 0, 1, 1),
    children: [
      quarter("tile", 0, 0),
      quarter("tile", 0, 1),
      quarter("tile", 1, 1),
      Child { shape: "h", corners: outline([(1, 0), (2, 0), (2, 1)], 2) },
      Child { shape: "h", corners: outline([(1, 0), (1, 1), (2, 1)], 2) },
    ],
  }

  half = Shape {
    name: "h",
    half_of: "tile",
    corners: outline([(0, 0), (1, 0), (1, 1)]),
    children: [
      Child { shape: "h", corners: outline([(0, 0), (1, 0), (1, 1)], 2) },
      Child { shape: "h", corners: outline([(1, 1), (2, 1), (2, 2)], 2) },
      quarter("tile", 1, 0),
    ],
  }

  tilings.custom([square, half])
}

fn on_triangles(corners: [(Int, Int)], over: Int) -> List<Point> {
  corners.map(((across, up)) => Point.at(across, 0, over).plus(Point.turn(1, 6).scaled(up, over)))
}

fn self_similar(name: Str, corners: [Point], children: [List<Point>]) -> Shape {
  Shape { name, corners, children: children.map(child => Child { shape: name, corners: child }) }
}

pub type Extent = Int where 0 <= it <= 8

// A small window, measured in half units so that its sides often run along edges.
pub data View { left: i8, bottom: i8, width: Extent, height: Extent }

pub fn View.window(self, offset: Point = Point.zero()) -> Window {
  corner = Point.at(@left, @bottom, over: 2).plus(offset)
  Window.around([corner, corner.plus(Point.at(@width, @height, over: 2))])
}
