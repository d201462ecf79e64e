// The tilings and windows that the other tests try, made only through the public interface.

import tilings { Child, Point, Shape, Tiling, Window }

pub type System = kite_and_dart | rhombus | chair | pinwheel | sphinx

pub fn System.tiling(self) -> Tiling {
  match self {
    :kite_and_dart => tilings.kite_and_dart()
    :rhombus => tilings.rhombus()
    :chair => tilings.chair()
    :pinwheel => tilings.custom(pinwheel())
    :sphinx => tilings.custom(sphinx())
  }
}

// Its tiles point in endlessly many directions, and don't meet corner to corner.
fn pinwheel() -> List<Shape> {
  (a, b, c) = (Point.at(0, 0), Point.at(2, 0), Point.at(0, 1))
  (d, e) = (Point.at(2, 4, over: 5), Point.at(6, 2, over: 5))
  (f, g) = (Point.at(1, 0), Point.at(1, 2, over: 5))
  children = [[d, a, c], [g, f, a], [g, f, d], [e, d, f], [e, b, f]]
  [self_similar("triangle", [a, b, c], children.map(corners => copy corners[..]))]
}

// It's concave, lies on a grid of triangles, and has mirrored children.
fn sphinx() -> List<Shape> {
  children = [
    [(3, 0), (0, 0), (0, 1), (1, 1), (1, 2)],
    [(6, 0), (3, 0), (3, 1), (4, 1), (4, 2)],
    [(1, 2), (4, 2), (4, 1), (3, 1), (3, 0)],
    [(0, 4), (0, 1), (1, 1), (1, 2), (2, 2)],
  ]

  corners = on_triangles([(0, 0), (3, 0), (2, 1), (1, 1), (0, 2)], 1)
  [self_similar("sphinx", corners, children.map(child => on_triangles(child, 2)))]
}

fn on_triangles(corners: [(Int, Int)], over: Int) -> List<Point> {
  corners.map(((across, up)) => Point.at(across, 0, over).plus(Point.turn(1, 6).scaled(up, over)))
}

fn self_similar(name: Str, corners: [Point], children: [List<Point>]) -> Shape {
  Shape { name, corners, children: children.map(child => Child { shape: name, corners: child }) }
}

pub type Extent = Int where 0 <= it <= 8

// A small window, measured in half units so that its sides often run along edges.
pub data View { left: i8, bottom: i8, width: Extent, height: Extent }

pub fn View.window(self, offset: Point = Point.zero()) -> Window {
  corner = Point.at(@left, @bottom, over: 2).plus(offset)
  Window.around([corner, corner.plus(Point.at(@width, @height, over: 2))])
}
