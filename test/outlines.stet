// Short ways to write the scripts' points. A script can't import those in geometry/grid.tests.

import tilings { Point }

// Returns the polygon with these corners, each divided by `over`.
pub fn outline(corners: [(Int, Int)], over: Int = 1) -> List<Point> {
  corners.map(((x, y)) => Point.at(x, y, over))
}

pub fn box(left: Int, bottom: Int, right: Int, top: Int, over: Int = 1) -> List<Point> {
  outline([(left, bottom), (right, bottom), (right, top), (left, top)], over)
}

pub fn float_point(x: F64, y: F64) -> Point {
  Point.from_floats(x, y) else panic("both are finite")
}
