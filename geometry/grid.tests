import ../exact/point { Point }

// Returns the polygon with these corners, each divided by `over`.
pub fn outline(corners: [(Int, Int)], over: Int = 1) -> List<Point> {
  corners.map(((x, y)) => Point.at(x, y, over))
}

pub fn box(left: Int, bottom: Int, right: Int, top: Int, over: Int = 1) -> List<Point> {
  outline([(left, bottom), (right, bottom), (right, top), (left, top)], over)
}

pub fn ell() -> List<Point> { outline([(0, 0), (4, 0), (4, 2), (2, 2), (2, 4), (0, 4)]) }
