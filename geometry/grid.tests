import ../exact/point { Point }

// Returns the polygon with these corners, each divided by `over`.
pub fn outline(corners: [(Int, Int)], over: Int = 1) -> List<Point> {
  corners.map(((x, y)) => Point.at(x, y, over))
}

pub fn box(left: Int, bottom: Int, right: Int, top: Int, over: Int = 1) -> List<Point> {
  outline([(left, bottom), (right, bottom), (right, top), (left, top)], over)
}

pub fn ell() -> List<Point> { outline([(0, 0), (4, 0), (4, 2), (2, 2), (2, 4), (0, 4)]) }

// Whether two lists have the same corners in the same order, whichever comes first.
pub fn is_same_loop(first: [Point], second: [Point]) -> Bool {
  first.size.any_below(start => first[start..] + first[..start] == second)
}
