// The built-in systems, described just as a custom rule is.

import ../exact/point { Point }
import ./rule { Child, Shape }

// An L of three unit squares, which divides into four.
pub fn chair() -> List<Shape> {
  children = [
    [(0, 0), (2, 0), (2, 1), (1, 1), (1, 2), (0, 2)],
    [(1, 1), (3, 1), (3, 2), (2, 2), (2, 3), (1, 3)],
    [(4, 0), (4, 2), (3, 2), (3, 1), (2, 1), (2, 0)],
    [(0, 4), (0, 2), (1, 2), (1, 3), (2, 3), (2, 4)],
  ]

  [
    Shape {
      name: "chair",
      corners: children[0].map(((x, y)) => Point.at(x, y)),
      children: children.map(halves => Child {
        shape: "chair",
        corners: halves.map(((x, y)) => Point.at(x, y, over: 2)),
      }),
    },
  ]
}
