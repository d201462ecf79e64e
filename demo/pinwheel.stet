// A custom rule: Conway's pinwheel, in which a right triangle divides into five.

import tilings { Child, Point, Shape, Tiling }

pub fn tiling() -> Tiling { tilings.custom(shapes()) }

pub fn shapes() -> List<Shape> {
  // Each triangle is listed from its right angle, then its sharpest corner.
  (a, b, c) = (Point.at(0, 0), Point.at(2, 0), Point.at(0, 1))
  (d, e) = (Point.at(2, 4, over: 5), Point.at(6, 2, over: 5))
  (f, g) = (Point.at(1, 0), Point.at(1, 2, over: 5))
  [
    Shape {
      name: "triangle",
      corners: [a, b, c],
      children: [
        Child { shape: "triangle", corners: [d, a, c] },
        Child { shape: "triangle", corners: [g, f, a] },
        Child { shape: "triangle", corners: [g, f, d] },
        Child { shape: "triangle", corners: [e, d, f] },
        Child { shape: "triangle", corners: [e, b, f] },
      ],
    },
  ]
}
