// The built-in systems, described just as a custom rule is.

import ../exact/point { Point }
import ./rule { Child, Shape }

// An L of three unit squares, which divides into four.
pub fn chair() -> List<Shape> {
  children = [
    [(0, 0), (2, 0), (2, 1), (1, 1), (1, 2), (0, 2)],
    [(1, 1), (3, 1), (3, 2), (2, 2), (2, 3), (1, 3)],
    [(4, 0), (4, 2), (3, 2), (3, 1), (2, 1), (2, 0)],
    [(0, 4), (0, 2), (1, 2), (1, 3), (2, 3), (2, 4)],
  ]

  [
    Shape {
      name: "chair",
      corners: children[0].map(((x, y)) => Point.at(x, y)),
      children: children.map(halves => Child {
        shape: "chair",
        corners: halves.map(((x, y)) => Point.at(x, y, over: 2)),
      }),
    },
  ]
}

// Penrose's kite and dart, as halves. Each half runs from the 72 degree corner on its axis, round
// a wing, to the other end of the axis.
pub fn kite_and_dart() -> List<Shape> {
  tip = Point.zero()
  wing = Point.turn(-1, 10).times(golden())
  (nose, notch) = (golden(), Point.at(1, 0))
  (near_tip, near_wing) = (golden_section(wing, tip), golden_section(tip, wing))
  [
    Shape {
      name: "half kite",
      half_of: "kite",
      corners: [tip, wing, nose],
      children: [
        Child { shape: "half kite", corners: [wing, nose, notch] },
        Child { shape: "half kite", corners: [wing, near_tip, notch] },
        Child { shape: "half dart", corners: [tip, notch, near_tip] },
      ],
    },
    Shape {
      name: "half dart",
      half_of: "dart",
      corners: [tip, wing, notch],
      children: [
        Child { shape: "half kite", corners: [tip, near_wing, notch] },
        Child { shape: "half dart", corners: [wing, notch, near_wing] },
      ],
    },
  ]
}

// Penrose's rhombuses, as halves. The thick one is split along its long diagonal, and the thin one
// along its short diagonal.
pub fn rhombus() -> List<Shape> { [half_thick(), half_thin()] }

fn half_thick() -> Shape {
  (start, apex, end) = (Point.zero(), Point.turn(-1, 10), golden())
  (on_side, on_seam) = (golden_section(start, apex), golden_section(start, end))
  Shape {
    name: "half thick",
    half_of: "thick",
    corners: [start, apex, end],
    children: [
      Child { shape: "half thick", corners: [end, on_seam, apex] },
      Child { shape: "half thick", corners: [on_seam, on_side, start] },
      Child { shape: "half thin", corners: [on_side, on_seam, apex] },
    ],
  }
}

fn half_thin() -> Shape {
  (start, apex, end) = (Point.zero(), Point.turn(-1, 5), golden().minus(Point.at(1, 0)))
  on_side = golden_section(apex, start)
  Shape {
    name: "half thin",
    half_of: "thin",
    corners: [start, apex, end],
    children: [
      Child { shape: "half thin", corners: [on_side, end, start] },
      Child { shape: "half thick", corners: [end, on_side, apex] },
    ],
  }
}

// Returns the golden ratio, about 1.618, as a point on the x axis.
fn golden() -> Point { Point.turn(1, 10).plus(Point.turn(-1, 10)) }

// Returns the point that's about 0.618 of the way from one point to another.
fn golden_section(from: Point, to: Point) -> Point {
  from.plus(to.minus(from).times(golden().minus(Point.at(1, 0))))
}
