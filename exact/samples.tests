// Points for tests. Those that are generated are built from plain values, so that each is in its
// proper form.

import ./point { Point }

type Headings = Int where it is 1..=10 | 12
type Divisor = Int where 1 <= it <= 6

pub data Sample { headings: Headings, lengths: [i8; 4], divisor: Divisor }

pub fn Sample.point(self) -> Point {
  var sum = Point.zero()
  for heading, length in @lengths {
    sum = sum.plus(Point.turn(heading, @headings).scaled(length, @divisor))
  }

  sum
}

// Steps to the right that a tolerance would swallow: about 1e-10, 1e-36 and 1e-12. The last is
// irrational, and a float loses it among the large numbers that it's the difference of.
pub fn hairs() -> List<Point> {
  base = Point.turn(1, 5).plus(Point.turn(-1, 5))  // This is 1 over the golden ratio.
  var power = Point.at(1, 0)
  for _ in 0..57 { power = power.times(base) }
  [Point.at(1, 0, over: 1 << 33), Point.at(1, 0, over: 1 << 60).scaled(1, 1 << 60), power]
}

// The origin, a place where floats lose a hair, and two where they lose whole tiles.
pub fn offsets() -> List<Point> {
  [
    Point.zero(),
    Point.at(-30_000_000, 20_000_000),
    Point.at(1 << 60, 3 << 58),
    Point.at(-(1 << 40), -(3 << 40)).scaled(1 << 40),
  ]
}
