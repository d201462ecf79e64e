// Points for generated tests. They're built from plain values, so that each is in its proper form.

import ./point { Point }

type Headings = Int where it is 1..=10 | 12
type Divisor = Int where 1 <= it <= 6

pub data Sample { headings: Headings, lengths: [i8; 4], divisor: Divisor }

pub fn Sample.point(self) -> Point {
  var sum = Point.zero()
  for heading, length in @lengths {
    sum = sum.plus(Point.turn(heading, @headings).scaled(length, @divisor))
  }

  sum
}
