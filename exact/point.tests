import ./samples { Sample }

test "a point has one form, however it was reached" {
  expect Point.turn(1, 4) == Point.at(0, 1)
  expect Point.turn(-3, 6) == Point.at(-1, 0)
  expect Point.at(2, 4, over: 6) == Point.at(1, 2, over: 3)
  expect Point.turn(1, 6).plus(Point.turn(-1, 6)) == Point.at(1, 0)
  expect Point.turn(1, 7).plus(Point.at(1, 1, over: 9)).minus(Point.turn(8, 7)) == Point.at(1, 1, 9)
  expect Point.at(5, 3, over: 7).scaled(0) == Point.zero()
}

test "the corners of a regular polygon add up to zero" {
  sides = each(2..=36)
  var sum = Point.zero()
  for corner in 0..sides { sum = sum.plus(Point.turn(corner, sides)) }
  expect sum == Point.zero()
}

test "angles add up when points are multiplied" {
  for a in 1..=12 {
    for b in 1..=12 {
      expect Point.turn(1, a).times(Point.turn(5, b)) == Point.turn(b + 5 * a, a * b)
    }
  }
}

test "square roots and the golden ratio are exact" {
  root_two = Point.turn(1, 8).plus(Point.turn(-1, 8))
  golden = Point.turn(1, 10).plus(Point.turn(-1, 10))
  expect root_two.times(root_two) == Point.at(2, 0)
  expect golden.times(golden) == golden.plus(Point.at(1, 0))
  expect Point.at(1, 0).over(golden) == golden.minus(Point.at(1, 0))
}

test "points obey the laws of arithmetic" (first: Sample, second: Sample, third: Sample) {
  (a, b, c) = (first.point(), second.point(), third.point())
  expect a.plus(b).minus(a) == b
  expect a.plus(a.negated()) == Point.zero()
  expect a.times(b.plus(c)) == b.times(a).plus(c.times(a))
  expect a.times(b).mirrored() == a.mirrored().times(b.mirrored())
  expect a.times(b).over(b) == if b.is_zero() { none } else { some(a) }
}

test "nothing overflows" {
  huge = Point.at(Int.max_value(), Int.min_value(), over: 3)
  expect huge.times(huge).times(huge).over(huge.times(huge)) == huge
}

test "a point prints its exact value" {
  expect "{Point.zero()}" == "0"
  expect "{Point.at(1, 3, over: 2)}" == "(1 + 3 turn(1/4))/2"
  expect "{Point.at(-2, -1)}" == "-2 - 1 turn(1/4)"
}
