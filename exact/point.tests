import ./samples { Sample }

test "a point has one form, however it was reached" {
  expect Point.turn(1, 4) == Point.at(0, 1)
  expect Point.turn(-3, 6) == Point.at(-1, 0)
  expect Point.at(2, 4, over: 6) == Point.at(1, 2, over: 3)
  expect Point.turn(1, 6).plus(Point.turn(-1, 6)) == Point.at(1, 0)
  expect Point.turn(1, 7).plus(Point.at(1, 1, over: 9)).minus(Point.turn(8, 7)) == Point.at(1, 1, 9)
  expect Point.at(5, 3, over: 7).scaled(0) == Point.zero()
}

test "the corners of a regular polygon add up to zero" {
  sides = each(2..=36)
  var sum = Point.zero()
  for corner in 0..sides { sum = sum.plus(Point.turn(corner, sides)) }
  expect sum == Point.zero()
}

test "angles add up when points are multiplied" {
  for a in 1..=12 {
    for b in 1..=12 {
      expect Point.turn(1, a).times(Point.turn(5, b)) == Point.turn(b + 5 * a, a * b)
    }
  }
}

test "square roots and the golden ratio are exact" {
  root_two = Point.turn(1, 8).plus(Point.turn(-1, 8))
  golden = Point.turn(1, 10).plus(Point.turn(-1, 10))
  expect root_two.times(root_two) == Point.at(2, 0)
  expect golden.times(golden) == golden.plus(Point.at(1, 0))
  expect Point.at(1, 0).over(golden) == golden.minus(Point.at(1, 0))
}

test "points obey the laws of arithmetic" (first: Sample, second: Sample, third: Sample) {
  (a, b, c) = (first.point(), second.point(), third.point())
  expect a.plus(b).minus(a) == b
  expect a.plus(a.negated()) == Point.zero()
  expect a.times(b.plus(c)) == b.times(a).plus(c.times(a))
  expect a.times(b).mirrored() == a.mirrored().times(b.mirrored())
  expect a.times(b).over(b) == if b.is_zero() { none } else { some(a) }
}

test "a sum of many points is their running total" (samples: [Sample]) {
  points = samples.first_items(9).map(sample => Sample { ..sample, headings: 12 }.point())
  var total = Point.zero()
  for point in points { total = total.plus(point) }
  expect sum_of(points) == total
}

// Division takes a different path for each way that a divisor can equal some of its conjugates.
test "a quotient times its divisor is the dividend, whatever turns the divisor is made of" {
  for parts in List.filled_by(40, i => i + 1) + [60, 63, 64, 105] {
    (unit, dividend) = (Point.turn(1, parts), Point.turn(1, 3).plus(Point.at(2, 1)))
    lopsided = unit.plus(Point.turn(3, parts).scaled(2)).plus(Point.at(4, 0))
    level = lopsided.plus(lopsided.mirrored())
    for divisor in [unit, lopsided, level, level.times(unit), level.times(Point.at(0, 1))] {
      expect dividend.over(divisor)?.times(divisor) == dividend
    }
  }
}

test "nothing overflows" {
  huge = Point.at(Int.max_value(), Int.min_value(), over: 3)
  expect huge.times(huge).times(huge).over(huge.times(huge)) == huge
}

test "a point prints its exact value" {
  expect "{Point.zero()}" == "0"
  expect "{Point.at(1, 3, over: 2)}" == "(1 + 3 turn(1/4))/2"
  expect "{Point.at(-2, -1)}" == "-2 - 1 turn(1/4)"
}

test "coordinates agree with floats" (sample: Sample) {
  var x = 0.0, y = 0.0
  for heading, length in sample.lengths {
    angle = tau * F64(heading) / F64(sample.headings)
    x += F64(length) * angle.cos() / F64(sample.divisor)
    y += F64(length) * angle.sin() / F64(sample.divisor)
  }

  point = sample.point()
  expect (point.x() - x).abs() < 1.0e-10 and (point.y() - y).abs() < 1.0e-10
  expect F64(point.x_sign()) * x == x.abs() or x.abs() < 1.0e-10
  expect F64(point.y_sign()) * y == y.abs() or y.abs() < 1.0e-10
}

test "a coordinate of zero is recognized" {
  golden = Point.turn(1, 10).plus(Point.turn(-1, 10))
  upright = golden.times(Point.at(0, -1))
  expect golden.y_sign() == 0 and golden.y() == 0.0 and golden.x_sign() == 1
  expect upright.x_sign() == 0 and upright.x() == 0.0 and upright.y_sign() == -1
  expect Point.zero().x_sign() == 0
}

// These powers are tiny differences between huge Fibonacci numbers, and alternate in sign.
test "signs and sizes are right where floats would cancel out" {
  base = Point.turn(3, 10).plus(Point.turn(-3, 10))  // This is 1 minus the golden ratio.
  var power = Point.at(1, 0)
  for exponent in 1..=1200 {
    power = power.times(base)
    if exponent > 100 and exponent % 300 > 1 { continue }
    expect power.x_sign() == if exponent % 2 == 0 { 1 } else { -1 }
    expect power.times(Point.at(0, 1)).y_sign() == power.x_sign()
    expect (power.x() / ((1.0 - 5.0.sqrt()) / 2.0).powi(exponent) - 1.0).abs() < 1.0e-11
  }
}

// n times the root of 2, less the nearest whole number, loses about as many digits as n has. The
// quotient that it's compared with loses none.
test "coordinates have 11 digits, however many a float would lose" {
  root_two = Point.turn(1, 8).plus(Point.turn(-1, 8))
  var n = 1
  while n < 1_000_000_000 {
    nearest = (F64(n) * 2.0.sqrt()).round().to_int() else panic("it's small")
    expected = F64(2 * n * n - nearest * nearest) / (F64(n) * 2.0.sqrt() + F64(nearest))
    point = root_two.scaled(n).minus(Point.at(nearest, 0))
    expect (point.x() / expected - 1.0).abs() < 1.0e-11
    expect (point.times(Point.at(0, 1)).y() / expected - 1.0).abs() < 1.0e-11
    n += 1 + n / 100
  }
}

// A power of a chord is a small difference between huge lengths, and its denominator is huge too.
test "coordinates have 11 digits, however long and many a point's steps are" {
  (parts, over) = (each(7, 36, 101), each(1, 3))
  chord = Point.turn(1, parts).minus(Point.at(1, 0)).scaled(1_000_000_007, 1_000_000_009 * over)
  length = 2.0 * (tau / F64(2 * parts)).sin() * 1_000_000_007.0 / 1_000_000_009.0 / F64(over)
  var power = Point.at(1, 0)
  for exponent in 1..=100 {
    power = power.times(chord)
    if exponent % 9 != 1 { continue }

    // The chord points a quarter turn and half a part from the x axis.
    quarter_parts = exponent * (parts + 2) % (4 * parts)
    angle = tau * F64(quarter_parts) / F64(4 * parts)
    for (found, factor) in [(power.x(), angle.cos()), (power.y(), angle.sin())] {
      expected = if factor.abs() < 1.0e-9 { 0.0 } else { factor * length.powi(exponent) }
      expect (found - expected).abs() <= 1.0e-11 * expected.abs()
    }
  }
}

test "a float becomes exactly that point" (x: F64, y: F64) {
  point = Point.from_floats(x, y)
  expect (point is not none) == (x.is_finite() and y.is_finite())
  if point is some(found) { expect found.x() == x and found.y() == y }
}

test "the extreme floats are exact too" {
  expect Point.from_floats(0.75, -2.0) == Point.at(3, -8, over: 4)
  extreme = Point.from_floats(F64.max_value(), 5.0e-324) else panic("both are finite")
  expect extreme.x() == F64.max_value() and extreme.y() == 5.0e-324
  expect extreme.scaled(-2).x() == -F64.infinity()
}

// The turns by nths span a space whose dimension is the count of numbers up to n that are coprime
// to it. If they're all written with just that many headings, then none of those is redundant.
test "the turns by each part of a circle are written with no heading to spare" {
  for parts in List.filled_by(120, i => i + 1) + [128, 180, 210, 243, 385] {
    var used = Set<Int>()
    for count in 0..parts {
      point = Point.turn(count, parts)
      angle = tau * F64(count) / F64(parts)
      expect (point.x() - angle.cos()).hypot(point.y() - angle.sin()) < 1.0e-10
      expect parts % point.headings == 0 and has_only_kept_headings(point)
      for step in point.steps { used.add(step.heading * (parts / point.headings)) }
    }

    var dimension = 0
    for count in 1..=parts {
      if count.gcd(parts) == 1 { dimension += 1 }
    }

    expect used.size == dimension
  }
}

test "arithmetic brings no redundant heading back" (first: Sample, second: Sample) {
  (a, b) = (first.point(), second.point())
  results = [a.plus(b), a.minus(b), a.times(b), a.mirrored(), a.scaled(-2, 3), a.over(b) else a]
  expect results.all(point => has_only_kept_headings(point))
}

// A heading is kept if a turn by it is written as that one step.
fn has_only_kept_headings(point: Point) -> Bool {
  point.steps.all(step => {
    unit = Point.turn(step.heading, point.headings)
    unit.steps is [only]
      and only.length == :small(1)
      and only.heading * point.headings == step.heading * unit.headings
  })
}

test "sums of a regular polygon's corners are equal exactly when they're in the same place" {
  sides = each(8, 9, 10, 12)
  var by_place = Map<(Int, Int), Point>(), points = Set<Point>()
  for chosen in 0..1 << sides {
    var sum = Point.zero(), x = 0.0, y = 0.0
    for corner in 0..sides {
      if ((chosen >> corner) & 1) == 0 { continue }
      sum = sum.plus(Point.turn(corner, sides))
      x += (tau * F64(corner) / F64(sides)).cos()
      y += (tau * F64(corner) / F64(sides)).sin()
    }

    expect by_place.get_or_insert((millionths(x), millionths(y)), sum) == sum
    points.add(sum)
  }

  expect points.size == by_place.size
}

fn millionths(number: F64) -> Int { (number * 1.0e6).round().to_int() else panic("it's small") }

test "multiples of a point reduce to the same one" (sample: Sample, times: u8, over: u8) {
  point = sample.point()
  if point.is_zero() { return }
  multiple = point.scaled(Int(times) + 1, Int(over) + 1)
  expect multiple.times(reducing_factor(multiple)) == point.times(reducing_factor(point))
  expect reducing_factor(Point.at(-6, 9, over: 5)) == Point.at(5, 0, over: 3)
}
