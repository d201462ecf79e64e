// Reads a point's coordinates. A float estimate is used when its error is too small to matter, and
// otherwise the precision is raised until it is, so a sign is never wrong.

part of point

type Axis = x | y

// A coordinate times the point's denominator is within `error` of `value`.
data Estimate { value: F64, error: F64 }

// `x()` and `y()` are off by at most this part of their size.
pub const coordinate_error = 1.0e-11

// A refined coordinate is right to this many bits, which is a few more than a float holds.
const right_bits = 60

// A try at refining works with this many bits more than that, since a small coordinate starts with
// zeros. So the first try is usually enough, down to about 2^-36. This only affects the speed.
const spare_bits = 36

// Returns the point with exactly these coordinates, or none if one is infinite or NaN.
pub fn Point.from_floats(x: F64, y: F64) -> Point? {
  (try on_x_axis(x)).plus((try on_x_axis(y)).times(Point.at(0, 1)))
}

// Returns the x coordinate for drawing, right to 11 digits or better.
pub fn Point.x(self) -> F64 { @coordinate(:x) }

// Returns the y coordinate for drawing, right to 11 digits or better.
pub fn Point.y(self) -> F64 { @coordinate(:y) }

// Returns the exact sign of the x coordinate: -1, 0 or 1.
pub fn Point.x_sign(self) -> Int { @sign(:x) }

// Returns the exact sign of the y coordinate: -1, 0 or 1.
pub fn Point.y_sign(self) -> Int { @sign(:y) }

// Returns the point (0, 2y), exactly. A point is kept as steps, and has no y to read off. But its
// mirror image has the same x and the opposite y, so subtracting that leaves only y, twice over.
pub fn doubled_y(point: Point) -> Point { point.minus(point.mirrored()) }

// Returns exactly `y / over`, as a point on the x axis. Multiplying by (0, -1) turns it onto that
// axis.
pub fn exact_y(point: Point, over: Positive = 1) -> Point {
  doubled_y(point).times(Point.at(0, -1, over: 2 * over))
}

fn on_x_axis(x: F64) -> Point? {
  (fraction, exponent) = x.frexp()
  digits = try Integer.from_float(fraction * F64(1 << 53))
  length = Whole.from_big(digits.shl(max(exponent, 0)))
  from_lengths([length], Whole.from_big(Integer.from_int(1).shl(53 + max(-exponent, 0))))
}

fn Point.sign(self, axis: Axis) -> Int {
  estimate = @estimate(axis)
  if estimate.value.abs() > estimate.error {
    return if estimate.value > 0.0 { 1 } else { -1 }
  }

  if @is_zero_on(axis) { 0 } else { @refined(axis).0.sign() }
}

fn Point.coordinate(self, axis: Axis) -> F64 {
  estimate = @estimate(axis)
  denominator = to_float(@denominator)
  if estimate.value.abs() * coordinate_error > estimate.error and denominator.is_finite() {
    return estimate.value / denominator
  }

  if @is_zero_on(axis) { return 0.0 }
  (value, bits) = @refined(axis)
  value.divide_to_float(@denominator.to_big().shl(bits)) else (F64(value.sign()) * F64.infinity())
}

fn Point.is_zero_on(self, axis: Axis) -> Bool {
  // The denominator makes no difference, and with it each result would take a long gcd to reduce.
  numerator = in_lowest_terms(@headings, copy @steps, :small(1))
  match axis {
    :x => numerator.mirrored().plus(numerator).is_zero()
    :y => numerator.mirrored() == numerator
  }
}

// Returns the angle between a step and an axis, in parts of which `4 * headings` make a turn.
fn Point.angle_to(self, step: Step, axis: Axis) -> Int {
  match axis {
    :x => 4 * step.heading
    :y => (4 * step.heading - @headings).abs()
  }
}

// If a length is too large for a float, the error is infinite, and so settles nothing.
fn Point.estimate(self, axis: Axis) -> Estimate {
  var value = 0.0, weight = 0.0
  for step in @steps {
    angle = @angle_to(step, axis)
    if angle == @headings or angle == 3 * @headings { continue }  // A right angle adds nothing.
    length = to_float(step.length)
    value += length * (tau * F64(angle) / F64(4 * @headings)).cos()
    weight += length.abs()
  }

  // Rounding an angle costs up to 10 epsilons and each addition costs one. The rest is margin.
  Estimate { value, error: weight * F64(64 + @steps.size) * F64.epsilon() }
}

// Returns a coordinate times the denominator times 2^bits, right to `right_bits`, along with
// `bits`. The coordinate mustn't be zero, or no precision would be enough.
fn Point.refined(self, axis: Axis) -> (Integer, Size) {
  angles = @steps.map(step => @angle_to(step, axis))
  lengths = @steps.map(step => step.length.to_big())
  var error = Integer.from_int(0)
  for length in lengths { error = error.add(length.abs().mul_int(2)) }

  // A coordinate that isn't tiny takes few bits, since long lengths mostly come with a long
  // denominator. A tiny one seldom takes more than `ample`, so the doubling makes a stop there.
  least = right_bits + spare_bits
  ample = error.magnitude.bit_length() + least
  var bits = max(ample - @denominator.to_big().magnitude.bit_length(), least)
  loop {
    var value = Integer.from_int(0)
    for i, factor in cosine.cosines(angles, 4 * @headings, bits) {
      value = value.add(lengths[i].mul(factor))
    }

    if value.abs().compare(error.shl(right_bits)) > 0 { return (value, bits) }
    bits = if bits < ample { min(2 * bits, ample) } else { 2 * bits }
  }
}

fn to_float(number: Whole) -> F64 {
  if number is :small(small) { return F64(small) }
  large = number.to_big()
  large.to_float() else (F64(large.sign()) * F64.infinity())
}
