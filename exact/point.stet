// Exact points of the plane, which are also vectors and complex numbers.
//
// A point is a sum of steps. Each step has a rational length, and its direction is a rational part
// of a full turn. That covers the corners of every regular polygon, and so the golden ratio and
// every square root of a whole number. (In other words, it's an element of a cyclotomic field.)

part coordinates, form

import big { Integer }
import math { tau }

import ./cosine
import ./factors
import ./whole { Whole, equals_by_value }

pub type Positive = Int where it >= 1

// A step of `length / denominator`, in the direction `heading / headings` of a turn.
data Step { heading: Int, length: Whole }

// Each point has only one form, so `==` compares values: the steps are sorted by heading, none has
// length 0 or a redundant heading (see `remove_redundant`), and both fractions are in lowest terms.
// The claims cover all but the redundant headings. See `has_one_form` in form.stet.
pub type Point { headings: Positive, steps: List<Step>, denominator: Whole }
  claim @denominator.value() > 0 and are_in_order(@steps, @headings)
  claim factors.are_coprime(@headings, headings_of(@steps))
  claim factors.are_coprime(@denominator.value(), lengths_of(@steps))

pub Point is Equal

// Prints the exact value, as in "(1 + 3 turn(1/4))/2" for the point (0.5, 1.5).
pub Point is Shown {
  fn text(self) -> Text {
    if @is_zero() { return "0" }
    parts = @steps.map(step => step_text(step, @headings))
    sum = parts.join(" + ").replace("+ -", "- ")
    if @denominator == :small(1) { sum } else { "({sum})/{@denominator}" }
  }
}

fn step_text(step: Step, headings: Positive) -> Text {
  if step.heading == 0 { return "{step.length}" }
  common = step.heading.gcd(headings)
  "{step.length} turn({step.heading / common}/{headings / common})"
}

pub fn Point.zero() -> Point { Point { headings: 1, steps: [], denominator: :small(1) } }

// Returns the point (x / over, y / over).
pub fn Point.at(x: Int, y: Int, over: Positive = 1) -> Point {
  from_lengths([:small(x), :small(y), :small(0), :small(0)], :small(over))
}

// Returns the point at distance 1 from the origin, `numerator / denominator` of a full turn
// counterclockwise from the x axis.
pub fn Point.turn(numerator: Int, denominator: Positive) -> Point {
  common = numerator.floor_mod(denominator).gcd(denominator)
  var lengths = List.filled(denominator / common, Whole.small(0))
  lengths[numerator.floor_mod(denominator) / common] = :small(1)
  from_lengths(lengths, :small(1))
}

pub fn Point.is_zero(self) -> Bool { @steps.is_empty() }

pub fn Point.plus(self, other: Point) -> Point { @plus_multiple(other, :small(1)) }

pub fn Point.minus(self, other: Point) -> Point { @plus_multiple(other, :small(-1)) }

// Adds up any number of points.
//
// Fractions with different denominators have an ever longer sum, and reducing it is slow. A running
// total would reduce a long sum for every term. Adding up each half first keeps most sums short.
pub fn sum_of(points: [Point]) -> Point {
  decreases points.size

  if points.size <= 1 { return points.first() else Point.zero() }
  if points is [first, second] { return first.plus(second) }  // This saves copying them.
  middle = points.size / 2
  sum_of(points[..middle]).plus(sum_of(points[middle..]))
}

pub fn Point.negated(self) -> Point { @scaled(-1) }

// Multiplies by `numerator / denominator`.
pub fn Point.scaled(self, numerator: Int, denominator: Positive = 1) -> Point {
  @scaled_by_wholes(:small(numerator), :small(denominator))
}

// Multiplies as complex numbers do, so the lengths multiply and the angles add up.
pub fn Point.times(self, other: Point) -> Point {
  headings = least_common_multiple(@headings, other.headings)
  (stride, other_stride) = (headings / @headings, headings / other.headings)
  var lengths = List.filled(headings, Whole.small(0))
  for a in @steps {
    for b in other.steps {
      heading = (a.heading * stride + b.heading * other_stride) % headings
      lengths[heading] = lengths[heading].plus(a.length.times(b.length))
    }
  }

  from_lengths(lengths, @denominator.times(other.denominator))
}

// Divides as complex numbers do, or returns none if the divisor is zero.
pub fn Point.over(self, divisor: Point) -> Point? {
  if divisor.is_zero() { return none }

  // The divisor is multiplied by conjugates until it's rational, which is easy to divide by. The
  // product of all those that one factor leads to is its own conjugate by that factor, and stays
  // so. The mirror image comes first, since it undoes a turn by any angle at once.
  var conjugates = Point.at(1, 0), norm = copy divisor
  for factor in reverse 2..divisor.headings {
    if norm.headings == 1 { break }
    if factor.gcd(divisor.headings) != 1 { continue }
    var conjugate = norm.conjugate(factor)
    while conjugate != norm {
      conjugates = conjugates.times(conjugate)
      conjugate = conjugate.conjugate(factor)
    }

    norm = divisor.times(conjugates)
  }

  [only] = norm.steps else panic("a norm is rational and isn't zero")

  // The norm's numerator may be negative, and its square isn't.
  @times(conjugates)
    .scaled_by_wholes(norm.denominator.times(only.length), only.length.times(only.length))
}

// Returns the positive fraction that makes a point's lengths the smallest whole numbers they can
// be.
pub fn reducing_factor(point: Point) -> Point {
  require not point.is_zero()

  var common = point.steps[0].length.gcd(:small(0))
  for step in point.steps { common = common.gcd(step.length) }
  from_lengths([copy point.denominator], common)
}

// Returns the mirror image in the x axis.
pub fn Point.mirrored(self) -> Point { @conjugate(-1) }

// Multiplies each step's angle by `factor`.
fn Point.conjugate(self, factor: Int) -> Point {
  var lengths = List.filled(@headings, Whole.small(0))
  for step in @steps {
    lengths[(step.heading * factor).floor_mod(@headings)] = step.length
  }

  from_lengths(lengths, copy @denominator)
}

fn Point.scaled_by_wholes(self, numerator: Whole, denominator: Whole) -> Point {
  proved require denominator.value() > 0

  if numerator.is_zero() { return Point.zero() }
  steps = @steps.map(step => Step { heading: step.heading, length: step.length.times(numerator) })
  in_lowest_terms(@headings, steps, @denominator.times(denominator))
}

// Merges the two sorted lists of steps. Whether a heading is redundant depends only on its angle,
// so a sum has no redundant ones.
fn Point.plus_multiple(self, other: Point, multiple: Whole) -> Point {
  headings = least_common_multiple(@headings, other.headings)
  (stride, other_stride) = (headings / @headings, headings / other.headings)
  prove stride >= 1 and @headings * stride == headings
  prove other_stride >= 1 and other.headings * other_stride == headings
  (factor, other_factor) = (other.denominator, @denominator.times(multiple))
  var steps = List<Step>(), i = 0, j = 0
  while i < @steps.size or j < other.steps.size {
    decreases @steps.size - i + other.steps.size - j
    invariant i <= @steps.size and j <= other.steps.size and are_in_order(steps, headings)
    invariant every step in steps {
      (i == @steps.size or step.heading < @steps[i].heading * stride)
        and (j == other.steps.size or step.heading < other.steps[j].heading * other_stride)
    }

    mine = if i < @steps.size { @steps[i].heading * stride } else { headings }
    theirs = if j < other.steps.size { other.steps[j].heading * other_stride } else { headings }
    var length = Whole.small(0)
    if mine <= theirs {
      length = @steps[i].length.times(factor)
      i += 1
    }

    if theirs <= mine {
      length = length.plus(other.steps[j].length.times(other_factor))
      j += 1
    }

    if not length.is_zero() { steps.push(Step { heading: min(mine, theirs), length }) }
  }

  in_lowest_terms(headings, steps, @denominator.times(other.denominator))
}

// Makes a point from one length for each of `lengths.size` evenly spaced headings.
fn from_lengths(take lengths: List<Whole>, take denominator: Whole) -> Point {
  proved require denominator.value() > 0

  var rest = lengths.size
  for prime in 2..=lengths.size {
    if rest == 1 { break }
    var power = 1
    while rest % prime == 0 {
      decreases rest

      rest /= prime
      power *= prime
    }

    if power > 1 { remove_redundant(edit lengths, prime, power) }
  }

  var steps = List<Step>()
  for heading, length in lengths {
    if not length.is_zero() { steps.push(Step { heading, length }) }
  }

  in_lowest_terms(lengths.size, steps, denominator)
}

// Unit steps toward all the corners of a regular polygon add up to zero, so one of them is
// redundant. This replaces one corner of each polygon with `prime` sides by the others. An angle is
// `share / power` of a turn plus a fraction with no `prime` in its denominator, and the corner that
// goes is the one with the largest share. `power` is the largest power of `prime` that divides the
// number of headings. When that's been done for each prime, the headings left are independent.
fn remove_redundant(edit lengths: [Whole], prime: Int, power: Int) {
  headings = lengths.size
  others = headings / power
  for share in power - power / prime..power {
    for other in 0..others {
      redundant = (share * others + other * power) % headings
      length = replace(edit lengths[redundant], :small(0))
      if length.is_zero() { continue }
      for corner in 1..prime {
        heading = (redundant + corner * (headings / prime)) % headings
        lengths[heading] = lengths[heading].minus(length)
      }
    }
  }
}

fn in_lowest_terms(headings: Positive, take steps: List<Step>, take denominator: Whole) -> Point {
  proved require denominator.value() > 0 and are_in_order(steps, headings)
  claim result.steps.size == (old steps).size and every i, step in old steps {
    result.steps[i].heading * headings == step.heading * result.headings
      and result.steps[i].length.value() * (old denominator).value()
        == step.length.value() * result.denominator.value()
  }

  spec given = steps
  var stride = headings, common = denominator
  for done, step in steps {
    invariant are_gcds(stride, common, headings, denominator, steps[..done])

    spec before = (stride, common)
    if stride != 1 { stride = stride.gcd(step.heading) }
    if common != :small(1) { common = common.gcd(step.length) }
    proof gcds_of_one_more(before, (stride, common), headings, denominator, steps, done)
  }

  proof dividing_gives_lowest_terms(stride, common, headings, denominator, given)
  if stride == 1 and common == :small(1) { return Point { headings, steps, denominator } }
  for done, edit step in steps {
    invariant are_divided(steps[..done], given[..done], stride, common)

    step = Step { heading: step.heading / stride, length: step.length.over(common) }
  }

  prove headings_of(steps) == headings_of(given).map(heading => heading / stride)
  prove lengths_of(steps) == lengths_of(given).map(length => length / common.value())
  Point { headings: headings / stride, steps, denominator: denominator.over(common) }
}

fn least_common_multiple(a: Positive, b: Positive) -> Positive {
  claim result % a == 0 and result % b == 0

  if a == b { a } else { a / a.gcd(b) * b }
}
