// Whole numbers of any size. Nearly all of a tiling's numbers fit in an Int, and those are worked
// on without allocating.

import big

import ./factors { divides, euclid_step, have_same_factors, int_gcd, is_gcd }

type Beyond = big.Integer where it.to_int() is none

pub type Whole = small(Int) | large(Box<Beyond>)

Whole is Shown {
  fn text(self) -> Text { @to_big().decimal() }
}

pub spec fn Whole.value(self) -> Int {
  match self {
    :small(number) => number
    :large(number) => number.value.value()
  }
}

pub fn Whole.from_big(take number: big.Integer) -> Whole {
  claim result.value() == (old number).value()

  if number.to_int() is some(fitting) { :small(fitting) } else { :large(Box.of(number)) }
}

pub fn Whole.to_big(self) -> big.Integer {
  claim result.value() == @value()

  match self {
    :small(number) => big.Integer.from_int(number)
    :large(number) => number.value
  }
}

pub fn Whole.is_zero(self) -> Bool {
  claim result == (@value() == 0)

  self is :small(0)
}

pub fn Whole.plus(self, other: Whole) -> Whole {
  claim result.value() == @value() + other.value()

  if self is :small(a) and other is :small(b) and a.checked_add(b) is some(sum) {
    return :small(sum)
  }

  Whole.from_big(@to_big().add(other.to_big()))
}

pub fn Whole.minus(self, other: Whole) -> Whole {
  claim result.value() == @value() - other.value()

  if self is :small(a) and other is :small(b) and a.checked_sub(b) is some(difference) {
    return :small(difference)
  }

  Whole.from_big(@to_big().sub(other.to_big()))
}

pub fn Whole.times(self, other: Whole) -> Whole {
  claim result.value() == @value() * other.value()

  if self is :small(a) and other is :small(b) and a.checked_mul(b) is some(product) {
    return :small(product)
  }

  Whole.from_big(@to_big().mul(other.to_big()))
}

// Divides, and rounds down.
pub fn Whole.over(self, divisor: Whole) -> Whole {
  require not divisor.is_zero()

  claim if divisor.value() > 0 {
    0 <= @value() - result.value() * divisor.value() < divisor.value()
  }

  claim if divides(divisor.value(), @value()) { result.value() * divisor.value() == @value() }

  if self is :small(a) and divisor is :small(b) and b > 0 { return :small(a.floor_div(b)) }
  division = @to_big().div_rem_floor(divisor.to_big()) else panic("the divisor isn't zero")
  Whole.from_big(division.quotient)
}

// Returns the greatest common divisor, which is never negative.
pub fn Whole.gcd(self, other: Whole) -> Whole {
  claim is_gcd(result.value(), @value(), other.value())

  if self is :small(a) and other is :small(b) and min(a, b) > Int.min_value() {
    proof int_gcd(a, b)
    return :small(a.gcd(b))
  }

  Whole.from_big(euclid(@to_big().magnitude, other.to_big().magnitude).to_integer())
}

// big has a gcd of its own, but that one isn't proved.
fn euclid(take first: big.Nat, take second: big.Nat) -> big.Nat {
  claim is_gcd(result.value(), (old first).value(), (old second).value())

  var a = first, b = second
  loop {
    invariant have_same_factors(a.value(), b.value(), (old first).value(), (old second).value())

    if a.to_u64() is some(x) and b.to_u64() is some(y) and max(x, y) <= Int.max_value() {
      proof int_gcd(Int(x), Int(y))
      return big.Nat.from_u64(u64(Int(x).gcd(Int(y))))
    }

    division = a.div_rem(b) else return a
    proof euclid_step(a.value(), b.value(), division.quotient.value(), division.remainder.value())
    a = replace(edit b, take division.remainder)
  }
}

// Each number has only one form, so `==` compares values.
pub proof fn equals_by_value(a: Whole, b: Whole) {
  claim (a == b) == (a.value() == b.value())

  if a is :large(x) and b is :large(y) { x.value.equals_by_value(y.value) }
}
