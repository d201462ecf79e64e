// Whole numbers of any size. Nearly all of a tiling's numbers fit in an Int, and those are worked
// on without allocating.

import big

type Beyond = big.Integer where it.to_int() is none

// Each number has only one form, so `==` compares values.
pub type Whole = small(Int) | large(Box<Beyond>)

Whole is Shown {
  fn text(self) -> Text { @to_big().decimal() }
}

pub spec fn Whole.value(self) -> Int {
  match self {
    :small(number) => number
    :large(number) => number.value.value()
  }
}

pub fn Whole.from_big(take number: big.Integer) -> Whole {
  claim result.value() == (old number).value()

  if number.to_int() is some(fitting) { :small(fitting) } else { :large(Box.of(number)) }
}

pub fn Whole.to_big(self) -> big.Integer {
  claim result.value() == @value()

  match self {
    :small(number) => big.Integer.from_int(number)
    :large(number) => number.value
  }
}

pub fn Whole.is_zero(self) -> Bool {
  claim result == (@value() == 0)

  self is :small(0)
}

pub fn Whole.plus(self, other: Whole) -> Whole {
  claim result.value() == @value() + other.value()

  if self is :small(a) and other is :small(b) and a.checked_add(b) is some(sum) {
    return :small(sum)
  }

  Whole.from_big(@to_big().add(other.to_big()))
}

pub fn Whole.minus(self, other: Whole) -> Whole {
  claim result.value() == @value() - other.value()

  if self is :small(a) and other is :small(b) and a.checked_sub(b) is some(difference) {
    return :small(difference)
  }

  Whole.from_big(@to_big().sub(other.to_big()))
}

pub fn Whole.times(self, other: Whole) -> Whole {
  claim result.value() == @value() * other.value()

  if self is :small(a) and other is :small(b) and a.checked_mul(b) is some(product) {
    return :small(product)
  }

  Whole.from_big(@to_big().mul(other.to_big()))
}

pub fn Whole.negated(self) -> Whole {
  claim result.value() == -@value()

  Whole.small(0).minus(self)
}

// Divides, and rounds down.
pub fn Whole.over(self, divisor: Whole) -> Whole {
  require not divisor.is_zero()

  claim if divisor.value() > 0 {
    0 <= @value() - result.value() * divisor.value() < divisor.value()
  }

  if self is :small(a) and divisor is :small(b) and b > 0 { return :small(a.floor_div(b)) }
  division = @to_big().div_rem_floor(divisor.to_big()) else panic("the divisor isn't zero")
  Whole.from_big(division.quotient)
}

// Returns the greatest common divisor, which is never negative.
pub fn Whole.gcd(self, other: Whole) -> Whole {
  if self is :small(a) and other is :small(b) and min(a, b) > Int.min_value() {
    return :small(a.gcd(b))
  }

  Whole.from_big(@to_big().magnitude.gcd(other.to_big().magnitude).to_integer())
}
