// Cosines to any precision, for the comparisons that are too close for a float to settle.

import big { Integer }

// Each term of a series is off by at most a few hundred units, and there are fewer terms than bits,
// so this many extra bits absorb all the rounding.
const guard_bits = 64

// Returns, for each numerator, the cosine of `numerator / denominator` of a turn, times 2^bits.
// Each is off by less than 2.
internal fn cosines(numerators: [Int], denominator: Int, bits: Size) -> List<Integer> {
  require denominator >= 1

  working_bits = bits + guard_bits
  turn = full_turn(working_bits)
  numerators.map(numerator => {
    reduced = numerator.floor_mod(denominator)
    angle = divided(turn.mul_int(min(reduced, denominator - reduced)), denominator)
    cosine(angle, working_bits).shr(guard_bits)
  })
}

// Sums the Taylor series, for an angle from 0 to pi.
fn cosine(angle: Integer, bits: Size) -> Integer {
  square = angle.mul(angle).shr(bits)
  var term = Integer.from_int(1).shl(bits), sum = Integer.from_int(0), index = 0
  while not term.is_zero() {
    sum = if index % 2 == 0 { sum.add(term) } else { sum.sub(term) }
    index += 1
    term = divided(term.mul(square).shr(bits), (2 * index - 1) * 2 * index)
  }

  sum
}

// Returns 2 pi, by Machin's formula.
fn full_turn(bits: Size) -> Integer {
  inverse_arctangent(5, bits).mul_int(32).sub(inverse_arctangent(239, bits).mul_int(8))
}

// Returns the arctangent of 1 / n.
fn inverse_arctangent(n: Int, bits: Size) -> Integer {
  var power = divided(Integer.from_int(1).shl(bits), n), sum = Integer.from_int(0), index = 0
  while not power.is_zero() {
    term = divided(power, 2 * index + 1)
    sum = if index % 2 == 0 { sum.add(term) } else { sum.sub(term) }
    index += 1
    power = divided(power, n * n)
  }

  sum
}

fn divided(number: Integer, divisor: Int) -> Integer {
  division = number.div_rem_floor(Integer.from_int(divisor)) else panic("the divisor is positive")
  division.quotient
}
