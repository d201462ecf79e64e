// Cosines to any precision, for the comparisons that are too close for a float to settle.

import big { Integer }

// Each term of a series is off by at most a few hundred units, and there are fewer terms than bits,
// so this many extra bits absorb all the rounding.
const guard_bits = 64

// A far window needs the same few cosines for every sign, so the common ones are worked out when
// the package is built. They cover the regular polygons with 3, 4, 5, 6, 8, 10 and 12 sides, and
// have enough bits for the largest and smallest floats.
const stored_parts = 120
const stored_bits = 4096
const stored: List<Integer> = half_circle(stored_parts, stored_bits)

// Returns, for each numerator, the cosine of `numerator / denominator` of a turn, times 2^bits.
// Each is off by less than 2.
internal fn cosines(numerators: [Int], denominator: Int, bits: Size) -> List<Integer> {
  require denominator >= 1

  are_stored = numerators.all(numerator => numerator * stored_parts % denominator == 0)
  if are_stored and bits <= stored_bits {
    return numerators.map(numerator => {
      stored[folded(numerator * stored_parts / denominator, stored_parts)].shr(stored_bits - bits)
    })
  }

  // The half circle takes two series, and then as long as one more for each 64 parts of a turn.
  if numerators.size <= 2 + denominator / 64 { return from_series(numerators, denominator, bits) }
  all = half_circle(denominator, bits)
  numerators.map(numerator => all[folded(numerator, denominator)])
}

// Returns the numerator of the angle that has the same cosine, and is at most half a turn.
fn folded(numerator: Int, denominator: Int) -> Int {
  reduced = numerator.floor_mod(denominator)
  min(reduced, denominator - reduced)
}

// Returns the cosines of 0 to `parts / 2` parts of a turn. A series for each would be slow, so each
// comes from the two before it. The nth is then off by at most 3 n^2 units.
fn half_circle(parts: Int, bits: Size) -> List<Integer> {
  working_bits = bits + guard_bits
  var values = from_series([0, 1], parts, working_bits)
  for n in 2..=parts / 2 {
    values.push(values[1].mul(values[n - 1]).shr(working_bits - 1).sub(values[n - 2]))
  }

  values.map(value => value.shr(guard_bits))
}

fn from_series(numerators: [Int], denominator: Int, bits: Size) -> List<Integer> {
  working_bits = bits + guard_bits
  turn = full_turn(working_bits)
  numerators.map(numerator => {
    angle = divided(turn.mul_int(folded(numerator, denominator)), denominator)
    cosine(angle, working_bits).shr(guard_bits)
  })
}

// Sums the Taylor series, for an angle from 0 to pi.
fn cosine(angle: Integer, bits: Size) -> Integer {
  square = angle.mul(angle).shr(bits)
  var term = Integer.from_int(1).shl(bits), sum = Integer.from_int(0), index = 0
  while not term.is_zero() {
    sum = if index % 2 == 0 { sum.add(term) } else { sum.sub(term) }
    index += 1
    term = divided(term.mul(square).shr(bits), (2 * index - 1) * 2 * index)
  }

  sum
}

// Returns 2 pi, by Machin's formula.
fn full_turn(bits: Size) -> Integer {
  inverse_arctangent(5, bits).mul_int(32).sub(inverse_arctangent(239, bits).mul_int(8))
}

// Returns the arctangent of 1 / n.
fn inverse_arctangent(n: Int, bits: Size) -> Integer {
  var power = divided(Integer.from_int(1).shl(bits), n), sum = Integer.from_int(0), index = 0
  while not power.is_zero() {
    term = divided(power, 2 * index + 1)
    sum = if index % 2 == 0 { sum.add(term) } else { sum.sub(term) }
    index += 1
    power = divided(power, n * n)
  }

  sum
}

fn divided(number: Integer, divisor: Int) -> Integer {
  division = number.div_rem_floor(Integer.from_int(divisor)) else panic("the divisor is positive")
  division.quotient
}
