// What proofs need to know about divisors, for numbers of any size.

// `every factor: Factor` has no limit, where `every factor: Int` stops at 64 bits.
pub spec data Factor { value: Int }

pub spec fn divides(factor: Int, number: Int) -> Bool {
  opaque

  factor > 0 and number % factor == 0
}

// Whether `gcd` is a multiple of just the factors that the two numbers have in common.
pub spec fn is_gcd(gcd: Int, a: Int, b: Int) -> Bool {
  gcd >= 0 and (gcd == 0) == (a == 0 and b == 0) and have_same_factors(gcd, 0, a, b)
}

pub spec fn have_same_factors(a: Int, b: Int, c: Int, d: Int) -> Bool {
  (a == 0 and b == 0) == (c == 0 and d == 0) and every factor: Factor {
    (divides(factor.value, a) and divides(factor.value, b))
      == (divides(factor.value, c) and divides(factor.value, d))
  }
}

proof fn multiple(factor: Int, times: Int, number: Int) {
  require factor > 0, number == factor * times

  claim divides(factor, number) and number / factor == times
}

proof fn quotient(factor: Int, number: Int) {
  require divides(factor, number)

  claim factor > 0 and number == factor * (number / factor)
}

proof fn combination(factor: Int, a: Int, b: Int, times: Int) {
  claim if divides(factor, a) and divides(factor, b) { divides(factor, a + times * b) }
}

pub proof fn euclid_step(a: Int, b: Int, times: Int, remainder: Int) {
  require a == times * b + remainder

  claim have_same_factors(b, remainder, a, b)
}

pub proof fn int_gcd(a: Int, b: Int) {
  require Int.min_value() < a <= Int.max_value(), Int.min_value() < b <= Int.max_value()

  claim is_gcd(a.gcd(b), a, b)
}

spec fn divides_all(factor: Int, first: Int, rest: [Int]) -> Bool {
  divides(factor, first) and every number in rest { divides(factor, number) }
}

// Whether the numbers have no common factor but 1.
pub spec fn are_coprime(first: Int, rest: [Int]) -> Bool {
  opaque

  every factor: Factor {
    if divides_all(factor.value, first, rest) { factor.value == 1 }
  }
}

pub spec fn is_gcd_of_all(gcd: Int, first: Int, rest: [Int]) -> Bool {
  gcd > 0 and divides_all(gcd, first, rest) and every factor: Factor {
    if divides_all(factor.value, first, rest) { divides(factor.value, gcd) }
  }
}

// Once a gcd is down to 1, it stays there.
pub proof fn gcd_of_one_more(before: Int, after: Int, first: Int, rest: [Int], done: Int) {
  require 0 <= done < rest.size, is_gcd_of_all(before, first, rest[..done])
  require (before == 1 and after == 1) or is_gcd(after, before, rest[done])

  claim is_gcd_of_all(after, first, rest[..done + 1])

  multiple(after, 1, after)
  multiple(after, 0, 0)
}

// Whether the divisor goes into all the numbers, and leaves them with no common factor.
pub spec fn leaves_coprime(divisor: Int, first: Int, rest: [Int]) -> Bool {
  divisor > 0
    and first / divisor * divisor == first
    and (every number in rest { number / divisor * divisor == number })
    and are_coprime(first / divisor, rest.map(number => number / divisor))
    and if divisor == 1 { are_coprime(first, rest) }
}

pub proof fn gcd_leaves_coprime(gcd: Int, first: Int, rest: [Int]) {
  require is_gcd_of_all(gcd, first, rest)

  claim leaves_coprime(gcd, first, rest)

  (first_left, rest_left) = (first / gcd, rest.map(number => number / gcd))
  prove every factor: Factor {
    if divides_all(factor.value, first_left, rest_left) { factor.value == 1 }
  } by {
    // A factor that was left over would make a larger common divisor.
    scaled(factor.value, first_left, gcd)
  }
}

proof fn scaled(factor: Int, number: Int, scale: Int) {
  require divides(factor, number), scale > 0

  claim divides(factor * scale, number * scale)
}

// Fractions that are in lowest terms together have the least denominator that they can have.
proof fn least_denominator(lowest: Int, numerators: [Int], other: Int) {
  decreases other
  require lowest > 0, other > 0, are_coprime(lowest, numerators)
  require every number in numerators { divides(lowest, number * other) }

  claim lowest <= other

  (times, left) = (lowest / other, lowest % other)
  if other < lowest and left > 0 {
    prove every number in numerators { divides(lowest, number * left) } by {
      multiple(lowest, number, number * lowest)
      combination(lowest, number * lowest, number * other, -times)
      prove number * left == number * lowest + -times * (number * other)
    }

    least_denominator(lowest, numerators, left)
  } else if other < lowest {
    common = Factor { value: times }
    multiple(times, other, lowest)
    prove every number in numerators { divides(times, number) } by {
      quotient(lowest, number * other)
      prove number == times * (number * other / lowest)
      multiple(times, number * other / lowest, number)
    }

    prove divides_all(common.value, lowest, numerators)
  }
}

// There's one way to write a list of fractions in lowest terms over one denominator.
pub proof fn lowest_terms_are_unique(a: Int, over_a: [Int], b: Int, over_b: [Int]) {
  require a > 0, b > 0, are_coprime(a, over_a), are_coprime(b, over_b)
  require over_a.size == over_b.size and every i, number in over_a { number * b == over_b[i] * a }

  claim a == b and over_a == over_b

  least_denominator(a, over_a, b)
  least_denominator(b, over_b, a)
}
