// What proofs need to know about divisors, for numbers of any size.

// `every factor: Factor` has no limit, where `every factor: Int` stops at 64 bits.
pub spec data Factor { value: Int }

pub spec fn divides(factor: Int, number: Int) -> Bool {
  opaque

  factor > 0 and number % factor == 0
}

// Whether `gcd` is a multiple of just the factors that the two numbers have in common.
pub spec fn is_gcd(gcd: Int, a: Int, b: Int) -> Bool {
  gcd >= 0 and (gcd == 0) == (a == 0 and b == 0) and have_same_factors(gcd, 0, a, b)
}

pub spec fn have_same_factors(a: Int, b: Int, c: Int, d: Int) -> Bool {
  (a == 0 and b == 0) == (c == 0 and d == 0) and every factor: Factor {
    (divides(factor.value, a) and divides(factor.value, b))
      == (divides(factor.value, c) and divides(factor.value, d))
  }
}

pub proof fn multiple(factor: Int, times: Int, number: Int) {
  require factor > 0, number == factor * times

  claim divides(factor, number) and number / factor == times
}

pub proof fn quotient(factor: Int, number: Int) {
  require divides(factor, number)

  claim factor > 0 and number == factor * (number / factor)
}

pub proof fn combination(factor: Int, a: Int, b: Int, times: Int) {
  claim if divides(factor, a) and divides(factor, b) { divides(factor, a + times * b) } by {
    quotient(factor, a)
    quotient(factor, b)
    multiple(factor, a / factor + times * (b / factor), a + times * b)
  }
}

pub proof fn transitive(a: Int, b: Int, c: Int) {
  claim if divides(a, b) and divides(b, c) { divides(a, c) } by {
    quotient(a, b)
    quotient(b, c)
    multiple(a, b / a * (c / b), c)
  }
}

pub proof fn euclid_step(a: Int, b: Int, times: Int, remainder: Int) {
  require a == times * b + remainder

  claim have_same_factors(b, remainder, a, b)

  prove every factor: Factor {
    (divides(factor.value, b) and divides(factor.value, remainder))
      == (divides(factor.value, a) and divides(factor.value, b))
  } by {
    combination(factor.value, remainder, b, times)
    combination(factor.value, a, b, -times)
  }
}

pub proof fn int_gcd(a: Int, b: Int) {
  require Int.min_value() < a <= Int.max_value(), Int.min_value() < b <= Int.max_value()

  claim is_gcd(a.gcd(b), a, b)

  prove every factor: Factor {
    if divides(factor.value, a.gcd(b)) { divides(factor.value, a) and divides(factor.value, b) }
  } by {
    transitive(factor.value, a.gcd(b), a)
    transitive(factor.value, a.gcd(b), b)
  }

  prove every factor: Factor {
    if divides(factor.value, a) and divides(factor.value, b) { divides(factor.value, a.gcd(b)) }
  } by {
    cases factor.value <= Int.max_value()
  }
}

pub proof fn signs_ignored(a: Int, b: Int) { claim have_same_factors(max(a, -a), max(b, -b), a, b) }
