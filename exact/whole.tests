test "a number that outgrows an Int comes back to the same form" {
  top = Whole.small(Int.max_value())
  beyond = top.plus(:small(1))
  expect "{beyond}" == "9223372036854775808"
  expect beyond.minus(:small(1)) == top
  expect Whole.small(0).minus(beyond) == :small(Int.min_value())
  expect beyond.times(beyond).over(beyond) == beyond
  expect Whole.small(Int.min_value()).gcd(:small(0)) == beyond
}

test "small numbers agree with big ones" (a: Int, b: Int) {
  (x, y) = (big.Integer.from_int(a), big.Integer.from_int(b))
  expect Whole.small(a).plus(:small(b)) == Whole.from_big(x.add(y))
  expect Whole.small(a).minus(:small(b)) == Whole.from_big(x.sub(y))
  expect Whole.small(a).times(:small(b)) == Whole.from_big(x.mul(y))
  expect Whole.small(a).gcd(:small(b)).to_big().magnitude == x.magnitude.gcd(y.magnitude)
}

test "a gcd beyond an Int agrees with big's own" (a: [Int; 2], b: [Int; 3], common: [Int; 2]) {
  (x, y) = (product(a).times(product(common)), product(b).times(product(common)))
  expect x.gcd(y).to_big() == x.to_big().magnitude.gcd(y.to_big().magnitude).to_integer()
}

fn product(factors: [Int]) -> Whole {
  var total = Whole.small(1)
  for factor in factors { total = total.times(:small(factor)) }
  total
}
