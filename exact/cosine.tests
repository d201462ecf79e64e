test "cosines agree with square roots, to the last bits" {
  bits = each(0, 1, 64, 1000)
  one = Integer.from_int(1).shl(bits)
  root_two = one.mul(one).mul_int(2).magnitude.sqrt().to_integer()
  root_five = one.mul(one).mul_int(5).magnitude.sqrt().to_integer()
  expected = [one, root_five.add(one).shr(2), root_two.shr(1), one.shr(1).neg(), one.neg()]
  for i, found in cosines([0, 12, -15, 160, 60], 120, bits) {
    expect found.sub(expected[i]).to_int() is some(error) and error.abs() <= 1
  }
}
