test "cosines agree with square roots, to the last bits" {
  bits = each(0, 1, 64, 1000)
  one = Integer.from_int(1).shl(bits)
  root_two = one.mul(one).mul_int(2).magnitude.sqrt().to_integer()
  root_five = one.mul(one).mul_int(5).magnitude.sqrt().to_integer()
  expected = [one, root_five.add(one).shr(2), root_two.shr(1), one.shr(1).neg(), one.neg()]
  for i, found in cosines([0, 12, -15, 160, 60], 120, bits) {
    expect found.sub(expected[i]).to_int() is some(error) and error.abs() <= 1
  }
}

test "each stored cosine is the one that the series gives" {
  bits = each(0, 100, stored_bits)
  numerators = List.filled_by(stored_parts / 2 + 1, parts => parts)
  expect agree(cosines(numerators, stored_parts, bits), from_series(numerators, stored_parts, bits))
}

test "a cosine is the same whether or not it's stored" (numerators: [i8; 2], parts: u8) {
  (given, denominator) = (numerators.map(numerator => Int(numerator)), Int(parts) + 1)
  expect agree(cosines(given, denominator, 80), from_series(given, denominator, 80))
}

test "an angle is looked up however it's written, and beyond the stored bits too" {
  (denominator, bits) = each((20, 80), (48, 80), (360, 80), (5, stored_bits + 1))
  for numerator in -denominator..=2 * denominator {
    expect agree(
      cosines([numerator], denominator, bits),
      from_series([numerator], denominator, bits),
    )
  }
}

test "cosines are the same whether they're asked for together or one at a time" {
  (denominator, bits) = (each(1, 2, 7, 404, 2880), each(0, 130))
  numerators = List.filled_by(denominator + 4, i => i - 2)
  expect agree(cosines(numerators, denominator, bits), from_series(numerators, denominator, bits))
}

fn agree(found: [Integer], expected: [Integer]) -> Bool {
  found.size == expected.size and found.size.all_below(i => {
    found[i].sub(expected[i]).to_int() is some(error) and error.abs() <= 1
  })
}
