// The claims on symmetry call `negated` and `conjugate`, so they'd share a mistake in either.
const sign_bit: u64 = 1 << 63

fn with_other_sign(bits: u64) -> u64 {
  if bits == 0 or bits == nan_bits { bits } else { bits ^ sign_bit }
}

test "negating flips both signs, and conjugating only the imaginary one" {
  numbers = [
    0.0,
    -0.0,
    1.5,
    -1.5,
    5e-324,
    F64.max_value(),
    -F64.infinity(),
    F64.from_bits(nan_bits),
  ]
  value = Value(each(numbers), each(numbers))
  (real, imaginary) = (value.real_bits, value.imaginary_bits)
  expect value.negated()
    == Value { real_bits: with_other_sign(real), imaginary_bits: with_other_sign(imaginary) }
  expect value.conjugate() == Value { real_bits: real, imaginary_bits: with_other_sign(imaginary) }
}

test "values are equal exactly when their numbers are, or both are NaN" (a: u64, flipped: u8) {
  (x, y) = (F64.from_bits(a), F64.from_bits(a ^ (u64(1) << (flipped % 64))))
  are_equal = x == y or (x.is_nan() and y.is_nan())
  expect (Value(x) == Value(y)) == are_equal and (Value(1.0, x) == Value(1.0, y)) == are_equal
  expect Value(x).is_zero() == (x == 0.0) and Value(0.0, x).is_zero() == (x == 0.0)
}
