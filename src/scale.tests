import ./constants { is_same_number }

test "a scale is written like any constant, and multiplies exactly" {
  (text, numerator, denominator) =
    each(("2", 6, 7), ("1/3", 1, 7), ("0.25", 3, 28), ("1e-2", 3, 700), ("1.0", 3, 7))
  product = Scale.parse(text).times(Fraction.of(3, 7))
  expect is_same_number(product, Fraction.of(u64(numerator), u64(denominator)))
}

test "a scale has to be a constant that's greater than 0" {
  expect Scale.parse(
    each("0", "0.0", "0/3", "0e5", "-1", "+2", "2x", "1/0", "", "1e10000")
  ) fails BadScale { .. }
  expect Scale.parse(each("1e-9999", "1e9999")) succeeds
}
