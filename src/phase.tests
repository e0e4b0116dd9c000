import ./constants { number }

test "a piece that heads the wrong way is refused" {
  expect Phase(:warmup(number("0.2"), number("0.1")), 1) fails :falling_warmup
  expect Phase(:step_decay(number("1"), number("1.01"), 1), 1) fails :growing_factor
  expect Phase(:polynomial_decay(number("0.1"), number("0.2"), 1), 1) fails :rising_polynomial
}
