import ./constants { is_same_number, number }

fn reads_as(text: Str, numerator: u64, denominator: u64) -> Bool {
  is_same_number(number(text), Fraction.of(numerator, denominator))
}

test "each way of writing a constant is read exactly" {
  expect reads_as("0", 0, 1)
  expect reads_as("12", 12, 1)
  expect reads_as("1/3", 1, 3)
  expect reads_as("0.1", 1, 10)
  expect reads_as(".5", 1, 2)
  expect reads_as("2.", 2, 1)
  expect reads_as("3e-4", 3, 10_000)
  expect reads_as("2.5E-4", 1, 4000)
  expect reads_as("1.25e+1", 25, 2)
  expect reads_as("1.5e3", 1500, 1)
  expect not reads_as("0.3333333333333333333333333333333333333333333", 1, 3)
}

test "any fraction reads back" (numerator: u64, denominator: u64) {
  if denominator == 0 {
    expect Fraction.parse("{numerator}/0") fails :malformed
  } else {
    expect reads_as("{numerator}/{denominator}", numerator, denominator)
  }
}

test "a constant may have more digits than `big` reads by default" {
  expect reads_as("0.5{"0".repeat(6000)}", 1, 2)
  expect reads_as("0.{"0".repeat(6000)}25e6001", 5, 2)
}

test "what isn't a constant is refused" {
  text =
    each("", ".", "-1", "+1", "1/", "/2", "1/2/3", "0.5/2", "1.2.3", "e3", "1e", "1e1.5", "nan")
  expect Fraction.parse(text) fails :malformed
  expect Fraction.parse(
    each("1e2E3", "1E2e3", "1e2/3", "1/2e3", ".e1", "1_000", "٣", "é1e1")
  ) fails :malformed
}

test "an exponent is from -9999 to 9999, however many digits it has" {
  expect Fraction.parse(each("1e9999", "1e-9999", "1e-00001")) succeeds
  expect Fraction.parse(
    each("1e10000", "1e-10000", "1e-9223372036854775808")
  ) fails :excessive_exponent(_)
}

test "a shifted floor rounds down" {
  expect Fraction.of(2, 3).shifted_floor(4) == Nat.from_u64(10)
  expect Fraction.of(3, 4).shifted_floor(2) == Nat.from_u64(3)
  expect Fraction.of(1, 3).shifted_floor(64) == Nat.from_u64(0x5555_5555_5555_5555)
}
