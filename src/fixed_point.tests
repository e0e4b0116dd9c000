test "a format's name reads back" (format: Format) { expect Format.parse(format.name()) == format }

test "a format has 1 to 128 bits, of which at most 64 are fraction bits" {
  expect Format.parse("UQ64.64") == Format { integer_bits: 64, fraction_bits: 64 }
  expect Format.parse(each("UQ0.0", "UQ0.65", "UQ65.64", "UQ129.0", "Q1.15", "UQ16")) is none
}

test "the integer bits may be negative, but not -0" {
  expect Format.parse("UQ-1.8") == Format { integer_bits: -1, fraction_bits: 8 }
  expect Format.parse("UQ-63.64") == Format { integer_bits: -63, fraction_bits: 64 }
  expect Format.parse(each("UQ-0.8", "UQ-00.8", "UQ-.8", "UQ--1.8", "UQ+1.8", "UQ9.-1")) is none
  expect Format.parse(each("UQ-8.8", "UQ-9.8", "UQ-64.64", "UQ-1.65")) is none
}

test "the largest entry fits, and the next one overflows" (format: Format) {
  one = Nat.from_u64(1)
  limit = one.shl(format.bits())
  largest = limit.checked_sub(one) else panic("a power of two is at least 1")
  expect format.to_word(largest) == u128.max_value.shr(128 - format.bits())
  expect format.to_word(limit) is none
}

test "an entry's decimal value is exact" {
  expect Format { integer_bits: 8, fraction_bits: 0 }.decimal(U128 { low: 100 }) == "100"
  expect Format { integer_bits: 8, fraction_bits: 4 }.decimal(U128 { low: 160 }) == "10"
  expect Format { integer_bits: 0, fraction_bits: 4 }.decimal(u128.zero) == "0"
  expect Format { integer_bits: 128, fraction_bits: 0 }.decimal(u128.max_value)
    == "340282366920938463463374607431768211455"
  expect Format { integer_bits: 64, fraction_bits: 64 }.decimal(U128 { high: 2, low: 1 })
    == "2.0000000000000000000542101086242752217003726400434970855712890625"
}

test "an entry's hex digits are as many as its format needs" (format: Format, high: u64, low: u64) {
  entry = U128 { high, low }.shr(128 - format.bits())
  expect format.hex(entry) == entry.hex(format.bits().ceil_div(4))
}
