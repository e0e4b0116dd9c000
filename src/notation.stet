// What a written number stands for. Claims hold the code that reads or prints one to these
// definitions, and none of this is built.
import big
import ./exact { Ratio, ratio, whole }

pub spec fn is_digits(text: [u8]) -> Bool {
  every c in text { '0' <= c <= '9' }
}

// A whole number, such as 12.
pub spec fn read_whole(text: [u8]) -> Int? {
  if text.size > 0 and is_digits(text) { value_of_digits(text, 10) } else { none }
}

// A whole number that may be negative, such as -11, though not -0.
pub spec fn read_signed(text: [u8]) -> Int? {
  if not text.starts_with("-") { return read_whole(text) }
  size = try read_whole(text[1..])
  if size == 0 { none } else { -size }
}

// A number that may have a point, such as 12, 0.001, .5 or 2.
pub spec fn read_decimal(text: [u8]) -> Ratio? {
  (units, after_point) = text.cut('.')
  decimals = after_point else []
  if units.size + decimals.size == 0 or not is_digits(units) or not is_digits(decimals) {
    return none
  }

  whole(value_of_digits(units, 10))
    .plus(ratio(value_of_digits(decimals, 10), big.power(10, decimals.size)))
}

// A decimal that may have an exponent, such as 2.5e-4 or 1E3.
pub spec fn read_scientific(text: [u8]) -> Ratio? {
  mark = text.find_where(c => c is 'e' | 'E') else return read_decimal(text)
  mantissa = try read_decimal(text[..mark])
  exponent = try parsed_int(text[mark + 1..])
  if not (-9999 <= exponent <= 9999) { return none }
  mantissa.times_ten_to_the(exponent)
}

// A schedule's constant, which is any of those, or a fraction such as 1/3.
pub spec fn read_constant(text: [u8]) -> Ratio? {
  (above, some(below)) = text.cut('/') else return read_scientific(text)
  numerator = try read_whole(above)
  denominator = try read_whole(below)
  if denominator == 0 { none } else { ratio(numerator, denominator) }
}

pub spec fn is_hex(text: [u8]) -> Bool {
  every c in text { c is '0'..='9' | 'a'..='f' }
}

// The lowest `count` hex digits of a number, in lower case.
pub spec fn hex_digits(number: Int, count: Int) -> [u8] {
  claim result.size == max(count, 0) and is_hex(result)
  decreases count

  if count <= 0 { return [] }
  hex_digits(number.floor_div(16), count - 1) + ["0123456789abcdef".bytes[number.floor_mod(16)]]
}

pub proof fn hex_reads_back(number: Int, count: Int) {
  require count >= 0, 0 <= number < big.power(16, count)

  claim value_of_digits(hex_digits(number, count), 16) == number

  if count > 0 { hex_reads_back(number.floor_div(16), count - 1) }
}

// Hex digits that have the right value can only be these.
pub proof fn hex_is_unique(text: [u8]) {
  require is_hex(text)

  claim text == hex_digits(value_of_digits(text, 16), text.size)

  if text.size > 0 { hex_is_unique(text[..text.size - 1]) }
}

pub proof fn digits_join(first: [u8], second: [u8], radix: Int) {
  claim value_of_digits(first + second, radix)
    == value_of_digits(first, radix) * big.power(radix, second.size)
      + value_of_digits(second, radix)

  if second.size > 0 { digits_join(first, second[..second.size - 1], radix) }
}

pub proof fn zeros_are_worth_nothing(text: [u8]) {
  require every c in text { c == '0' }

  claim value_of_digits(text, 10) == 0
}
