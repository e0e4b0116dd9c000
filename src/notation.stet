// What a written number stands for. Claims hold the code that reads or prints one to these
// definitions, and none of this is built.
import big
import ./exact { Ratio, ratio, whole }

pub spec fn is_digits(text: [u8]) -> Bool {
  every c in text { '0' <= c <= '9' }
}

// A whole number, such as 12.
pub spec fn read_whole(text: [u8]) -> Int? {
  if text.size > 0 and is_digits(text) { value_of_digits(text, 10) } else { none }
}

// A number that may have a point, such as 12, 0.001, .5 or 2.
pub spec fn read_decimal(text: [u8]) -> Ratio? {
  (units, after_point) = text.cut('.')
  decimals = after_point else []
  if units.size + decimals.size == 0 or not is_digits(units) or not is_digits(decimals) {
    return none
  }

  whole(value_of_digits(units, 10))
    .plus(ratio(value_of_digits(decimals, 10), big.power(10, decimals.size)))
}

// A decimal that may have an exponent, such as 2.5e-4 or 1E3.
pub spec fn read_scientific(text: [u8]) -> Ratio? {
  mark = text.find_where(c => c is 'e' | 'E') else return read_decimal(text)
  mantissa = try read_decimal(text[..mark])
  exponent = try parsed_int(text[mark + 1..])
  if not (-9999 <= exponent <= 9999) { return none }
  mantissa.times_ten_to_the(exponent)
}

// A schedule's constant, which is any of those, or a fraction such as 1/3.
pub spec fn read_constant(text: [u8]) -> Ratio? {
  (above, some(below)) = text.cut('/') else return read_scientific(text)
  numerator = try read_whole(above)
  denominator = try read_whole(below)
  if denominator == 0 { none } else { ratio(numerator, denominator) }
}

pub proof fn digits_join(first: [u8], second: [u8], radix: Int) {
  claim value_of_digits(first + second, radix)
    == value_of_digits(first, radix) * big.power(radix, second.size)
      + value_of_digits(second, radix)

  if second.size > 0 { digits_join(first, second[..second.size - 1], radix) }
}
