// Unsigned fixed-point formats. UQ2.30 has 2 integer bits and 30 fraction bits. UQ-11.27 has
// 16 bits in all, and holds values below 2^-11.
import big { Nat }
import u128 { U128 }
import ./exact { ratio }
import ./notation { hex_digits, is_digits, read_decimal, read_signed, read_whole }

pub type IntegerBits = Int where -63 <= it <= 128
pub type FractionBits = Int where 0 <= it <= 64
pub type Width = Int where 1 <= it <= 128

pub data Format { integer_bits: IntegerBits, fraction_bits: FractionBits }
  where 1 <= integer_bits + fraction_bits <= 128

pub spec fn Format.is_spelled(self, text: [u8]) -> Bool {
  text.starts_with("UQ")
    and text[2..].cut('.') is (integer, some(fraction))
    and read_signed(integer) == @integer_bits
    and read_whole(fraction) == @fraction_bits
}

pub fn Format.parse(text: Str) -> Format? {
  claim every format: Format { (result == some(format)) == format.is_spelled(text) }

  (integer, some(fraction)) = (try text.strip_prefix("UQ")).cut('.') else return none
  integer_bits = try IntegerBits.of(try parse_signed(integer))
  fraction_bits = try FractionBits.of(try fraction.parse_digits(10))
  if not (1 <= integer_bits + fraction_bits <= 128) { return none }
  Format { integer_bits, fraction_bits }
}

fn parse_signed(text: Str) -> Int? {
  digits = text.strip_prefix("-") else return text.parse_digits(10)
  size = try digits.parse_digits(10)
  if size == 0 { none } else { -size }
}

pub fn Format.name(self) -> Text { "UQ{@integer_bits}.{@fraction_bits}" }
pub fn Format.bits(self) -> Int { @integer_bits + @fraction_bits }

// An entry is stored in the smallest machine word that holds it, so that a table loads as an array.
pub fn Format.word_bytes(self) -> Int {
  claim result is 1 | 2 | 4 | 8 | 16
  claim @integer_bits + @fraction_bits <= 8 * result
  claim result == 1 or @integer_bits + @fraction_bits > 4 * result  // Half the size would not do.

  match @bits() {
    1..=8 => 1
    9..=16 => 2
    17..=32 => 4
    33..=64 => 8
    else => 16
  }
}

pub spec fn Format.holds(self, entry: Int) -> Bool {
  0 <= entry < big.power(2, @integer_bits + @fraction_bits)
}

// Returns the entry as it's stored, or none if it overflows this format.
pub fn Format.to_word(self, entry: Nat) -> U128? {
  claim (result is not none) == @holds(entry.value())
  claim if result is some(word) { word.value() == entry.value() }

  prove if @holds(entry.value()) { big.bit_size(entry.value()) <= @bits() } by {
    big.bit_size_at_most(entry.value(), @bits())
  }

  if entry.bit_length() > @bits() { return none }
  limbs = entry.low_limbs(2)
  U128 { high: limbs[1], low: limbs[0] }
}

// An entry is written with the fewest hex digits that hold any entry of its format.
pub spec fn Format.hex_width(self) -> Int { (@integer_bits + @fraction_bits + 3) / 4 }

pub fn Format.hex(self, entry: U128) -> Text {
  proved require @holds(entry.value())
  claim result == hex_digits(entry.value(), @hex_width())
  claim value_of_digits(result, 16) == entry.value()

  width = @bits().ceil_div(4)
  digits = entry.hex(width)

  // The entry fits its format, so it needs no more digits than that.
  proof if width <= 16 {
    big.power_of_two_is_shift(4 * width)
  } else {
    big.exponents_add(2, 64, 4 * (width - 16))
    big.power_of_two_is_shift(4 * (width - 16))
  }

  prove digits.size == width

  // The last 16 digits are the low half's, and the rest are the high half's.
  prove if entry.high != 0 { value_of_digits(digits, 16) == entry.value() } by {
    notation.digits_join(digits[..width - 16], digits[width - 16..], 16)
  }

  proof notation.hex_is_unique(digits)
  digits
}

// The number that an entry stands for. It's exact, since entry / 2^n is entry * 5^n / 10^n.
pub fn Format.decimal(self, entry: U128) -> Text {
  claim @is_decimal_for(result, entry.value())

  digits = Nat.from_limbs([entry.low, entry.high]).mul(Nat.from_u64(5).pow(@fraction_bits))
  prove digits.value() == entry.value() * big.power(5, @fraction_bits)
  proof tens_are_twos_and_fives(@fraction_bits)
  with_point(digits, @fraction_bits)
}

pub spec fn Format.is_decimal_for(self, text: [u8], entry: Int) -> Bool {
  read_decimal(text) is some(number)
    and number.is_same_number(ratio(entry, big.power(2, @fraction_bits)))
}

// Writes number / 10^places, with no zeros at the end of its decimals.
fn with_point(number: Nat, places: FractionBits) -> Text {
  claim read_decimal(result) is some(written)
    and written.is_same_number(ratio(number.value(), big.power(10, places)))

  digits = number.decimal().pad_start(places + 1, '0')
  proof padding_keeps_value(number.value(), places + 1)
  point = digits.size - places
  units = digits[..point]
  decimals = digits[point..].trim_end_chars("0")
  proof trimming_keeps_value(units, decimals, digits[point + decimals.size..])
  prove digits == units + decimals + digits[point + decimals.size..]
  proof cut_join(units, '.', decimals)
  if decimals.is_empty() { units } else { "{units}.{decimals}" }
}

proof fn tens_are_twos_and_fives(exponent: Int) {
  claim big.power(10, exponent) == big.power(2, exponent) * big.power(5, exponent)
}

proof fn padding_keeps_value(number: Int, width: Int) {
  require number >= 0

  spec padded = decimal(number).pad_start(width, '0')

  claim is_digits(padded) and value_of_digits(padded, 10) == number

  zeros = repeated_byte('0', width - decimal(number).char_count())
  notation.zeros_are_worth_nothing(zeros)
  notation.digits_join(zeros, decimal(number), 10)
}

proof fn trimming_keeps_value(units: [u8], decimals: [u8], zeros: [u8]) {
  require every c in zeros { c == '0' }

  spec denominator = big.power(10, decimals.size)

  claim ratio(value_of_digits(units, 10) * denominator + value_of_digits(decimals, 10), denominator)
    .is_same_number(
      ratio(
        value_of_digits(units + decimals + zeros, 10),
        big.power(10, decimals.size + zeros.size),
      )
    )

  notation.zeros_are_worth_nothing(zeros)
  notation.digits_join(units, decimals, 10)
  big.exponents_add(10, decimals.size, zeros.size)
}
