// Unsigned fixed-point formats. UQ2.30 has 2 integer bits and 30 fraction bits.
import big { Nat }
import u128 { U128 }
import ./notation { hex_digits }

pub type IntegerBits = Int where 0 <= it <= 128
pub type FractionBits = Int where 0 <= it <= 64

pub data Format { integer_bits: IntegerBits, fraction_bits: FractionBits }
  where 1 <= integer_bits + fraction_bits <= 128

pub fn Format.parse(text: Str) -> Format? {
  (integer, some(fraction)) = (try text.strip_prefix("UQ")).cut('.') else return none
  integer_bits = try IntegerBits.of(try integer.parse_digits(10))
  fraction_bits = try FractionBits.of(try fraction.parse_digits(10))
  if not (1 <= integer_bits + fraction_bits <= 128) { return none }
  Format { integer_bits, fraction_bits }
}

pub fn Format.name(self) -> Text { "UQ{@integer_bits}.{@fraction_bits}" }
pub fn Format.bits(self) -> Int { @integer_bits + @fraction_bits }

// An entry is stored in the smallest machine word that holds it, so that a table loads as an array.
pub fn Format.word_bytes(self) -> Int {
  claim result is 1 | 2 | 4 | 8 | 16
  claim @integer_bits + @fraction_bits <= 8 * result
  claim result == 1 or @integer_bits + @fraction_bits > 4 * result  // Half the size would not do.

  match @bits() {
    1..=8 => 1
    9..=16 => 2
    17..=32 => 4
    33..=64 => 8
    else => 16
  }
}

pub spec fn Format.holds(self, entry: Int) -> Bool {
  0 <= entry < big.power(2, @integer_bits + @fraction_bits)
}

// Returns none if the entry overflows this format.
pub fn Format.fit(self, entry: Nat) -> U128? {
  claim (result is not none) == @holds(entry.value())
  claim if result is some(word) { word.value() == entry.value() }

  prove if @holds(entry.value()) { big.bit_size(entry.value()) <= @bits() } by {
    big.bit_size_at_most(entry.value(), @bits())
  }

  if entry.bit_length() > @bits() { return none }
  limbs = entry.low_limbs(2)
  U128 { high: limbs[1], low: limbs[0] }
}

// An entry is written with the fewest hex digits that hold any entry of its format.
pub spec fn Format.hex_width(self) -> Int { (@integer_bits + @fraction_bits + 3) / 4 }

pub fn Format.hex(self, entry: U128) -> Text {
  proved require @holds(entry.value())
  claim result == hex_digits(entry.value(), @hex_width())
  claim value_of_digits(result, 16) == entry.value()

  // U128.hex would give the same digits, but claims nothing about them.
  width = @bits().ceil_div(4)
  proof big.power_of_two_is_monotonic(@bits(), 4 * width)
  if width <= 16 {
    proof big.power_of_two_is_shift(4 * width)
    digits = entry.low.hex(width)
    proof notation.hex_is_unique(digits)
    return digits
  }

  proof big.exponents_add(2, 64, 4 * (width - 16))
  proof big.power_of_two_is_shift(64)
  proof big.power_of_two_is_shift(4 * (width - 16))
  high = entry.high.hex(width - 16)
  low = entry.low.hex(16)
  prove high.size == width - 16 and low.size == 16
  prove big.power(16, 16) == 1 << 64
  proof notation.digits_join(high, low, 16)
  proof notation.hex_is_unique(high + low)
  high + low
}

// The number that an entry stands for. It's exact, since entry / 2^n is entry * 5^n / 10^n.
pub fn Format.decimal(self, entry: U128) -> Text {
  scaled = Nat.from_limbs([entry.low, entry.high]).mul(Nat.from_u64(5).pow(@fraction_bits))
  digits = scaled.decimal().pad_start(@fraction_bits + 1, '0')
  if @fraction_bits == 0 { return digits }
  point = digits.size - @fraction_bits
  "{digits[..point]}.{digits[point..]}".without_trailing_zeros()
}
