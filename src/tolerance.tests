import ./constants { number }
import ./phase { Piece }

fn within(share: Str, above: Str = "0") -> Tolerance {
  Tolerance.of(number(share), number(above)) else panic("the test's share is below 1")
}

fn constant(value: Str) -> Phase { Phase(:constant(number(value)), 1) }

fn first_coarse(tolerance: Tolerance, phase: Phase, bits: Size) -> Size? {
  tolerance.first_coarse_step(Curve(phase, bits), 0)
}

test "the share has to be below 1" {
  expect Tolerance.of(number(each("1", "7/7", "1.01")), number("0")) is none
  expect Tolerance.of(number(each("0", "0.999")), number("5")) is not none
}

// With 4 fraction bits, 1/3 becomes 5/16, which is short by 1/16 of it.
test "losing exactly the share passes" {
  expect first_coarse(within("1/16"), constant("1/3"), 4) is none
  expect first_coarse(within("0.06249999999999999999999999"), constant("1/3"), 4) == 0
}

test "a value that's exactly `above` is excused" {
  expect first_coarse(within("0", above: "1/3"), constant("1/3"), 4) is none
  expect first_coarse(within("0", above: "0.3333333333333333333333"), constant("1/3"), 4) == 0
}

test "a value of 0 loses nothing, and one that underflows loses all" {
  expect first_coarse(within("0"), constant("0"), 0) is none
  expect first_coarse(within("0.999"), constant("1e-9999"), 64) == 0
}

test "a warmup can be too coarse after steps that weren't" {
  // The values are 0, 3/8, 6/8, 9/8, 12/8, 15/8, 18/8 and 21/8.
  warmup = Phase(:warmup(number("0"), number("3")), 8)
  expect first_coarse(within("1/3"), warmup, 0) == 1
  expect first_coarse(within("1/3", above: "3/4"), warmup, 0) == 5
  expect first_coarse(within("7/15", above: "3/4"), warmup, 0) is none
}

test "a decay that never quite reaches `to` isn't exact, and isn't excused by it" {
  decay = Phase(:polynomial_decay(number("1"), number("1/2"), Size.max_items()), 4)
  expect first_coarse(within("0", above: each("0", "1/2")), decay, 64) == 1
  expect first_coarse(within("1e-30"), decay, 1) is none
  expect first_coarse(within("0", above: "0.500000000000000000000000000001"), decay, 1) is none
}

test "a long run of one entry isn't tried a step at a time" {
  most = Size.max_items()
  expect first_coarse(within("0"), Phase(:step_decay(number("1e99"), number("1.0"), 1), most), 0)
    is none
  resting = Phase(:polynomial_decay(number("1"), number("1/2"), most), 1_000_000_000)
  expect first_coarse(within("1e-999"), resting, 1) is none
}

test "the bits that are needed are the fewest that do for every phase" {
  expect within("0").needed_bits([constant("3")]) == 0
  expect within("0").needed_bits([constant("1/2"), constant("1/32"), constant("1/4")]) == 5
  expect within("0").needed_bits([constant("1/18446744073709551616")]) == 64
  expect within("0").needed_bits([constant("1/2"), constant("1/36893488147419103232")]) is none
}

// The model tries every step with every number of bits, in plain integers.
test "the bits that are needed match a plain search" (from: u8, rate: u8, share: u8, above: u8) {
  decay: Piece = :inverse_time_decay(Fraction.of(u64(from), 1), Fraction.of(u64(rate), 1))
  var fewest: Int? = none
  for bits in reverse 0..=64 {
    var is_met = true
    for step in 0..6 {
      (top, bottom) = (i128(from) << bits, 1 + i128(rate) * step)
      is_excused = i128(from) * 64 <= i128(above) * bottom
      if not is_excused and (top % bottom) * 256 > top * i128(share) { is_met = false }
    }

    if is_met { fewest = bits }
  }

  expect within("{share}/256", "{above}/64").needed_bits([Phase(decay, 6)]) == fewest
}
