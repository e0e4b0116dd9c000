import ./constants { number }
import ./phase { Count, Piece }
import ./scale { Scale }

fn entries(piece: Piece, steps: Count, fraction_bits: Size) -> List<Text> {
  curve = Curve(Phase(piece, steps), fraction_bits)
  List.filled_by(steps, step => curve.entry(step).decimal())
}

test "a warmup starts at `from`, and stops one step short of `to`" {
  expect entries(:warmup(number("0"), number("1")), 4, 4) == ["0", "4", "8", "12"]
  expect entries(:warmup(number("1/3"), number("2/3")), 3, 8) == ["85", "113", "142"]
}

test "a constant is exact in all 64 fraction bits" {
  expect entries(:constant(number("0.1")), 1, 64) == ["1844674407370955161"]
}

test "step decay applies its factor once in each interval, and rounds only at the end" {
  expect entries(:step_decay(number("1"), number("1/2"), 2), 5, 4) == ["16", "16", "8", "8", "4"]
  expect entries(:step_decay(number("10"), number("0.95"), 1), 4, 0) == ["10", "9", "9", "8"]
  expect entries(:step_decay(number("1"), number("0"), 1), 2, 4) == ["16", "0"]
}

test "polynomial decay falls toward `to`" {
  expect entries(:polynomial_decay(number("1"), number("0"), 2), 4, 4) == ["16", "9", "4", "1"]
  expect entries(:polynomial_decay(number("1"), number("1/2"), 3), 2, 4) == ["16", "9"]
}

test "inverse-time decay divides by 1 + rate * step" {
  expect entries(:inverse_time_decay(number("1"), number("1/2")), 4, 4) == ["16", "10", "8", "6"]
}

test "a phase crosses a level where its exact value does, and a tie isn't above it" {
  (zero, half, one) = (number("0"), number("1/2"), number("1"))
  cases: List<(Piece, Str, Size)> = [
    (:warmup(zero, one), "0", 1),
    (:warmup(zero, one), "1/2", 5),
    (:warmup(zero, one), "7/8", 8),
    (:warmup(half, one), "0.49", 0),
    (:constant(half), "1/2", 0),
    (:constant(half), "0.49", 8),
    (:step_decay(one, half, 3), "1/2", 3),
    (:step_decay(one, zero, 3), "0", 3),
    (:polynomial_decay(one, zero, 2), "1/4", 4),
    (:polynomial_decay(one, half, Size.max_items()), "1/2", 8),
    (:polynomial_decay(one, zero, Size.max_items()), "1e-9999", 1),
    (:inverse_time_decay(one, one), "1/3", 2),
  ]
  fraction_bits = each(0, 64)
  for (piece, level, step) in cases {
    expect Curve(Phase(piece, 8), fraction_bits).crossing(number(level)) == step
  }
}

test "a run ends at the first step that has another entry" (length: u8, from: u8, bits: u8) {
  (low, high) = (number("1/3"), number("7/8"))
  piece: Piece = each(
    :warmup(low, high),
    :constant(high),
    :step_decay(high, number("0.9"), 7),
    :polynomial_decay(high, low, 30),
    :inverse_time_decay(high, low),
  )
  (steps, fraction_bits) = (Int(length) + 1, Int(bits) % 10)
  start = Int(from) % steps
  all = entries(piece, steps, fraction_bits)
  curve = Curve(Phase(piece, steps), fraction_bits)
  expect curve.end_of_run(start, curve.entry(start))
    == start + all[start..].count(entry => entry == all[start])
}

test "a scale multiplies every step of each piece, before it's rounded" {
  (tenth, half, one) = (number("0.1"), number("1/2"), number("1"))
  cases: List<(Piece, List<Text>)> = [
    (:warmup(tenth, half), ["4", "9", "14", "19"]),
    (:constant(tenth), ["4", "4", "4", "4"]),
    (:step_decay(tenth, half, 2), ["4", "4", "2", "2"]),
    (:polynomial_decay(half, tenth, 2), ["24", "15", "9", "6"]),
    (:inverse_time_decay(tenth, one), ["4", "2", "1", "1"]),
  ]
  triple = Scale.parse("3")
  for (piece, expected) in cases {
    phase = Phase(piece, 4)
    scaled = phase.scaled(triple)
    expect entries(scaled.piece, scaled.steps, 4) == expected
    expect phase.scaled(Scale.one()) == phase
  }
}
