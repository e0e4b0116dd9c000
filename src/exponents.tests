// The limit on a constant's exponent, in a schedule and in `--scale`.
import server/scenarios { CommandResult, run_command }
import ./fraction { Fraction }
import ./main { command, expect_refusal, header, valid, with_schedule }
import ./parser
import ./scale { Scale }

const limit = "has to be a number whose exponent is from -9999 to 9999"

test "a schedule's exponent that's past the limit is refused for that reason" with scenarios {
  message = "in:5: `value` {limit}, but is `1e-10000`"
  expect_refusal(header + "constant steps=1 value=1e-10000", command, 1, message)
}

test "a scale's exponent that's past the limit is refused for that reason" with scenarios {
  scale = each("1e-10000", "1e10000")
  expect_refusal(valid, "{command} --scale {scale}", 2, "--scale {limit}, but is `{scale}`")
}

// Each place for a constant in a schedule, as the parameter's name and a line with K in that place.
const constant_places: List<(Text, Text)> = [
  ("peak", "peak K"),
  ("tolerance", "tolerance K"),
  ("above", "tolerance 0 above=K"),
  ("from", "warmup steps=1 from=K to=1"),
  ("to", "warmup steps=1 from=0 to=K"),
  ("value", "constant steps=1 value=K"),
  ("from", "step-decay steps=1 from=K factor=1 every=1"),
  ("factor", "step-decay steps=1 from=1 factor=K every=1"),
  ("from", "polynomial-decay steps=1 from=K to=0 power=1"),
  ("to", "polynomial-decay steps=1 from=1 to=K power=1"),
  ("from", "inverse-time-decay steps=1 from=K rate=1"),
  ("rate", "inverse-time-decay steps=1 from=1 rate=K"),
]

test "anywhere, a constant's exponent is blamed just if a smaller one would do" (
  excess: u64,
  zeros: u8,
) {
  mantissa = each("1", "2.5", ".5", "0", "0.0", "-1", "+1", "1/2", "1.2.3", "1e1", "", "x")
  start = "{mantissa}{each("e", "E+", "e-")}"
  end = each("", ".5", "/3", "x")
  far = "{start}{i128(excess) + 10_000}{"0".repeat(zeros)}{end}"
  near = "{start}1{end}"
  rule = "{limit}, but is `{far}`"

  expect scale_complaint(far) is some(message)
    and (message == "--scale {rule}") == (scale_complaint(near) is none)
  for (name, line) in constant_places {
    expect (parser.complaint(line.replace("K", far)) == "`{name}` {rule}") == is_constant(near)
  }
}

fn is_constant(text: Str) -> Bool {
  _ = Fraction.parse(text) catch _ { return false }
  true
}

fn scale_complaint(text: Str) -> Text? {
  _ = Scale.parse(text) catch e { return e.message }
  none
}

test "exponents at the limit are accepted" with scenarios {
  report = """
    format UQ0.8, in 1-byte little-endian words
    1 entry
    peak entry 0x80 = 0.5, first at step 0
    phase 1 begins at step 0: constant, 1 step

    """
  with_schedule("format UQ0.8\npeak 1\nsteps 1\nconstant steps=1 value=1e-9999\n", () => {
    expect run_command("{command} --scale 5e9998") == CommandResult { stdout: report }
  })
}
