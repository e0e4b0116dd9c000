import ./parser

// Returns the name of the format that's chosen for these lines, which have four steps in all.
fn chosen(width: Int, phases: Str) -> Text {
  parser.parse("format fit{width}\npeak 0\nsteps 4\n{phases}").format.name()
}

test "a value that's a power of two needs one more integer bit than any below it" {
  expect chosen(8, "constant steps=4 value=1/16") == "UQ-3.11"
  expect chosen(8, "constant steps=4 value=0.06249999999999999999999999") == "UQ-4.12"
  expect chosen(1, "constant steps=4 value=1/2") == "UQ0.1"
}

test "a warmup is fitted to its last step, and not to its target" {
  expect chosen(8, "warmup steps=4 from=0 to=1") == "UQ0.8"
  expect chosen(8, "warmup steps=4 from=0 to=4/3") == "UQ1.7"
}

test "a decay is fitted to its first step" {
  phase = each(
    "step-decay steps=4 from=2 factor=1/2 every=1",
    "polynomial-decay steps=4 from=2 to=0 power=281474976710656",
    "inverse-time-decay steps=4 from=2 rate=1",
  )
  expect chosen(8, phase) == "UQ2.6"
}

test "the highest phase decides, wherever it is" {
  (first, second) = each(("5", "1/9"), ("1/9", "5"))
  expect chosen(16, "constant steps=2 value={first}\nconstant steps=2 value={second}") == "UQ3.13"
}

test "there are at most 64 fraction bits" {
  expect chosen(1, "constant steps=4 value={each("0", "1e-9999")}") == "UQ-63.64"
  expect chosen(128, "constant steps=4 value=1") == "UQ64.64"
}

test "if no format will do, there are no fraction bits" {
  expect chosen(8, "constant steps=4 value={each("128", "255.9", "256", "1e9999")}") == "UQ8.0"
  expect chosen(8, "constant steps=4 value=127.9") == "UQ7.1"
}
