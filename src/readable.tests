import ./compiled { compile }
import ./parser

fn sample() -> Table {
  compile(parser.parse("""
    format UQ1.8
    peak 1.5
    steps 4
    warmup steps=3 from=0 to=1.5
    step-decay steps=1 from=1.1 factor=1/2 every=1
    """))
}

test "the listing has a line for each step, under its phase" {
  var listing = List<u8>()
  write_listing(sample(), line => listing.extend(line))
  expect listing.utf8() == """
    // UQ1.8, 4 steps
    // phase 1 begins at step 0: warmup, 3 steps
    000  // 0
    080  // 1
    100  // 2
    // phase 2 begins at step 3: step-decay, 1 step
    119  // 3

    """
}

test "the report gives the largest entry, not the declared peak, and where each phase begins" {
  expect report(sample()) == """
    format UQ1.8, in 2-byte little-endian words
    4 entries
    peak entry 0x119 = 1.09765625, first at step 3
    phase 1 begins at step 0: warmup, 3 steps
    phase 2 begins at step 3: step-decay, 1 step

    """
}

test "the report counts one entry, and thousands with commas" {
  (steps, entries, length) = each((1, "1 entry", "1 step"), (1000, "1,000 entries", "1,000 steps"))
  schedule =
    parser.parse("format UQ128.0\npeak 1e39\nsteps {steps}\nconstant steps={steps} value=1e38")
  expect report(compile(schedule)) == """
    format UQ128.0, in 16-byte little-endian words
    {entries}
    peak entry 0x4b3b4ca85a86c47a098a224000000000 = 1{"0".repeat(38)}, first at step 0
    phase 1 begins at step 0: constant, {length}

    """
}

test "the report counts the steps that underflow, just after the peak entry" {
  schedule = parser.parse("""
    format fit8
    peak 1
    steps 11
    warmup steps=4 from=0 to=1/2
    step-decay steps=5 from=1/4 factor=1/8 every=1
    constant steps=2 value=0
    """)

  expect report(compile(schedule)) == """
    format UQ-1.9, in 1-byte little-endian words
    11 entries
    peak entry 0xc0 = 0.375, first at step 3
    underflow in 2 steps, first at step 7
    phase 1 begins at step 0: warmup, 4 steps
    phase 2 begins at step 4: step-decay, 5 steps
    phase 3 begins at step 9: constant, 2 steps

    """
}

test "a step can underflow even in 64 fraction bits" {
  schedule =
    parser.parse("format fit8\npeak 1\nsteps 4\npolynomial-decay steps=4 from=1e-18 to=0 power=3")
  expect report(compile(schedule)) == """
    format UQ-56.64, in 1-byte little-endian words
    4 entries
    peak entry 0x12 = 0.000000000000000000975781955236953990606707520782947540283203125, first at step 0
    underflow in 1 step, first at step 3
    phase 1 begins at step 0: polynomial-decay, 4 steps

    """
}
