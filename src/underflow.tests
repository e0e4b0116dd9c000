import ./compiled { compile }
import ./parser

// The lines have four steps in all, and the smallest entry that isn't 0 stands for 1/16.
fn found(phases: Str) -> Underflow? {
  find(compile(parser.parse("format UQ1.4\npeak 1\nsteps 4\n{phases}")))
}

test "a step whose exact value is 0 isn't lost" {
  phase = each(
    "warmup steps=4 from=0 to=0",
    "warmup steps=4 from=0 to=1/4",
    "constant steps=4 value=0",
    "step-decay steps=4 from=0 factor=1/2 every=1",
    "step-decay steps=4 from=1 factor=0 every=2",
    "polynomial-decay steps=4 from=0 to=0 power=2",
    "inverse-time-decay steps=4 from=0 rate=1",
  )
  expect found(phase) is none
}

test "any piece can underflow, however small its value" {
  (phase, count, first_step) = each(
    ("warmup steps=4 from=0 to=1/8", 1, 1),
    ("warmup steps=4 from=1e-9 to=1/8", 2, 0),
    ("constant steps=4 value=1e-9999", 4, 0),
    ("step-decay steps=4 from=1/4 factor=1/4 every=1", 2, 2),
    ("step-decay steps=4 from=1/17 factor=0 every=3", 3, 0),
    ("polynomial-decay steps=4 from=1 to=0 power=281474976710656", 3, 1),
    ("inverse-time-decay steps=4 from=1/8 rate=1/2", 1, 3),
  )
  expect found(phase) == Underflow { count, first_step }
}

test "the steps are counted across phases, and needn't be together" {
  expect found("""
    constant steps=1 value=0
    constant steps=1 value=1/17
    step-decay steps=2 from=1/16 factor=1/2 every=1
    """)
    == Underflow { count: 2, first_step: 1 }
}
