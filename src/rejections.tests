// Runs of a schedule that's rejected.
import server/scenarios
import ./main { command, expect_refusal, header }

test "a rejected schedule exits with 1, and changes no file" with scenarios {
  (last_line, message) = each(
    (
      "constant steps=1 value=1",
      "in: step 2, in phase 2 (constant), overflows UQ0.8, which holds values below 2^0",
    ),
    ("constant steps=1 value=0.6", "in: step 2, in phase 2 (constant), exceeds the declared peak"),
    ("constant steps=2 value=0", "in: `steps` is 3, but the phases add up to 4"),
    ("constant steps=1", "in:5: `value=` is missing"),
  )
  expect_refusal(header + last_line, command, 1, message)
}

test "a format with negative integer bits overflows at a value below 1" with scenarios {
  schedule = """
    format UQ-4.12
    peak 1
    steps 3
    constant steps=2 value=0.0624
    constant steps=1 value=1/16
    """
  message = "in: step 2, in phase 2 (constant), overflows UQ-4.12, which holds values below 2^-4"
  expect_refusal(schedule, command, 1, message)
}

test "a step that's too coarse is rejected, with the bits that the tolerance needs" with scenarios {
  (schedule, fault, needed) = each(
    (
      "format fit8\npeak 3e-4\ntolerance 1/100\nsteps 6\n"
        + "step-decay steps=6 from=3e-4 factor=1/10 every=2",
      "step 2, in phase 1 (step-decay), is too coarse in UQ-11.19",
      "23 fraction bits",
    ),
    (
      "format UQ1.8\npeak 1\ntolerance 0\nsteps 4\n"
        + "inverse-time-decay steps=3 from=1 rate=1\nconstant steps=1 value=2",
      "step 2, in phase 1 (inverse-time-decay), is too coarse in UQ1.8",
      "more than 64 fraction bits",
    ),
    (
      "format UQ1.0\npeak 1\ntolerance 0\nsteps 2\n"
        + "constant steps=1 value=1/2\nconstant steps=1 value=1e99",
      "step 0, in phase 1 (constant), is too coarse in UQ1.0",
      "1 fraction bit",
    ),
  )
  expect_refusal(schedule, command, 1, "in: {fault}; the tolerance needs {needed}")
}

test "at one step, overflow comes first, then the peak, then the tolerance" with scenarios {
  (format, problem) = each(
    ("UQ-2.10", "overflows UQ-2.10, which holds values below 2^-2"),
    ("fit8", "exceeds the declared peak"),
  )
  schedule = "format {format}\npeak 0.302\ntolerance 0\nsteps 1\nconstant steps=1 value=0.303"
  expect_refusal(schedule, command, 1, "in: step 0, in phase 1 (constant), {problem}")
}
