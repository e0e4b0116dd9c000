// Runs of schedules that end their lines in different ways.
import server/scenarios { CommandResult, run_command }
import ./main { command, expect_refusal, with_schedule }

test "a comment that ends in a lone CR doesn't hide the tolerance" with scenarios {
  schedule = "format UQ0.4\npeak 1\nsteps 1\nconstant steps=1 value=0.01\n# limit\rtolerance 0\n"
  message = "in: step 0, in phase 1 (constant), is too coarse in UQ0.4; "
    + "the tolerance needs more than 64 fraction bits"
  expect_refusal(schedule, command, 1, message)
}

test "a schedule may mix the three line endings" with scenarios {
  schedule = "# a short run\rformat UQ0.8 # one byte\rpeak 1/2\r\nsteps 4\n"
    + "warmup steps=2 from=0 to=1/2 # rise\rconstant steps=2 value=1/2\r"
  report = """
    format UQ0.8, in 1-byte little-endian words
    4 entries
    peak entry 0x80 = 0.5, first at step 2
    phase 1 begins at step 0: warmup, 2 steps
    phase 2 begins at step 2: constant, 2 steps

    """
  with_schedule(schedule, () => {
    expect run_command(command) == CommandResult { stdout: report }
  })
}

test "a lone CR counts in a line number, and isn't a space" with scenarios {
  (schedule, message) = each(
    (
      "format UQ0.8\r\npeak 1\r\rsteps 1\n\rconstant steps=1 value=x\n",
      "in:6: `value` has to be a number with no sign, such as 2, 1/3, 0.001 or 3e-4, but is `x`",
    ),
    ("format UQ0.8\npeak 1\nsteps 1\nconstant steps=1\rvalue=1/4\n", "in:4: `value=` is missing"),
  )
  expect_refusal(schedule, command, 1, message)
}
