// Runs with `--scale`.
import server/scenarios { CommandResult, read_file, read_file_bytes, run_command }
import ./main { command, expect_refusal, header, valid, with_schedule }

test "a scale multiplies every step, and the outputs say nothing of it" with scenarios {
  schedule = """
    format UQ0.16
    peak 1/4
    steps 4
    warmup steps=2 from=0 to=1/4
    constant steps=2 value=1/4
    """
  with_schedule(schedule, () => {
    report = """
      format UQ0.16, in 2-byte little-endian words
      4 entries
      peak entry 0x2000 = 0.125, first at step 2
      phase 1 begins at step 0: warmup, 2 steps
      phase 2 begins at step 2: constant, 2 steps

      """
    expect run_command("{command} --scale 1/2") == CommandResult { stdout: report }
    expect read_file_bytes("bin") == [0x00, 0x00, 0x00, 0x10, 0x00, 0x20, 0x00, 0x20]
    expect read_file("hex") == """
      // UQ0.16, 4 steps
      // phase 1 begins at step 0: warmup, 2 steps
      0000  // 0
      1000  // 1
      // phase 2 begins at step 2: constant, 2 steps
      2000  // 2
      2000  // 3

      """
  })
}

test "a scaled entry is rounded only once" with scenarios {
  with_schedule("format UQ0.4\npeak 1\nsteps 1\nconstant steps=1 value=0.1\n", () => {
    report = """
      format UQ0.4, in 1-byte little-endian words
      1 entry
      peak entry 0x4 = 0.25, first at step 0
      phase 1 begins at step 0: constant, 1 step

      """
    expect run_command("{command} --scale 3") == CommandResult { stdout: report }
    expect read_file_bytes("bin") == [0x04]
  })
}

test "a format is fitted to the scaled values" with scenarios {
  schedule = """
    format fit16
    peak 3e-4
    steps 4
    warmup steps=2 from=0 to=3e-4
    constant steps=2 value=3e-4
    """
  report = """
    format UQ-13.29, in 2-byte little-endian words
    4 entries
    peak entry 0x9d49 = 0.00007499940693378448486328125, first at step 2
    phase 1 begins at step 0: warmup, 2 steps
    phase 2 begins at step 2: constant, 2 steps

    """
  with_schedule(schedule, () => {
    expect run_command("{command} --scale 0.25") == CommandResult { stdout: report }
  })
}

test "scaled decays keep their shape, and underflow by their scaled values" with scenarios {
  schedule = """
    format UQ0.8
    peak 1
    steps 12
    step-decay steps=4 from=1/2 factor=1/4 every=1
    polynomial-decay steps=4 from=1/8 to=1/64 power=2
    inverse-time-decay steps=4 from=1/8 rate=1
    """
  report = """
    format UQ0.8, in 1-byte little-endian words
    12 entries
    peak entry 0x0c = 0.046875, first at step 0
    underflow in 4 steps, first at step 2
    phase 1 begins at step 0: step-decay, 4 steps
    phase 2 begins at step 4: polynomial-decay, 4 steps
    phase 3 begins at step 8: inverse-time-decay, 4 steps

    """
  with_schedule(schedule, () => {
    expect run_command("{command} --scale 1e-1") == CommandResult { stdout: report }
    expect read_file_bytes("bin") == [12, 3, 0, 0, 3, 1, 1, 0, 3, 1, 1, 0]
  })
}

const steep_decay =
  "format UQ0.8\npeak 1/2\nsteps 4\nstep-decay steps=4 from=1/2 factor=1/4 every=1\n"

test "the tolerance goes by the scaled values" with scenarios {
  message = "in: step 3, in phase 1 (step-decay), is too coarse in UQ0.8; "
    + "the tolerance needs 10 fraction bits"
  expect_refusal(steep_decay + "tolerance 0", "{command} --scale 1/8", 1, message)
}

test "`above` isn't scaled" with scenarios {
  report = """
    format UQ0.8, in 1-byte little-endian words
    4 entries
    peak entry 0x10 = 0.0625, first at step 0
    underflow in 1 step, first at step 3
    phase 1 begins at step 0: step-decay, 4 steps

    """
  with_schedule(steep_decay + "tolerance 0 above=1/1024", () => {
    expect run_command("{command} --scale 1/8") == CommandResult { stdout: report }
  })
}

test "a scale can't lift an entry above the declared peak, or out of the format" with scenarios {
  (scale, problem) = each(
    ("129/128", "exceeds the declared peak"),
    ("2", "overflows UQ0.8, which holds values below 2^0"),
  )
  message = "in: step 2, in phase 2 (constant), {problem}"
  expect_refusal(valid, "{command} --scale {scale}", 1, message)
}

test "a schedule that's too high as it's written passes if it's scaled down" with scenarios {
  with_schedule(header + "constant steps=1 value=2", () => {
    expect run_command("{command} --scale 1/4").exit_code == 0
    expect read_file_bytes("bin") == [0x00, 0x10, 0x80]
  })
}

test "a scale of 1 changes nothing, however it's written" with scenarios {
  with_schedule(valid, () => {
    unscaled = (run_command(command), read_file_bytes("bin"), read_file("hex"))
    scaled = run_command("{command} --scale {each("1", "1.00", "3/3", "10e-1")}")
    expect (scaled, read_file_bytes("bin"), read_file("hex")) == unscaled
  })
}

test "a scale that isn't a number greater than 0 exits with 2" with scenarios {
  scale = each("0", "0/7", "2x", "-1", "1/0", "0e10000", "-1e10000")
  message =
    "--scale has to be a number greater than 0, such as 2, 1/3, 0.25 or 1e-2, but is `{scale}`"
  expect_refusal(each(valid, "not a schedule"), "{command} --scale {scale}", 2, message)
}

// The steps and phases of examples/small.schedule.
const small_run = """
  steps 10000
  warmup steps=500 from=0 to=3e-4
  constant steps=1500 value=3e-4
  step-decay steps=3000 from=3e-4 factor=2/3 every=1000
  polynomial-decay steps=4000 from=1e-4 to=1e-5 power=2
  inverse-time-decay steps=1000 from=1e-5 rate=1/100
  """

test "a schedule that reaches its peak can't be scaled up" with scenarios {
  message = "in: step 251, in phase 1 (warmup), exceeds the declared peak"
  expect_refusal("format UQ0.32\npeak 3e-4\n{small_run}", "{command} --scale 2", 1, message)
}

test "a fitted format cancels a scale that's a power of two" with scenarios {
  with_schedule("format fit16\npeak 12e-4\n{small_run}", () => {
    expect run_command("{command} --scale 4").stdout.starts_with("format UQ-9.25,")
    at_the_top = read_file_bytes("bin")
    expect run_command("{command} --scale 1/4").stdout.starts_with("format UQ-13.29,")
    expect read_file_bytes("bin") == at_the_top
  })
}

test "a format that's written for the top of a sweep has lower entries below it" with scenarios {
  report = """
    format UQ-9.25, in 2-byte little-endian words
    10,000 entries
    peak entry 0x09d4 = 0.00007498264312744140625, first at step 500
    phase 1 begins at step 0: warmup, 500 steps
    phase 2 begins at step 500: constant, 1,500 steps
    phase 3 begins at step 2000: step-decay, 3,000 steps
    phase 4 begins at step 5000: polynomial-decay, 4,000 steps
    phase 5 begins at step 9000: inverse-time-decay, 1,000 steps

    """
  with_schedule("format UQ-9.25\npeak 12e-4\n{small_run}", () => {
    expect run_command("{command} --scale 1/4") == CommandResult { stdout: report }
  })
}
