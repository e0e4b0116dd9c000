// Runs that succeed, and the helpers for all tests that run the real main on a simulated machine.
import server/scenarios { CommandResult, main_host, read_file, read_file_bytes, run_command }

pub const command = "in --table bin --listing hex"
pub const header = "format UQ0.8\npeak 1/2\nsteps 3\nwarmup steps=2 from=0 to=1/2\n"
pub const valid = header + "constant steps=1 value=1/2\n"

// Runs a test's commands on a machine that has this schedule, and the outputs of an earlier run.
pub fn with_schedule(text: Str, scene: fn()) {
  files: List<(Str, [u8])> = [("in", text), ("bin", "old table"), ("hex", "old listing")]
  scenarios.run(main, autostart: false, files: files, scene)
}

// Expects the run to fail with this code and message, and to leave every file as it was.
pub fn expect_refusal(text: Str, arguments: Str, exit_code: u8, message: Str) {
  with_schedule(text, () => {
    expect run_command(arguments) == CommandResult { exit_code, stderr: "schedtab: {message}\n" }
    expect read_file("in") == text
    expect read_file("bin") == "old table" and read_file("hex") == "old listing"
  })
}

// The name and the text of every file in the working folder.
pub fn all_files() -> List<(Text, Text?)> {
  main_host().run_function(() => io.list_names(".")).map(name => (name, read_file(name)))
}

test "a schedule becomes a table, a listing and a report" with scenarios {
  with_schedule(valid, () => {
    report = """
      format UQ0.8, in 1-byte little-endian words
      3 entries
      peak entry 0x80 = 0.5, first at step 2
      phase 1 begins at step 0: warmup, 2 steps
      phase 2 begins at step 2: constant, 1 step

      """
    expect run_command(command) == CommandResult { stdout: report }
    expect read_file_bytes("bin") == [0x00, 0x40, 0x80]
    expect read_file("hex") == """
      // UQ0.8, 3 steps
      // phase 1 begins at step 0: warmup, 2 steps
      00  // 0
      40  // 1
      // phase 2 begins at step 2: constant, 1 step
      80  // 2

      """
  })
}

test "a fitted format is used as if it had been written" with scenarios {
  schedule = """
    format {each("fit16", "UQ-11.27")}
    peak 3e-4
    steps 4
    warmup steps=2 from=0 to=3e-4
    constant steps=2 value=3e-4
    """
  with_schedule(schedule, () => {
    report = """
      format UQ-11.27, in 2-byte little-endian words
      4 entries
      peak entry 0x9d49 = 0.000299997627735137939453125, first at step 2
      phase 1 begins at step 0: warmup, 2 steps
      phase 2 begins at step 2: constant, 2 steps

      """
    expect run_command(command) == CommandResult { stdout: report }
    expect read_file_bytes("bin") == [0x00, 0x00, 0xa4, 0x4e, 0x49, 0x9d, 0x49, 0x9d]
    expect read_file("hex") is some(listing) and listing.starts_with("// UQ-11.27, 4 steps\n")
  })
}

test "a schedule within its tolerance is accepted, even if it underflows" with scenarios {
  schedule = """
    format UQ0.4
    peak 1/3
    steps 3
    constant steps=2 value=1/3
    constant steps=1 value=1/100
    tolerance 1/16 above=0.01
    """
  report = """
    format UQ0.4, in 1-byte little-endian words
    3 entries
    peak entry 0x5 = 0.3125, first at step 0
    underflow in 1 step, first at step 2
    phase 1 begins at step 0: constant, 2 steps
    phase 2 begins at step 2: constant, 1 step

    """
  with_schedule(schedule, () => {
    expect run_command(command) == CommandResult { stdout: report }
  })
}

test "a value of nearly twice the peak passes, if its entry is within the peak" with scenarios {
  report = """
    format UQ0.8, in 1-byte little-endian words
    1 entry
    peak entry 0x01 = 0.00390625, first at step 0
    phase 1 begins at step 0: constant, 1 step

    """
  with_schedule("format UQ0.8\npeak 1/256\nsteps 1\nconstant steps=1 value=0.0078\n", () => {
    expect run_command(command) == CommandResult { stdout: report }
  })
}

test "a byte-order mark, leading zeros and entries of 128 bits are accepted" with scenarios {
  schedule = "\u{feff}format fit0128\npeak 1e20\nsteps 3\n"
    + "constant steps=1 value=1e-00001\nwarmup to=2e19 from=1/3 steps=2"
  peak = "10000000000000000000.166666666666666666630526594250483185533084906637668609619140625"
  report = """
    format UQ64.64, in 16-byte little-endian words
    3 entries
    peak entry 0x8ac7230489e800002aaaaaaaaaaaaaaa = {peak}, first at step 2
    phase 1 begins at step 0: constant, 1 step
    phase 2 begins at step 1: warmup, 2 steps

    """
  with_schedule(schedule, () => {
    expect run_command(command) == CommandResult { stdout: report }
  })
}
