// These tests run the real main on a simulated machine.
import file_details
import sim
import tasks
import u128 { U128 }
import ./fraction { Fraction }
import server/scenarios {
  CommandResult, check_all_or_nothing, check_concurrent, main_host, read_file, read_file_bytes,
  remove_file, run_command, write_file,
}

const command = "in --table bin --listing hex"
const header = "format UQ0.8\npeak 1/2\nsteps 3\nwarmup steps=2 from=0 to=1/2\n"
const valid = header + "constant steps=1 value=1/2\n"

// Runs a test's commands on a machine that has this schedule, and the outputs of an earlier run.
fn with_schedule(text: Str, scene: fn()) {
  files: List<(Str, [u8])> = [("in", text), ("bin", "old table"), ("hex", "old listing")]
  scenarios.run(main, autostart: false, files: files, scene)
}

// Expects the run to fail with this code and message, and to leave every file as it was.
fn expect_refusal(text: Str, arguments: Str, exit_code: u8, message: Str) {
  with_schedule(text, () => {
    expect run_command(arguments) == CommandResult { exit_code, stderr: "schedtab: {message}\n" }
    expect read_file("in") == text
    expect read_file("bin") == "old table" and read_file("hex") == "old listing"
  })
}

test "a schedule becomes a table, a listing and a report" with scenarios {
  with_schedule(valid, () => {
    report = """
      format UQ0.8, in 1-byte little-endian words
      3 entries
      peak entry 0x80 = 0.5, first at step 2
      phase 1 begins at step 0: warmup, 2 steps
      phase 2 begins at step 2: constant, 1 step

      """
    expect run_command(command) == CommandResult { stdout: report }
    expect read_file_bytes("bin") == [0x00, 0x40, 0x80]
    expect read_file("hex") == """
      // UQ0.8, 3 steps
      // phase 1 begins at step 0: warmup, 2 steps
      00  // 0
      40  // 1
      // phase 2 begins at step 2: constant, 1 step
      80  // 2

      """
  })
}

test "a fitted format is used as if it had been written" with scenarios {
  schedule = """
    format {each("fit16", "UQ-11.27")}
    peak 3e-4
    steps 4
    warmup steps=2 from=0 to=3e-4
    constant steps=2 value=3e-4
    """
  with_schedule(schedule, () => {
    report = """
      format UQ-11.27, in 2-byte little-endian words
      4 entries
      peak entry 0x9d49 = 0.000299997627735137939453125, first at step 2
      phase 1 begins at step 0: warmup, 2 steps
      phase 2 begins at step 2: constant, 2 steps

      """
    expect run_command(command) == CommandResult { stdout: report }
    expect read_file_bytes("bin") == [0x00, 0x00, 0xa4, 0x4e, 0x49, 0x9d, 0x49, 0x9d]
    expect read_file("hex") is some(listing) and listing.starts_with("// UQ-11.27, 4 steps\n")
  })
}

test "a rejected schedule exits with 1, and changes no file" with scenarios {
  (last_line, message) = each(
    (
      "constant steps=1 value=1",
      "in: step 2, in phase 2 (constant), overflows UQ0.8, which holds values below 2^0",
    ),
    ("constant steps=1 value=0.6", "in: step 2, in phase 2 (constant), exceeds the declared peak"),
    ("constant steps=2 value=0", "in: `steps` is 3, but the phases add up to 4"),
    ("constant steps=1", "in:5: `value=` is missing"),
  )
  expect_refusal(header + last_line, command, 1, message)
}

test "a format with negative integer bits overflows at a value below 1" with scenarios {
  schedule = """
    format UQ-4.12
    peak 1
    steps 3
    constant steps=2 value=0.0624
    constant steps=1 value=1/16
    """
  message = "in: step 2, in phase 2 (constant), overflows UQ-4.12, which holds values below 2^-4"
  expect_refusal(schedule, command, 1, message)
}

test "a schedule within its tolerance is accepted, even if it underflows" with scenarios {
  schedule = """
    format UQ0.4
    peak 1/3
    steps 3
    constant steps=2 value=1/3
    constant steps=1 value=1/100
    tolerance 1/16 above=0.01
    """
  report = """
    format UQ0.4, in 1-byte little-endian words
    3 entries
    peak entry 0x5 = 0.3125, first at step 0
    underflow in 1 step, first at step 2
    phase 1 begins at step 0: constant, 2 steps
    phase 2 begins at step 2: constant, 1 step

    """
  with_schedule(schedule, () => {
    expect run_command(command) == CommandResult { stdout: report }
  })
}

test "a step that's too coarse is rejected, with the bits that the tolerance needs" with scenarios {
  (schedule, fault, needed) = each(
    (
      "format fit8\npeak 3e-4\ntolerance 1/100\nsteps 6\n"
        + "step-decay steps=6 from=3e-4 factor=1/10 every=2",
      "step 2, in phase 1 (step-decay), is too coarse in UQ-11.19",
      "23 fraction bits",
    ),
    (
      "format UQ1.8\npeak 1\ntolerance 0\nsteps 4\n"
        + "inverse-time-decay steps=3 from=1 rate=1\nconstant steps=1 value=2",
      "step 2, in phase 1 (inverse-time-decay), is too coarse in UQ1.8",
      "more than 64 fraction bits",
    ),
    (
      "format UQ1.0\npeak 1\ntolerance 0\nsteps 2\n"
        + "constant steps=1 value=1/2\nconstant steps=1 value=1e99",
      "step 0, in phase 1 (constant), is too coarse in UQ1.0",
      "1 fraction bit",
    ),
  )
  expect_refusal(schedule, command, 1, "in: {fault}; the tolerance needs {needed}")
}

test "at one step, overflow comes first, then the peak, then the tolerance" with scenarios {
  (format, problem) = each(
    ("UQ-2.10", "overflows UQ-2.10, which holds values below 2^-2"),
    ("fit8", "exceeds the declared peak"),
  )
  schedule = "format {format}\npeak 0.302\ntolerance 0\nsteps 1\nconstant steps=1 value=0.303"
  expect_refusal(schedule, command, 1, "in: step 0, in phase 1 (constant), {problem}")
}

test "a comment that ends in a lone CR doesn't hide the tolerance" with scenarios {
  schedule = "format UQ0.4\npeak 1\nsteps 1\nconstant steps=1 value=0.01\n# limit\rtolerance 0\n"
  message = "in: step 0, in phase 1 (constant), is too coarse in UQ0.4; "
    + "the tolerance needs more than 64 fraction bits"
  expect_refusal(schedule, command, 1, message)
}

test "a schedule may mix the three line endings" with scenarios {
  schedule = "# a short run\rformat UQ0.8 # one byte\rpeak 1/2\r\nsteps 4\n"
    + "warmup steps=2 from=0 to=1/2 # rise\rconstant steps=2 value=1/2\r"
  report = """
    format UQ0.8, in 1-byte little-endian words
    4 entries
    peak entry 0x80 = 0.5, first at step 2
    phase 1 begins at step 0: warmup, 2 steps
    phase 2 begins at step 2: constant, 2 steps

    """
  with_schedule(schedule, () => {
    expect run_command(command) == CommandResult { stdout: report }
  })
}

test "a lone CR counts in a line number, and isn't a space" with scenarios {
  (schedule, message) = each(
    (
      "format UQ0.8\r\npeak 1\r\rsteps 1\n\rconstant steps=1 value=x\n",
      "in:6: `value` has to be a number with no sign, such as 2, 1/3, 0.001 or 3e-4, but is `x`",
    ),
    ("format UQ0.8\npeak 1\nsteps 1\nconstant steps=1\rvalue=1/4\n", "in:4: `value=` is missing"),
  )
  expect_refusal(schedule, command, 1, message)
}

test "a scale multiplies every step, and the outputs say nothing of it" with scenarios {
  schedule = """
    format UQ0.16
    peak 1/4
    steps 4
    warmup steps=2 from=0 to=1/4
    constant steps=2 value=1/4
    """
  with_schedule(schedule, () => {
    report = """
      format UQ0.16, in 2-byte little-endian words
      4 entries
      peak entry 0x2000 = 0.125, first at step 2
      phase 1 begins at step 0: warmup, 2 steps
      phase 2 begins at step 2: constant, 2 steps

      """
    expect run_command("{command} --scale 1/2") == CommandResult { stdout: report }
    expect read_file_bytes("bin") == [0x00, 0x00, 0x00, 0x10, 0x00, 0x20, 0x00, 0x20]
    expect read_file("hex") == """
      // UQ0.16, 4 steps
      // phase 1 begins at step 0: warmup, 2 steps
      0000  // 0
      1000  // 1
      // phase 2 begins at step 2: constant, 2 steps
      2000  // 2
      2000  // 3

      """
  })
}

test "a scaled entry is rounded only once" with scenarios {
  with_schedule("format UQ0.4\npeak 1\nsteps 1\nconstant steps=1 value=0.1\n", () => {
    report = """
      format UQ0.4, in 1-byte little-endian words
      1 entry
      peak entry 0x4 = 0.25, first at step 0
      phase 1 begins at step 0: constant, 1 step

      """
    expect run_command("{command} --scale 3") == CommandResult { stdout: report }
    expect read_file_bytes("bin") == [0x04]
  })
}

test "a format is fitted to the scaled values" with scenarios {
  schedule = """
    format fit16
    peak 3e-4
    steps 4
    warmup steps=2 from=0 to=3e-4
    constant steps=2 value=3e-4
    """
  report = """
    format UQ-13.29, in 2-byte little-endian words
    4 entries
    peak entry 0x9d49 = 0.00007499940693378448486328125, first at step 2
    phase 1 begins at step 0: warmup, 2 steps
    phase 2 begins at step 2: constant, 2 steps

    """
  with_schedule(schedule, () => {
    expect run_command("{command} --scale 0.25") == CommandResult { stdout: report }
  })
}

test "scaled decays keep their shape, and underflow by their scaled values" with scenarios {
  schedule = """
    format UQ0.8
    peak 1
    steps 12
    step-decay steps=4 from=1/2 factor=1/4 every=1
    polynomial-decay steps=4 from=1/8 to=1/64 power=2
    inverse-time-decay steps=4 from=1/8 rate=1
    """
  report = """
    format UQ0.8, in 1-byte little-endian words
    12 entries
    peak entry 0x0c = 0.046875, first at step 0
    underflow in 4 steps, first at step 2
    phase 1 begins at step 0: step-decay, 4 steps
    phase 2 begins at step 4: polynomial-decay, 4 steps
    phase 3 begins at step 8: inverse-time-decay, 4 steps

    """
  with_schedule(schedule, () => {
    expect run_command("{command} --scale 1e-1") == CommandResult { stdout: report }
    expect read_file_bytes("bin") == [12, 3, 0, 0, 3, 1, 1, 0, 3, 1, 1, 0]
  })
}

const steep_decay =
  "format UQ0.8\npeak 1/2\nsteps 4\nstep-decay steps=4 from=1/2 factor=1/4 every=1\n"

test "the tolerance goes by the scaled values" with scenarios {
  message = "in: step 3, in phase 1 (step-decay), is too coarse in UQ0.8; "
    + "the tolerance needs 10 fraction bits"
  expect_refusal(steep_decay + "tolerance 0", "{command} --scale 1/8", 1, message)
}

test "`above` isn't scaled" with scenarios {
  report = """
    format UQ0.8, in 1-byte little-endian words
    4 entries
    peak entry 0x10 = 0.0625, first at step 0
    underflow in 1 step, first at step 3
    phase 1 begins at step 0: step-decay, 4 steps

    """
  with_schedule(steep_decay + "tolerance 0 above=1/1024", () => {
    expect run_command("{command} --scale 1/8") == CommandResult { stdout: report }
  })
}

test "a scale can't lift an entry above the declared peak, or out of the format" with scenarios {
  (scale, problem) = each(
    ("129/128", "exceeds the declared peak"),
    ("2", "overflows UQ0.8, which holds values below 2^0"),
  )
  message = "in: step 2, in phase 2 (constant), {problem}"
  expect_refusal(valid, "{command} --scale {scale}", 1, message)
}

test "a schedule that's too high as it's written passes if it's scaled down" with scenarios {
  with_schedule(header + "constant steps=1 value=2", () => {
    expect run_command("{command} --scale 1/4").exit_code == 0
    expect read_file_bytes("bin") == [0x00, 0x10, 0x80]
  })
}

test "a scale of 1 changes nothing, however it's written" with scenarios {
  with_schedule(valid, () => {
    unscaled = (run_command(command), read_file_bytes("bin"), read_file("hex"))
    scaled = run_command("{command} --scale {each("1", "1.00", "3/3", "10e-1")}")
    expect (scaled, read_file_bytes("bin"), read_file("hex")) == unscaled
  })
}

test "a scale that isn't a number greater than 0 exits with 2" with scenarios {
  scale = each("0", "0/7", "2x", "-1", "1/0", "0e10000", "-1e10000")
  message =
    "--scale has to be a number greater than 0, such as 2, 1/3, 0.25 or 1e-2, but is `{scale}`"
  expect_refusal(each(valid, "not a schedule"), "{command} --scale {scale}", 2, message)
}

const limit = "has to be a number whose exponent is from -9999 to 9999"

test "a schedule's exponent that's past the limit is refused for that reason" with scenarios {
  message = "in:5: `value` {limit}, but is `1e-10000`"
  expect_refusal(header + "constant steps=1 value=1e-10000", command, 1, message)
}

test "a scale's exponent that's past the limit is refused for that reason" with scenarios {
  scale = each("1e-10000", "1e10000")
  expect_refusal(valid, "{command} --scale {scale}", 2, "--scale {limit}, but is `{scale}`")
}

// Each place for a constant in a schedule, as the parameter's name and a line with K in that place.
const constant_places: List<(Text, Text)> = [
  ("peak", "peak K"),
  ("tolerance", "tolerance K"),
  ("above", "tolerance 0 above=K"),
  ("from", "warmup steps=1 from=K to=1"),
  ("to", "warmup steps=1 from=0 to=K"),
  ("value", "constant steps=1 value=K"),
  ("from", "step-decay steps=1 from=K factor=1 every=1"),
  ("factor", "step-decay steps=1 from=1 factor=K every=1"),
  ("from", "polynomial-decay steps=1 from=K to=0 power=1"),
  ("to", "polynomial-decay steps=1 from=1 to=K power=1"),
  ("from", "inverse-time-decay steps=1 from=K rate=1"),
  ("rate", "inverse-time-decay steps=1 from=1 rate=K"),
]

test "anywhere, a constant's exponent is blamed just if a smaller one would do" (
  excess: u64,
  zeros: u8,
) {
  mantissa = each("1", "2.5", ".5", "0", "0.0", "-1", "+1", "1/2", "1.2.3", "1e1", "", "x")
  start = "{mantissa}{each("e", "E+", "e-")}"
  end = each("", ".5", "/3", "x")
  far = "{start}{i128(excess) + 10_000}{"0".repeat(zeros)}{end}"
  near = "{start}1{end}"
  rule = "{limit}, but is `{far}`"

  expect (scale_complaint(far) == "--scale {rule}") == (Scale.parse(near) is not none)
  for (name, line) in constant_places {
    expect (parser.complaint(line.replace("K", far)) == "`{name}` {rule}")
      == (Fraction.parse(near) is not none)
  }
}

fn scale_complaint(text: Str) -> Text {
  _ = parse_scale(text) catch :cannot_start(message) { return message }
  panic("the scale was accepted")
}

test "exponents at the limit are accepted" with scenarios {
  report = """
    format UQ0.8, in 1-byte little-endian words
    1 entry
    peak entry 0x80 = 0.5, first at step 0
    phase 1 begins at step 0: constant, 1 step

    """
  with_schedule("format UQ0.8\npeak 1\nsteps 1\nconstant steps=1 value=1e-9999\n", () => {
    expect run_command("{command} --scale 5e9998") == CommandResult { stdout: report }
  })
}

test "an output can't be the schedule or the other output" with scenarios {
  outputs = each(
    "--table in --listing hex",
    "--table bin --listing ./in",
    "--table bin --listing bin",
    "--table new --listing ./new",
  )
  message = "the schedule, --table and --listing have to be three different files"
  expect_refusal(valid, "in {outputs}", 2, message)
}

// Runs the command, and calls `meddle` just before its nth file operation, if it has that many.
fn run_with_meddling<T>(operation: Int, meddle: concurrent fn() -> T) -> (CommandResult, T?) {
  sim.pause_at_file_operation(operation, 1m, () => run_command(command), _ => meddle())
}

// The number of the first file operation after compiling. A rejected run ends without it.
fn operation_after_compiling() -> Int {
  write_file("in", header + "constant steps=1 value=1\n")
  var operation = 1
  while run_with_meddling(operation, () => {}).1 is not none { operation += 1 }
  write_file("in", valid)
  operation
}

const clash = CommandResult {
  exit_code: 2,
  stderr: "schedtab: the schedule, --table and --listing have to be three different files\n",
}

test "a table that becomes a link to the schedule while it compiles is refused" with scenarios {
  with_schedule(valid, () => {
    (outcome, _) = run_with_meddling(operation_after_compiling(), () => {
      remove_file("bin")
      main_host().run_function(() => file_details.make_symlink("in", "bin"))
    })

    expect read_file("in") == valid and read_file("hex") == "old listing"
    expect outcome == clash
  })
}

// The ways that an output can come to be the schedule.
type Meddling = soft_link | hard_link | move | move_and_link_back | link_to_edited_copy

fn Meddling.apply(self, output: Path) {
  io.remove(output)
  match self {
    :soft_link => file_details.make_symlink("in", output)
    :hard_link => file_details.make_hard_link("in", output)
    :move => io.rename("in", output)
    :move_and_link_back => {
      io.rename("in", output)
      file_details.make_symlink(output, "in")
    }
    :link_to_edited_copy => {
      io.save("in", valid)
      file_details.make_symlink("in", output)
    }
  }
}

// The name and the text of every file in the working folder.
fn all_files() -> List<(Text, Text?)> {
  main_host().run_function(() => io.list_names(".")).map(name => (name, read_file(name)))
}

test "however an output becomes the schedule before saving, no file changes" with scenarios {
  output: Path = each("bin", "hex")
  meddling = each(Meddling.all)
  with_schedule(valid, () => {
    (outcome, meddled_files) = run_with_meddling(each(1..=operation_after_compiling()), () => {
      main_host().run_function(() => meddling.apply(output))
      all_files()
    })

    expect all_files() == meddled_files

    // A schedule that's moved before it's read is just missing.
    missing = CommandResult { exit_code: 2, stderr: "schedtab: \"in\": no such file or folder\n" }
    expect outcome == clash or (meddling is :move and outcome == missing)
  })
}

test "a listing that becomes the schedule while the table is written is refused" with scenarios {
  meddling = each(Meddling.all)
  with_schedule(valid, () => {
    // The table is being written once its hidden file is there.
    file_count = all_files().size
    var operation = 1
    while run_with_meddling(operation, () => all_files().size).1 == file_count { operation += 1 }

    write_file("bin", "old table")
    (outcome, _) =
      run_with_meddling(operation, () => main_host().run_function(() => meddling.apply("hex")))
    expect outcome == clash and read_file("bin") == "old table"
    expect main_host().run_function(() => io.read_text("hex")) == valid
  })
}

test "a missing schedule exits with 2" with scenarios {
  expect_refusal(valid, "x --table bin --listing hex", 2, "\"x\": no such file or folder")
}

test "if either output can't be created, the other isn't replaced" with scenarios {
  outputs = each("--table no/out --listing hex", "--table bin --listing no/out")
  expect_refusal(valid, "in {outputs}", 3, "\"no/out\": no such file or folder")
}

// This table takes more room than replacing the old listing gives back.
const wide = "format UQ64.64\npeak 1\nsteps 1\nconstant steps=1 value=1\n"
const wide_listing = """
  // UQ64.64, 1 step
  // phase 1 begins at step 0: constant, 1 step
  00000000000000010000000000000000  // 0

  """

test "however little room there is, both outputs are replaced or neither is" with scenarios {
  word = U128 { high: 1 }.le_bytes()
  room_for_both = word.size + wide_listing.size
  room = each(0..=room_for_both)
  with_schedule(wide, () => {
    main_host().edit_disk(disk => { disk.free_bytes = room })
    outcome = run_command(command)
    if outcome.exit_code == 0 {
      expect read_file_bytes("bin") == word and read_file("hex") == wide_listing
    } else {
      expect room < room_for_both
      expect outcome.exit_code == 3 and outcome.stderr.ends_with(": the disk is full\n")
      expect read_file("bin") == "old table" and read_file("hex") == "old listing"
    }
  })
}

test "whatever fails, each output is the old one or the whole new one" with scenarios {
  other: Text = each("hex", "bin")
  with_schedule(valid, () => check_all_or_nothing(command, ignored_files: [other]))
}

test "two runs at once leave the table and the listing of one of them" with scenarios {
  with_schedule(valid, () => check_concurrent("{command} --scale 1", "{command} --scale 1/2"))
}

fn both_outputs() -> (List<u8>?, List<u8>?) { (read_file_bytes("bin"), read_file_bytes("hex")) }

test "in any order, by any names, runs that share their outputs leave a pair" with scenarios {
  other_names = each(
    "--table bin --listing hex",
    "--table hex --listing bin",
    "--table links/bin --listing links/hex",
  )
  commands = [command, "{command} --scale 1/2", "in {other_names} --scale 1/4"]
  with_schedule(valid, () => {
    main_host().run_function(() => {
      io.make_folders("links")
      file_details.make_symlink("../bin", "links/bin")
      file_details.make_symlink("../hex", "links/hex")
    })

    pairs = commands.map(alone => {
      expect run_command(alone).exit_code == 0
      both_outputs()
    })

    names = all_files().map(file => file.0)
    are_outputs_new = each(false, true)
    if are_outputs_new {
      remove_file("bin")
      remove_file("hex")
    }

    codes = simulate(only: [], () => tasks.map(commands, each => run_command(each).exit_code))
    expect codes == [0, 0, 0]
    expect pairs.has(both_outputs())
    expect all_files().map(file => file.0) == names
  })
}

test "a run whose listing is replaced every time gives up, and exits with 3" with scenarios {
  with_schedule(valid, () => {
    process = scenarios.start_command(command)
    while process.wait_for_exit(1ms) is none {
      if read_file("hex") != "another listing" { write_file("hex", "another listing") }
    }

    expect process.exit_code() == 3 and process.stdout() == ""
    expect process.stderr()
      == "schedtab: another run is writing its output, hex, so that may not match the table\n"
  })
}

// Changes one byte of a valid schedule, or truncates the schedule there.
test "a damaged schedule never causes a panic or a hang" (position: u16, new_byte: u8?) {
  var bytes = copy """
    {each("format UQ2.64", "format fit16\ntolerance 1/10 above=1e-3")}
    peak 2.5e0  # a comment
    steps 15
    warmup steps=3 from=0 to=1/3
    constant steps=3 value=0.3
    step-decay steps=3 from=1 factor=9/10 every=1
    polynomial-decay steps=3 from=1 to=1e-3 power=12
    inverse-time-decay steps=3 from=1 rate=7
    """.bytes
  index = Int(position) % bytes.size
  if new_byte is some(byte) { bytes[index] = byte } else { bytes.truncate(index) }
  _ = tasks.isolated(limits: tasks.Limits { cpu: :total(5s), memory: 1 << 28 }, () => {
    schedule = parser.parse(bytes.utf8_lossy()) catch _ { return 0 }
    compiled = compile(schedule) catch e { return readable.explain(e, schedule).size }
    var outputs = binary.encode(compiled)
    readable.write_listing(compiled, line => outputs.extend(line))
    outputs.size + readable.report(compiled).size
  })
}
