// Runs whose schedule and outputs aren't three different files, from the start or later.
import file_details
import io
import sim
import server/scenarios {
  CommandResult, main_host, read_file, remove_file, run_command, write_file,
}
import ./main { all_files, command, expect_refusal, header, valid, with_schedule }

test "an output can't be the schedule or the other output" with scenarios {
  outputs = each(
    "--table in --listing hex",
    "--table bin --listing ./in",
    "--table bin --listing bin",
    "--table new --listing ./new",
  )
  message = "the schedule, --table and --listing have to be three different files"
  expect_refusal(valid, "in {outputs}", 2, message)
}

// Runs the command, and calls `meddle` just before its nth file operation, if it has that many.
fn run_with_meddling<T>(operation: Int, meddle: concurrent fn() -> T) -> (CommandResult, T?) {
  sim.pause_at_file_operation(operation, 1m, () => run_command(command), _ => meddle())
}

// The number of the first file operation after compiling. A rejected run ends without it.
fn operation_after_compiling() -> Int {
  write_file("in", header + "constant steps=1 value=1\n")
  var operation = 1
  while run_with_meddling(operation, () => {}).1 is not none { operation += 1 }
  write_file("in", valid)
  operation
}

const clash = CommandResult {
  exit_code: 2,
  stderr: "schedtab: the schedule, --table and --listing have to be three different files\n",
}

test "a table that becomes a link to the schedule while it compiles is refused" with scenarios {
  with_schedule(valid, () => {
    (outcome, _) = run_with_meddling(operation_after_compiling(), () => {
      remove_file("bin")
      main_host().run_function(() => file_details.make_symlink("in", "bin"))
    })

    expect read_file("in") == valid and read_file("hex") == "old listing"
    expect outcome == clash
  })
}

// The ways that an output can come to be the schedule.
type Meddling = soft_link | hard_link | move | move_and_link_back | link_to_edited_copy

fn Meddling.apply(self, output: Path) {
  io.remove(output)
  match self {
    :soft_link => file_details.make_symlink("in", output)
    :hard_link => file_details.make_hard_link("in", output)
    :move => io.rename("in", output)
    :move_and_link_back => {
      io.rename("in", output)
      file_details.make_symlink(output, "in")
    }
    :link_to_edited_copy => {
      io.save("in", valid)
      file_details.make_symlink("in", output)
    }
  }
}

test "however an output becomes the schedule before saving, no file changes" with scenarios {
  output: Path = each("bin", "hex")
  meddling = each(Meddling.all)
  with_schedule(valid, () => {
    (outcome, meddled_files) = run_with_meddling(each(1..=operation_after_compiling()), () => {
      main_host().run_function(() => meddling.apply(output))
      all_files()
    })

    expect all_files() == meddled_files

    // A schedule that's moved before it's read is just missing.
    missing = CommandResult { exit_code: 2, stderr: "schedtab: \"in\": no such file or folder\n" }
    expect outcome == clash or (meddling is :move and outcome == missing)
  })
}

test "a listing that becomes the schedule while the table is written is refused" with scenarios {
  meddling = each(Meddling.all)
  with_schedule(valid, () => {
    // The table is being written once its hidden file is there.
    file_count = all_files().size
    var operation = 1
    while run_with_meddling(operation, () => all_files().size).1 == file_count { operation += 1 }

    write_file("bin", "old table")
    (outcome, _) =
      run_with_meddling(operation, () => main_host().run_function(() => meddling.apply("hex")))
    expect outcome == clash and read_file("bin") == "old table"
    expect main_host().run_function(() => io.read_text("hex")) == valid
  })
}

test "a missing schedule exits with 2" with scenarios {
  expect_refusal(valid, "x --table bin --listing hex", 2, "\"x\": no such file or folder")
}
