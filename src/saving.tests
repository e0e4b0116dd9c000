// Runs whose outputs may not be saved, as when the disk is full or fails.
import u128 { U128 }
import server/scenarios { check_all_or_nothing, main_host, read_file, read_file_bytes, run_command }
import ./main { command, expect_refusal, valid, with_schedule }

test "if either output can't be created, the other isn't replaced" with scenarios {
  outputs = each("--table no/out --listing hex", "--table bin --listing no/out")
  expect_refusal(valid, "in {outputs}", 3, "\"no/out\": no such file or folder")
}

// This table takes more room than replacing the old listing gives back.
const wide = "format UQ64.64\npeak 1\nsteps 1\nconstant steps=1 value=1\n"
const wide_listing = """
  // UQ64.64, 1 step
  // phase 1 begins at step 0: constant, 1 step
  00000000000000010000000000000000  // 0

  """

test "however little room there is, both outputs are replaced or neither is" with scenarios {
  word = U128 { high: 1 }.le_bytes()
  room_for_both = word.size + wide_listing.size
  room = each(0..=room_for_both)
  with_schedule(wide, () => {
    main_host().edit_disk(disk => { disk.free_bytes = room })
    outcome = run_command(command)
    if outcome.exit_code == 0 {
      expect read_file_bytes("bin") == word and read_file("hex") == wide_listing
    } else {
      expect room < room_for_both
      expect outcome.exit_code == 3 and outcome.stderr.ends_with(": the disk is full\n")
      expect read_file("bin") == "old table" and read_file("hex") == "old listing"
    }
  })
}

test "whatever fails, each output is the old one or the whole new one" with scenarios {
  other: Text = each("hex", "bin")
  with_schedule(valid, () => check_all_or_nothing(command, ignored_files: [other]))
}
