// Runs that share their outputs.
import file_details
import io
import tasks
import server/scenarios {
  check_concurrent, main_host, read_file, read_file_bytes, remove_file, run_command, write_file,
}
import ./main { all_files, command, valid, with_schedule }

test "two runs at once leave the table and the listing of one of them" with scenarios {
  with_schedule(valid, () => check_concurrent("{command} --scale 1", "{command} --scale 1/2"))
}

fn both_outputs() -> (List<u8>?, List<u8>?) { (read_file_bytes("bin"), read_file_bytes("hex")) }

test "in any order, by any names, runs that share their outputs leave a pair" with scenarios {
  other_names = each(
    "--table bin --listing hex",
    "--table hex --listing bin",
    "--table links/bin --listing links/hex",
  )
  commands = [command, "{command} --scale 1/2", "in {other_names} --scale 1/4"]
  with_schedule(valid, () => {
    main_host().run_function(() => {
      io.make_folders("links")
      file_details.make_symlink("../bin", "links/bin")
      file_details.make_symlink("../hex", "links/hex")
    })

    pairs = commands.map(alone => {
      expect run_command(alone).exit_code == 0
      both_outputs()
    })

    names = all_files().map(file => file.0)
    are_outputs_new = each(false, true)
    if are_outputs_new {
      remove_file("bin")
      remove_file("hex")
    }

    codes = simulate(only: [], () => tasks.map(commands, each => run_command(each).exit_code))
    expect codes == [0, 0, 0]
    expect pairs.has(both_outputs())
    expect all_files().map(file => file.0) == names
  })
}

test "a run whose listing is replaced every time gives up, and exits with 3" with scenarios {
  with_schedule(valid, () => {
    process = scenarios.start_command(command)
    while process.wait_for_exit(1ms) is none {
      if read_file("hex") != "another listing" { write_file("hex", "another listing") }
    }

    expect process.exit_code() == 3 and process.stdout() == ""
    expect process.stderr()
      == "schedtab: another run is writing its output, hex, so that may not match the table\n"
  })
}
