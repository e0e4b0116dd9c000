// A run's schedule and its two outputs, and the check that they're three different files.
part of main

type RunFiles {
  schedule: cli.File,
  binary: cli.File,
  listing: cli.File,
  held_schedule: io.File? = none,  // none until it's opened, or if it's something like a pipe
}

spec fn RunFiles.are_named_by(self, options: Options) -> Bool {
  @schedule == options.schedule and @binary == options.binary and @listing == options.listing
}

// Checks that the files differ, and holds the schedule so that it's still known if it's moved.
fn RunFiles.open(options: Options) -> RunFiles {
  var files = RunFiles {
    schedule: options.schedule,
    binary: options.binary,
    listing: options.listing,
  }

  files.check_differ()
  files.held_schedule = hold(options.schedule) catch e { fail Failure.cannot_start("{e}") }
  files
}

fn RunFiles.check_differ(self) {
  claim if succeeds {
    were_found_apart(@binary, @schedule)
      and were_found_apart(@listing, @schedule)
      and RunFiles.do_outputs_clash(self) returned false
  }

  is_clash = (@is_schedule(@binary) or @is_schedule(@listing) or @do_outputs_clash()) catch e {
    fail Failure.cannot_start("{e}")
  }

  if is_clash {
    fail Failure.cannot_start(
      "the schedule, --table and --listing have to be three different files"
    )
  }
}

// Whether this output is the file that has the schedule's name, or the one that had it at first.
fn RunFiles.is_schedule(self, output: cli.File) -> Bool {
  is_same_file(output, @schedule) or (@held_schedule is some(held) and leads_to(output, held))
}

fn RunFiles.do_outputs_clash(self) -> Bool {
  // They pass only if the listing was found to differ from the table, as a file and as a path.
  claim if succeeds and not result {
    (were_found_apart(@binary, @listing) or were_found_apart_while_held(@binary, @listing))
      and io.is_within(@binary.path(), @listing.path()) returned false
  }

  if is_same_file(@binary, @listing) {
    // Another run may have replaced both between the looks at them, and its listing may have got
    // the old table's identity. So a match is confirmed while the table is held.
    held = hold(@binary) else return true
    if leads_to(@listing, held) { return true }
  }

  // The outputs needn't exist yet, so their paths are compared too.
  io.is_within(@binary.path(), @listing.path())
}

fn is_same_file(first: cli.File, second: cli.File) -> Bool {
  io.is_same_file(first.path(), second.path())
}

// Opens a regular file, and nothing else. While it's open, it can be told by its identity wherever
// it's moved, since no new file can take that over.
fn hold(name: cli.File) -> io.File? {
  if io.stat(name.path())?.kind == :file { io.open(name.path()) } else { none }
}

fn leads_to(name: cli.File, held: io.File) -> Bool {
  io.stat(name.path()) is some(found) and found.is_same_file(held.stat())
}

spec fn were_found_apart(first: cli.File, second: cli.File) -> Bool {
  io.is_same_file(first.path(), second.path()) returned false
}

// The first was opened, and the second's name then led to nothing, or to another file.
spec fn were_found_apart_while_held(first: cli.File, second: cli.File) -> Bool {
  any io.open(opened) returned held {
    opened == first.path() and any io.stat(named) returned found {
      named == second.path()
        and if found is some(other) {
          any io.File.stat(file) returned own { file == held and not other.is_same_file(own) }
        }
    }
  }
}
