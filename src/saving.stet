// Saves the table and the listing as a pair, though other runs may be saving the same outputs.
part of main

const max_attempts = 10

// Whichever run replaces a table last then finds its own listing still there, or goes again, so the
// two end up from one run.
//
// There's nothing to lock instead: the outputs may not exist yet, and are replaced by each save,
// and package.stet keeps the program out of the rest of their folders.
fn RunFiles.save(self, compiled: Table) {
  // If there's a pair, it succeeds only if it has found its own listing since it last saved.
  claim if succeeds {
    last RunFiles.replace_outputs(self, compiled) returned pair
      and if pair is some(checksum) {
        last RunFiles.has_listing(self, checksum) returned true
          and after RunFiles.replace_outputs returned _ { RunFiles.has_listing returned true }
      }
  }

  // `Backoff.wait` would bring in tasks, which slow every run by a tenth.
  var delays = backoff.Backoff.new(first_delay: 50ms)
  for attempt in 0..max_attempts {
    if attempt > 0 { _ = Timer.sleep(delays.next_delay()) }
    checksum = @replace_outputs(compiled) else return
    if @has_listing(checksum) { return }
  }

  fail Failure.write_failed(
    "another run is writing its output, {@listing.text()}, so that may not match the table"
  )
}

// Neither file is replaced until the disk holds all of both, and the table is replaced last.
// Returns the listing's checksum, or none if an output is /dev/null, which leaves no pair.
fn RunFiles.replace_outputs(self, compiled: Table) -> u64? {
  claim if succeeds and result is none {
    is_device(@binary) returned true or is_device(@listing) returned true
  }

  @check_differ()
  var checksum: u64? = none
  if is_device(@binary) {
    // Only `save_with` takes /dev/null, and it refuses any other device.
    io.save_with(@binary.path(), add => add(binary.encode(compiled)))
    _ = @save_listing(compiled)
  } else {
    file_changes.save_by_writer(@binary.path(), (edit writer) => {
      writer.add(binary.encode(compiled))
      writer.sync()
      checksum = @save_listing(compiled)
    })
  }

  // Two names can't always be matched until their file exists, as when one is a link to the other.
  if @do_outputs_clash() {
    fail Failure.write_failed("the listing was lost, since --table names the same file")
  }

  if is_device(@listing) { none } else { checksum }
}

// Returns the checksum of what was saved.
fn RunFiles.save_listing(self, compiled: Table) -> u64 {
  // A long table takes a while to write, and a link may have been made meanwhile.
  @check_differ()
  var checksum = Xxh64.new()
  io.save_with(@listing.path(), add => readable.write_listing(compiled, line => {
    checksum.add(line)
    add(line)
  }))

  checksum.digest()
}

// Whether the listing that's there now has this checksum.
fn RunFiles.has_listing(self, checksum: u64) -> Bool {
  var found = Xxh64.new()
  io.open(@listing.path()).read_with(f: piece => found.add(piece))
  found.digest() == checksum
}

fn is_device(output: cli.File) -> Bool { io.stat(output.path())?.kind == :char_device }
