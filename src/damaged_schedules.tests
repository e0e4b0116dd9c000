// Schedules with a byte changed or their end cut off, from the parser through to the outputs.
import tasks
import ./binary
import ./compiled { compile }
import ./parser
import ./readable

// Changes one byte of a valid schedule, or truncates the schedule there.
test "a damaged schedule never causes a panic or a hang" (position: u16, new_byte: u8?) {
  var bytes = copy """
    {each("format UQ2.64", "format fit16\ntolerance 1/10 above=1e-3")}
    peak 2.5e0  # a comment
    steps 15
    warmup steps=3 from=0 to=1/3
    constant steps=3 value=0.3
    step-decay steps=3 from=1 factor=9/10 every=1
    polynomial-decay steps=3 from=1 to=1e-3 power=12
    inverse-time-decay steps=3 from=1 rate=7
    """.bytes
  index = Int(position) % bytes.size
  if new_byte is some(byte) { bytes[index] = byte } else { bytes.truncate(index) }
  _ = tasks.isolated(limits: tasks.Limits { cpu: :total(5s), memory: 1 << 28 }, () => {
    schedule = parser.parse(bytes.utf8_lossy()) catch _ { return 0 }
    compiled = compile(schedule) catch e { return readable.explain(e, schedule).size }
    var outputs = binary.encode(compiled)
    readable.write_listing(compiled, line => outputs.extend(line))
    outputs.size + readable.report(compiled).size
  })
}
