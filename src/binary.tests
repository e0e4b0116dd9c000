import codec
import ./compiled { compile }
import ./parser

// Returns the bytes, in hex, of a table that has two entries.
fn encoded(format: Str, first: Str, second: Str) -> Text {
  schedule = parser.parse("""
    format {format}
    peak 1e40
    steps 2
    constant steps=1 value={first}
    constant steps=1 value={second}
    """)

  codec.hex(encode(compile(schedule)))
}

test "entries are little-endian words of 1, 2, 4, 8 or 16 bytes" {
  expect encoded("UQ0.1", "0", "1/2") == "0001"
  expect encoded("UQ8.0", "1", "255") == "01ff"
  expect encoded("UQ-56.64", "1e-19", "1e-18") == "0112"
  expect encoded("UQ9.0", "1", "511") == "0100" + "ff01"
  expect encoded("UQ1.16", "1", "1/3") == "00000100" + "55550000"
  expect encoded("UQ0.64", "1/2", "0.1") == "0000000000000080" + "9999999999999919"
  expect encoded("UQ1.64", "1", "3/2")
    == "00000000000000000100000000000000" + "00000000000000800100000000000000"
}
