const header = "format UQ1.8\npeak 1\nsteps 4\n"

// Returns the message for a mistake in the line that follows a valid header.
pub fn complaint(line: Str) -> Text {
  _ = parse(header + line) catch e {
    expect e.line == 4
    return e.message
  }

  panic("the line was accepted")
}

test "each piece is read with its parameters, in any order" {
  schedule = parse("""
    warmup steps=1 from=1/9 to=2/9
    constant value=3/9 steps=2
    step-decay every=7 factor=5/9 from=4/9 steps=3
    polynomial-decay steps=4 to=6/9 from=7/9 power=8
    inverse-time-decay steps=5 rate=10/9 from=8/9
    steps 15
    peak 11/9
    format UQ3.20
    """)

  ninths = List.filled_by(12, count => Fraction.of(u64(count), 9))
  expect schedule.format == Format { integer_bits: 3, fraction_bits: 20 }
  expect schedule.peak == ninths[11]
  expect schedule.phases == [
    Phase(:warmup(ninths[1], ninths[2]), 1),
    Phase(:constant(ninths[3]), 2),
    Phase(:step_decay(ninths[4], ninths[5], 7), 3),
    Phase(:polynomial_decay(ninths[7], ninths[6], 8), 4),
    Phase(:inverse_time_decay(ninths[8], ninths[10]), 5),
  ]
}

test "comments, blank lines, tabs, CR LF and a byte-order mark are ignored" {
  expect parse("\u{feff}# a run\r\n\r\n{header}\tconstant\tsteps=4  value=1# flat\r\n")
    == parse("{header}constant steps=4 value=1")
}

table Ending | text: Str {
  lf         | "\n"
  cr_lf      | "\r\n"
  cr         | "\r"
}

// A comment may hold these, though other programs take some of them for line breaks.
const comments: List<Text> = [
  "",
  " # note",
  "#\u{b}x\u{c}x\u{1c}x",
  " # \u{85}x\u{2028}x\u{2029}x\u{0}x",
]

// A statement's ending, and those of the blank lines after it.
type Layout { comment: u8, ending: Ending, blank_lines: List<Ending> }

test "a schedule and its line numbers are the same with any mix of line endings" (
  layouts: [Layout; 5],
) {
  statements = ["format UQ1.8", "peak 1", "steps 4", "constant steps=4 value=1", "tolerance 0"]
  var text = "", line_count = 0
  for index, layout in layouts {
    text.add(
      "{statements[index]}{comments[Int(layout.comment) % comments.size]}{layout.ending.text}"
    )
    for ending in layout.blank_lines {
      // With nothing between them, a CR and an LF would be one ending.
      if text.ends_with("\r") and ending is :lf { text.add(" ") }
      text.add(ending.text)
    }

    line_count += 1 + layout.blank_lines.size
  }

  expect parse(text) == parse(statements.join("\n"))
  expect parse(text + "peak 2") fails Mistake {
    line: line_count + 1,
    message: "`peak` is given twice",
  }
}

test "a count can be as large as 2^48, and no larger" {
  most = 1 << 48
  schedule = parse(
    "format UQ1.8\npeak 1\nsteps {most}\nstep-decay steps={most} from=1 factor=1 every={most}"
  )
  expect schedule.steps == most
  expect complaint("polynomial-decay steps=4 from=1 to=0 power={most + 1}")
    == "`power` has to be a whole number from 1 to 2^48, but is `281474976710657`"
}

test "a mistake in a line is explained" {
  expect parse("peak") fails Mistake { line: 1, message: "`peak` takes one value" }
  expect complaint("peak 2") == "`peak` is given twice"
  expect complaint("steps") == "`steps` takes one value"
  expect complaint("format fit8") == "`format` is given twice"
  expect complaint("cosine steps=4")
    .starts_with("`cosine` isn't format, peak, steps, tolerance or a piece (")
  expect complaint("constant steps=4") == "`value=` is missing"
  expect complaint("constant steps=4 1") == "expected NAME=VALUE, but found `1`"
  expect complaint("constant steps=4 value=1 value=1") == "`value` is given twice"
  expect complaint("constant steps=4 value=1 to=0") == "constant has no parameter `to`"
  expect complaint("constant steps=0 value=1")
    == "`steps` has to be a whole number from 1 to 2^48, but is `0`"
  expect complaint("constant steps=4 value=-1")
    == "`value` has to be a number with no sign, such as 2, 1/3, 0.001 or 3e-4, but is `-1`"
  expect complaint("warmup steps=4 from=1 to=0") == "a warmup can't fall, but `to` is below `from`"
}

test "a mistake in a format is explained" {
  format = each("Q1.8", "UQ-0.8", "fit", "fit0", "fit129", "fit-8", "fit+8", "fit8.0", "FIT8")
  expect complaint("format {format}")
    == "`format` has to be UQm.n, with n at most 64 and m + n from 1 to 128, "
      + "or fitW, with W from 1 to 128, but is `{format}`"
}

test "a tolerance is optional, may be on any line, and has an `above` of 0 by default" {
  phase = "constant steps=4 value=1\n"
  expect parse(header + phase).tolerance is none
  expect parse("tolerance 1/9\n" + header + phase).tolerance
    == Tolerance.of(Fraction.of(1, 9), Fraction.of(0, 1))
  expect parse(header + phase + "tolerance 1/9 above=7/2").tolerance
    == Tolerance.of(Fraction.of(1, 9), Fraction.of(7, 2))
}

test "a tolerance has a share, and then only `above=`" {
  rest = each("", "0.1 0.2", "0.1 above", "0.1 below=1", "0.1 above=1 above=1", "above=1 0.1")
  expect complaint("tolerance {rest}") == "`tolerance` takes a share, and then `above=` or nothing"
}

test "a mistake in a tolerance is explained" {
  number = "has to be a number with no sign, such as 2, 1/3, 0.001 or 3e-4"
  expect complaint("tolerance 1") == "`tolerance` has to be below 1, but is `1`"
  expect complaint("tolerance 1%") == "`tolerance` {number}, but is `1%`"
  expect complaint("tolerance above=0") == "`tolerance` {number}, but is `above=0`"
  expect complaint("tolerance 0 above=") == "`above` {number}, but is ``"
  expect parse("tolerance 0\n{header}tolerance 0") fails Mistake {
    line: 5,
    message: "`tolerance` is given twice",
  }
}

test "a mistake in the whole file is explained" {
  expect parse("") fails Mistake { line: none, message: "there's no `format` line" }
  expect parse("format UQ1.8") fails Mistake { line: none, message: "there's no `peak` line" }
  expect parse("format UQ1.8\npeak 1") fails Mistake {
    line: none,
    message: "there's no `steps` line",
  }

  expect parse(header) fails Mistake {
    line: none,
    message: "`steps` is 4, but the phases add up to 0",
  }
}
