// Reads a schedule file. README.md describes what may be in one.
import ./fitting
import ./fixed_point { Format, Width }
import ./fraction { Fraction }
import ./grammar {
  cut_at_breaks, describes, describes_phase, describes_phases, describes_tolerance, gives_tolerance,
  lines_of, parameter, read_fit, starting_with, words_of,
}
import ./notation { read_whole }
import ./phase { Count, Phase, Piece, PieceKind, WrongWay, are_scaled }
import ./scale { Scale }
import ./schedule { Schedule }
import ./tolerance { Tolerance }

// `line` counts from 1, and is none if the mistake is in the file as a whole.
pub data Mistake { line: Int?, message: Text }

type BadLine { message: Text }

// A format can't be fitted until all of the phases have been read.
type FormatChoice = written(Format) | fitted(Width)

spec fn FormatChoice.is_spelled(self, text: [u8]) -> Bool {
  match self {
    :written(format) => format.is_spelled(text)
    :fitted(width) => read_fit(text) == width
  }
}

// What the lines so far have said.
type Draft {
  format: FormatChoice? = none,
  peak: Fraction? = none,
  steps: Count? = none,
  tolerance: Tolerance? = none,
  phases: List<Phase> = [],
}

// The NAME=VALUE words of a phase that haven't been read yet.
type Parameters { unread: Map<Text, Text> }

pub fn parse(text: Str, scale: Scale = Scale.one()) -> Schedule {
  // What's accepted is read as it's written. That a valid schedule is accepted is only tested.
  claim if succeeds { describes(lines_of(text), scale, result) }

  lines = split_lines(text)
  var draft = Draft {}
  for index, line in lines {
    invariant draft.follows(lines[..index].map(each => words_of(each)))

    (content, _comment) = line.cut('#')
    words = content.words().list()
    prove lines[..index + 1].map(each => words_of(each))
      == lines[..index].map(each => words_of(each)) + [words]
    spec earlier = lines[..index].map(each => words_of(each))
    draft.add_line(words, proof_only(earlier)) catch e {
      fail Mistake { line: index + 1, message: e.message }
    }
  }

  draft.finish(scale)
}

// `Str.lines` wouldn't end a line at a lone CR.
fn split_lines(text: Str) -> List<Str> {
  claim result == lines_of(text)

  var lines = List<Str>(), rest = text.trim_prefix("\u{feff}")
  while rest.bytes.find_where(c => c is '\n' | '\r') is some(end) {
    invariant lines + cut_at_breaks(rest) == lines_of(text)

    lines.push(rest[..end])
    rest = rest[end..].strip_prefix("\r\n") else rest[end + 1..]
  }

  lines.push(rest)
  lines
}

// Whether the draft has all that these statements say, and nothing else.
spec fn Draft.follows(self, statements: [[[u8]]]) -> Bool {
  formats = starting_with(statements, "format")
  peaks = starting_with(statements, "peak")
  counts = starting_with(statements, "steps")
  (if @format is some(format) {
    formats is [[_, text]] and format.is_spelled(text)
  } else {
    formats.is_empty()
  })
    and (if @peak is some(peak) {
      peaks is [[_, text]] and peak.is_spelled(text)
    } else {
      peaks.is_empty()
    })
    and (if @steps is some(steps) {
      counts is [[_, text]] and read_whole(text) == steps
    } else {
      counts.is_empty()
    })
    and gives_tolerance(starting_with(statements, "tolerance"), @tolerance)
    and describes_phases(statements, @phases)
}

fn Draft.add_line(edit self, words: [Str], earlier: ProofOnly<[[[u8]]]>) {
  proved require @follows(earlier)
  claim if succeeds { @follows(earlier + [words]) }

  match words {
    [] => {}
    ["format", text] => set_once(edit @format, "format", parse_format(text))
    ["peak", text] => set_once(edit @peak, "peak", parse_fraction("peak", text))
    ["steps", text] => set_once(edit @steps, "steps", parse_count("steps", text))
    ["format" | "peak" | "steps", ..] => fail BadLine { message: "`{words[0]}` takes one value" }
    ["tolerance", ..] => set_once(edit @tolerance, "tolerance", parse_tolerance(words))
    [keyword, ..] => @phases.push(parse_phase(keyword, words[1..]))
  }
}

fn set_once<T>(edit setting: T?, name: Str, take value: T) {
  if setting is not none { fail BadLine { message: "`{name}` is given twice" } }
  setting = value
}

// Only the phases are scaled. The peak and the tolerance are limits, and stay as they're written.
fn Draft.finish(self, scale: Scale) -> Schedule {
  claim if succeeds { are_scaled(result.phases, @phases, scale) }

  choice = @format else fail missing_line("format")
  peak = @peak else fail missing_line("peak")
  steps = @steps else fail missing_line("steps")
  phases = @phases.map(phase => phase.scaled(scale))
  format = match choice {
    :written(written) => written
    :fitted(width) => fitting.choose_format(width, phases)
  }

  Schedule(format, peak, steps, phases, @tolerance) catch e {
    fail Mistake {
      line: none,
      message: "`steps` is {e.declared}, but the phases add up to {e.in_phases}",
    }
  }
}

fn missing_line(name: Str) -> Mistake {
  Mistake { line: none, message: "there's no `{name}` line" }
}

fn parse_tolerance(words: [Str]) -> Tolerance {
  claim if succeeds { describes_tolerance(words, result) }

  above = match words {
    [_, _] => Fraction.of(0, 1)
    [_, _, word] if word.strip_prefix("above=") is some(text) => parse_fraction("above", text)
    else => fail BadLine { message: "`tolerance` takes a share, and then `above=` or nothing" }
  }

  Tolerance.of(parse_fraction("tolerance", words[1]), above)
    else fail bad_value("tolerance", "below 1", words[1])
}

fn parse_phase(keyword: Str, words: [Str]) -> Phase {
  claim if succeeds { describes_phase(keyword, words, result) }

  kind = PieceKind.all.first_where(each => each.keyword == keyword) else {
    pieces = PieceKind.all.map(each => each.keyword).join(", ")
    fail BadLine {
      message: "`{keyword}` isn't format, peak, steps, tolerance or a piece ({pieces})",
    }
  }

  var given = Parameters.parse(words)
  steps = given.count("steps")
  piece: Piece = match kind {
    :warmup => :warmup(given.fraction("from"), given.fraction("to"))
    :constant => :constant(given.fraction("value"))
    :step_decay =>
      :step_decay(given.fraction("from"), given.fraction("factor"), given.count("every"))
    :polynomial_decay =>
      :polynomial_decay(given.fraction("from"), given.fraction("to"), given.count("power"))
    :inverse_time_decay => :inverse_time_decay(given.fraction("from"), given.fraction("rate"))
  }

  if given.unread.keys().first() is some(name) {
    fail BadLine { message: "{keyword} has no parameter `{name}`" }
  }

  Phase(piece, steps) catch e { fail BadLine { message: e.message } }
}

fn Parameters.parse(words: [Str]) -> Parameters {
  claim if succeeds {
    every name, value in result.unread { parameter(words, name) == value }
  }

  var unread = Map<Text, Text>()
  for index, word in words {
    invariant every earlier in words[..index] { unread.has(earlier.cut('=').0) }

    (name, some(value)) = word.cut('=')
      else fail BadLine { message: "expected NAME=VALUE, but found `{word}`" }
    if unread.has(name) { fail BadLine { message: "`{name}` is given twice" } }
    unread[name] = value
  }

  Parameters { unread }
}

fn Parameters.text(edit self, name: Str) -> Text {
  @unread.swap_remove(name) else fail BadLine { message: "`{name}=` is missing" }
}

fn Parameters.fraction(edit self, name: Str) -> Fraction { parse_fraction(name, @text(name)) }
fn Parameters.count(edit self, name: Str) -> Count { parse_count(name, @text(name)) }

fn parse_fraction(name: Str, text: Str) -> Fraction {
  claim if succeeds { result.is_spelled(text) }

  Fraction.parse(text) catch e { fail bad_value(name, e.expected(), text) }
}

fn parse_count(name: Str, text: Str) -> Count {
  claim if succeeds { read_whole(text) == result }

  if text.parse_digits(10) is some(number) and Count.of(number) is some(count) { return count }
  fail bad_value(name, "a whole number from 1 to 2^48", text)
}

fn parse_format(text: Str) -> FormatChoice {
  claim if succeeds { result.is_spelled(text) }

  if Format.parse(text) is some(format) { return :written(format) }
  if text.strip_prefix("fit")?.parse_digits(10) is some(bits) and Width.of(bits) is some(width) {
    return :fitted(width)
  }

  expected = "UQm.n, with n at most 64 and m + n from 1 to 128, or fitW, with W from 1 to 128"
  fail bad_value("format", expected, text)
}

fn bad_value(name: Str, expected: Str, found: Str) -> BadLine {
  BadLine { message: "`{name}` has to be {expected}, but is `{found}`" }
}
