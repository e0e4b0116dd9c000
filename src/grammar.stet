// What the text of a schedule means. The parser's claims hold it to this, and none of it is built.
import ./fitting { is_fitted }
import ./fraction { Fraction }
import ./notation { read_whole }
import ./phase { Phase, are_scaled }
import ./scale { Scale }
import ./schedule { Schedule }
import ./tolerance { Tolerance }

// A byte-order mark is no part of a file's first line.
pub spec fn lines_of(text: [u8]) -> [[u8]] {
  cut_at_breaks(if text.starts_with("\u{feff}") { text[3..] } else { text })
}

// A line ends at LF, at CR LF or at a lone CR, and at nothing else.
pub spec fn cut_at_breaks(text: [u8]) -> [[u8]] {
  decreases text.size

  end = text.find_where(c => c is '\n' | '\r') else return [text]
  next = if text[end..].starts_with("\r\n") { end + 2 } else { end + 1 }
  [text[..end]] + cut_at_breaks(text[next..])
}

// Whether a file's lines give this schedule at this scale. Each setting is on just one line, or the
// tolerance on none, and every other line that isn't blank is the next phase. Only phases are
// scaled.
pub spec fn describes(lines: [[u8]], scale: Scale, schedule: Schedule) -> Bool {
  statements = lines.map(line => words_of(line))
  (starting_with(statements, "format") is [[_, format]] and gives_format(format, schedule))
    and (starting_with(statements, "peak") is [[_, peak]] and schedule.peak.is_spelled(peak))
    and (starting_with(statements, "steps") is [[_, steps]] and read_whole(steps) == schedule.steps)
    and gives_tolerance(starting_with(statements, "tolerance"), schedule.tolerance)
    and any written: List<Phase> {
      describes_phases(statements, written) and are_scaled(schedule.phases, written, scale)
    }
}

spec fn gives_format(text: [u8], schedule: Schedule) -> Bool {
  width = read_fit(text) else return schedule.format.is_spelled(text)
  is_fitted(schedule.format, width, schedule.phases)
}

// The W of fitW.
pub spec fn read_fit(text: [u8]) -> Int? {
  if text.starts_with("fit") { read_whole(text[3..]) } else { none }
}

pub spec fn gives_tolerance(statements: [[[u8]]], setting: Tolerance?) -> Bool {
  tolerance = setting else return statements.is_empty()
  statements is [words] and describes_tolerance(words, tolerance)
}

pub spec fn describes_tolerance(words: [[u8]], tolerance: Tolerance) -> Bool {
  match words {
    [_, share] => tolerance.share.is_spelled(share) and tolerance.above.value().numerator == 0
    [_, share, above] => tolerance.share.is_spelled(share)
      and above.starts_with("above=")
      and tolerance.above.is_spelled(above[6..])
    else => false
  }
}

pub spec fn words_of(line: [u8]) -> [[u8]] { line.cut('#').0.word_list() }

pub spec fn starting_with(statements: [[[u8]]], keyword: [u8]) -> [[[u8]]] {
  statements.filter(words => words.first() == keyword)
}

pub spec fn describes_phases(statements: [[[u8]]], phases: [Phase]) -> Bool {
  written = statements.filter(words => is_phase(words))
  written.size == phases.size and every index, words in written {
    words.size > 0 and describes_phase(words[0], words[1..], phases[index])
  }
}

spec fn is_phase(words: [[u8]]) -> Bool {
  words.first() is some(word)
    and word != "format"
    and word != "peak"
    and word != "steps"
    and word != "tolerance"
}

// Whether a line's keyword and its NAME=VALUE words give this phase.
pub spec fn describes_phase(keyword: [u8], words: [[u8]], phase: Phase) -> Bool {
  keyword == phase.piece.keyword()
    and has_count(words, "steps", phase.steps)
    and match phase.piece {
      :warmup(from, to) => has_constant(words, "from", from) and has_constant(words, "to", to)
      :constant(value) => has_constant(words, "value", value)
      :step_decay(from, factor, interval) => has_constant(words, "from", from)
        and has_constant(words, "factor", factor)
        and has_count(words, "every", interval)
      :polynomial_decay(from, to, power) => has_constant(words, "from", from)
        and has_constant(words, "to", to)
        and has_count(words, "power", power)
      :inverse_time_decay(from, rate) =>
        has_constant(words, "from", from) and has_constant(words, "rate", rate)
    }
}

// The VALUE of the first word that has this NAME.
pub spec fn parameter(words: [[u8]], name: [u8]) -> [u8]? {
  at = try words.find_where(word => word.cut('=').0 == name)
  words[at].cut('=').1
}

pub spec fn has_constant(words: [[u8]], name: [u8], value: Fraction) -> Bool {
  parameter(words, name) is some(text) and value.is_spelled(text)
}

pub spec fn has_count(words: [[u8]], name: [u8], count: Int) -> Bool {
  parameter(words, name) is some(text) and read_whole(text) == count
}
