// What the text of a schedule means. The parser's claims hold it to this, and none of it is built.
import ./fraction { Fraction }
import ./notation { read_whole }
import ./phase { Phase }

// Whether a line's keyword and its NAME=VALUE words give this phase.
pub spec fn describes_phase(keyword: [u8], words: [[u8]], phase: Phase) -> Bool {
  keyword == phase.piece.keyword()
    and has_count(words, "steps", phase.steps)
    and match phase.piece {
      :warmup(from, to) => has_constant(words, "from", from) and has_constant(words, "to", to)
      :constant(value) => has_constant(words, "value", value)
      :step_decay(from, factor, interval) => has_constant(words, "from", from)
        and has_constant(words, "factor", factor)
        and has_count(words, "every", interval)
      :polynomial_decay(from, to, power) => has_constant(words, "from", from)
        and has_constant(words, "to", to)
        and has_count(words, "power", power)
      :inverse_time_decay(from, rate) =>
        has_constant(words, "from", from) and has_constant(words, "rate", rate)
    }
}

// The VALUE of the first word that has this NAME.
pub spec fn parameter(words: [[u8]], name: [u8]) -> [u8]? {
  at = try words.find_where(word => word.cut('=').0 == name)
  words[at].cut('=').1
}

pub spec fn has_constant(words: [[u8]], name: [u8], value: Fraction) -> Bool {
  parameter(words, name) is some(text) and value.is_spelled(text)
}

pub spec fn has_count(words: [[u8]], name: [u8], count: Int) -> Bool {
  parameter(words, name) is some(text) and read_whole(text) == count
}
