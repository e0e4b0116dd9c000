// The binary table, which is each entry as a little-endian word, with no header.
import big
import u128 { U128 }
import ./compiled { Table }
import ./fixed_point { Format }

pub fn encode(compiled: Table) -> List<u8> {
  // There's one word for each training step, and it reads back as that step's entry.
  spec width = compiled.schedule.format.word_bytes()
  claim result.size == compiled.schedule.steps * width
  claim every step, entry in compiled.entries { word_at(result, step, width) == entry.value() }

  format = compiled.schedule.format
  var bytes = List<u8>()
  bytes.reserve(compiled.entries.size * format.word_bytes())
  for step, entry in compiled.entries {
    invariant bytes.size == step * width

    append_word(edit bytes, entry, format)
  }

  bytes
}

// The number in word `index`, or -1 if the bytes end before it does.
spec fn word_at(bytes: [u8], index: Int, width: Int) -> Int {
  start = index * width
  if 0 <= start <= start + width <= bytes.size {
    little_endian(bytes[start..start + width])
  } else {
    -1
  }
}

fn append_word(edit bytes: List<u8>, entry: U128, format: Format) {
  proved require format.holds(entry.value())
  claim bytes.size == old bytes.size + format.word_bytes() and bytes[..old bytes.size] == old bytes
  claim little_endian(bytes[old bytes.size..]) == entry.value()

  word = entry.le_bytes()
  width = format.word_bytes()
  prove little_endian(word) == entry.value() by {
    loads_64(word, 0)
    loads_64(word, 8)
    little_endian_splits(word, 8)
  }

  // The bytes that are left out are all zero, because the entry fits its format.
  prove little_endian(word[..width]) == entry.value() by {
    big.power_of_two_is_monotonic(format.bits(), 8 * width)

    // They'd each add a multiple of 256^width, which is more than the whole entry.
    little_endian_splits(word, width)
  }

  bytes.extend(word[..width])
}

proof fn little_endian_splits(bytes: [u8], at: Int) {
  require 0 <= at <= bytes.size

  claim little_endian(bytes) == little_endian(bytes[..at]) + pow256(at) * little_endian(bytes[at..])

  if at > 0 { little_endian_splits(bytes[1..], at - 1) }
}
