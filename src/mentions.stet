// Finds where free text may mention an address in passing, as a referrer or in a note.
import ./event { Event }

// Mail can't be sent to a longer one.
const max_address_size = 254

// Returns true if this JSON of an event has an at sign anywhere but in its own addresses.
pub fn has_other(json: Str, event: Event) -> Bool {
  var own = event.addresses()
  own.dedup()

  // Most events have nothing to decode.
  signs = if json.has('\\') or json.has('%') { decoded(json).count("@") } else { json.count("@") }
  signs > own.sum(address => Text(address).count("@"))
}

// Returns each part of a word that has an at sign, and that cuts no run of letters and digits.
pub fn in_log_line(line: Str) -> List<Text> {
  var found = List<Text>()
  for word in "{line} {decoded(line)}".words() {
    if not word.has('@') { continue }

    edges = List.filled_by(word.size + 1, at => at).filter(at => is_edge(word, at))
    for index, start in edges {
      for end in edges[index..] {
        if end - start > max_address_size { break }
        if word.slice(start, end) is some(part) and part.has('@') { found.push(part) }
      }
    }
  }

  found
}

fn is_edge(word: [u8], at: Int) -> Bool {
  // The letter of an escape such as \n belongs to no run.
  word.get(at - 2) == '\\'
    or not [at - 1, at].all(
      near => word.get(near) is some(byte) and (byte.is_letter() or byte.is_digit())
    )
}

// Undoes percent-encoding and JSON's numbered escapes, however many times either was applied.
fn decoded(text: Str) -> Text {
  var plain = List<u8>()
  for byte in text.bytes {
    plain.push(byte)

    // What one escape stands for may be the end of another.
    loop {
      if number_at_end(plain, "%", 2) is some(code) {
        plain.truncate(plain.size - 3)
        plain.push(u8(code))
      } else if number_at_end(plain, `\u`, 4) is some(code) and Char.of(code) is some(char) {
        plain.truncate(plain.size - 6)
        plain.extend("{char}")
      } else {
        break
      }
    }
  }

  plain.utf8_lossy()
}

fn number_at_end(text: [u8], prefix: Str, digits: Size) -> u32? {
  escape = try text.slice(text.size - digits - prefix.size, text.size)
  u32.of(try (try escape.strip_prefix(prefix)).parse_digits(16))
}
