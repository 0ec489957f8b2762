// Finds the addresses that an event mentions in passing, as a referrer or in a note.
import ./event { Address }

const quote = ascii_set("\"")
const separators = ascii_set_where(c => not (c.is_letter() or c.is_digit() or "@._+-'".has(c)))
const punctuation = ascii_set(".'")

// Returns whatever may be an address in this JSON: each whole string, and each word in one. It may
// leave out the event's own addresses.
pub fn all_in(json: Str, own: [Address]) -> List<Address> {
  // Most events have nothing to look at.
  if not json.has('\\')
      and not json.has('%')
      and json.count("@") <= own.sum(address => Text(address).count("@")) {
    return []
  }

  plain = unescaped(json).replace("%40", "@").replace("%2B", "+").replace("%2b", "+")
  words = plain.split_in(separators).map(word => word.trim_chars(punctuation))
  (plain.split_in(quote) + words).filter(part => part.has('@')).map(part => Address.read(part))
}

// Any escape but a character's number only separates words.
fn unescaped(json: Str) -> Text {
  var plain = ""
  for at, part in json.split('\\').list() {
    if at == 0 {
      plain.add(part)
    } else if numbered_char(part) is some(char) {
      plain.push_char(char)
      plain.add(part[5..])
    } else {
      plain.add(" {part[part.first_bytes(1).size..]}")
    }
  }

  plain
}

fn numbered_char(escape: Str) -> Char? {
  digits = try (try escape.strip_prefix("u")).slice(0, 4)
  Char.of(try u32.of(try digits.parse_digits(16)))
}
