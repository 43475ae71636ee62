// Reads a contact's whole phone field, by cutting it up and reading each part as a single number.

import ./entries { Entry, Outcome }
import ./phone { Reader }
import ./pieces { pieces_of }

internal fn entries_of(reader: Reader, text: Str) -> List<Entry> {
  field = text.char_list()

  // A single number may have a tab or a line break where a field would be cut, as after `tel:`.
  whole = outcome_of(reader, text)
  if whole.is_read() { return [Entry { ..entry_of(reader, field), outcome: whole }] }

  var entries = List<Entry>()
  for piece in pieces_of(field) {
    if not piece.all(c => c.is_space()) { entries.push(entry_of(reader, piece)) }
  }

  entries
}

fn entry_of(reader: Reader, chars: [Char]) -> Entry {
  text = Text.from_chars(trimmed(chars))
  Entry { text, outcome: outcome_of(reader, text) }
}

fn outcome_of(reader: Reader, text: Str) -> Outcome {
  number = reader.parse(text) catch problem { return :problem(problem) }
  :number(number)
}

fn trimmed(chars: [Char]) -> [Char] {
  first = chars.find_where(c => not c.is_space()) else return chars[..0]
  last = chars.find_last_where(c => not c.is_space()) else return chars[..0]
  chars[first..=last]
}
