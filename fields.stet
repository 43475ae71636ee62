// Reads a contact's whole phone field, by cutting it up and reading each part as a single number.

import ./entries { Entry, Outcome }
import ./labels { skip_end, skip_start }
import ./phone { Reader }
import ./pieces { pieces_of }

internal fn entries_of(reader: Reader, text: Str) -> List<Entry> {
  field = text.char_list()

  // A single number may have a tab or a line break where a field would be cut, as after `tel:`.
  whole = outcome_of(reader, text)
  if whole.is_read() { return [Entry { ..entry_of(reader, field), outcome: whole }] }

  var entries = List<Entry>()
  for piece in pieces_of(field, reader.labels) {
    if not piece.all(c => c.is_space()) { entries.push(entry_of(reader, piece)) }
  }

  entries
}

fn entry_of(reader: Reader, chars: [Char]) -> Entry {
  trimmed = skip_end(skip_start(chars, c => c.is_space()), c => c.is_space())
  labeled = reader.labels.set_aside(trimmed)
  Entry {
    text: Text.from_chars(trimmed),
    labels: labeled.labels,
    outcome: outcome_of(reader, Text.from_chars(labeled.rest)),
  }
}

fn outcome_of(reader: Reader, text: Str) -> Outcome {
  number = reader.parse(text) catch problem { return :problem(problem) }
  :number(number)
}
