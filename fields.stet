// Reads a contact's whole phone field, by cutting it up and reading each part as a single number.

import ./entries { Entry, entry_of, outcome_of }
import ./phone { Reader }
import ./pieces { pieces_of }
import ./slashes { cuts_of }

internal fn entries_of(reader: Reader, text: Str) -> List<Entry> {
  field = text.char_list()

  // A single number may have a tab or a line break where a field would be cut, as after `tel:`.
  whole = outcome_of(reader, text)
  if whole.is_read() {
    return settle_slashes(reader, field, Entry { ..entry_of(reader, field), outcome: whole })
  }

  var entries = List<Entry>()
  for piece in pieces_of(reader, field) {
    if piece.chars.all(c => c.is_space()) { continue }
    uncut = entry_of(reader, piece.chars)
    entries.append(
      if piece.is_unclear {
        [as_unclear(uncut)]
      } else {
        settle_slashes(reader, piece.chars, uncut)
      }
    )
  }

  entries
}

// `uncut` is the piece as one entry, which is one more way to read it.
fn settle_slashes(reader: Reader, piece: [Char], take uncut: Entry) -> List<Entry> {
  match cuts_of(reader, piece) {
    :no_way => [uncut]
    :one_way(parts) if not uncut.outcome.is_read() => parts.map(part => entry_of(reader, part))
    :one_way(_) | :several_ways => [as_unclear(uncut)]
  }
}

fn as_unclear(take entry: Entry) -> Entry {
  Entry { ..entry, outcome: :problem(:unclear_boundary) }
}
