// Reads a contact's whole phone field, by cutting it up and reading each part as a single number.

import ./entries { Entry, entry_of, outcome_of }
import ./field_rules { digits_of_entries, is_just, is_valid_outcome }
import ./phone { Reader }
import ./pieces { pieces_of }
import ./slashes { cuts_of }
import ./text_rules { digits_of, spaces_have_no_digits }

internal fn entries_of(reader: Reader, text: Str) -> List<Entry> {
  claim digits_of_entries(result) == digits_of(text.char_list())
  claim if reader.parse(text) returns number { is_just(result, number, text.char_list()) }
  claim every entry in result { is_valid_outcome(reader.plans, entry.outcome) }

  field = text.char_list()

  // A single number may have a tab or a line break where a field would be cut, as after `tel:`.
  whole = outcome_of(reader, text)
  if whole.is_read() {
    return settle_slashes(reader, field, Entry { ..entry_of(reader, field), outcome: whole })
  }

  var entries = List<Entry>()
  pieces = pieces_of(reader, field)
  for at, piece in pieces {
    invariant digits_of_entries(entries) == pieces[..at].flat_map(done => digits_of(done.chars))

    if piece.chars.all(c => c.is_space()) {
      proof spaces_have_no_digits(piece.chars)
      continue
    }

    uncut = entry_of(reader, piece.chars)
    entries.append(
      if piece.is_unclear {
        [as_unclear(uncut)]
      } else {
        settle_slashes(reader, piece.chars, uncut)
      }
    )
  }

  entries
}

// `uncut` is the piece as one entry, which is one more way to read it.
fn settle_slashes(reader: Reader, piece: [Char], take uncut: Entry) -> List<Entry> {
  claim if digits_of(uncut.text.char_list()) == digits_of(piece) {
    digits_of_entries(result) == digits_of(piece)
  }

  claim if uncut.outcome is :number(number) { is_just(result, number, piece) }
  claim if is_valid_outcome(reader.plans, uncut.outcome) {
    every entry in result { is_valid_outcome(reader.plans, entry.outcome) }
  }

  match cuts_of(reader, piece) {
    :no_way => [uncut]
    :one_way(parts) if not uncut.outcome.is_read() => entries_of_parts(reader, parts)
    :one_way(_) | :several_ways => [as_unclear(uncut)]
  }
}

fn entries_of_parts(reader: Reader, parts: [[Char]]) -> List<Entry> {
  claim digits_of_entries(result) == parts.flat_map(part => digits_of(part))
  claim every entry in result { is_valid_outcome(reader.plans, entry.outcome) }

  parts.map(part => entry_of(reader, part))
}

fn as_unclear(take entry: Entry) -> Entry {
  Entry { ..entry, outcome: :problem(:unclear_boundary) }
}
